// The ring's calls as the specification defines them, moving one byte at a time. They're here to be
// compared with the real ones, so they mustn't share any helper with those.
//
// The comparison leaves out any call on which one of these panics or never ends, so each claims
// that there are none.

part of ringbuf

fn Ring.plain_write(edit self, bytes: [u8]) -> Size {
  claim never panics
  claim terminates

  var accepted: Size = 0
  for byte in bytes {
    if @count == @storage.size { break }
    @storage[(@read_position + @count) % @storage.size] = byte
    @count += 1
    accepted += 1
  }

  accepted
}

fn Ring.plain_read(edit self, edit out: [u8]) -> Size {
  claim never panics
  claim terminates

  var moved: Size = 0
  while moved < out.size and @count > 0 {
    out[moved] = @storage[@read_position]
    @read_position = (@read_position + 1) % @storage.size
    @count -= 1
    moved += 1
  }

  moved
}

fn Ring.plain_peek(self, edit out: [u8]) -> Size {
  claim never panics
  claim terminates

  var copied: Size = 0
  while copied < out.size and copied < @count {
    out[copied] = @storage[(@read_position + copied) % @storage.size]
    copied += 1
  }

  copied
}

fn Ring.plain_discard(edit self, length: Size) -> Size {
  claim never panics
  claim terminates

  var dropped: Size = 0
  while dropped < length and @count > 0 {
    @read_position = (@read_position + 1) % @storage.size
    @count -= 1
    dropped += 1
  }

  dropped
}
