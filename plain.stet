// The ring as the specification defines it, which moves one byte at a time. It's here to be
// compared with the real one, so it mustn't share any helper with that.
//
// A comparison leaves out any call that panics or never ends, so each claims that there are none.

pub type PlainRing { storage: List<u8>, pub readonly read_position: Size, pub readonly count: Size }
  where count <= storage.size and (read_position < storage.size or read_position == 0)

pub fn PlainRing.new(capacity: Size) -> PlainRing {
  PlainRing { storage: List.filled(capacity, u8(0)), read_position: 0, count: 0 }
}

pub fn PlainRing.capacity(self) -> Size { @storage.size }

pub spec fn PlainRing.contents(self) -> [u8] {
  (@storage[@read_position..] + @storage[..@read_position])[..@count]
}

pub fn PlainRing.write(edit self, bytes: [u8]) -> Size {
  claim never panics
  claim terminates

  var accepted: Size = 0
  for byte in bytes {
    if @count == @storage.size { break }
    @storage[(@read_position + @count) % @storage.size] = byte
    @count += 1
    accepted += 1
  }

  accepted
}

pub fn PlainRing.read(edit self, edit out: [u8]) -> Size {
  claim never panics
  claim terminates

  var moved: Size = 0
  while moved < out.size and @count > 0 {
    out[moved] = @storage[@read_position]
    @read_position = (@read_position + 1) % @storage.size
    @count -= 1
    moved += 1
  }

  moved
}

pub fn PlainRing.peek(self, edit out: [u8]) -> Size {
  claim never panics
  claim terminates

  var copied: Size = 0
  while copied < out.size and copied < @count {
    out[copied] = @storage[(@read_position + copied) % @storage.size]
    copied += 1
  }

  copied
}

pub fn PlainRing.discard(edit self, length: Size) -> Size {
  claim never panics
  claim terminates

  var dropped: Size = 0
  while dropped < length and @count > 0 {
    @read_position = (@read_position + 1) % @storage.size
    @count -= 1
    dropped += 1
  }

  dropped
}
