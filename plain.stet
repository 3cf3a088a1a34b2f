// The ring's calls as the specification defines them, moving one byte at a time. They're here to be
// compared with the real ones, so they mustn't share any helper with those.

part of ringbuf

fn Ring.plain_write(edit self, bytes: [u8]) -> Size {
  var accepted: Size = 0
  for byte in bytes {
    if @count == @storage.size { break }
    @storage[(@read_position + @count) % @storage.size] = byte
    @count += 1
    accepted += 1
  }

  accepted
}
