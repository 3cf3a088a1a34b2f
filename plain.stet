// The ring as the specification defines it, which moves one byte at a time. It's here to be
// compared with the real one, so it mustn't share any helper with that.
//
// A comparison leaves out any call that panics or never ends, so each claims that there are none.

import ./ringbuf { RecordAnswer }

pub type PlainRing {
  storage: List<u8>,
  pub readonly read_position: Size,
  pub readonly count: Size,
  pub readonly is_dropping: Bool = false,
} where count <= storage.size and (read_position < storage.size or read_position == 0)
  claim every pub method { @capacity() == (old self).capacity() }

pub fn PlainRing.new(capacity: Size) -> PlainRing {
  PlainRing { storage: List.filled(capacity, u8(0)), read_position: 0, count: 0 }
}

pub fn PlainRing.capacity(self) -> Size { @storage.size }

pub spec fn PlainRing.contents(self) -> [u8] {
  (@storage[@read_position..] + @storage[..@read_position])[..@count]
}

pub fn PlainRing.write(edit self, bytes: [u8]) -> Size {
  claim result == min(bytes.size, @capacity() - old @count)
  claim @contents() == (old self).contents() + bytes[..result]
  claim @read_position == old @read_position
  claim never panics
  claim terminates

  var accepted: Size = 0
  for byte in bytes {
    invariant @contents() == (old self).contents() + bytes[..accepted]

    if @count == @storage.size { break }
    @storage[(@read_position + @count) % @storage.size] = byte
    @count += 1
    accepted += 1
  }

  accepted
}

pub fn PlainRing.read(edit self, edit out: [u8]) -> Size {
  claim result == min(out.size, old @count)
  claim out == (old self).contents()[..result] + (old out)[result..]
  claim @contents() == (old self).contents()[result..]
  claim @read_position == (old @read_position + result) % max(@capacity(), 1)
  claim never panics
  claim terminates

  var moved: Size = 0
  while moved < out.size and @count > 0 {
    invariant out == (old self).contents()[..moved] + (old out)[moved..]
    invariant @read_position == (old @read_position + moved) % max(@capacity(), 1)

    out[moved] = @storage[@read_position]
    @read_position = (@read_position + 1) % @storage.size
    @count -= 1
    moved += 1
  }

  moved
}

pub fn PlainRing.peek(self, edit out: [u8]) -> Size {
  claim result == min(out.size, @count)
  claim out == @contents()[..result] + (old out)[result..]
  claim never panics
  claim terminates

  var copied: Size = 0
  while copied < out.size and copied < @count {
    invariant out == @contents()[..copied] + (old out)[copied..]

    out[copied] = @storage[(@read_position + copied) % @storage.size]
    copied += 1
  }

  copied
}

pub fn PlainRing.peek_at(self, offset: Size, edit out: [u8]) -> Size {
  claim result == min(out.size, max(@count - offset, 0))
  claim out == @contents()[min(offset, @count)..][..result] + (old out)[result..]
  claim never panics
  claim terminates

  var copied: Size = 0
  while copied < out.size and offset + copied < @count {
    invariant out == @contents()[min(offset, @count)..][..copied] + (old out)[copied..]

    out[copied] = @storage[(@read_position + offset + copied) % @storage.size]
    copied += 1
  }

  copied
}

pub fn PlainRing.discard(edit self, length: Size) -> Size {
  claim result == min(length, old @count)
  claim @contents() == (old self).contents()[result..]
  claim @read_position == (old @read_position + result) % max(@capacity(), 1)
  claim never panics
  claim terminates

  var dropped: Size = 0
  while dropped < length and @count > 0 {
    invariant @read_position == (old @read_position + dropped) % max(@capacity(), 1)

    @read_position = (@read_position + 1) % @storage.size
    @count -= 1
    dropped += 1
  }

  dropped
}

pub fn PlainRing.find(self, pattern: [u8], offset: Size) -> Size? {
  claim if result is some(at) {
    pattern.size > 0 and at >= offset and appears_at(@contents(), pattern, at)
  }

  claim every at in offset..(result else @count) {
    pattern.size == 0 or not appears_at(@contents(), pattern, at)
  }

  claim never panics
  claim terminates

  if pattern.is_empty() { return none }
  for at in offset..@count {
    if @has_at(pattern, at) { return at }
  }

  none
}

fn PlainRing.has_at(self, pattern: [u8], offset: Size) -> Bool {
  require pattern.size > 0
  claim result == appears_at(@contents(), pattern, offset)

  for i, byte in pattern {
    invariant every k in 0..i {
      offset + k < @count and @contents()[offset + k] == pattern[k]
    }

    if offset + i >= @count { return false }
    if @storage[(@read_position + offset + i) % @storage.size] != byte { return false }
  }

  true
}

pub fn PlainRing.read_record(edit self, delimiter: [u8], edit out: [u8]) -> RecordAnswer {
  claim never panics
  claim terminates

  if delimiter.size == 0 or delimiter.size > @capacity() { return :bad_delimiter }

  limit = min(out.size, @capacity() - delimiter.size)
  match @find(delimiter, 0) {
    some(length) if length <= limit and not @is_dropping => {
      _ = @read(edit out[..length])
      _ = @discard(delimiter.size)
      :record(length: length)
    }
    some(length) => {
      @is_dropping = false
      :too_long(dropped: @discard(length + delimiter.size), has_ended: true)
    }
    none => {
      if @count >= limit + delimiter.size { @is_dropping = true }
      kept = delimiter.size - 1
      if not @is_dropping or @count <= kept { return :not_yet }
      :too_long(dropped: @discard(@count - kept), has_ended: false)
    }
  }
}

pub fn PlainRing.closing_read(edit self, delimiter: [u8], edit out: [u8]) -> RecordAnswer {
  claim never panics
  claim terminates

  if delimiter.size == 0 or delimiter.size > @capacity() or @find(delimiter, 0) is not none {
    return @read_record(delimiter, edit out)
  }

  was_dropping = replace(edit @is_dropping, false)
  length = @count
  if length == 0 and not was_dropping { return :not_yet }
  if was_dropping or length > out.size or length + delimiter.size > @capacity() {
    return :too_long(dropped: @discard(length), has_ended: true)
  }

  _ = @read(edit out[..length])
  :record(length: length)
}
