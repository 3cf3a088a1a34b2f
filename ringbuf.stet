// A fixed-size queue of bytes, for passing them from a producer to a consumer.
//
// The storage wraps around, so a request may fall partly at its end and partly at its start. Each
// call copies at most those two slices, and only `Ring.new` allocates.
//
// Each public call is inlined, and handles a short request that doesn't wrap by itself. It leaves
// the rest to a function that isn't inlined, so that the caller's loop stays small.

pub module

import hint
import ./copying { copy_short, max_short_size }

must not panic

const max_short_write = 64

// The waiting bytes are the `count` that start at `read_position`, wrapping around the storage.
pub type Ring { storage: List<u8>, pub readonly read_position: Size, pub readonly count: Size }
  where count <= storage.size and (read_position < storage.size or read_position == 0)
  claim every pub method { @capacity() == (old self).capacity() }

// Makes an empty ring. The capacity needn't be a power of two, and all of it can be used.
pub fn Ring.new(capacity: Size) -> Ring {
  claim result.capacity() == capacity and result.contents().size == 0

  Ring { storage: List.filled(capacity, u8(0)), read_position: 0, count: 0 }
}

pub fn Ring.capacity(self) -> Size { @storage.size }

pub fn Ring.free_space(self) -> Size {
  claim result == @capacity() - @contents().size

  @storage.size - @count
}

pub fn Ring.is_empty(self) -> Bool { @count == 0 }

pub fn Ring.is_full(self) -> Bool { @count == @storage.size }

// Adds as many of the bytes as fit, and returns how many that was. The caller keeps the rest.
pub inline fn Ring.write(edit self, bytes: [u8]) -> Size {
  tested claim result == min(bytes.size, (old self).free_space())
  tested claim @contents() == (old self).contents() + bytes[..result]
  claim never allocates
  claim never frees

  end = @read_position + @count
  if bytes.size <= max_short_write and end + bytes.size <= @storage.size {
    copy_short(edit @storage[end..end + bytes.size], bytes, max_short_write)
    @count += bytes.size
    return bytes.size
  }

  hint.cold_path()
  @write_any(bytes)
}

fn Ring.write_any(edit self, bytes: [u8]) -> Size {
  hint.no_inline()
  accepted = min(bytes.size, @free_space())
  start = @position_after(@count)
  until_end = @storage.size - start
  if accepted <= until_end {
    @storage[start..start + accepted].copy_from(bytes[..accepted])
  } else {
    @storage[start..].copy_from(bytes[..until_end])
    @storage[..accepted - until_end].copy_from(bytes[until_end..accepted])
  }

  @count += accepted
  accepted
}

// Moves the oldest bytes to the start of `out`, until it's full or the ring is empty, and returns
// how many that was. The rest of `out` is left alone.
pub inline fn Ring.read(edit self, edit out: [u8]) -> Size {
  tested claim result == min(out.size, old @count)
  tested claim out == (old self).contents()[..result] + (old out)[result..]
  tested claim @contents() == (old self).contents()[result..]
  claim never allocates
  claim never frees

  @discard(@peek(edit out))
}

// Like `read`, but leaves the bytes in the ring.
pub inline fn Ring.peek(self, edit out: [u8]) -> Size {
  tested claim result == min(out.size, @count)
  tested claim out == @contents()[..result] + (old out)[result..]
  claim never allocates
  claim never frees

  end = @read_position + out.size
  if out.size <= max_short_size and out.size <= @count and end <= @storage.size {
    copy_short(edit out, @storage[@read_position..end])
    return out.size
  }

  hint.cold_path()
  @peek_any(edit out)
}

fn Ring.peek_any(self, edit out: [u8]) -> Size {
  hint.no_inline()
  copied = min(out.size, @count)
  until_end = @storage.size - @read_position
  if copied <= until_end {
    out[..copied].copy_from(@storage[@read_position..@read_position + copied])
  } else {
    out[..until_end].copy_from(@storage[@read_position..])
    out[until_end..copied].copy_from(@storage[..copied - until_end])
  }

  copied
}

// Drops the oldest `length` bytes, or all of them if fewer are waiting. Returns how many it
// dropped.
pub inline fn Ring.discard(edit self, length: Size) -> ignorable Size {
  tested claim result == min(length, old @count)
  tested claim @contents() == (old self).contents()[result..]
  claim never allocates
  claim never frees

  dropped = min(length, @count)
  @read_position = @position_after(dropped)
  @count -= dropped
  dropped
}

// Returns the place in the storage that's `offset` bytes past the read position. That's less than
// two laps from the start, so a subtraction does the work of a much slower division.
fn Ring.position_after(self, offset: Size) -> Size {
  require offset <= @storage.size

  position = @read_position + offset
  if position >= @storage.size { position - @storage.size } else { position }
}

// The waiting bytes, oldest first. Only claims can call this.
pub spec fn Ring.contents(self) -> [u8] {
  claim result.size == @count and @count <= @capacity()

  (@storage[@read_position..] + @storage[..@read_position])[..@count]
}
