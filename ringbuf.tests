// Worked cases of the calls on bytes. Only this file can see a ring's private fields, so it starts
// with the helpers that the other tests, which are in tests/, need for those.

import ./tests/pair { Pair }

// Says that the waiting bytes are the `count` at `start` in the storage, whatever is there. It's
// the only place where a test sets a ring's fields.
//
// The bookmark was about other bytes, so it's cleared. A new one says nothing, so it's true of any.
pub fn set_waiting(edit ring: Ring, start: Size, count: Size) {
  ring.bookmark = Bookmark.new()
  ring.start = start
  ring.count = count
}

// Moves the waiting bytes to `start` in the storage. Calls can't always get them there, since a
// write may slide them back.
pub fn move_waiting(edit ring: Ring, start: Size) {
  ring.storage.rotate_left(ring.start)
  ring.storage.rotate_right(start)
  set_waiting(edit ring, start, ring.count)
}

// `is_dropping_a_record` is only for claims.
pub fn is_dropping(ring: Ring) -> Bool { ring.is_dropping }

// Writes, reads, peeks, discards and finds.

test "a new ring is empty" {
  ring = Ring.new(5)
  expect ring.capacity() == 5 and ring.count == 0 and ring.free_space() == 5
  expect ring.is_empty() and not ring.is_full()
}

test "a ring with no capacity is both empty and full" {
  var ring = Ring.new(0), out = [u8(0); 1]
  expect ring.is_empty() and ring.is_full()
  expect ring.write("a") == 0
  expect ring.peek(edit out) == 0 and ring.read(edit out) == 0 and ring.discard(1) == 0
}

test "a write accepts only what fits" {
  var ring = Ring.new(5)
  expect ring.write("abc") == 3
  expect ring.write("defg") == 2
  expect ring.is_full() and ring.write("h") == 0
  expect ring.storage == "abcde".bytes
}

test "a write carries on at the start of the storage" {
  var ring = Ring.new(5)
  expect ring.write("...a") == 4 and ring.discard(3) == 3
  expect ring.write("bcd") == 3
  expect ring.storage == "cd.ab".bytes and ring.read_position == 3 and ring.count == 4
}

test "a read returns only what's waiting, and leaves the rest of the buffer alone" {
  var ring = Ring.new(5), out = [u8('.'); 4]
  expect ring.write("ab") == 2
  expect ring.read(edit out) == 2 and out[..] == "ab..".bytes
  expect ring.read(edit out) == 0 and out[..] == "ab..".bytes
  expect ring.is_empty() and ring.read_position == 2
}

test "a read carries on at the start of the storage" {
  var ring = Ring.new(5), out = [u8(0); 3]
  expect ring.write("...ab") == 5 and ring.discard(3) == 3 and ring.write("cd") == 2
  expect ring.storage == "cd.ab".bytes
  expect ring.read(edit out) == 3 and out[..] == "abc".bytes
  expect ring.read_position == 1 and ring.count == 1
}

test "a peek consumes nothing, and a discard drops the oldest bytes" {
  var ring = Ring.new(5), out = [u8(0); 2]
  expect ring.write("abcde") == 5
  expect ring.peek(edit out) == 2 and out[..] == "ab".bytes and ring.count == 5
  expect ring.discard(1) == 1
  expect ring.peek(edit out) == 2 and out[..] == "bc".bytes
  expect ring.discard(1 << 56) == 4 and ring.is_empty()
}

// Returns a ring that holds "efghij", with the wrap between the h and the i.
fn wrapped_ring() -> Ring {
  var ring = Ring.new(8)
  expect ring.write("abcdef") == 6 and ring.discard(4) == 4 and ring.write("ghij") == 4
  ring
}

test "a peek at an offset starts that many bytes in, and consumes nothing" {
  ring = wrapped_ring()
  var out = [u8('.'); 5]
  expect ring.peek_at(3, edit out) == 3 and out[..] == "hij..".bytes
  expect ring.peek_at(each(6, 1000, 1 << 56), edit out) == 0 and out[..] == "hij..".bytes
  expect ring.count == 6 and ring.read_position == 4
}

test "a find gives the first match at or after an offset, even across the wrap" {
  ring = wrapped_ring()
  expect ring.find("hi") == 3 and ring.find("hi", 3) == 3
  expect ring.find("hi", each(4, 6, 7, 1 << 56)) is none
}

test "a find doesn't match bytes that have been consumed, or an empty pattern" {
  expect wrapped_ring().find(each("de", "jc", ""), 0) is none
}

// Slides, which only show in the storage.

test "a consumer that keeps up keeps a large ring within its first pages" {
  var ring = Ring.new(100_000), out = [u8(0); 700], sent = 0
  while sent < 3 * ring.capacity() {
    sent += ring.write([u8(1); 300])
    if ring.count >= out.size { expect ring.read(edit out) == out.size }
    expect ring.read_position == (sent - ring.count) % ring.capacity()
  }

  expect ring.storage[8192..].all(byte => byte == 0)
}

test "a write slides only a few bytes that don't wrap, and a caller can't tell" {
  capacity = 100_000
  for (start, count, slides) in [
    (1, 0, true),
    (1601, 100, true),
    (1600, 100, false),
    (90_000, 4096, true),
    (90_000, 4097, false),
    (capacity - 100, 100, true),
    (capacity - 100, 101, false),
  ] {
    var pair = Pair.at(capacity, start, start, count)
    pair.write(200)
    expect pair.ring.start == if slides { 0 } else { start }
    pair.write(capacity)
    pair.read(capacity)
  }
}
