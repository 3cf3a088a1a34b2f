// A harness that runs a ring beside the plain one, through the laws that compare them.

import random
import ../laws/comparison
import ../plain { PlainRing }
import ../ringbuf { Ring, is_dropping, move_waiting }

// A ring and a plain one. Each method makes the same call on both, and expects the same outcome.
pub type Pair { pub readonly ring: Ring, plain: PlainRing, rng: random.Rng }

pub fn Pair.new(capacity: Size) -> Pair {
  (ring, plain) = comparison.make_both(capacity)
  Pair { ring, plain, rng: random.new(capacity) }
}

// Returns rings that hold `count` bytes, which the real one has at `start` in its storage.
pub fn Pair.at(capacity: Size, read_position: Size, start: Size, count: Size) -> Pair {
  var pair = Pair.new(capacity)
  pair.write(read_position)
  pair.discard(read_position)
  pair.write(count)
  move_waiting(edit pair.ring, start)
  pair
}

// Returns rings that hold these bytes, which both have at `start` in their storage.
pub fn Pair.holding(capacity: Size, start: Size, bytes: [u8]) -> Pair {
  var pair = Pair.at(capacity, start, start, 0)
  pair.write_bytes(bytes)
  move_waiting(edit pair.ring, start)
  pair
}

pub fn Pair.write(edit self, length: Size) { @write_bytes(@rng.bytes(length)) }

pub fn Pair.write_bytes(edit self, bytes: [u8]) {
  (accepted, expected) = comparison.write_to_both(edit @ring, edit @plain, bytes)
  expect accepted == expected
  @expect_alike()
}

pub fn Pair.read(edit self, length: Size) {
  var out = @rng.bytes(length), plain_out = copy out
  (moved, expected) = comparison.read_from_both(edit @ring, edit @plain, edit out, edit plain_out)
  expect moved == expected and out == plain_out
  @expect_alike()
}

pub fn Pair.peek(edit self, length: Size) {
  var out = @rng.bytes(length), plain_out = copy out
  (copied, expected) = comparison.peek_in_both(@ring, @plain, edit out, edit plain_out)
  expect copied == expected and out == plain_out
}

pub fn Pair.peek_at(edit self, offset: Size, length: Size) {
  var out = @rng.bytes(length), plain_out = copy out
  (copied, expected) = comparison.peek_at_in_both(@ring, @plain, offset, edit out, edit plain_out)
  expect copied == expected and out == plain_out
}

pub fn Pair.discard(edit self, length: Size) {
  (dropped, expected) = comparison.discard_from_both(edit @ring, edit @plain, length)
  expect dropped == expected
  @expect_alike()
}

pub fn Pair.find(self, pattern: [u8], offset: Size) {
  (found, expected) = comparison.find_in_both(@ring, @plain, pattern, offset)
  expect found == expected
}

pub fn Pair.read_record(edit self, delimiter: [u8], length: Size) {
  var out = @rng.bytes(length), plain_out = copy out
  (answer, expected) =
    comparison.read_record_from_both(edit @ring, edit @plain, delimiter, edit out, edit plain_out)
  expect answer == expected and out == plain_out
  @expect_alike()
}

// Makes a closing read on a copy of the rings.
pub fn Pair.try_closing(self, delimiter: [u8], length: Size) {
  var closed = copy self
  closed.closing_read(delimiter, length)
}

pub fn Pair.closing_read(edit self, delimiter: [u8], length: Size) {
  var out = @rng.bytes(length), plain_out = copy out
  (answer, expected) =
    comparison.closing_read_from_both(edit @ring, edit @plain, delimiter, edit out, edit plain_out)
  expect answer == expected and out == plain_out
  @expect_alike()
}

fn Pair.expect_alike(edit self) {
  expect is_dropping(@ring) == @plain.is_dropping
  expect @ring.read_position == @plain.read_position and @ring.count == @plain.count
  @peek(@plain.count)
}

pub fn Pair.try_each_call(self, length: Size) {
  var written = copy self, taken = copy self, discarded = copy self
  written.write(length)
  taken.peek(length)
  for offset in [0, 1, 2, 3, 4, 5, 6, 7, 64] { taken.peek_at(offset, length) }
  taken.read(length)
  discarded.discard(length)
}
