import random
import ./laws/comparison
import ./plain { PlainRing }

// Says that the waiting bytes are the `count` at `start` in the storage, whatever is there. It's
// the only place where a test sets a ring's fields.
//
// The bookmark was about other bytes, so it's cleared. A new one says nothing, so it's true of any.
pub fn set_waiting(edit ring: Ring, start: Size, count: Size) {
  ring.bookmark = Bookmark.new()
  ring.start = start
  ring.count = count
}

// Moves the waiting bytes to `start` in the storage. Calls can't always get them there, since a
// write may slide them back.
pub fn move_waiting(edit ring: Ring, start: Size) {
  ring.storage.rotate_left(ring.start)
  ring.storage.rotate_right(start)
  set_waiting(edit ring, start, ring.count)
}

test "a new ring is empty" {
  ring = Ring.new(5)
  expect ring.capacity() == 5 and ring.count == 0 and ring.free_space() == 5
  expect ring.is_empty() and not ring.is_full()
}

test "a write accepts only what fits" {
  var ring = Ring.new(5)
  expect ring.write("abc") == 3
  expect ring.write("defg") == 2
  expect ring.is_full() and ring.write("h") == 0
  expect ring.storage == "abcde".bytes
}

test "a write carries on at the start of the storage" {
  var ring = Ring.new(5)
  expect ring.write("...a") == 4 and ring.discard(3) == 3
  expect ring.write("bcd") == 3
  expect ring.storage == "cd.ab".bytes and ring.read_position == 3 and ring.count == 4
}

test "a read returns only what's waiting, and leaves the rest of the buffer alone" {
  var ring = Ring.new(5), out = [u8('.'); 4]
  expect ring.write("ab") == 2
  expect ring.read(edit out) == 2 and out[..] == "ab..".bytes
  expect ring.read(edit out) == 0 and out[..] == "ab..".bytes
  expect ring.is_empty() and ring.read_position == 2
}

test "a read carries on at the start of the storage" {
  var ring = Ring.new(5), out = [u8(0); 3]
  expect ring.write("...ab") == 5 and ring.discard(3) == 3 and ring.write("cd") == 2
  expect ring.storage == "cd.ab".bytes
  expect ring.read(edit out) == 3 and out[..] == "abc".bytes
  expect ring.read_position == 1 and ring.count == 1
}

test "a peek consumes nothing, and a discard drops the oldest bytes" {
  var ring = Ring.new(5), out = [u8(0); 2]
  expect ring.write("abcde") == 5
  expect ring.peek(edit out) == 2 and out[..] == "ab".bytes and ring.count == 5
  expect ring.discard(1) == 1
  expect ring.peek(edit out) == 2 and out[..] == "bc".bytes
  expect ring.discard(1 << 56) == 4 and ring.is_empty()
}

// Returns a ring that holds "efghij", with the wrap between the h and the i.
fn wrapped_ring() -> Ring {
  var ring = Ring.new(8)
  expect ring.write("abcdef") == 6 and ring.discard(4) == 4 and ring.write("ghij") == 4
  ring
}

test "a peek at an offset starts that many bytes in, and consumes nothing" {
  ring = wrapped_ring()
  var out = [u8('.'); 5]
  expect ring.peek_at(3, edit out) == 3 and out[..] == "hij..".bytes
  expect ring.peek_at(each(6, 1000, 1 << 56), edit out) == 0 and out[..] == "hij..".bytes
  expect ring.count == 6 and ring.read_position == 4
}

test "a find gives the first match at or after an offset, even across the wrap" {
  ring = wrapped_ring()
  expect ring.find("hi") == 3 and ring.find("hi", 3) == 3
  expect ring.find("hi", each(4, 6, 7, 1 << 56)) is none
}

test "a find doesn't match bytes that have been consumed, or an empty pattern" {
  expect wrapped_ring().find(each("de", "jc", ""), 0) is none
}

test "a ring with no capacity is both empty and full" {
  var ring = Ring.new(0), out = [u8(0); 1]
  expect ring.is_empty() and ring.is_full()
  expect ring.write("a") == 0
  expect ring.peek(edit out) == 0 and ring.read(edit out) == 0 and ring.discard(1) == 0
}

test "a record is handed over once its whole delimiter is waiting, and may be empty" {
  var ring = Ring.new(16), out = [u8('.'); 8]
  expect ring.write("OK\r") == 3
  expect ring.read_record("\r\n", edit out) == :not_yet
  expect ring.write("\n\r\nAT") == 5
  expect ring.read_record("\r\n", edit out) == :record(length: 2)
  expect ring.read_record("\r\n", edit out) == :record(length: 0)
  expect ring.read_record("\r\n", edit out) == :not_yet
  expect out[..] == "OK......".bytes and ring.count == 2 and ring.read_position == 6
}

test "a record that's longer than the buffer is dropped with its delimiter" {
  var ring = Ring.new(16), out = [u8('.'); 4]
  expect ring.write("abcd\r\nabcde\r\nx\r\n") == 16
  expect ring.read_record("\r\n", edit out) == :record(length: 4) and out[..] == "abcd".bytes
  expect ring.read_record("\r\n", edit out) == :too_long(dropped: 7, has_ended: true)
  expect ring.read_record("\r\n", edit out) == :record(length: 1)
  expect ring.read_record("\r\n", edit out) == :not_yet
  expect out[..] == "xbcd".bytes and ring.count == 0 and ring.read_position == 0
}

test "a record that fills the ring is dropped, apart from what may start its delimiter" {
  var ring = Ring.new(8), out = [u8('.'); 100]
  expect ring.write("abcdefg\r") == 8
  expect ring.read_record("\r\n", edit out) == :too_long(dropped: 7, has_ended: false)
  expect ring.read_record("\r\n", edit out) == :not_yet and ring.count == 1
  expect ring.write("\nhi\r\n") == 5
  expect ring.read_record("\r\n", edit out) == :too_long(dropped: 2, has_ended: true)
  expect ring.read_record("\r\n", edit out) == :record(length: 2) and out[..3] == "hi.".bytes
  expect ring.read_record("\r\n", edit out) == :not_yet and ring.read_position == 5
}

test "a plain read sees the rest of an overlong record, and doesn't stop the dropping" {
  var ring = Ring.new(16), out = [u8('.'); 3], byte = [u8('.')]
  expect ring.write("abc") == 3 and ring.read_record("\n", edit out) == :not_yet
  expect ring.write("d") == 1
  expect ring.read_record("\n", edit out) == :too_long(dropped: 4, has_ended: false)
  expect ring.write("ef\nok\n") == 6
  expect ring.read(edit byte) == 1 and byte[0] == 'e'
  expect ring.read_record("\n", edit out) == :too_long(dropped: 2, has_ended: true)
  expect ring.read_record("\n", edit out) == :record(length: 2) and out[..] == "ok.".bytes
}

test "a record may end with the start of its delimiter, however it's written" {
  var ring = Ring.new(8), out = [u8('.'); 2]
  size = each(1, 5)
  var answers = List<RecordAnswer>()
  for burst in "xaaab".bytes.chunks(size) {
    expect ring.write(burst) == size
    answers.push(ring.read_record("aab", edit out))
  }

  expect answers.pop() == :record(length: 2) and out[..] == "xa".bytes
  expect answers.all(answer => answer == :not_yet)
}

test "a delimiter that's empty or longer than the capacity is bad" {
  var ring = Ring.new(2), out = [u8('.'); 4]
  expect ring.write("\r\n") == 2
  expect ring.read_record(each("", "END"), edit out) == :bad_delimiter and ring.count == 2
  expect ring.read_record("\r\n", edit out) == :record(length: 0) and out[..] == "....".bytes

  var no_room = Ring.new(0)
  expect no_room.read_record("\n", edit out) == :bad_delimiter
}

test "the dropping outlasts a longer buffer, a bad delimiter and a discard of its delimiter" {
  var ring = Ring.new(16), out = [u8('.'); 8]
  expect ring.write("abc") == 3
  expect ring.read_record("\n", edit out[..2]) == :too_long(dropped: 3, has_ended: false)
  expect ring.read_record("", edit out) == :bad_delimiter
  expect ring.write("d") == 1
  expect ring.read_record("\n", edit out) == :too_long(dropped: 1, has_ended: false)
  expect ring.write("\n") == 1 and ring.discard(1) == 1 and ring.write("e;") == 2
  expect ring.read_record(";", edit out) == :too_long(dropped: 2, has_ended: true)
  expect out[..] == "........".bytes
}

test "a record of zeros that wraps ends at the start code that follows it" {
  zeros = List.filled(1_048_576, u8(0))
  start_code = [u8(0), 0, 1]
  var ring = Ring.new(zeros.size), out = List.filled(zeros.size, u8(9))
  expect ring.write(zeros) == zeros.size and ring.discard(786_432) == 786_432
  expect ring.write(zeros[..524_288]) == 524_288
  expect ring.read_record(start_code, edit out) == :not_yet and ring.count == 786_432
  expect ring.write([1]) == 1
  expect ring.read_record(start_code, edit out) == :record(length: 786_430)
  expect out[..786_430] == zeros[..786_430] and out[786_430] == 9
  expect ring.is_empty() and ring.read_position == 524_289
}

test "the delimiter may change, and bytes may be discarded, while a long record is arriving" {
  var ring = Ring.new(200_000), out = List.filled(200_000, u8(0))
  expect ring.write("a;" + "x".repeat(99_998)) == 100_000
  expect ring.read_record("\r\n", edit out) == :not_yet
  expect ring.read_record(";", edit out) == :record(length: 1) and out[0] == 'a'
  expect ring.read_record(";", edit out) == :not_yet
  expect ring.discard(99_990) == 99_990 and ring.write("\r") == 1
  expect ring.read_record("\r\n", edit out) == :not_yet
  expect ring.write("\nhi") == 3
  expect ring.read_record("\r\n", edit out) == :record(length: 8) and out[..8] == "xxxxxxxx".bytes
  expect ring.read_record("\r\n", edit out) == :not_yet
  expect ring.count == 2 and ring.read_position == 100_002
}

test "a closing read hands over the last record, which has no delimiter" {
  var ring = Ring.new(16), out = [u8('.'); 8]
  expect ring.write("OK\r\nDONE") == 8
  expect ring.read_record("\r\n", edit out) == :record(length: 2) and out[..2] == "OK".bytes
  expect ring.read_record("\r\n", edit out) == :not_yet
  expect ring.closing_read("\r\n", edit out) == :record(length: 4)
  expect ring.closing_read("\r\n", edit out) == :not_yet
  expect out[..] == "DONE....".bytes and ring.count == 0 and ring.read_position == 8
}

test "closing reads hand over the whole records first" {
  var ring = Ring.new(16), out = [u8('.'); 8]
  expect ring.write("one\r\n\r\nto") == 9
  expect ring.closing_read("\r\n", edit out) == :record(length: 3) and out[..3] == "one".bytes
  expect ring.closing_read("\r\n", edit out) == :record(length: 0)
  expect ring.closing_read("\r\n", edit out) == :record(length: 2)
  expect ring.closing_read("\r\n", edit out) == :not_yet
  expect out[..] == "toe.....".bytes and ring.read_position == 9
}

test "a stream that's empty or ends with its delimiter gets no extra record" {
  var ring = Ring.new(16), out = [u8('.'); 8]
  expect ring.closing_read("\r\n", edit out) == :not_yet
  expect ring.write("OK\r\n") == 4
  expect ring.closing_read("\r\n", edit out) == :record(length: 2) and out[..] == "OK......".bytes
  expect ring.closing_read("\r\n", edit out) == :not_yet
}

test "the start of a delimiter is part of the last record, and doesn't join the next stream" {
  var ring = Ring.new(16), out = [u8('.'); 8]
  expect ring.write("ab\r") == 3
  expect ring.closing_read("\r\n", edit out) == :record(length: 3) and out[..3] == "ab\r".bytes
  expect ring.closing_read("\r\n", edit out) == :not_yet
  expect ring.write("\nhi\r\n") == 5
  expect ring.read_record("\r\n", edit out) == :record(length: 3) and out[..3] == "\nhi".bytes
  expect ring.read_position == 8
}

test "the last record may wrap" {
  var ring = Ring.new(8), out = [u8('.'); 8]
  expect ring.write("abcde\n") == 6
  expect ring.read_record("\n", edit out) == :record(length: 5) and out[..5] == "abcde".bytes
  expect ring.write("vwxyz") == 5
  expect ring.closing_read("\n", edit out) == :record(length: 5)
  expect out[..] == "vwxyz...".bytes and ring.read_position == 3
}

test "a last record that's longer than the buffer is dropped" {
  var ring = Ring.new(16), out = [u8('.'); 4]
  expect ring.write("abcd") == 4
  expect ring.closing_read("\r\n", edit out) == :record(length: 4) and out[..] == "abcd".bytes
  expect ring.closing_read("\r\n", edit out) == :not_yet
  expect ring.write("vwxyz") == 5
  expect ring.closing_read("\r\n", edit out) == :too_long(dropped: 5, has_ended: true)
  expect ring.closing_read("\r\n", edit out) == :not_yet and out[..] == "abcd".bytes
  expect ring.write("q\r\n") == 3
  expect ring.read_record("\r\n", edit out) == :record(length: 1) and out[0] == 'q'
  expect ring.read_position == 12
}

test "a closing read with a bad delimiter consumes nothing" {
  var ring = Ring.new(2), out = [u8('.'); 4]
  expect ring.write("ab") == 2
  expect ring.closing_read(each("", "END"), edit out) == :bad_delimiter and ring.count == 2
}

test "the last record's limit leaves room for a delimiter, though it has none" {
  var ring = Ring.new(8), out = [u8('.'); 8]
  expect ring.write("abcdef") == 6 and ring.closing_read("\r\n", edit out) == :record(length: 6)
  size = each(7, 8)
  expect ring.write("stuvwxyz".bytes[..size]) == size
  expect ring.closing_read("\r\n", edit out) == :too_long(dropped: size, has_ended: true)
  expect out[..] == "abcdef..".bytes and ring.is_empty()
}

test "a closing read doesn't hand over the tail of an overlong record" {
  var ring = Ring.new(16), out = [u8('.'); 4]
  expect ring.write("abcdefg") == 7
  expect ring.read_record("\r\n", edit out) == :too_long(dropped: 6, has_ended: false)
  tail = each("", "hi")
  expect ring.write(tail) == tail.size
  expect ring.closing_read("\r\n", edit out) == :too_long(dropped: 1 + tail.size, has_ended: true)
  expect ring.closing_read("\r\n", edit out) == :not_yet and out[..] == "....".bytes
  expect ring.write("ok\r\n") == 4 and ring.read_record("\r\n", edit out) == :record(length: 2)
}

test "a closing read stops the dropping even if nothing is waiting" {
  var ring = Ring.new(16), out = [u8('.'); 4]
  expect ring.write("abcde") == 5
  expect ring.read_record("\n", edit out) == :too_long(dropped: 5, has_ended: false)
  expect ring.closing_read("\n", edit out) == :too_long(dropped: 0, has_ended: true)
  expect ring.write("ok\n") == 3 and ring.read_record("\n", edit out) == :record(length: 2)
}

test "an overlong last record is reported as ended, even if all of it was dropped already" {
  var ring = Ring.new(16), out = [u8('.'); 4]
  expect ring.write("toolong") == 7
  expect ring.read_record("\n", edit out) == :too_long(dropped: 7, has_ended: false)
  expect ring.read_record("\n", edit out) == :not_yet
  expect ring.closing_read("", edit out) == :bad_delimiter
  expect ring.closing_read("\n", edit out) == :too_long(dropped: 0, has_ended: true)
  expect ring.closing_read("\n", edit out) == :not_yet
  expect ring.write("OK\n") == 3 and ring.read_record("\n", edit out) == :record(length: 2)
  expect out[..] == "OK..".bytes and ring.read_position == 10
}

test "an overlong last record with a byte still waiting ends only once" {
  var ring = Ring.new(16), out = [u8('.'); 4]
  expect ring.write("toolong") == 7
  expect ring.read_record("\r\n", edit out) == :too_long(dropped: 6, has_ended: false)
  expect ring.read_record("\r\n", edit out) == :not_yet
  expect ring.closing_read("\r\n", edit out) == :too_long(dropped: 1, has_ended: true)
  expect ring.closing_read("\r\n", edit out) == :not_yet
}

test "a closing read doesn't end an overlong record that its delimiter has ended" {
  var ring = Ring.new(16), out = [u8('.'); 4]
  expect ring.write("toolong\n") == 8
  expect ring.read_record("\n", edit out) == :too_long(dropped: 8, has_ended: true)
  expect ring.closing_read("\n", edit out) == :not_yet
}

test "a discard of everything doesn't stop the dropping" {
  var ring = Ring.new(16), out = [u8('.'); 4]
  expect ring.write("toolong") == 7
  expect ring.read_record("\n", edit out) == :too_long(dropped: 7, has_ended: false)
  expect ring.discard(16) == 0 and ring.write("OK\n") == 3
  expect ring.read_record("\n", edit out) == :too_long(dropped: 3, has_ended: true)
}

test "a discard of everything and then closing reads start afresh, as the README shows" {
  var ring = Ring.new(16), out = [u8('.'); 4]
  delimiter = each("\n", "\r\n")
  unwanted = each("", "ab", "toolong")
  expect ring.write(unwanted) == unwanted.size
  _ = ring.read_record(delimiter, edit out)

  ring.discard(ring.count)
  while ring.closing_read(delimiter, edit out) is :too_long(_, _) {}

  expect ring.write("OK{delimiter}") == 2 + delimiter.size
  expect ring.read_record(delimiter, edit out) == :record(length: 2) and out[..] == "OK..".bytes
}

test "a copy of a ring drops a record by itself, and a closing read only stops its own dropping" {
  var ring = Ring.new(16), out = [u8('.'); 4]
  expect ring.write("toolong") == 7
  expect ring.read_record("\n", edit out) == :too_long(dropped: 7, has_ended: false)
  var closed = copy ring
  expect closed.closing_read("\n", edit out) == :too_long(dropped: 0, has_ended: true)
  expect closed.write("OK\n") == 3 and ring.write("OK\n") == 3
  expect closed.read_record("\n", edit out) == :record(length: 2) and out[..] == "OK..".bytes
  expect ring.read_record("\n", edit out) == :too_long(dropped: 3, has_ended: true)
}

test "an empty buffer takes only empty records" {
  var ring = Ring.new(8), out = List<u8>()
  expect ring.write("\na\n\n") == 4
  expect ring.read_record("\n", edit out) == :record(length: 0)
  expect ring.read_record("\n", edit out) == :too_long(dropped: 2, has_ended: true)
  expect ring.read_record("\n", edit out) == :record(length: 0)
  expect ring.read_record("\n", edit out) == :not_yet and ring.read_position == 4
}

test "a ring that only holds its delimiter takes only empty records" {
  var ring = Ring.new(2), out = [u8('.'); 4]
  expect ring.write("a\r") == 2
  expect ring.read_record("\r\n", edit out) == :too_long(dropped: 1, has_ended: false)
  expect ring.read_record("\r\n", edit out) == :not_yet
  expect ring.write("\n") == 1
  expect ring.read_record("\r\n", edit out) == :too_long(dropped: 2, has_ended: true)
  expect ring.write("\r\n") == 2
  expect ring.read_record("\r\n", edit out) == :record(length: 0)
  expect ring.is_empty() and ring.read_position == 1
}

test "closing reads don't let one delimiter overlap the next" {
  var ring = Ring.new(16), out = [u8('.'); 8]
  expect ring.write("xaaaaay") == 7
  expect ring.closing_read("aa", edit out) == :record(length: 1) and out[0] == 'x'
  expect ring.closing_read("aa", edit out) == :record(length: 0)
  expect ring.closing_read("aa", edit out) == :record(length: 2) and out[..2] == "ay".bytes
  expect ring.closing_read("aa", edit out) == :not_yet and ring.read_position == 7
}

test "a delimiter that's too long to remember is still found" {
  var ring = Ring.new(1000), out = [u8('.'); 1000]
  delimiter = "a".repeat(64) + "b"
  expect ring.write("a".repeat(500)) == 500
  expect ring.read_record(delimiter, edit out) == :not_yet
  expect ring.write("b") == 1
  expect ring.read_record(delimiter, edit out) == :record(length: 436)
  expect out[..436] == "a".repeat(436).bytes and ring.is_empty() and ring.read_position == 501
}

test "a search for one delimiter doesn't hide another of the same length" {
  var ring = Ring.new(1000), out = [u8('.'); 1000]
  filler = "x".repeat(300)
  expect ring.write("{filler}ac{filler}") == 602
  expect ring.read_record("ab", edit out) == :not_yet
  expect ring.find("ac") == 300
  expect ring.read_record("ac", edit out) == :record(length: 300) and out[..300] == filler.bytes
  expect ring.count == 300 and ring.read_position == 302
}

test "a shorter buffer makes a record overlong, even if it was searched already" {
  var ring = Ring.new(1000), out = [u8('.'); 400]
  expect ring.write("x".repeat(400)) == 400
  expect ring.read_record("\n", edit out) == :not_yet
  expect ring.read_record("\n", edit out[..399]) == :too_long(dropped: 400, has_ended: false)
  expect ring.write("y\nOK\n") == 5
  expect ring.read_record("\n", edit out) == :too_long(dropped: 2, has_ended: true)
  expect ring.read_record("\n", edit out) == :record(length: 2) and out[..2] == "OK".bytes
  expect ring.read_record("\n", edit out) == :not_yet and ring.read_position == 405
}

test "a closing read ends an overlong record at its own delimiter" {
  var ring = Ring.new(16), out = [u8('.'); 4]
  expect ring.write("toolong") == 7
  expect ring.read_record("\n", edit out) == :too_long(dropped: 7, has_ended: false)
  expect ring.write("z;hi") == 4
  expect ring.closing_read(";", edit out) == :too_long(dropped: 2, has_ended: true)
  expect ring.closing_read(";", edit out) == :record(length: 2) and out[..] == "hi..".bytes
  expect ring.closing_read(";", edit out) == :not_yet and ring.read_position == 11
}

// A ring and a plain one. Each method makes the same call on both, and expects the same outcome.
type Pair { ring: Ring, plain: PlainRing, rng: random.Rng }

fn Pair.new(capacity: Size) -> Pair {
  (ring, plain) = comparison.make_both(capacity)
  Pair { ring, plain, rng: random.new(capacity) }
}

// Returns rings that hold `count` bytes, which the real one has at `start` in its storage.
fn Pair.at(capacity: Size, read_position: Size, start: Size, count: Size) -> Pair {
  var pair = Pair.new(capacity)
  pair.write(read_position)
  pair.discard(read_position)
  pair.write(count)
  move_waiting(edit pair.ring, start)
  pair
}

// Returns rings that hold these bytes, which both have at `start` in their storage.
fn Pair.holding(capacity: Size, start: Size, bytes: [u8]) -> Pair {
  var pair = Pair.at(capacity, start, start, 0)
  pair.write_bytes(bytes)
  move_waiting(edit pair.ring, start)
  pair
}

fn Pair.write(edit self, length: Size) { @write_bytes(@rng.bytes(length)) }

fn Pair.write_bytes(edit self, bytes: [u8]) {
  (accepted, expected) = comparison.write_to_both(edit @ring, edit @plain, bytes)
  expect accepted == expected
  @expect_alike()
}

fn Pair.read(edit self, length: Size) {
  var out = @rng.bytes(length), plain_out = copy out
  (moved, expected) = comparison.read_from_both(edit @ring, edit @plain, edit out, edit plain_out)
  expect moved == expected and out == plain_out
  @expect_alike()
}

fn Pair.peek(edit self, length: Size) {
  var out = @rng.bytes(length), plain_out = copy out
  (copied, expected) = comparison.peek_in_both(@ring, @plain, edit out, edit plain_out)
  expect copied == expected and out == plain_out
}

fn Pair.peek_at(edit self, offset: Size, length: Size) {
  var out = @rng.bytes(length), plain_out = copy out
  (copied, expected) = comparison.peek_at_in_both(@ring, @plain, offset, edit out, edit plain_out)
  expect copied == expected and out == plain_out
}

fn Pair.discard(edit self, length: Size) {
  (dropped, expected) = comparison.discard_from_both(edit @ring, edit @plain, length)
  expect dropped == expected
  @expect_alike()
}

fn Pair.find(self, pattern: [u8], offset: Size) {
  (found, expected) = comparison.find_in_both(@ring, @plain, pattern, offset)
  expect found == expected
}

fn Pair.read_record(edit self, delimiter: [u8], length: Size) {
  var out = @rng.bytes(length), plain_out = copy out
  (answer, expected) =
    comparison.read_record_from_both(edit @ring, edit @plain, delimiter, edit out, edit plain_out)
  expect answer == expected and out == plain_out
  @expect_alike()
}

// Makes a closing read on a copy of the rings.
fn Pair.try_closing(self, delimiter: [u8], length: Size) {
  var closed = copy self
  closed.closing_read(delimiter, length)
}

fn Pair.closing_read(edit self, delimiter: [u8], length: Size) {
  var out = @rng.bytes(length), plain_out = copy out
  (answer, expected) =
    comparison.closing_read_from_both(edit @ring, edit @plain, delimiter, edit out, edit plain_out)
  expect answer == expected and out == plain_out
  @expect_alike()
}

fn Pair.expect_alike(edit self) {
  expect @ring.is_dropping == @plain.is_dropping
  expect @ring.read_position == @plain.read_position and @ring.count == @plain.count
  @peek(@plain.count)
}

fn Pair.try_each_call(self, length: Size) {
  var written = copy self, taken = copy self, discarded = copy self
  written.write(length)
  taken.peek(length)
  for offset in [0, 1, 2, 3, 4, 5, 6, 7, 64] { taken.peek_at(offset, length) }
  taken.read(length)
  discarded.discard(length)
}

test "in every state of a small ring, each call equals moving one byte at a time" {
  for capacity in 0..=6 {
    for read_position in 0..max(capacity, 1) {
      for start in 0..max(capacity, 1) {
        for count in 0..=capacity {
          pair = Pair.at(capacity, read_position, start, count)
          for length in 0..=7 { pair.try_each_call(length) }
        }
      }
    }
  }
}

// Every word of a's and b's, up to this size. With only two letters, matches often overlap.
fn words_up_to(max_size: Size) -> List<List<u8>> {
  var words = List<List<u8>>()
  for size in 0..=max_size {
    for bits in 0..1 << size {
      words.push(List.filled_by(size, i => u8('a' + ((bits >> i) & 1))))
    }
  }

  words
}

test "in every state of a small ring, a find equals comparing one byte at a time" {
  patterns = words_up_to(5)
  for capacity in 0..=6 {
    for start in 0..max(capacity, 1) {
      for waiting in words_up_to(capacity) {
        pair = Pair.holding(capacity, start, waiting)
        for pattern in patterns {
          for offset in 0..=waiting.size + 1 { pair.find(pattern, offset) }
        }
      }
    }
  }
}

test "in every state of a small ring, a record or a closing read equals doing it one byte at a time" {
  delimiters = words_up_to(3)
  for capacity in 0..=5 {
    for start in 0..max(capacity, 1) {
      for waiting in words_up_to(capacity) {
        pair = Pair.holding(capacity, start, waiting)
        for delimiter in delimiters {
          for length in 0..=capacity {
            // The first call may start the dropping, which the others then have to carry on.
            var reader = copy pair
            for _ in 0..3 {
              reader.try_closing(delimiter, length)
              reader.read_record(delimiter, length)
              reader.try_closing(delimiter, length)
              reader.write_bytes(waiting[waiting.size / 2..])
            }
          }
        }
      }
    }
  }
}

test "at the limits of a short request, each call equals moving one byte at a time" {
  capacity = 200
  for start in [0, 71, 72, 73, 135, 136, 137, 198, 199] {
    for count in [0, 1, 63, 64, 65, 127, 128, 129, 135, 136, 137, 199, 200] {
      pair = Pair.at(capacity, 150, start, count)
      for length in [0, 1, 2, 3, 4, 15, 16, 63, 64, 65, 127, 128, 129] {
        pair.try_each_call(length)
      }
    }
  }
}

test "each long call equals moving one byte at a time, whether or not it's aligned" {
  capacity = 1024
  for start in [0, 1, 64, 767, 768, 960] {
    for count in [0, 1, 64, 255, 256, 257, 768, 1024] {
      pair = Pair.at(capacity, 900, start, count)
      for length in [129, 255, 256, 257, 1024, 1025] { pair.try_each_call(length) }
    }
  }
}

test "a consumer that keeps up keeps a large ring within its first pages" {
  var ring = Ring.new(100_000), out = [u8(0); 700], sent = 0
  while sent < 3 * ring.capacity() {
    sent += ring.write([u8(1); 300])
    if ring.count >= out.size { expect ring.read(edit out) == out.size }
    expect ring.read_position == (sent - ring.count) % ring.capacity()
  }

  expect ring.storage[8192..].all(byte => byte == 0)
}

test "a write slides only a few bytes that don't wrap, and a caller can't tell" {
  capacity = 100_000
  for (start, count, slides) in [
    (1, 0, true),
    (1601, 100, true),
    (1600, 100, false),
    (90_000, 4096, true),
    (90_000, 4097, false),
    (capacity - 100, 100, true),
    (capacity - 100, 101, false),
  ] {
    var pair = Pair.at(capacity, start, start, count)
    pair.write(200)
    expect pair.ring.start == if slides { 0 } else { start }
    pair.write(capacity)
    pair.read(capacity)
  }
}

// No claim limits a call's work. If these calls each made a pass over the storage, or over the
// waiting bytes, the test would run out of steps.
test "a short call does little work on a large ring" {
  capacity = 1 << 22
  var ring = Ring.new(capacity), bytes = [u8(1); 200]
  for start in [0, 1, capacity / 2, capacity - 1] {
    for count in [0, 200, capacity / 2 - 1, capacity - 200] {
      for length in [1, 100, 200] {
        for _ in 0..5000 {
          set_waiting(edit ring, start, count)
          expect ring.write(bytes[..length]) == length
          expect ring.peek(edit bytes[..length]) == length
          expect ring.peek_at(count, edit bytes[..length]) == length
          expect ring.read(edit bytes[..length]) == length
          expect ring.discard(length) == min(length, count)
        }
      }
    }
  }
}

test "a find or a record does little work if its match comes early in a large ring" {
  capacity = 1 << 22
  delimiter = each("\r\n", "\r\nEND")
  var bytes = List.filled(capacity, u8(0)), out = [u8(0); 200]
  for i, byte in delimiter.bytes { bytes[100 + i] = byte }
  for start in [0, capacity / 2, capacity - 101, capacity - 1] {
    var ring = Ring.new(capacity)
    expect ring.write(bytes) == capacity
    move_waiting(edit ring, start)
    for _ in 0..50_000 {
      set_waiting(edit ring, start, capacity)
      expect ring.find(delimiter, 1) == 100
      expect ring.read_record(delimiter, edit out) == :record(length: 100)
    }
  }
}

// If each call searched all of the waiting bytes, this would run out of steps.
test "a million letters that are written one at a time aren't searched afresh after each" {
  record = List.filled_by(1_000_000, i => u8('a' + i % 26))
  wire = concat([record, "\r\n"])
  var ring = Ring.new(wire.size), out = List.filled(record.size, u8(0))
  for burst in wire.chunks(1) {
    expect ring.read_record("\r\n", edit out) == :not_yet and ring.write(burst) == 1
  }

  expect ring.read_record("\r\n", edit out) == :record(length: record.size) and out == record
}

// Megabytes are waiting, so a call that searched them again would soon run out of steps.
test "reading a record only works on what's new, with any delimiter of up to 64 bytes" {
  var rng = random.new(each(0..20))
  size = each(1, 64, rng.between(2, 63))
  var delimiter = List.filled_by(size, _ => u8('a' + rng.below(2)))
  delimiter[rng.below(size)] = '!'
  unit = List.filled_by(rng.between(1, 4), _ => u8('a' + rng.below(2)))
  backlog = unit.repeat((1 << 22) / unit.size)

  // The wrap comes in the backlog, or among the pieces that follow it.
  var ring = Ring.new(5_000_000), out = List.filled(5_000_000, u8(0))
  expect ring.write(backlog) == backlog.size
  move_waiting(edit ring, rng.between(750_000, 750_000 + (4_000_000 >> rng.below(8))))

  // The search may have begun with another delimiter.
  if rng.below(2) == 0 { expect ring.read_record("?", edit out) == :not_yet }
  for _ in 0..30_000 {
    expect ring.read_record(delimiter, edit out) == :not_yet
    _ = ring.write(backlog[..rng.between(0, 8)])
    _ = ring.read(edit out[..rng.below(3)])
    ring.discard(rng.below(3))
  }

  length = ring.count
  expect ring.write(delimiter) == size
  expect ring.read_record(delimiter, edit out) == :record(length: length)
}

test "random calls equal moving one byte at a time" (capacity: u16, longest: u16, seed: u32) {
  var pair = Pair.new(capacity), rng = random.new(seed)
  for _ in 0..40 {
    length = rng.between(0, longest >> rng.below(12))
    match rng.below(8) {
      0 | 1 => pair.write(length)
      2 => pair.read(length)
      3 => pair.peek(length)
      4 => pair.peek_at(rng.between(0, pair.ring.count + 1), length)
      5 => pair.read_record(rng.bytes(rng.below(3)), length)
      6 => pair.closing_read(rng.bytes(rng.below(3)), length)
      else => pair.discard(length)
    }
  }
}

// The delimiters are rare enough for a search to get far, and some differ only in their length or
// their last byte. The longest is too long to remember.
test "a search that's resumed equals one that starts afresh" (seed: u32) {
  long = "a".repeat(63)
  delimiters: List<Text> = ["b", "ab", "ac", "abc", "{long}b", "{long}c", "{long}ab"]
  var rng = random.new(seed), delimiter = delimiters[0]
  var pair = Pair.holding(1500, rng.below(1500), "")
  for _ in 0..300 {
    length = rng.below(1 << rng.below(10))
    match rng.below(12) {
      0 | 1 => delimiter = delimiters[rng.below(delimiters.size)]
      2 => pair.read(length)
      3 => pair.discard(length)
      4 => pair.write_bytes(if rng.below(2) == 0 { "b" } else { "c" })
      5 => pair.try_closing(delimiter, 1500)
      6 | 7 => pair.write_bytes("a".repeat(rng.below(300)))
      else => pair.read_record(delimiter, 1500 - length)
    }
  }
}

type Step = write(List<u8>) | read(u8) | peek(u8) | discard(u8)

// The model knows nothing of positions or wrapping.
test "it behaves like a list with a limit on its size" (capacity: u8, steps: List<Step>) {
  var ring = Ring.new(capacity), model = List<u8>()
  for step in steps {
    match step {
      :write(bytes) => {
        fitting = bytes.first_items(capacity - model.size)
        expect ring.write(bytes) == fitting.size
        model.extend(fitting)
      }
      :read(length) => {
        var out = List.filled(length, u8(0))
        moved = ring.read(edit out)
        expect out[..moved] == model.first_items(length)
        model.remove_range(0, moved)
      }
      :peek(length) => {
        var out = List.filled(length, u8(0))
        copied = ring.peek(edit out)
        expect out[..copied] == model.first_items(length)
      }
      :discard(length) => {
        dropped = ring.discard(length)
        expect dropped == model.first_items(length).size
        model.remove_range(0, dropped)
      }
    }

    expect ring.count == model.size and ring.free_space() == capacity - model.size
    expect ring.is_empty() == model.is_empty() and ring.is_full() == (model.size == capacity)
  }
}

// The model splits the whole stream at once, and knows nothing of rings, bursts or dropping.
test "the records are the same however the stream is cut, and wherever it wraps" (seed: u32) {
  var rng = random.new(seed)
  letters = rng.between(2, 5)
  delimiter = List.filled_by(rng.between(1, 4), _ => u8('a' + rng.below(letters)))
  stream = List.filled_by(600, _ => u8('a' + rng.below(letters)))
  var ring = Ring.new(delimiter.size + rng.below(1 << rng.below(9)))
  var out = List.filled(rng.below(1 << rng.below(9)), u8(0))

  var expected = List<List<u8>>(), overlong = 0, rest = stream[..]
  while rest.cut_bytes(delimiter) is (record, some(after)) {
    fits = record.size <= out.size and record.size + delimiter.size <= ring.capacity()
    if fits { expected.push(copy record) } else { overlong += 1 }
    rest = after
  }

  var records = List<List<u8>>(), ended = 0, sent = 0, reported = 0
  longest_burst = 1 << rng.below(9)
  while sent < stream.size {
    accepted = ring.write(stream[sent..].first_items(rng.between(1, longest_burst)))
    expect accepted > 0
    sent += accepted
    loop {
      match ring.read_record(delimiter, edit out) {
        :record(length) => {
          records.push(copy out[..length])
          reported += length + delimiter.size
        }
        :too_long(dropped, has_ended) => {
          reported += dropped
          ended += Int(has_ended)
        }
        :not_yet | :bad_delimiter => break
      }
    }

    expect reported + ring.count == sent
  }

  expect records == expected and ended == overlong

  // The stream ends, so what's after its last delimiter is a record too.
  limit = min(out.size, ring.capacity() - delimiter.size)
  waiting = ring.count
  answer = ring.closing_read(delimiter, edit out)
  if rest.is_empty() {
    expect answer == :not_yet
  } else if rest.size <= limit {
    expect answer == :record(length: rest.size) and out[..rest.size] == rest
  } else {
    expect answer == :too_long(dropped: waiting, has_ended: true)
  }

  expect ring.is_empty() and not ring.is_dropping
}
