import ./tests/pair { Pair }

// Says that the waiting bytes are the `count` at `start` in the storage, whatever is there. It's
// the only place where a test sets a ring's fields.
//
// The bookmark was about other bytes, so it's cleared. A new one says nothing, so it's true of any.
pub fn set_waiting(edit ring: Ring, start: Size, count: Size) {
  ring.bookmark = Bookmark.new()
  ring.start = start
  ring.count = count
}

// Moves the waiting bytes to `start` in the storage. Calls can't always get them there, since a
// write may slide them back.
pub fn move_waiting(edit ring: Ring, start: Size) {
  ring.storage.rotate_left(ring.start)
  ring.storage.rotate_right(start)
  set_waiting(edit ring, start, ring.count)
}

// `is_dropping_a_record` is only for claims.
pub fn is_dropping(ring: Ring) -> Bool { ring.is_dropping }

test "a new ring is empty" {
  ring = Ring.new(5)
  expect ring.capacity() == 5 and ring.count == 0 and ring.free_space() == 5
  expect ring.is_empty() and not ring.is_full()
}

test "a write accepts only what fits" {
  var ring = Ring.new(5)
  expect ring.write("abc") == 3
  expect ring.write("defg") == 2
  expect ring.is_full() and ring.write("h") == 0
  expect ring.storage == "abcde".bytes
}

test "a write carries on at the start of the storage" {
  var ring = Ring.new(5)
  expect ring.write("...a") == 4 and ring.discard(3) == 3
  expect ring.write("bcd") == 3
  expect ring.storage == "cd.ab".bytes and ring.read_position == 3 and ring.count == 4
}

test "a read returns only what's waiting, and leaves the rest of the buffer alone" {
  var ring = Ring.new(5), out = [u8('.'); 4]
  expect ring.write("ab") == 2
  expect ring.read(edit out) == 2 and out[..] == "ab..".bytes
  expect ring.read(edit out) == 0 and out[..] == "ab..".bytes
  expect ring.is_empty() and ring.read_position == 2
}

test "a read carries on at the start of the storage" {
  var ring = Ring.new(5), out = [u8(0); 3]
  expect ring.write("...ab") == 5 and ring.discard(3) == 3 and ring.write("cd") == 2
  expect ring.storage == "cd.ab".bytes
  expect ring.read(edit out) == 3 and out[..] == "abc".bytes
  expect ring.read_position == 1 and ring.count == 1
}

test "a peek consumes nothing, and a discard drops the oldest bytes" {
  var ring = Ring.new(5), out = [u8(0); 2]
  expect ring.write("abcde") == 5
  expect ring.peek(edit out) == 2 and out[..] == "ab".bytes and ring.count == 5
  expect ring.discard(1) == 1
  expect ring.peek(edit out) == 2 and out[..] == "bc".bytes
  expect ring.discard(1 << 56) == 4 and ring.is_empty()
}

// Returns a ring that holds "efghij", with the wrap between the h and the i.
fn wrapped_ring() -> Ring {
  var ring = Ring.new(8)
  expect ring.write("abcdef") == 6 and ring.discard(4) == 4 and ring.write("ghij") == 4
  ring
}

test "a peek at an offset starts that many bytes in, and consumes nothing" {
  ring = wrapped_ring()
  var out = [u8('.'); 5]
  expect ring.peek_at(3, edit out) == 3 and out[..] == "hij..".bytes
  expect ring.peek_at(each(6, 1000, 1 << 56), edit out) == 0 and out[..] == "hij..".bytes
  expect ring.count == 6 and ring.read_position == 4
}

test "a find gives the first match at or after an offset, even across the wrap" {
  ring = wrapped_ring()
  expect ring.find("hi") == 3 and ring.find("hi", 3) == 3
  expect ring.find("hi", each(4, 6, 7, 1 << 56)) is none
}

test "a find doesn't match bytes that have been consumed, or an empty pattern" {
  expect wrapped_ring().find(each("de", "jc", ""), 0) is none
}

test "a ring with no capacity is both empty and full" {
  var ring = Ring.new(0), out = [u8(0); 1]
  expect ring.is_empty() and ring.is_full()
  expect ring.write("a") == 0
  expect ring.peek(edit out) == 0 and ring.read(edit out) == 0 and ring.discard(1) == 0
}

test "a record is handed over once its whole delimiter is waiting, and may be empty" {
  var ring = Ring.new(16), out = [u8('.'); 8]
  expect ring.write("OK\r") == 3
  expect ring.read_record("\r\n", edit out) == :not_yet
  expect ring.write("\n\r\nAT") == 5
  expect ring.read_record("\r\n", edit out) == :record(length: 2)
  expect ring.read_record("\r\n", edit out) == :record(length: 0)
  expect ring.read_record("\r\n", edit out) == :not_yet
  expect out[..] == "OK......".bytes and ring.count == 2 and ring.read_position == 6
}

test "a record that's longer than the buffer is dropped with its delimiter" {
  var ring = Ring.new(16), out = [u8('.'); 4]
  expect ring.write("abcd\r\nabcde\r\nx\r\n") == 16
  expect ring.read_record("\r\n", edit out) == :record(length: 4) and out[..] == "abcd".bytes
  expect ring.read_record("\r\n", edit out) == :too_long(dropped: 7, has_ended: true)
  expect ring.read_record("\r\n", edit out) == :record(length: 1)
  expect ring.read_record("\r\n", edit out) == :not_yet
  expect out[..] == "xbcd".bytes and ring.count == 0 and ring.read_position == 0
}

test "a record that fills the ring is dropped, apart from what may start its delimiter" {
  var ring = Ring.new(8), out = [u8('.'); 100]
  expect ring.write("abcdefg\r") == 8
  expect ring.read_record("\r\n", edit out) == :too_long(dropped: 7, has_ended: false)
  expect ring.read_record("\r\n", edit out) == :not_yet and ring.count == 1
  expect ring.write("\nhi\r\n") == 5
  expect ring.read_record("\r\n", edit out) == :too_long(dropped: 2, has_ended: true)
  expect ring.read_record("\r\n", edit out) == :record(length: 2) and out[..3] == "hi.".bytes
  expect ring.read_record("\r\n", edit out) == :not_yet and ring.read_position == 5
}

test "a plain read sees the rest of an overlong record, and doesn't stop the dropping" {
  var ring = Ring.new(16), out = [u8('.'); 3], byte = [u8('.')]
  expect ring.write("abc") == 3 and ring.read_record("\n", edit out) == :not_yet
  expect ring.write("d") == 1
  expect ring.read_record("\n", edit out) == :too_long(dropped: 4, has_ended: false)
  expect ring.write("ef\nok\n") == 6
  expect ring.read(edit byte) == 1 and byte[0] == 'e'
  expect ring.read_record("\n", edit out) == :too_long(dropped: 2, has_ended: true)
  expect ring.read_record("\n", edit out) == :record(length: 2) and out[..] == "ok.".bytes
}

test "a record may end with the start of its delimiter, however it's written" {
  var ring = Ring.new(8), out = [u8('.'); 2]
  size = each(1, 5)
  var answers = List<RecordAnswer>()
  for burst in "xaaab".bytes.chunks(size) {
    expect ring.write(burst) == size
    answers.push(ring.read_record("aab", edit out))
  }

  expect answers.pop() == :record(length: 2) and out[..] == "xa".bytes
  expect answers.all(answer => answer == :not_yet)
}

test "a delimiter that's empty or longer than the capacity is bad" {
  var ring = Ring.new(2), out = [u8('.'); 4]
  expect ring.write("\r\n") == 2
  expect ring.read_record(each("", "END"), edit out) == :bad_delimiter and ring.count == 2
  expect ring.read_record("\r\n", edit out) == :record(length: 0) and out[..] == "....".bytes

  var no_room = Ring.new(0)
  expect no_room.read_record("\n", edit out) == :bad_delimiter
}

test "the dropping outlasts a longer buffer, a bad delimiter and a discard of its delimiter" {
  var ring = Ring.new(16), out = [u8('.'); 8]
  expect ring.write("abc") == 3
  expect ring.read_record("\n", edit out[..2]) == :too_long(dropped: 3, has_ended: false)
  expect ring.read_record("", edit out) == :bad_delimiter
  expect ring.write("d") == 1
  expect ring.read_record("\n", edit out) == :too_long(dropped: 1, has_ended: false)
  expect ring.write("\n") == 1 and ring.discard(1) == 1 and ring.write("e;") == 2
  expect ring.read_record(";", edit out) == :too_long(dropped: 2, has_ended: true)
  expect out[..] == "........".bytes
}

test "a record of zeros that wraps ends at the start code that follows it" {
  zeros = List.filled(1_048_576, u8(0))
  start_code = [u8(0), 0, 1]
  var ring = Ring.new(zeros.size), out = List.filled(zeros.size, u8(9))
  expect ring.write(zeros) == zeros.size and ring.discard(786_432) == 786_432
  expect ring.write(zeros[..524_288]) == 524_288
  expect ring.read_record(start_code, edit out) == :not_yet and ring.count == 786_432
  expect ring.write([1]) == 1
  expect ring.read_record(start_code, edit out) == :record(length: 786_430)
  expect out[..786_430] == zeros[..786_430] and out[786_430] == 9
  expect ring.is_empty() and ring.read_position == 524_289
}

test "the delimiter may change, and bytes may be discarded, while a long record is arriving" {
  var ring = Ring.new(200_000), out = List.filled(200_000, u8(0))
  expect ring.write("a;" + "x".repeat(99_998)) == 100_000
  expect ring.read_record("\r\n", edit out) == :not_yet
  expect ring.read_record(";", edit out) == :record(length: 1) and out[0] == 'a'
  expect ring.read_record(";", edit out) == :not_yet
  expect ring.discard(99_990) == 99_990 and ring.write("\r") == 1
  expect ring.read_record("\r\n", edit out) == :not_yet
  expect ring.write("\nhi") == 3
  expect ring.read_record("\r\n", edit out) == :record(length: 8) and out[..8] == "xxxxxxxx".bytes
  expect ring.read_record("\r\n", edit out) == :not_yet
  expect ring.count == 2 and ring.read_position == 100_002
}

test "a closing read hands over the last record, which has no delimiter" {
  var ring = Ring.new(16), out = [u8('.'); 8]
  expect ring.write("OK\r\nDONE") == 8
  expect ring.read_record("\r\n", edit out) == :record(length: 2) and out[..2] == "OK".bytes
  expect ring.read_record("\r\n", edit out) == :not_yet
  expect ring.closing_read("\r\n", edit out) == :record(length: 4)
  expect ring.closing_read("\r\n", edit out) == :not_yet
  expect out[..] == "DONE....".bytes and ring.count == 0 and ring.read_position == 8
}

test "closing reads hand over the whole records first" {
  var ring = Ring.new(16), out = [u8('.'); 8]
  expect ring.write("one\r\n\r\nto") == 9
  expect ring.closing_read("\r\n", edit out) == :record(length: 3) and out[..3] == "one".bytes
  expect ring.closing_read("\r\n", edit out) == :record(length: 0)
  expect ring.closing_read("\r\n", edit out) == :record(length: 2)
  expect ring.closing_read("\r\n", edit out) == :not_yet
  expect out[..] == "toe.....".bytes and ring.read_position == 9
}

test "a stream that's empty or ends with its delimiter gets no extra record" {
  var ring = Ring.new(16), out = [u8('.'); 8]
  expect ring.closing_read("\r\n", edit out) == :not_yet
  expect ring.write("OK\r\n") == 4
  expect ring.closing_read("\r\n", edit out) == :record(length: 2) and out[..] == "OK......".bytes
  expect ring.closing_read("\r\n", edit out) == :not_yet
}

test "the start of a delimiter is part of the last record, and doesn't join the next stream" {
  var ring = Ring.new(16), out = [u8('.'); 8]
  expect ring.write("ab\r") == 3
  expect ring.closing_read("\r\n", edit out) == :record(length: 3) and out[..3] == "ab\r".bytes
  expect ring.closing_read("\r\n", edit out) == :not_yet
  expect ring.write("\nhi\r\n") == 5
  expect ring.read_record("\r\n", edit out) == :record(length: 3) and out[..3] == "\nhi".bytes
  expect ring.read_position == 8
}

test "the last record may wrap" {
  var ring = Ring.new(8), out = [u8('.'); 8]
  expect ring.write("abcde\n") == 6
  expect ring.read_record("\n", edit out) == :record(length: 5) and out[..5] == "abcde".bytes
  expect ring.write("vwxyz") == 5
  expect ring.closing_read("\n", edit out) == :record(length: 5)
  expect out[..] == "vwxyz...".bytes and ring.read_position == 3
}

test "a last record that's longer than the buffer is dropped" {
  var ring = Ring.new(16), out = [u8('.'); 4]
  expect ring.write("abcd") == 4
  expect ring.closing_read("\r\n", edit out) == :record(length: 4) and out[..] == "abcd".bytes
  expect ring.closing_read("\r\n", edit out) == :not_yet
  expect ring.write("vwxyz") == 5
  expect ring.closing_read("\r\n", edit out) == :too_long(dropped: 5, has_ended: true)
  expect ring.closing_read("\r\n", edit out) == :not_yet and out[..] == "abcd".bytes
  expect ring.write("q\r\n") == 3
  expect ring.read_record("\r\n", edit out) == :record(length: 1) and out[0] == 'q'
  expect ring.read_position == 12
}

test "a closing read with a bad delimiter consumes nothing" {
  var ring = Ring.new(2), out = [u8('.'); 4]
  expect ring.write("ab") == 2
  expect ring.closing_read(each("", "END"), edit out) == :bad_delimiter and ring.count == 2
}

test "the last record's limit leaves room for a delimiter, though it has none" {
  var ring = Ring.new(8), out = [u8('.'); 8]
  expect ring.write("abcdef") == 6 and ring.closing_read("\r\n", edit out) == :record(length: 6)
  size = each(7, 8)
  expect ring.write("stuvwxyz".bytes[..size]) == size
  expect ring.closing_read("\r\n", edit out) == :too_long(dropped: size, has_ended: true)
  expect out[..] == "abcdef..".bytes and ring.is_empty()
}

test "a closing read doesn't hand over the tail of an overlong record" {
  var ring = Ring.new(16), out = [u8('.'); 4]
  expect ring.write("abcdefg") == 7
  expect ring.read_record("\r\n", edit out) == :too_long(dropped: 6, has_ended: false)
  tail = each("", "hi")
  expect ring.write(tail) == tail.size
  expect ring.closing_read("\r\n", edit out) == :too_long(dropped: 1 + tail.size, has_ended: true)
  expect ring.closing_read("\r\n", edit out) == :not_yet and out[..] == "....".bytes
  expect ring.write("ok\r\n") == 4 and ring.read_record("\r\n", edit out) == :record(length: 2)
}

test "a closing read stops the dropping even if nothing is waiting" {
  var ring = Ring.new(16), out = [u8('.'); 4]
  expect ring.write("abcde") == 5
  expect ring.read_record("\n", edit out) == :too_long(dropped: 5, has_ended: false)
  expect ring.closing_read("\n", edit out) == :too_long(dropped: 0, has_ended: true)
  expect ring.write("ok\n") == 3 and ring.read_record("\n", edit out) == :record(length: 2)
}

test "an overlong last record is reported as ended, even if all of it was dropped already" {
  var ring = Ring.new(16), out = [u8('.'); 4]
  expect ring.write("toolong") == 7
  expect ring.read_record("\n", edit out) == :too_long(dropped: 7, has_ended: false)
  expect ring.read_record("\n", edit out) == :not_yet
  expect ring.closing_read("", edit out) == :bad_delimiter
  expect ring.closing_read("\n", edit out) == :too_long(dropped: 0, has_ended: true)
  expect ring.closing_read("\n", edit out) == :not_yet
  expect ring.write("OK\n") == 3 and ring.read_record("\n", edit out) == :record(length: 2)
  expect out[..] == "OK..".bytes and ring.read_position == 10
}

test "an overlong last record with a byte still waiting ends only once" {
  var ring = Ring.new(16), out = [u8('.'); 4]
  expect ring.write("toolong") == 7
  expect ring.read_record("\r\n", edit out) == :too_long(dropped: 6, has_ended: false)
  expect ring.read_record("\r\n", edit out) == :not_yet
  expect ring.closing_read("\r\n", edit out) == :too_long(dropped: 1, has_ended: true)
  expect ring.closing_read("\r\n", edit out) == :not_yet
}

test "a closing read doesn't end an overlong record that its delimiter has ended" {
  var ring = Ring.new(16), out = [u8('.'); 4]
  expect ring.write("toolong\n") == 8
  expect ring.read_record("\n", edit out) == :too_long(dropped: 8, has_ended: true)
  expect ring.closing_read("\n", edit out) == :not_yet
}

test "a discard of everything doesn't stop the dropping" {
  var ring = Ring.new(16), out = [u8('.'); 4]
  expect ring.write("toolong") == 7
  expect ring.read_record("\n", edit out) == :too_long(dropped: 7, has_ended: false)
  expect ring.discard(16) == 0 and ring.write("OK\n") == 3
  expect ring.read_record("\n", edit out) == :too_long(dropped: 3, has_ended: true)
}

test "a discard of everything and then closing reads start afresh, as the README shows" {
  var ring = Ring.new(16), out = [u8('.'); 4]
  delimiter = each("\n", "\r\n")
  unwanted = each("", "ab", "toolong")
  expect ring.write(unwanted) == unwanted.size
  _ = ring.read_record(delimiter, edit out)

  ring.discard(ring.count)
  while ring.closing_read(delimiter, edit out) is :too_long(_, _) {}

  expect ring.write("OK{delimiter}") == 2 + delimiter.size
  expect ring.read_record(delimiter, edit out) == :record(length: 2) and out[..] == "OK..".bytes
}

test "a copy of a ring drops a record by itself, and a closing read only stops its own dropping" {
  var ring = Ring.new(16), out = [u8('.'); 4]
  expect ring.write("toolong") == 7
  expect ring.read_record("\n", edit out) == :too_long(dropped: 7, has_ended: false)
  var closed = copy ring
  expect closed.closing_read("\n", edit out) == :too_long(dropped: 0, has_ended: true)
  expect closed.write("OK\n") == 3 and ring.write("OK\n") == 3
  expect closed.read_record("\n", edit out) == :record(length: 2) and out[..] == "OK..".bytes
  expect ring.read_record("\n", edit out) == :too_long(dropped: 3, has_ended: true)
}

test "an empty buffer takes only empty records" {
  var ring = Ring.new(8), out = List<u8>()
  expect ring.write("\na\n\n") == 4
  expect ring.read_record("\n", edit out) == :record(length: 0)
  expect ring.read_record("\n", edit out) == :too_long(dropped: 2, has_ended: true)
  expect ring.read_record("\n", edit out) == :record(length: 0)
  expect ring.read_record("\n", edit out) == :not_yet and ring.read_position == 4
}

test "a ring that only holds its delimiter takes only empty records" {
  var ring = Ring.new(2), out = [u8('.'); 4]
  expect ring.write("a\r") == 2
  expect ring.read_record("\r\n", edit out) == :too_long(dropped: 1, has_ended: false)
  expect ring.read_record("\r\n", edit out) == :not_yet
  expect ring.write("\n") == 1
  expect ring.read_record("\r\n", edit out) == :too_long(dropped: 2, has_ended: true)
  expect ring.write("\r\n") == 2
  expect ring.read_record("\r\n", edit out) == :record(length: 0)
  expect ring.is_empty() and ring.read_position == 1
}

test "closing reads don't let one delimiter overlap the next" {
  var ring = Ring.new(16), out = [u8('.'); 8]
  expect ring.write("xaaaaay") == 7
  expect ring.closing_read("aa", edit out) == :record(length: 1) and out[0] == 'x'
  expect ring.closing_read("aa", edit out) == :record(length: 0)
  expect ring.closing_read("aa", edit out) == :record(length: 2) and out[..2] == "ay".bytes
  expect ring.closing_read("aa", edit out) == :not_yet and ring.read_position == 7
}

test "a delimiter that's too long to remember is still found" {
  var ring = Ring.new(1000), out = [u8('.'); 1000]
  delimiter = "a".repeat(64) + "b"
  expect ring.write("a".repeat(500)) == 500
  expect ring.read_record(delimiter, edit out) == :not_yet
  expect ring.write("b") == 1
  expect ring.read_record(delimiter, edit out) == :record(length: 436)
  expect out[..436] == "a".repeat(436).bytes and ring.is_empty() and ring.read_position == 501
}

test "a search for one delimiter doesn't hide another of the same length" {
  var ring = Ring.new(1000), out = [u8('.'); 1000]
  filler = "x".repeat(300)
  expect ring.write("{filler}ac{filler}") == 602
  expect ring.read_record("ab", edit out) == :not_yet
  expect ring.find("ac") == 300
  expect ring.read_record("ac", edit out) == :record(length: 300) and out[..300] == filler.bytes
  expect ring.count == 300 and ring.read_position == 302
}

test "a shorter buffer makes a record overlong, even if it was searched already" {
  var ring = Ring.new(1000), out = [u8('.'); 400]
  expect ring.write("x".repeat(400)) == 400
  expect ring.read_record("\n", edit out) == :not_yet
  expect ring.read_record("\n", edit out[..399]) == :too_long(dropped: 400, has_ended: false)
  expect ring.write("y\nOK\n") == 5
  expect ring.read_record("\n", edit out) == :too_long(dropped: 2, has_ended: true)
  expect ring.read_record("\n", edit out) == :record(length: 2) and out[..2] == "OK".bytes
  expect ring.read_record("\n", edit out) == :not_yet and ring.read_position == 405
}

test "a closing read ends an overlong record at its own delimiter" {
  var ring = Ring.new(16), out = [u8('.'); 4]
  expect ring.write("toolong") == 7
  expect ring.read_record("\n", edit out) == :too_long(dropped: 7, has_ended: false)
  expect ring.write("z;hi") == 4
  expect ring.closing_read(";", edit out) == :too_long(dropped: 2, has_ended: true)
  expect ring.closing_read(";", edit out) == :record(length: 2) and out[..] == "hi..".bytes
  expect ring.closing_read(";", edit out) == :not_yet and ring.read_position == 11
}

test "a consumer that keeps up keeps a large ring within its first pages" {
  var ring = Ring.new(100_000), out = [u8(0); 700], sent = 0
  while sent < 3 * ring.capacity() {
    sent += ring.write([u8(1); 300])
    if ring.count >= out.size { expect ring.read(edit out) == out.size }
    expect ring.read_position == (sent - ring.count) % ring.capacity()
  }

  expect ring.storage[8192..].all(byte => byte == 0)
}

test "a write slides only a few bytes that don't wrap, and a caller can't tell" {
  capacity = 100_000
  for (start, count, slides) in [
    (1, 0, true),
    (1601, 100, true),
    (1600, 100, false),
    (90_000, 4096, true),
    (90_000, 4097, false),
    (capacity - 100, 100, true),
    (capacity - 100, 101, false),
  ] {
    var pair = Pair.at(capacity, start, start, count)
    pair.write(200)
    expect pair.ring.start == if slides { 0 } else { start }
    pair.write(capacity)
    pair.read(capacity)
  }
}
