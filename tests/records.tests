// Worked cases of `read_record`.

import ringbuf { RecordAnswer, Ring }

// Whole records.

test "a record is handed over once its whole delimiter is waiting, and may be empty" {
  var ring = Ring.new(16), out = [u8('.'); 8]
  expect ring.write("OK\r") == 3
  expect ring.read_record("\r\n", edit out) == :not_yet
  expect ring.write("\n\r\nAT") == 5
  expect ring.read_record("\r\n", edit out) == :record(length: 2)
  expect ring.read_record("\r\n", edit out) == :record(length: 0)
  expect ring.read_record("\r\n", edit out) == :not_yet
  expect out[..] == "OK......".bytes and ring.count == 2 and ring.read_position == 6
}

test "a record may end with the start of its delimiter, however it's written" {
  var ring = Ring.new(8), out = [u8('.'); 2]
  size = each(1, 5)
  var answers = List<RecordAnswer>()
  for burst in "xaaab".bytes.chunks(size) {
    expect ring.write(burst) == size
    answers.push(ring.read_record("aab", edit out))
  }

  expect answers.pop() == :record(length: 2) and out[..] == "xa".bytes
  expect answers.all(answer => answer == :not_yet)
}

test "a delimiter that's empty or longer than the capacity is bad" {
  var ring = Ring.new(2), out = [u8('.'); 4]
  expect ring.write("\r\n") == 2
  expect ring.read_record(each("", "END"), edit out) == :bad_delimiter and ring.count == 2
  expect ring.read_record("\r\n", edit out) == :record(length: 0) and out[..] == "....".bytes

  var no_room = Ring.new(0)
  expect no_room.read_record("\n", edit out) == :bad_delimiter
}

// Long records, where the ring remembers how far it has searched.

test "a record of zeros that wraps ends at the start code that follows it" {
  zeros = List.filled(1_048_576, u8(0))
  start_code = [u8(0), 0, 1]
  var ring = Ring.new(zeros.size), out = List.filled(zeros.size, u8(9))
  expect ring.write(zeros) == zeros.size and ring.discard(786_432) == 786_432
  expect ring.write(zeros[..524_288]) == 524_288
  expect ring.read_record(start_code, edit out) == :not_yet and ring.count == 786_432
  expect ring.write([1]) == 1
  expect ring.read_record(start_code, edit out) == :record(length: 786_430)
  expect out[..786_430] == zeros[..786_430] and out[786_430] == 9
  expect ring.is_empty() and ring.read_position == 524_289
}

test "the delimiter may change, and bytes may be discarded, while a long record is arriving" {
  var ring = Ring.new(200_000), out = List.filled(200_000, u8(0))
  expect ring.write("a;" + "x".repeat(99_998)) == 100_000
  expect ring.read_record("\r\n", edit out) == :not_yet
  expect ring.read_record(";", edit out) == :record(length: 1) and out[0] == 'a'
  expect ring.read_record(";", edit out) == :not_yet
  expect ring.discard(99_990) == 99_990 and ring.write("\r") == 1
  expect ring.read_record("\r\n", edit out) == :not_yet
  expect ring.write("\nhi") == 3
  expect ring.read_record("\r\n", edit out) == :record(length: 8) and out[..8] == "xxxxxxxx".bytes
  expect ring.read_record("\r\n", edit out) == :not_yet
  expect ring.count == 2 and ring.read_position == 100_002
}

test "a search for one delimiter doesn't hide another of the same length" {
  var ring = Ring.new(1000), out = [u8('.'); 1000]
  filler = "x".repeat(300)
  expect ring.write("{filler}ac{filler}") == 602
  expect ring.read_record("ab", edit out) == :not_yet
  expect ring.find("ac") == 300
  expect ring.read_record("ac", edit out) == :record(length: 300) and out[..300] == filler.bytes
  expect ring.count == 300 and ring.read_position == 302
}

test "a delimiter that's too long to remember is still found" {
  var ring = Ring.new(1000), out = [u8('.'); 1000]
  delimiter = "a".repeat(64) + "b"
  expect ring.write("a".repeat(500)) == 500
  expect ring.read_record(delimiter, edit out) == :not_yet
  expect ring.write("b") == 1
  expect ring.read_record(delimiter, edit out) == :record(length: 436)
  expect out[..436] == "a".repeat(436).bytes and ring.is_empty() and ring.read_position == 501
}

// Overlong records.

test "a record that's longer than the buffer is dropped with its delimiter" {
  var ring = Ring.new(16), out = [u8('.'); 4]
  expect ring.write("abcd\r\nabcde\r\nx\r\n") == 16
  expect ring.read_record("\r\n", edit out) == :record(length: 4) and out[..] == "abcd".bytes
  expect ring.read_record("\r\n", edit out) == :too_long(dropped: 7, has_ended: true)
  expect ring.read_record("\r\n", edit out) == :record(length: 1)
  expect ring.read_record("\r\n", edit out) == :not_yet
  expect out[..] == "xbcd".bytes and ring.count == 0 and ring.read_position == 0
}

test "a record that fills the ring is dropped, apart from what may start its delimiter" {
  var ring = Ring.new(8), out = [u8('.'); 100]
  expect ring.write("abcdefg\r") == 8
  expect ring.read_record("\r\n", edit out) == :too_long(dropped: 7, has_ended: false)
  expect ring.read_record("\r\n", edit out) == :not_yet and ring.count == 1
  expect ring.write("\nhi\r\n") == 5
  expect ring.read_record("\r\n", edit out) == :too_long(dropped: 2, has_ended: true)
  expect ring.read_record("\r\n", edit out) == :record(length: 2) and out[..3] == "hi.".bytes
  expect ring.read_record("\r\n", edit out) == :not_yet and ring.read_position == 5
}

test "an empty buffer takes only empty records" {
  var ring = Ring.new(8), out = List<u8>()
  expect ring.write("\na\n\n") == 4
  expect ring.read_record("\n", edit out) == :record(length: 0)
  expect ring.read_record("\n", edit out) == :too_long(dropped: 2, has_ended: true)
  expect ring.read_record("\n", edit out) == :record(length: 0)
  expect ring.read_record("\n", edit out) == :not_yet and ring.read_position == 4
}

test "a ring that only holds its delimiter takes only empty records" {
  var ring = Ring.new(2), out = [u8('.'); 4]
  expect ring.write("a\r") == 2
  expect ring.read_record("\r\n", edit out) == :too_long(dropped: 1, has_ended: false)
  expect ring.read_record("\r\n", edit out) == :not_yet
  expect ring.write("\n") == 1
  expect ring.read_record("\r\n", edit out) == :too_long(dropped: 2, has_ended: true)
  expect ring.write("\r\n") == 2
  expect ring.read_record("\r\n", edit out) == :record(length: 0)
  expect ring.is_empty() and ring.read_position == 1
}

test "a shorter buffer makes a record overlong, even if it was searched already" {
  var ring = Ring.new(1000), out = [u8('.'); 400]
  expect ring.write("x".repeat(400)) == 400
  expect ring.read_record("\n", edit out) == :not_yet
  expect ring.read_record("\n", edit out[..399]) == :too_long(dropped: 400, has_ended: false)
  expect ring.write("y\nOK\n") == 5
  expect ring.read_record("\n", edit out) == :too_long(dropped: 2, has_ended: true)
  expect ring.read_record("\n", edit out) == :record(length: 2) and out[..2] == "OK".bytes
  expect ring.read_record("\n", edit out) == :not_yet and ring.read_position == 405
}

// Other calls while a record is being dropped.

test "a plain read sees the rest of an overlong record, and doesn't stop the dropping" {
  var ring = Ring.new(16), out = [u8('.'); 3], byte = [u8('.')]
  expect ring.write("abc") == 3 and ring.read_record("\n", edit out) == :not_yet
  expect ring.write("d") == 1
  expect ring.read_record("\n", edit out) == :too_long(dropped: 4, has_ended: false)
  expect ring.write("ef\nok\n") == 6
  expect ring.read(edit byte) == 1 and byte[0] == 'e'
  expect ring.read_record("\n", edit out) == :too_long(dropped: 2, has_ended: true)
  expect ring.read_record("\n", edit out) == :record(length: 2) and out[..] == "ok.".bytes
}

test "a discard of everything doesn't stop the dropping" {
  var ring = Ring.new(16), out = [u8('.'); 4]
  expect ring.write("toolong") == 7
  expect ring.read_record("\n", edit out) == :too_long(dropped: 7, has_ended: false)
  expect ring.discard(16) == 0 and ring.write("OK\n") == 3
  expect ring.read_record("\n", edit out) == :too_long(dropped: 3, has_ended: true)
}

test "the dropping outlasts a longer buffer, a bad delimiter and a discard of its delimiter" {
  var ring = Ring.new(16), out = [u8('.'); 8]
  expect ring.write("abc") == 3
  expect ring.read_record("\n", edit out[..2]) == :too_long(dropped: 3, has_ended: false)
  expect ring.read_record("", edit out) == :bad_delimiter
  expect ring.write("d") == 1
  expect ring.read_record("\n", edit out) == :too_long(dropped: 1, has_ended: false)
  expect ring.write("\n") == 1 and ring.discard(1) == 1 and ring.write("e;") == 2
  expect ring.read_record(";", edit out) == :too_long(dropped: 2, has_ended: true)
  expect out[..] == "........".bytes
}
