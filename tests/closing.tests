// Worked cases of `closing_read`.

import ringbuf { Ring }

// Records that are within their limit.

test "a closing read hands over the last record, which has no delimiter" {
  var ring = Ring.new(16), out = [u8('.'); 8]
  expect ring.write("OK\r\nDONE") == 8
  expect ring.read_record("\r\n", edit out) == :record(length: 2) and out[..2] == "OK".bytes
  expect ring.read_record("\r\n", edit out) == :not_yet
  expect ring.closing_read("\r\n", edit out) == :record(length: 4)
  expect ring.closing_read("\r\n", edit out) == :not_yet
  expect out[..] == "DONE....".bytes and ring.count == 0 and ring.read_position == 8
}

test "closing reads hand over the whole records first" {
  var ring = Ring.new(16), out = [u8('.'); 8]
  expect ring.write("one\r\n\r\nto") == 9
  expect ring.closing_read("\r\n", edit out) == :record(length: 3) and out[..3] == "one".bytes
  expect ring.closing_read("\r\n", edit out) == :record(length: 0)
  expect ring.closing_read("\r\n", edit out) == :record(length: 2)
  expect ring.closing_read("\r\n", edit out) == :not_yet
  expect out[..] == "toe.....".bytes and ring.read_position == 9
}

test "closing reads don't let one delimiter overlap the next" {
  var ring = Ring.new(16), out = [u8('.'); 8]
  expect ring.write("xaaaaay") == 7
  expect ring.closing_read("aa", edit out) == :record(length: 1) and out[0] == 'x'
  expect ring.closing_read("aa", edit out) == :record(length: 0)
  expect ring.closing_read("aa", edit out) == :record(length: 2) and out[..2] == "ay".bytes
  expect ring.closing_read("aa", edit out) == :not_yet and ring.read_position == 7
}

test "a stream that's empty or ends with its delimiter gets no extra record" {
  var ring = Ring.new(16), out = [u8('.'); 8]
  expect ring.closing_read("\r\n", edit out) == :not_yet
  expect ring.write("OK\r\n") == 4
  expect ring.closing_read("\r\n", edit out) == :record(length: 2) and out[..] == "OK......".bytes
  expect ring.closing_read("\r\n", edit out) == :not_yet
}

test "the start of a delimiter is part of the last record, and doesn't join the next stream" {
  var ring = Ring.new(16), out = [u8('.'); 8]
  expect ring.write("ab\r") == 3
  expect ring.closing_read("\r\n", edit out) == :record(length: 3) and out[..3] == "ab\r".bytes
  expect ring.closing_read("\r\n", edit out) == :not_yet
  expect ring.write("\nhi\r\n") == 5
  expect ring.read_record("\r\n", edit out) == :record(length: 3) and out[..3] == "\nhi".bytes
  expect ring.read_position == 8
}

test "the last record may wrap" {
  var ring = Ring.new(8), out = [u8('.'); 8]
  expect ring.write("abcde\n") == 6
  expect ring.read_record("\n", edit out) == :record(length: 5) and out[..5] == "abcde".bytes
  expect ring.write("vwxyz") == 5
  expect ring.closing_read("\n", edit out) == :record(length: 5)
  expect out[..] == "vwxyz...".bytes and ring.read_position == 3
}

test "a closing read with a bad delimiter consumes nothing" {
  var ring = Ring.new(2), out = [u8('.'); 4]
  expect ring.write("ab") == 2
  expect ring.closing_read(each("", "END"), edit out) == :bad_delimiter and ring.count == 2
}

// A last record that's overlong.

test "a last record that's longer than the buffer is dropped" {
  var ring = Ring.new(16), out = [u8('.'); 4]
  expect ring.write("abcd") == 4
  expect ring.closing_read("\r\n", edit out) == :record(length: 4) and out[..] == "abcd".bytes
  expect ring.closing_read("\r\n", edit out) == :not_yet
  expect ring.write("vwxyz") == 5
  expect ring.closing_read("\r\n", edit out) == :too_long(dropped: 5, has_ended: true)
  expect ring.closing_read("\r\n", edit out) == :not_yet and out[..] == "abcd".bytes
  expect ring.write("q\r\n") == 3
  expect ring.read_record("\r\n", edit out) == :record(length: 1) and out[0] == 'q'
  expect ring.read_position == 12
}

test "the last record's limit leaves room for a delimiter, though it has none" {
  var ring = Ring.new(8), out = [u8('.'); 8]
  expect ring.write("abcdef") == 6 and ring.closing_read("\r\n", edit out) == :record(length: 6)
  size = each(7, 8)
  expect ring.write("stuvwxyz".bytes[..size]) == size
  expect ring.closing_read("\r\n", edit out) == :too_long(dropped: size, has_ended: true)
  expect out[..] == "abcdef..".bytes and ring.is_empty()
}

// A record that was already being dropped.

test "the tail of an overlong last record isn't handed over, and ends only once" {
  var ring = Ring.new(16), out = [u8('.'); 4]
  expect ring.write("abcdefg") == 7
  expect ring.read_record("\r\n", edit out) == :too_long(dropped: 6, has_ended: false)
  if each(false, true) { expect ring.read_record("\r\n", edit out) == :not_yet }
  tail = each("", "hi")
  expect ring.write(tail) == tail.size
  expect ring.closing_read("\r\n", edit out) == :too_long(dropped: 1 + tail.size, has_ended: true)
  expect ring.closing_read("\r\n", edit out) == :not_yet and out[..] == "....".bytes
  expect ring.write("ok\r\n") == 4 and ring.read_record("\r\n", edit out) == :record(length: 2)
}

test "an overlong last record is reported as ended, even if all of it was dropped already" {
  var ring = Ring.new(16), out = [u8('.'); 4]
  expect ring.write("toolong") == 7
  expect ring.read_record("\n", edit out) == :too_long(dropped: 7, has_ended: false)
  expect ring.read_record("\n", edit out) == :not_yet
  expect ring.closing_read("", edit out) == :bad_delimiter
  expect ring.closing_read("\n", edit out) == :too_long(dropped: 0, has_ended: true)
  expect ring.closing_read("\n", edit out) == :not_yet
  expect ring.write("OK\n") == 3 and ring.read_record("\n", edit out) == :record(length: 2)
  expect out[..] == "OK..".bytes and ring.read_position == 10
}

test "a copy of a ring drops a record by itself, and a closing read only stops its own dropping" {
  var ring = Ring.new(16), out = [u8('.'); 4]
  expect ring.write("toolong") == 7
  expect ring.read_record("\n", edit out) == :too_long(dropped: 7, has_ended: false)
  var closed = copy ring
  expect closed.closing_read("\n", edit out) == :too_long(dropped: 0, has_ended: true)
  expect closed.write("OK\n") == 3 and ring.write("OK\n") == 3
  expect closed.read_record("\n", edit out) == :record(length: 2) and out[..] == "OK..".bytes
  expect ring.read_record("\n", edit out) == :too_long(dropped: 3, has_ended: true)
}

test "a closing read ends an overlong record at its own delimiter" {
  var ring = Ring.new(16), out = [u8('.'); 4]
  expect ring.write("toolong") == 7
  expect ring.read_record("\n", edit out) == :too_long(dropped: 7, has_ended: false)
  expect ring.write("z;hi") == 4
  expect ring.closing_read(";", edit out) == :too_long(dropped: 2, has_ended: true)
  expect ring.closing_read(";", edit out) == :record(length: 2) and out[..] == "hi..".bytes
  expect ring.closing_read(";", edit out) == :not_yet and ring.read_position == 11
}

test "a closing read doesn't end an overlong record that its delimiter has ended" {
  var ring = Ring.new(16), out = [u8('.'); 4]
  expect ring.write("toolong\n") == 8
  expect ring.read_record("\n", edit out) == :too_long(dropped: 8, has_ended: true)
  expect ring.closing_read("\n", edit out) == :not_yet
}

test "a discard of everything and then closing reads start afresh, as the README shows" {
  var ring = Ring.new(16), out = [u8('.'); 4]
  delimiter = each("\n", "\r\n")
  unwanted = each("", "ab", "toolong")
  expect ring.write(unwanted) == unwanted.size
  _ = ring.read_record(delimiter, edit out)

  ring.discard(ring.count)
  while ring.closing_read(delimiter, edit out) is :too_long(_, _) {}

  expect ring.write("OK{delimiter}") == 2 + delimiter.size
  expect ring.read_record(delimiter, edit out) == :record(length: 2) and out[..] == "OK..".bytes
}
