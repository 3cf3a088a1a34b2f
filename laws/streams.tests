fn shown(records: [Record]) -> List<Text> {
  records.map(record => match record {
    :whole(bytes) => bytes.utf8_lossy()
    :overlong => "(overlong)"
  })
}

test "a link hands over the records that fit, whenever they're read" {
  var ring = Ring.new(8), out = [u8(0); 4]
  calls: List<LinkCall> = each([], [:write(3), :write(8), :read_record, :write(1)])
  stream = "ab\r\nmuch too long\r\n\r\nabcd\r\nx"
  records = pass_stream(edit ring, stream, calls, "\r\n", edit out, :left_open)
  expect shown(records) == ["ab", "(overlong)", "", "abcd"] and ring.count == 1
}

test "a link that closes hands over its last record too, unless that's overlong" {
  var ring = Ring.new(8), out = [u8(0); 4]
  calls: List<LinkCall> = each([], [:write(3), :write(8), :read_record, :write(1)])
  first = pass_stream(edit ring, "ab\r\nmuch too long", calls, "\r\n", edit out, :closed)
  second = pass_stream(edit ring, "cd\r\nef\r", calls, "\r\n", edit out, :closed)
  expect shown(first + second) == ["ab", "(overlong)", "cd", "ef\r"]
}

test "a link that's reopened gives the same records as a new one" {
  var ring = Ring.new(8), old_out = [u8(0); 2], out = [u8(0); 4]
  unfinished = each("", "a", "a\r", "a\r\nb", "too long")
  expect ring.write(unfinished) == unfinished.size
  _ = ring.read_record("\r\n", edit old_out)
  (reopened, fresh) =
    reopen_link(edit ring, "\r\n", edit old_out, "cd;ef", [], ";", edit out, :closed)
  expect reopened == fresh and shown(fresh) == ["cd", "ef"]
}
