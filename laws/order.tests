test "the bytes that were read or discarded are the first that were accepted" {
  var ring = Ring.new(5)
  traffic = make_calls(edit ring, [
    :write(copy "abcdef".bytes),
    :peek(3),
    :discard(2),
    :write(copy "ghi".bytes),
    :read(4),
    :discard(1 << 56),
    :write(copy "jk".bytes),
  ])

  expect traffic.accepted == "abcdeghjk".bytes and traffic.consumed == "abcdegh".bytes
  expect ring.count == 2 and ring.read_position == 2
}
