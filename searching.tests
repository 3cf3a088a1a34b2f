// Cuts the bytes in two at `wrap`, and follows them with matches that mustn't be found.
fn find_wrapped_at(bytes: [u8], wrap: Size, pattern: [u8]) -> Size? {
  storage = concat([bytes, pattern.repeat(1 + 2 * row_size / pattern.size)])
  find(storage[..wrap], storage[wrap..], bytes.size, pattern)
}

test "a match is found at each place in a row, and only if all of it is waiting" {
  // The last one has the same first and last bytes as the filler, so every place is a candidate.
  pattern = each("a", "ab", "abc", ".b.").bytes
  for at in 0..=2 * row_size + 2 {
    bytes = concat([".".repeat(at), pattern])
    for wrap in [0, 1, row_size - 1, row_size, row_size + 1, at, at + 1, at + 2, at + row_size] {
      expect find_wrapped_at(bytes, wrap, pattern) == at
      expect find_wrapped_at(bytes[..bytes.size - 1], wrap, pattern) is none
    }
  }
}
