// No two of these bytes are alike, and none is zero.
fn numbered(size: Size) -> List<u8> { List.filled_by(size, i => u8(1 + i % 251)) }

test "a short copy of any size copies every byte" {
  for max_size in [16, 64, max_short_size] {
    for size in 0..=max_size {
      var to = List.filled(size, u8(0))
      copy_short(edit to, numbered(size), max_size)
      expect to == numbered(size)
    }
  }
}
