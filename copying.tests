// No two of these bytes are alike, and none is zero.
fn numbered(size: Size) -> List<u8> { List.filled_by(size, i => u8(1 + i % 251)) }

test "a short copy of any size copies every byte" {
  for max_size in [16, 64, max_short_size] {
    for size in 0..=max_size {
      var to = List.filled(size, u8(0))
      copy_short(edit to, numbered(size), max_size)
      expect to == numbered(size)
    }
  }
}

test "a row is filled with the bytes, and then with zeros" {
  for size in 0..=row_size {
    var row = [u8(255); row_size]
    fill_row(edit row, numbered(size))
    expect row[..size] == numbered(size) and row[size..].all(byte => byte == 0)
  }
}

test "any number of bytes can be taken from two rows" {
  for size in 0..=max_short_size {
    var to = List.filled(size, u8(0))
    copy_from_rows(edit to, numbered(max_short_size))
    expect to == numbered(size)
  }
}

test "a slice of any size is copied, whether or not it's aligned" {
  for position in [0, 1, row_size] {
    for size in 0..=1200 {
      var to = List.filled(size, u8(0))
      copy_slice(edit to, numbered(size), position)
      expect to == numbered(size)
    }
  }
}
