test "the parser sees every message that's on the wire" {
  var rng = random.new(1), expected = Tally {}
  wire = random_messages(edit rng)
  for _ in 0..2 {
    var at = 0
    while at < wire.size {
      length = Int(wire.load_le16(at))
      expected.add(wire[at + header_size..][..length])
      at += header_size + length
    }
  }

  expect run_link(wire, 2 * wire.size, edit rng) == expected
}
