test "the encoder sees every whole block of the capture" {
  var rng = random.new(1), expected = Tally {}
  period = rng.bytes(period_size)
  stream = period.repeat(250)
  for block in stream.chunks(block_size) {
    if block.size == block_size { expected.add(block) }
  }

  expect run_capture(period, stream.size) == expected
}
