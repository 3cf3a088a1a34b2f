import random

// Cuts the bytes in two at `wrap`, and follows them with matches that mustn't be found.
fn find_wrapped_at(bytes: [u8], wrap: Size, pattern: [u8]) -> Size? {
  storage = concat([bytes, pattern.repeat(1 + 2 * row_size / pattern.size)])
  find(storage[..wrap], storage[wrap..], bytes.size, pattern)
}

test "a match is found at each place in a row, and only if all of it is waiting" {
  // The last one has the same first and last bytes as the filler, so every place is a candidate.
  pattern = each("a", "ab", "abc", ".b.").bytes
  for at in 0..=2 * row_size + 2 {
    bytes = concat([".".repeat(at), pattern])
    for wrap in [0, 1, row_size - 1, row_size, row_size + 1, at, at + 1, at + 2, at + row_size] {
      expect find_wrapped_at(bytes, wrap, pattern) == at
      expect find_wrapped_at(bytes[..bytes.size - 1], wrap, pattern) is none
    }
  }
}

test "a pattern that nearly repeats is found across the wrap" (seed: u32) {
  var rng = random.new(seed)
  for _ in 0..100 {
    unit = List.filled_by(rng.between(1, 5), _ => u8('a' + rng.below(2)))
    var bytes = unit.repeat(20)
    for _ in 0..rng.below(4) { bytes[rng.below(bytes.size)] = u8('a' + rng.below(3)) }

    pattern = bytes[rng.below(bytes.size)..].first_items(rng.between(1, 40))
    for wrap in 0..=bytes.size {
      expect find_wrapped_at(bytes, wrap, pattern) == bytes.find_bytes(pattern)
    }
  }
}

// Each of these nearly matches at a great many places. A search that compared each place afresh
// would take minutes.
test "a long pattern that nearly repeats is found across the wrap without quadratic work" {
  unit = each("a", "ab", "aaaaaaab", "abaababaabaab").bytes
  run = unit.repeat((1 << 20) / unit.size)
  flawed = concat([run, "c", run])
  (before, pattern) = each((run + run, flawed), (flawed + "c".bytes, run + run))
  bytes = before + pattern
  expect find_wrapped_at(bytes, bytes.size - unit.size, pattern) == before.size
  expect find_wrapped_at(bytes, before.size + 1, pattern) == before.size
}
