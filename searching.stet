// Searches bytes that lie on both sides of a ring's wrap, without copying them together.

must not panic

// Returns where `pattern` first appears in `front` followed by `back`.
pub fn find(front: [u8], back: [u8], pattern: [u8]) -> Size? {
  require pattern.size > 0

  if front.find_bytes(pattern) is some(at) { return at }
  if find_across(front, back, pattern) is some(at) { return at }
  front.size + try back.find_bytes(pattern)
}

// Returns the first match that starts in `front` and ends in `back`.
fn find_across(front: [u8], back: [u8], pattern: [u8]) -> Size? {
  for at in max(front.size - pattern.size + 1, 0)..front.size {
    cut = front.size - at
    if front[at..] == pattern[..cut] and back.starts_with(pattern[cut..]) { return at }
  }

  none
}
