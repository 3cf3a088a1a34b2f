// Searches bytes that lie on both sides of a ring's wrap, without copying them together.

import hint
import masks
import ./copying { row_size }

must not panic

// Returns where `pattern` first appears in the first `size` bytes of `front` followed by `back`.
// The bytes after those may be loaded, but never change the answer.
pub inline fn find(front: [u8], back: [u8], size: Size, pattern: [u8]) -> Size? {
  require pattern.size > 0, size <= front.size + back.size

  if find_in_piece(front, min(size, front.size), pattern) is some(at) { return at }
  if size <= front.size { return none }
  find_past_wrap(front, back, size - front.size, pattern)
}

// Returns the first match that ends in the first `size` bytes of `back`.
fn find_past_wrap(front: [u8], back: [u8], size: Size, pattern: [u8]) -> Size? {
  require pattern.size > 0, size <= back.size

  hint.no_inline()
  if find_across(front, back[..size], pattern) is some(at) { return at }
  front.size + try find_in_piece(back, size, pattern)
}

// Does the job of `piece[..size].find_bytes(pattern)`, but sooner. It can test whole rows even when
// only a few bytes are waiting, so it has no branches on their number to mispredict.
simd fn find_in_piece(piece: [u8], size: Size, pattern: [u8]) -> Size? {
  require pattern.size > 0, size <= piece.size

  // Pass over each place where the pattern's first or last byte doesn't match.
  last = pattern.size - 1
  (first_byte, last_byte) = (pattern[0], pattern[last])
  var at: Size = 0
  while at + last < min(size, piece.size - row_size + 1) {
    (firsts, lasts) = (piece[at..][..row_size], piece[at + last..][..row_size])
    candidates = masks.bitmask_x64(k => (firsts[k] == first_byte) & (lasts[k] == last_byte))
    if candidates != 0 {
      at += masks.first_set_bit(candidates)
      if pattern.size <= 2 and at + last < size { return at }
      break
    }

    at += row_size
  }

  if at + last >= size { return none }
  at + try piece[at..size].find_bytes(pattern)
}

// Returns the first match that starts in `front` and ends in `back`.
fn find_across(front: [u8], back: [u8], pattern: [u8]) -> Size? {
  require pattern.size > 0

  var at = max(front.size - pattern.size + 1, 0)
  while at < front.size {
    at += front[at..].find_or_end(pattern[0])
    if at == front.size or at + pattern.size > front.size + back.size { return none }

    tail = front[at..]
    var matched = tail.common_prefix(pattern).size
    if matched == tail.size { matched += back.common_prefix(pattern[matched..]).size }
    if matched == pattern.size { return at }
    at += shift_after_mismatch(tail, back, pattern, matched)
  }

  none
}

// The bytes start with only the first `matched` of the pattern. Returns how far on the next match
// could be. Always moving on by 1 would be right too, but then a pattern of a megabyte that nearly
// repeats, such as "aaa…aba…aaa", could take minutes.
fn shift_after_mismatch(front: [u8], back: [u8], pattern: [u8], matched: Size) -> Size {
  require 0 < matched < pattern.size <= front.size + back.size

  // A match that starts in the first half of those bytes would repeat that half.
  half = matched.ceil_div(2)
  gap = pattern[1..matched].find_bytes(pattern[..half]) else return matched - half + 1

  // So they repeat, up to `end`. A match has to stop repeating where the pattern does.
  period = gap + 1
  var end = period
  while end < front.size + back.size
      and byte_at(front, back, end) == byte_at(front, back, end - period) {
    end += 1
  }

  if end > matched { end - matched } else { end - period + 1 }
}

fn byte_at(front: [u8], back: [u8], at: Size) -> u8 {
  require at < front.size + back.size

  if at < front.size { front[at] } else { back[at - front.size] }
}
