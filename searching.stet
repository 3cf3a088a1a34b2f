// Searches bytes that lie on both sides of a ring's wrap, without copying them together.

import masks
import ./copying { row_size }

must not panic

// Whether `answer` is where the pattern first appears at `from` or later, or none if it doesn't.
pub spec fn is_first_match(answer: Size?, bytes: [u8], pattern: [u8], from: Int) -> Bool {
  match answer {
    some(at) =>
      at >= from and appears_at(bytes, pattern, at) and is_absent(bytes, pattern, from, at)
    none => is_absent(bytes, pattern, from, bytes.size)
  }
}

// Whether no match starts in `from..to`.
pub spec fn is_absent(bytes: [u8], pattern: [u8], from: Int, to: Int) -> Bool {
  every at in from..to { not appears_at(bytes, pattern, at) }
}

// Returns where `pattern` first appears in the first `size` bytes of `front` followed by `back`.
// The bytes after those may be loaded, but never change the answer.
pub inline fn find(front: [u8], back: [u8], size: Size, pattern: [u8]) -> Size? {
  require pattern.size > 0, size <= front.size + back.size
  claim is_first_match(result, (front + back)[..size], pattern, 0)

  if find_in_piece(front, min(size, front.size), pattern) is some(at) { return at }
  if size <= front.size { return none }
  find_past_wrap(front, back, size - front.size, pattern)
}

// Returns the first match that ends in the first `size` bytes of `back`.
fn find_past_wrap(front: [u8], back: [u8], size: Size, pattern: [u8]) -> Size? {
  require pattern.size > 0, size <= back.size
  claim is_first_match(result, front + back[..size], pattern, max(front.size - pattern.size + 1, 0))

  // A match that starts in `front` can't reach any further than this.
  reach = min(size, pattern.size - 1)
  if find_across(front, back[..reach], pattern) is some(at) { return at }
  front.size + try find_in_piece(back, size, pattern)
}

// Does the job of `piece[..size].find_bytes(pattern)`, but sooner. It can test whole rows even when
// only a few bytes are waiting, so it has no branches on their number to mispredict.
simd fn find_in_piece(piece: [u8], size: Size, pattern: [u8]) -> Size? {
  require pattern.size > 0, size <= piece.size
  claim is_first_match(result, piece[..size], pattern, 0)

  // Pass over each place where the pattern's first or last byte doesn't match.
  last = pattern.size - 1
  (first_byte, last_byte) = (pattern[0], pattern[last])
  var at: Size = 0
  while at + last < min(size, piece.size - row_size + 1) {
    invariant is_absent(piece[..size], pattern, 0, at)

    (firsts, lasts) = (piece[at..][..row_size], piece[at + last..][..row_size])
    candidates = masks.bitmask_x64(k => (firsts[k] == first_byte) & (lasts[k] == last_byte))
    if candidates != 0 {
      at += masks.first_set_bit(candidates)
      if pattern.size <= 2 and at + last < size { return at }
      break
    }

    at += row_size
  }

  if at + last >= size { return none }
  at + try piece[at..size].find_bytes(pattern)
}

// Returns the first match that starts in `front` and ends in `back`.
fn find_across(front: [u8], back: [u8], pattern: [u8]) -> Size? {
  require pattern.size > 0

  spec first = max(front.size - pattern.size + 1, 0)

  claim if result is not none { is_first_match(result, front + back, pattern, first) }
  claim if result is none { is_absent(front + back, pattern, first, front.size) }

  var at = max(front.size - pattern.size + 1, 0)
  while at < front.size {
    invariant at >= first and is_absent(front + back, pattern, first, at)
    decreases front.size - at

    at += front[at..].find_or_end(pattern[0])
    if at == front.size or at + pattern.size > front.size + back.size { return none }

    tail = front[at..]
    var matched = tail.common_prefix(pattern).size
    if matched == tail.size { matched += back.common_prefix(pattern[matched..]).size }
    if matched == pattern.size { return at }

    proof matches_in_rest(front + back, at, tail + back, pattern)

    // A match needs the byte that was missing. If that's far off, as it is in a run of padding, the
    // distance pays for the bytes that were compared.
    distance = find_byte_or_end(tail, back, matched, pattern[matched]) - matched
    at += if distance > matched {
      distance
    } else {
      shift_after_mismatch(tail, back, pattern, matched)
    }
  }

  none
}

// The bytes start with only the first `matched` of the pattern. Returns how far on the next match
// could be. Always moving on by 1 would be right too, but then a pattern of a megabyte that nearly
// repeats, such as "aaa…aba…aaa", could take minutes.
fn shift_after_mismatch(front: [u8], back: [u8], pattern: [u8], matched: Size) -> Size {
  require 0 < matched < pattern.size <= front.size + back.size
  proved require every i in 0..matched { (front + back)[i] == pattern[i] }
  proved require (front + back)[matched] != pattern[matched]
  claim result > 0 and is_absent(front + back, pattern, 0, result)

  // Another match that starts early in those bytes would repeat their first half.
  half = matched.ceil_div(2)
  spec bytes = front + back
  prove every at in 1..matched - half + 1 {
    if appears_at(bytes, pattern, at) { appears_at(pattern[1..matched], pattern[..half], at - 1) }
  }

  gap = pattern[1..matched].find_bytes(pattern[..half]) else return matched - half + 1

  // The half does come again, so the bytes repeat with that period, up to `end`.
  period = gap + 1
  var end = period
  while end < front.size + back.size
      and byte_at(front, back, end) == byte_at(front, back, end - period) {
    invariant every i in period..end { (front + back)[i] == (front + back)[i - period] }

    end += 1
  }

  // The pattern stops repeating at `matched`, which can't line up with bytes that carry on.
  if end > matched { return end - matched }

  // The bytes stop repeating at `end`, which can't line up with a pattern that carries on.
  prove every at in 1..end - period + 1 { not appears_at(bytes, pattern, at) } by {
    prove pattern[end - at] == pattern[end - at - period]
  }

  end - period + 1
}

// Returns where `byte` first appears at `from` or later, or else where the bytes end.
fn find_byte_or_end(front: [u8], back: [u8], from: Size, byte: u8) -> Size {
  require from <= front.size + back.size
  claim from <= result <= front.size + back.size
  claim every i in from..result { (front + back)[i] != byte }

  if from >= front.size { return from + back[from - front.size..].find_or_end(byte) }
  at = from + front[from..].find_or_end(byte)
  if at < front.size { at } else { at + back.find_or_end(byte) }
}

fn byte_at(front: [u8], back: [u8], at: Size) -> u8 {
  require at < front.size + back.size
  claim result == (front + back)[at]

  if at < front.size { front[at] } else { back[at - front.size] }
}

// A match in `rest`, which is the bytes from `from` on, is one in the whole, and the other way
// round.
pub proof fn matches_in_rest(bytes: [u8], from: Int, rest: [u8], pattern: [u8]) {
  require 0 <= from <= bytes.size, rest == bytes[from..]
  claim every at in from..bytes.size {
    appears_at(bytes, pattern, at) == appears_at(rest, pattern, at - from)
  }
}
