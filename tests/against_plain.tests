// Compares the ring with the plain one: in every small state, at the edges of each fast path, and
// over random calls.

import random
import ./pair { Pair }

test "in every state of a small ring, each call equals moving one byte at a time" {
  for capacity in 0..=6 {
    for read_position in 0..max(capacity, 1) {
      for start in 0..max(capacity, 1) {
        for count in 0..=capacity {
          pair = Pair.at(capacity, read_position, start, count)
          for length in 0..=7 { pair.try_each_call(length) }
        }
      }
    }
  }
}

// Every word of a's and b's, up to this size. With only two letters, matches often overlap.
fn words_up_to(max_size: Size) -> List<List<u8>> {
  var words = List<List<u8>>()
  for size in 0..=max_size {
    for bits in 0..1 << size {
      words.push(List.filled_by(size, i => u8('a' + ((bits >> i) & 1))))
    }
  }

  words
}

test "in every state of a small ring, a find equals comparing one byte at a time" {
  patterns = words_up_to(5)
  for capacity in 0..=6 {
    for start in 0..max(capacity, 1) {
      for waiting in words_up_to(capacity) {
        pair = Pair.holding(capacity, start, waiting)
        for pattern in patterns {
          for offset in 0..=waiting.size + 1 { pair.find(pattern, offset) }
        }
      }
    }
  }
}

test "in every state of a small ring, a record or a closing read equals doing it one byte at a time" {
  delimiters = words_up_to(3)
  for capacity in 0..=5 {
    for start in 0..max(capacity, 1) {
      for waiting in words_up_to(capacity) {
        pair = Pair.holding(capacity, start, waiting)
        for delimiter in delimiters {
          for length in 0..=capacity {
            // The first call may start the dropping, which the others then have to carry on.
            var reader = copy pair
            for _ in 0..3 {
              reader.try_closing(delimiter, length)
              reader.read_record(delimiter, length)
              reader.try_closing(delimiter, length)
              reader.write_bytes(waiting[waiting.size / 2..])
            }
          }
        }
      }
    }
  }
}

test "at the limits of a short request, each call equals moving one byte at a time" {
  capacity = 200
  for start in [0, 71, 72, 73, 135, 136, 137, 198, 199] {
    for count in [0, 1, 63, 64, 65, 127, 128, 129, 135, 136, 137, 199, 200] {
      pair = Pair.at(capacity, 150, start, count)
      for length in [0, 1, 2, 3, 4, 15, 16, 63, 64, 65, 127, 128, 129] {
        pair.try_each_call(length)
      }
    }
  }
}

test "each long call equals moving one byte at a time, whether or not it's aligned" {
  capacity = 1024
  for start in [0, 1, 64, 767, 768, 960] {
    for count in [0, 1, 64, 255, 256, 257, 768, 1024] {
      pair = Pair.at(capacity, 900, start, count)
      for length in [129, 255, 256, 257, 1024, 1025] { pair.try_each_call(length) }
    }
  }
}

test "random calls equal moving one byte at a time" (capacity: u16, longest: u16, seed: u32) {
  var pair = Pair.new(capacity), rng = random.new(seed)
  for _ in 0..40 {
    length = rng.between(0, longest >> rng.below(12))
    match rng.below(8) {
      0 | 1 => pair.write(length)
      2 => pair.read(length)
      3 => pair.peek(length)
      4 => pair.peek_at(rng.between(0, pair.ring.count + 1), length)
      5 => pair.read_record(rng.bytes(rng.below(3)), length)
      6 => pair.closing_read(rng.bytes(rng.below(3)), length)
      else => pair.discard(length)
    }
  }
}

// The delimiters are rare enough for a search to get far, and some differ only in their length or
// their last byte. The longest is too long to remember.
test "a search that's resumed equals one that starts afresh" (seed: u32) {
  long = "a".repeat(63)
  delimiters: List<Text> = ["b", "ab", "ac", "abc", "{long}b", "{long}c", "{long}ab"]
  var rng = random.new(seed), delimiter = delimiters[0]
  var pair = Pair.holding(1500, rng.below(1500), "")
  for _ in 0..300 {
    length = rng.below(1 << rng.below(10))
    match rng.below(12) {
      0 | 1 => delimiter = delimiters[rng.below(delimiters.size)]
      2 => pair.read(length)
      3 => pair.discard(length)
      4 => pair.write_bytes(if rng.below(2) == 0 { "b" } else { "c" })
      5 => pair.try_closing(delimiter, 1500)
      6 | 7 => pair.write_bytes("a".repeat(rng.below(300)))
      else => pair.read_record(delimiter, 1500 - length)
    }
  }
}
