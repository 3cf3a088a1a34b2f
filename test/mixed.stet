// Makes a million calls of random kinds and sizes, on rings of several capacities, and checks each
// answer. Then it reads records from such rings. As a script it gets a development build, which
// never takes the branches for AVX-512, so vectors.sh also runs it optimized.
import random
import ringbuf { Ring }

const capacities = [1, 63, 64, 129, 200, 256, 4096, 5000, 192_000]
const calls_per_ring = 30_000
const max_length = 8192

const delimiters: List<Text> = ["\n", "\r\n", "\r\n\r\n", "\r\n--boundary-7MA4YWxkTrZu0gW\r\n"]
const wire_size = 30_000

// The stream repeats after a prime number of bytes, so a copy to the wrong place shows.
const period = 251

// This isn't in the stream, so a copy of too many bytes shows too.
const filler = u8(255)

// Requests are multiples of `unit`. Returns whether every answer was right.
fn check_ring(capacity: Size, unit: Size, longest: Size, pattern: [u8]) -> Bool {
  var ring = Ring.new(capacity), rng = random.new(capacity), sent = 0, received = 0
  var out = List.filled(max_length + 128, filler)
  for _ in 0..calls_per_ring {
    length = unit * rng.between(0, longest / unit)
    due = pattern[received % period..][..min(length, sent - received)]
    match rng.below(7) {
      0..=2 => {
        accepted = ring.write(pattern[sent % period..][..length])
        if accepted != min(length, capacity - (sent - received)) { return false }
        sent += accepted
      }
      3 => {
        if ring.discard(length) != due.size { return false }
        received += due.size
      }
      4 => {
        copied = ring.peek(edit out[..length])
        if not holds_only(out, copied, due) { return false }
      }
      else => {
        moved = ring.read(edit out[..length])
        if not holds_only(out, moved, due) { return false }
        received += moved
      }
    }

    if ring.count != sent - received or ring.read_position != received % capacity { return false }
    out[..due.size].fill(filler)
  }

  true
}

fn holds_only(out: [u8], size: Size, due: [u8]) -> Bool {
  out[..size] == due and out[size..size + 128].all(byte => byte == filler)
}

// Sends records of up to `longest` bytes in random bursts. After each burst it peeks at an offset,
// finds from there and reads records. The last one has no delimiter, and takes a closing read.
// Returns whether every answer was right.
fn check_records(capacity: Size, delimiter: [u8], longest: Size) -> Bool {
  var ring = Ring.new(capacity), rng = random.new(capacity), wire = List<u8>()
  var out = List.filled(longest + 128, filler)
  while wire.size < wire_size {
    for _ in 0..rng.between(0, longest) { wire.push(u8(rng.below(32))) }
    wire.extend(delimiter)
  }

  for _ in 0..rng.between(1, longest) { wire.push(u8(rng.between('A', 'Z'))) }

  buffer_size = longest * 3 / 4
  limit = min(buffer_size, capacity - delimiter.size)
  var sent = 0, consumed = 0, record_start = 0
  while sent < wire.size {
    accepted = ring.write(wire[sent..].first_items(rng.between(1, 2 * longest)))
    if accepted == 0 { return false }
    sent += accepted

    offset = rng.between(0, ring.count)
    ahead = wire[consumed + offset..sent]
    if ring.find(delimiter, offset) != ahead.find_bytes(delimiter).map(at => offset + at) {
      return false
    }

    copied = ring.peek_at(offset, edit out[..longest])
    if not holds_only(out, copied, ahead.first_items(longest)) { return false }
    out[..copied].fill(filler)

    loop {
      (due, after) = wire[record_start..sent].cut_bytes(delimiter)
      match ring.read_record(delimiter, edit out[..buffer_size]) {
        :record(length) => {
          if after is none or length > limit or not holds_only(out, length, due) { return false }
          out[..length].fill(filler)
          consumed += length + delimiter.size
        }
        :too_long(dropped, has_ended) => {
          if due.size <= limit or has_ended == (after is none) { return false }
          consumed += dropped
        }
        :not_yet if after is none => break
        :not_yet | :bad_delimiter => return false
      }

      if after is not none { record_start += due.size + delimiter.size }
      if after is not none and consumed != record_start { return false }
    }

    if ring.count != sent - consumed or ring.read_position != consumed % capacity { return false }
  }

  last = wire[record_start..]
  was_right = match ring.closing_read(delimiter, edit out[..buffer_size]) {
    :record(length) => length <= limit and holds_only(out, length, last)
    :too_long(dropped, has_ended) => last.size > limit and has_ended and dropped == sent - consumed
    :not_yet | :bad_delimiter => false
  }

  was_right and ring.is_empty() and ring.read_position == sent % capacity
}

fn main() -> u8 {
  pattern = List.filled_by(max_length + period, i => u8(i % period))
  for capacity in capacities {
    for (unit, longest) in [(1, 20), (1, 140), (1, max_length), (64, max_length)] {
      if not check_ring(capacity, unit, longest, pattern) {
        Log.line("a ring of {capacity} went wrong, with requests of up to {longest} by {unit}")
        return 1
      }
    }

    for delimiter in delimiters.filter(delimiter => delimiter.size <= capacity) {
      for longest in [10, 140, 2000] {
        if not check_records(capacity, delimiter, longest) {
          Log.line("a ring of {capacity} went wrong, with records of up to {longest}")
          return 1
        }
      }
    }
  }

  Console.print("every answer was right")
  0
}
