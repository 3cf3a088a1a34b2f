// Makes a million calls of random kinds and sizes, on rings of several capacities, and checks each
// answer. As a script it gets a development build, which never takes the branches for AVX-512, so
// vectors.sh also runs it optimized.
import random
import ringbuf { Ring }

const capacities = [1, 63, 64, 129, 200, 256, 4096, 5000, 192_000]
const calls_per_ring = 30_000
const max_length = 8192

// The stream repeats after a prime number of bytes, so a copy to the wrong place shows.
const period = 251

// This isn't in the stream, so a copy of too many bytes shows too.
const filler = u8(255)

// Requests are multiples of `unit`. Returns whether every answer was right.
fn check_ring(capacity: Size, unit: Size, longest: Size, pattern: [u8]) -> Bool {
  var ring = Ring.new(capacity), rng = random.new(capacity), sent = 0, received = 0
  var out = List.filled(max_length + 128, filler)
  for _ in 0..calls_per_ring {
    length = unit * rng.between(0, longest / unit)
    due = pattern[received % period..][..min(length, sent - received)]
    match rng.below(7) {
      0..=2 => {
        accepted = ring.write(pattern[sent % period..][..length])
        if accepted != min(length, capacity - (sent - received)) { return false }
        sent += accepted
      }
      3 => {
        if ring.discard(length) != due.size { return false }
        received += due.size
      }
      4 => {
        copied = ring.peek(edit out[..length])
        if not holds_only(out, copied, due) { return false }
      }
      else => {
        moved = ring.read(edit out[..length])
        if not holds_only(out, moved, due) { return false }
        received += moved
      }
    }

    if ring.count != sent - received or ring.read_position != received % capacity { return false }
    out[..due.size].fill(filler)
  }

  true
}

fn holds_only(out: [u8], size: Size, due: [u8]) -> Bool {
  out[..size] == due and out[size..size + 128].all(byte => byte == filler)
}

fn main() -> u8 {
  pattern = List.filled_by(max_length + period, i => u8(i % period))
  for capacity in capacities {
    for (unit, longest) in [(1, 20), (1, 140), (1, max_length), (64, max_length)] {
      if not check_ring(capacity, unit, longest, pattern) {
        Log.line("a ring of {capacity} went wrong, with requests of up to {longest} by {unit}")
        return 1
      }
    }
  }

  Console.print("every answer was right")
  0
}
