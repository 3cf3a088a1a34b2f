// Streams many laps through a large ring. Its requests go from one byte to more than the whole
// ring, far beyond the sizes that the other tests reach.
import ringbuf { Ring }

const capacity = 16_000_057
const laps = 8

// The stream repeats after a prime number of bytes, so a copy to the wrong place shows.
const period = 251

const write_sizes = [1, 33, 4096, capacity / 3, capacity + 1]
const read_sizes = [capacity / 2, 7, 65_537, capacity + 1, 1, capacity / 7]

fn main() -> u8 {
  pattern = List.filled_by(capacity + 1 + period, i => u8(i % period))
  var ring = Ring.new(capacity), out = List.filled(capacity + 1, u8(0))
  var sent = 0, received = 0, turn = 0
  while received < laps * capacity {
    offered = pattern[sent % period..][..write_sizes[turn % write_sizes.size]]
    accepted = ring.write(offered)
    if accepted != min(offered.size, capacity - (sent - received)) {
      Log.line("a write at byte {sent} accepted {accepted} of {offered.size}")
      return 1
    }

    sent += accepted

    wanted = read_sizes[turn % read_sizes.size]
    moved = ring.read(edit out[..wanted])
    if out[..moved] != pattern[received % period..][..min(wanted, sent - received)] {
      Log.line("a read of {wanted} at byte {received} returned the wrong bytes")
      return 1
    }

    received += moved
    turn += 1
  }

  Console.print("{received.with_commas()} bytes passed through unchanged")
  0
}
