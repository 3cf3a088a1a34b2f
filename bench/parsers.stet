// Two ways to take the records from a ring, which bench/records and tests/speed.stet compare.
import random
import ringbuf { Ring }

pub type Parser =
  // Calls `read_record` until there are no more.
  | read_records
  // Peeks at everything, and takes all of the records that it finds straight from its copy.
  | peek_and_search

// How many bytes each write offers.
pub type Bursts = exactly(Size) | up_to(Size)

pub Bursts is Shown {
  fn text(self) -> Text {
    match self {
      :exactly(size) => "{size}"
      :up_to(size) => "up to {size}"
    }
  }
}

pub data Load { delimiter: List<u8>, max_record_size: Size, bursts: Bursts, capacity: Size }

// The checksum covers the last byte of each record, so that no copy can be left out.
pub data Tally { records: Int = 0, checksum: Int = 0 }

pub fn Tally.add(edit self, record: [u8]) {
  @records += 1
  @checksum += record.size + Int(record.last() else 0)
}

// Writes the wire to a new ring in bursts, and takes what it can after each. This is inlined so
// that a constant parser gets a loop to itself, as it would in a user's program.
pub inline fn Parser.parse_wire(self, load: Load, wire: [u8], edit out: [u8]) -> Tally {
  var ring = Ring.new(load.capacity), rng = random.new(1), sent = 0, tally = Tally {}
  while sent < wire.size {
    burst_size = match load.bursts {
      :exactly(size) => size
      :up_to(size) => rng.between(1, size)
    }

    sent += ring.write(wire[sent..].first_items(burst_size))
    @parse_waiting(edit ring, load.delimiter, edit out, edit tally)
  }

  tally
}

// Takes the whole records that are waiting. `out` needs room for the longest of them, or for all of
// the waiting bytes if this peeks.
pub inline fn Parser.parse_waiting(
  self,
  edit ring: Ring,
  delimiter: [u8],
  edit out: [u8],
  edit tally: Tally,
) {
  match self {
    :read_records => {
      while ring.read_record(delimiter, edit out) is :record(length) { tally.add(out[..length]) }
    }
    :peek_and_search => {
      waiting = ring.peek(edit out)
      var used = 0
      while out[used..waiting].find_bytes(delimiter) is some(length) {
        tally.add(out[used..used + length])
        used += length + delimiter.size
      }

      ring.discard(used)
    }
  }
}
