// Times `read_record` beside a parser that peeks at everything after each burst, and then takes all
// of the records that it finds straight from its copy.
import random
import ringbuf { Ring }
import extra/timing

const wire_size = 1 << 20

data Load { delimiter: Text, max_record_size: Size, max_burst_size: Size, capacity: Size }

const boundary = "\r\n--boundary-7MA4YWxkTrZu0gW"

const loads: List<Load> = [
  Load { delimiter: "\r\n", max_record_size: 80, max_burst_size: 1, capacity: 256 },
  Load { delimiter: "\r\n", max_record_size: 40, max_burst_size: 16, capacity: 64 },
  Load { delimiter: "\r\n", max_record_size: 80, max_burst_size: 64, capacity: 256 },
  Load { delimiter: "\r\n", max_record_size: 80, max_burst_size: 64, capacity: 4096 },
  Load { delimiter: "\r\n", max_record_size: 8, max_burst_size: 4096, capacity: 4096 },
  Load { delimiter: "\r\n", max_record_size: 80, max_burst_size: 4096, capacity: 4096 },
  Load { delimiter: "\n", max_record_size: 80, max_burst_size: 64, capacity: 4096 },
  Load { delimiter: "\n", max_record_size: 80, max_burst_size: 4096, capacity: 4096 },
  Load { delimiter: "\r\n", max_record_size: 400, max_burst_size: 4096, capacity: 4096 },
  Load { delimiter: "\r\n", max_record_size: 2000, max_burst_size: 64, capacity: 4096 },
  Load { delimiter: "\r\n", max_record_size: 2000, max_burst_size: 65_536, capacity: 65_536 },
  Load { delimiter: "\n", max_record_size: 2000, max_burst_size: 65_536, capacity: 65_536 },
  Load { delimiter: boundary, max_record_size: 200, max_burst_size: 64, capacity: 256 },
  Load { delimiter: boundary, max_record_size: 2000, max_burst_size: 1500, capacity: 4096 },
]

// The checksum covers the last byte of each record, so that no copy can be left out.
data Tally { records: Int = 0, checksum: Int = 0 }

fn Tally.add(edit self, record: [u8]) {
  @records += 1
  @checksum += record.size + Int(record.last() else 0)
}

fn random_records(load: Load) -> List<u8> {
  var rng = random.new(1), wire = List<u8>()
  while wire.size < wire_size {
    for _ in 0..rng.between(0, load.max_record_size) { wire.push(u8(rng.between(' ', '~'))) }
    wire.extend(load.delimiter)
  }

  wire
}

// Writes the wire to a ring in bursts, and has the parser take what it can after each.
inline fn run_link(load: Load, wire: [u8], parse: fn(edit Ring)) {
  var ring = Ring.new(load.capacity), rng = random.new(1), sent = 0
  while sent < wire.size {
    sent += ring.write(wire[sent..].first_items(rng.between(1, load.max_burst_size)))
    parse(edit ring)
  }
}

fn read_records(load: Load, wire: [u8]) -> Tally {
  var out = List.filled(load.max_record_size, u8(0)), tally = Tally {}
  run_link(load, wire, (edit ring) => {
    while ring.read_record(load.delimiter, edit out) is :record(length) { tally.add(out[..length]) }
  })

  tally
}

fn peek_and_search(load: Load, wire: [u8]) -> Tally {
  var out = List.filled(load.capacity, u8(0)), tally = Tally {}
  run_link(load, wire, (edit ring) => {
    waiting = ring.peek(edit out)
    var used = 0
    while out[used..waiting].find_bytes(load.delimiter) is some(length) {
      tally.add(out[used..used + length])
      used += length + load.delimiter.size
    }

    ring.discard(used)
  })

  tally
}

fn main() {
  for load in loads {
    wire = random_records(load)
    inputs = timing.inputs([load])
    report = timing.run((edit bench) => {
      bench.time("peek", inputs, input => peek_and_search(input, wire))
      bench.time("read_record", inputs, input => read_records(input, wire))
    })

    Console.print(
      "Records of up to {load.max_record_size}, a delimiter of {load.delimiter.size}, "
        + "bursts of up to {load.max_burst_size} and a ring of {load.capacity}"
    )
    Console.print(report.comparison_text("peek"))
  }
}
