// Times `read_record` beside peeking and searching, on records of random lengths.
import random
import extra/timing
import ../parsers { Load, Parser }

const wire_size = 1 << 20

const lf: List<u8> = copy "\n".bytes
const crlf: List<u8> = copy "\r\n".bytes
const boundary: List<u8> = copy "\r\n--boundary-7MA4YWxkTrZu0gW".bytes

const loads: List<Load> = [
  Load { delimiter: crlf, max_record_size: 80, bursts: :up_to(1), capacity: 256 },
  Load { delimiter: crlf, max_record_size: 40, bursts: :up_to(16), capacity: 64 },
  Load { delimiter: crlf, max_record_size: 80, bursts: :up_to(64), capacity: 256 },
  Load { delimiter: crlf, max_record_size: 80, bursts: :up_to(64), capacity: 4096 },
  Load { delimiter: crlf, max_record_size: 8, bursts: :up_to(4096), capacity: 4096 },
  Load { delimiter: crlf, max_record_size: 80, bursts: :up_to(4096), capacity: 4096 },
  Load { delimiter: lf, max_record_size: 80, bursts: :up_to(64), capacity: 4096 },
  Load { delimiter: lf, max_record_size: 80, bursts: :up_to(4096), capacity: 4096 },
  Load { delimiter: crlf, max_record_size: 400, bursts: :up_to(4096), capacity: 4096 },
  Load { delimiter: crlf, max_record_size: 2000, bursts: :up_to(64), capacity: 4096 },
  Load { delimiter: crlf, max_record_size: 2000, bursts: :up_to(65_536), capacity: 65_536 },
  Load { delimiter: lf, max_record_size: 2000, bursts: :up_to(65_536), capacity: 65_536 },
  Load { delimiter: boundary, max_record_size: 200, bursts: :up_to(64), capacity: 256 },
  Load { delimiter: boundary, max_record_size: 2000, bursts: :up_to(1500), capacity: 4096 },
]

fn random_records(load: Load) -> List<u8> {
  var rng = random.new(1), wire = List<u8>()
  while wire.size < wire_size {
    for _ in 0..rng.between(0, load.max_record_size) { wire.push(u8(rng.between(' ', '~'))) }
    wire.extend(load.delimiter)
  }

  wire
}

fn main() {
  for load in loads {
    wire = random_records(load)
    inputs = timing.inputs([load])
    var copied = List.filled(load.capacity, u8(0))
    var record = List.filled(load.max_record_size, u8(0))
    report = timing.run((edit bench) => {
      bench.time("peek", inputs, input => {
        Parser.peek_and_search.parse_wire(input, wire, edit copied)
      })

      bench.time("read_record", inputs, input => {
        Parser.read_records.parse_wire(input, wire, edit record)
      })
    })

    Console.print(
      "Records of up to {load.max_record_size}, a delimiter of {load.delimiter.size}, "
        + "bursts of {load.bursts} and a ring of {load.capacity}"
    )
    Console.print(report.comparison_text("peek"))
  }
}
