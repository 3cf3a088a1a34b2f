// Checks the rules about time in NOTES.md, and exits with 1 if one is broken. test/speed.sh runs it
// as an optimized build.
import random
import ringbuf { Ring }
import /bench/parsers { Load, Parser, Tally }

const start_code: List<u8> = [0, 0, 1]

// Each time is the best of this many runs, taken in turns, so that a busy machine doesn't matter.
const rounds = 100

data Run { took: Duration, tally: Tally }

inline fn time(work: fn() -> Tally) -> Run {
  start = Clock.monotonic()
  tally = work()
  Run { took: Clock.monotonic() - start, tally }
}

// Returns the time that reading records takes, over the time that peeking and searching does.
inline fn time_against_peeking(run: fn(Parser) -> Run) -> F64 {
  var reading = 1h, peeking = 1h
  for _ in 0..rounds {
    peeked = run(:peek_and_search)
    read = run(:read_records)
    if read.tally != peeked.tally { panic("the two parsers found different records") }
    (reading, peeking) = (min(reading, read.took), min(peeking, peeked.took))
  }

  reading.float_seconds() / peeking.float_seconds()
}

// Returns that ratio for records that repeat `unit` as often as the load allows.
fn time_repeated(load: Load, unit: [u8]) -> F64 {
  record = unit.repeat(load.max_record_size / unit.size)
  wire = concat([record, load.delimiter]).repeat(max((1 << 20) / record.size, 8))
  var out = List.filled(load.capacity, u8(0))
  time_against_peeking(parser => time(() => parser.parse_wire(load, wire, edit out)))
}

// Returns that ratio for one call on a ring whose 768 KB of zeros wrap.
fn time_wrapped_zeros() -> F64 {
  zeros = List.filled(1_048_576, u8(0))
  var out = copy zeros
  time_against_peeking(parser => {
    var ring = Ring.new(zeros.size), tally = Tally {}
    _ = ring.write(zeros)
    ring.discard(786_432)
    _ = ring.write(zeros[..524_288])
    run = time(() => {
      parser.parse_waiting(edit ring, start_code, edit out, edit tally)
      tally
    })

    if tally.records != 0 or ring.count != 786_432 { panic("a record was found among the zeros") }
    run
  })
}

// Returns the seconds that one record of letters takes to pass through a ring that just holds it.
fn time_long_record(size: Size, burst_size: Size, delimiter: [u8]) -> F64 {
  record = List.filled_by(size, i => u8('a' + i % 26))
  wire = concat([record, delimiter])
  load = Load {
    delimiter,
    max_record_size: size,
    bursts: :exactly(burst_size),
    capacity: wire.size,
  }

  var out = List.filled(size, u8(0)), expected = Tally {}
  expected.add(record)
  run = time(() => Parser.read_records.parse_wire(load, wire, edit out))
  if run.tally != expected or out != record { panic("the long record didn't come out whole") }
  run.took.float_seconds()
}

// Prints a measurement, and counts it if it's over its limit.
fn check(edit failures: Int, name: Str, measured: F64, limit: F64) {
  verdict = if measured <= limit { "ok" } else { "TOO SLOW" }
  Console.print("{verdict}: {name}: {measured.to_fixed(2)}, with a limit of {limit}")
  failures += Int(measured > limit)
}

fn check_long_records(edit failures: Int) {
  for (size, burst_size) in [(1_000_000, 1), (16_000_000, 64)] {
    seconds = time_long_record(size, burst_size, "\r\n")
    check(edit failures, "{size} letters in bursts of {burst_size}, in seconds", seconds, 1.0)
  }
}

fn check_padded_records(edit failures: Int) {
  check(edit failures, "one call on zeros that wrap, against peeking", time_wrapped_zeros(), 1.0)
  for delimiter in [start_code, copy "--boundary".bytes] {
    for (size, burst_size, capacity) in [(2000, 1500, 4096), (500_000, 65_536, 1_048_576)] {
      load = Load { delimiter, max_record_size: size, bursts: :exactly(burst_size), capacity }
      ratio = time_repeated(load, delimiter[..1])
      check(edit failures, "records of {size} bytes of {delimiter[0]}, against peeking", ratio, 1.0)
    }
  }
}

// Draws delimiters, and records that keep starting one and never finish it. The limit leaves
// room for the losses on long delimiters that README.md names, and for another kind of processor.
fn check_near_misses(edit failures: Int) {
  var rng = random.new(1)
  for _ in 0..40 {
    // With only two letters, a delimiter often repeats itself, or ends as it began.
    var delimiter = List.filled_by(rng.between(2, 2 << rng.below(6)), _ => u8('a' + rng.below(2)))
    unit = copy delimiter[..rng.between(1, min(delimiter.size - 1, 1 << rng.below(3)))]
    delimiter[rng.between(unit.size, delimiter.size - 1)] = '!'

    (size, burst_size, capacity) = if rng.below(2) == 0 {
      (2000, 1500, 4096)
    } else {
      (40_000, 65_536, 65_536)
    }

    load = Load { delimiter, max_record_size: size, bursts: :exactly(burst_size), capacity }
    ratio = time_repeated(load, unit)
    name = "{size} bytes of {unit.utf8_lossy()} before {delimiter.utf8_lossy()}, against peeking"
    check(edit failures, name, ratio, 2.0)
  }
}

fn main() -> u8 {
  var failures = 0
  check_long_records(edit failures)
  check_padded_records(edit failures)
  check_near_misses(edit failures)
  if failures == 0 { 0 } else { 1 }
}
