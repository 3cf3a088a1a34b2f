// Streams many laps through a large ring. Its requests go from one byte to more than the whole
// ring, far beyond the sizes that the other tests reach. Then it reads the longest records.
import ringbuf { RecordAnswer, Ring }

const capacity = 16_000_057
const laps = 8

// The stream repeats after a prime number of bytes, so a copy to the wrong place shows.
const period = 251

const write_sizes = [1, 33, 4096, capacity / 3, capacity + 1]
const read_sizes = [capacity / 2, 7, 65_537, capacity + 1, 1, capacity / 7]

type Mistake { description: Text }

fn check<T: Equal + Shown>(what: Str, actual: T, expected: T) {
  if actual != expected {
    fail Mistake { description: "{what} was {actual}, not {expected}" }
  }
}

// `out` has to have been all zeros before the call.
fn check_handed_over(record: [u8], answer: RecordAnswer, out: [u8]) {
  check("the answer for the longest record", answer, :record(length: record.size))
  check("the number of its bytes that were right", out.common_prefix(record).size, record.size)
  check("the byte after it in the buffer", out[record.size], 0)
}

// Returns a ring that holds `bytes`, at `start` in its storage. A write would slide an empty ring
// back to the front, so they go in behind some padding, which is then discarded.
fn ring_holding(bytes: [u8], start: Size) -> Ring {
  var ring = Ring.new(capacity)
  padding = ring.write(List.filled(start, u8(0)))
  early = ring.write(bytes)
  check("the write behind the padding", early, min(bytes.size, capacity - start))
  ring.discard(padding)
  check("the write of the rest", ring.write(bytes[early..]), bytes.size - early)
  ring
}

// Reads a record of exactly the limit and then one a byte longer. The wrap cuts the first one's
// delimiter, and the second one's doesn't fit.
fn check_longest_records(delimiter: [u8]) {
  limit = capacity - delimiter.size
  record = List.filled(limit + 1, u8('a'))
  var ring = ring_holding(record[..limit], start: delimiter.size / 2)
  var out = List.filled(capacity, u8(0))
  check("the write of the delimiter", ring.write(delimiter), delimiter.size)
  answer = ring.read_record(delimiter, edit out)
  check_handed_over(record[..limit], answer, out)

  check("the write of an overlong record", ring.write(record + delimiter), capacity)
  first = ring.read_record(delimiter, edit out)
  check("the answer for its start", first, :too_long(dropped: limit + 1, has_ended: false))
  check("the write of its delimiter's last byte", ring.write(delimiter.last_items(1)), 1)
  second = ring.read_record(delimiter, edit out)
  check("the answer for its end", second, :too_long(dropped: delimiter.size, has_ended: true))
}

// Ends one stream with a record of exactly the limit, whose last byte wraps, and the next with a
// full ring.
fn check_last_records(delimiter: [u8]) {
  limit = capacity - delimiter.size
  bytes = List.filled_by(capacity, i => u8('c' + i % 23))
  var ring = ring_holding(bytes[..limit], start: delimiter.size + 1)
  var out = List.filled(capacity, u8(0))
  answer = ring.closing_read(delimiter, edit out)
  check_handed_over(bytes[..limit], answer, out)

  check("the write that fills the ring", ring.write(bytes), capacity)
  first = ring.closing_read(delimiter, edit out)
  check("the answer for a full ring", first, :too_long(dropped: capacity, has_ended: true))
  check("the answer after that", ring.closing_read(delimiter, edit out), :not_yet)
}

fn main() -> u8 {
  pattern = List.filled_by(capacity + 1 + period, i => u8(i % period))
  var ring = Ring.new(capacity), out = List.filled(capacity + 1, u8(0))
  var sent = 0, received = 0, turn = 0
  while received < laps * capacity {
    offered = pattern[sent % period..][..write_sizes[turn % write_sizes.size]]
    accepted = ring.write(offered)
    if accepted != min(offered.size, capacity - (sent - received)) {
      Log.line("a write at byte {sent} accepted {accepted} of {offered.size}")
      return 1
    }

    sent += accepted

    wanted = read_sizes[turn % read_sizes.size]
    moved = ring.read(edit out[..wanted])
    if out[..moved] != pattern[received % period..][..min(wanted, sent - received)] {
      Log.line("a read of {wanted} at byte {received} returned the wrong bytes")
      return 1
    }

    received += moved
    turn += 1
  }

  half = "a".repeat(capacity / 4)
  for delimiter in ["\r\n", "{half}b{half}"] {
    check_longest_records(delimiter) catch e {
      Log.line("reading records with a delimiter of {delimiter.size}: {e.description}")
      return 1
    }

    check_last_records(delimiter) catch e {
      Log.line("closing reads with a delimiter of {delimiter.size}: {e.description}")
      return 1
    }
  }

  Console.print("{received.with_commas()} bytes passed through unchanged")
  0
}
