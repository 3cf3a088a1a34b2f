// Streams many laps through a large ring. Its requests go from one byte to more than the whole
// ring, far beyond the sizes that the other tests reach. Then it reads the longest records.
import ringbuf { Ring }

const capacity = 16_000_057
const laps = 8

// The stream repeats after a prime number of bytes, so a copy to the wrong place shows.
const period = 251

const write_sizes = [1, 33, 4096, capacity / 3, capacity + 1]
const read_sizes = [capacity / 2, 7, 65_537, capacity + 1, 1, capacity / 7]

// Reads a record of exactly the limit and then one a byte longer. The wrap cuts the first one's
// delimiter, and the second one's doesn't fit. Returns whether every answer was right.
fn check_longest_records(delimiter: [u8]) -> Bool {
  limit = capacity - delimiter.size
  record = List.filled(limit + 1, u8('a'))
  var ring = Ring.new(capacity), out = List.filled(capacity, u8(0))

  // A write would slide an empty ring back to the front, so the record goes in behind some padding.
  padding = ring.write(out[..delimiter.size / 2])
  early = ring.write(record[..limit])
  ring.discard(padding)
  if early != limit or ring.write(delimiter) != delimiter.size { return false }
  if ring.read_record(delimiter, edit out) != :record(length: limit) { return false }
  if out[..limit] != record[..limit] or out[limit] != 0 { return false }

  if ring.write(record + delimiter) != capacity { return false }
  ring.read_record(delimiter, edit out) == :too_long(dropped: limit + 1, has_ended: false)
    and ring.write(delimiter.last_items(1)) == 1
    and ring.read_record(delimiter, edit out) == :too_long(dropped: delimiter.size, has_ended: true)
}

// Ends one stream with a record of exactly the limit, which wraps, and the next with a full ring.
// Returns whether every answer was right.
fn check_last_records(delimiter: [u8]) -> Bool {
  limit = capacity - delimiter.size
  bytes = List.filled_by(capacity, i => u8('c' + i % 23))
  var ring = Ring.new(capacity), out = List.filled(capacity, u8(0))

  // As above, the padding keeps a write from sliding. This much leaves just the last byte to wrap.
  padding = ring.write(out[..delimiter.size + 1])
  early = ring.write(bytes[..limit])
  ring.discard(padding)
  if early + ring.write(bytes[early..limit]) != limit { return false }
  if ring.closing_read(delimiter, edit out) != :record(length: limit) { return false }
  if out[..limit] != bytes[..limit] or out[limit] != 0 { return false }

  ring.write(bytes) == capacity
    and ring.closing_read(delimiter, edit out) == :too_long(dropped: capacity, has_ended: true)
    and ring.closing_read(delimiter, edit out) == :not_yet
}

fn main() -> u8 {
  pattern = List.filled_by(capacity + 1 + period, i => u8(i % period))
  var ring = Ring.new(capacity), out = List.filled(capacity + 1, u8(0))
  var sent = 0, received = 0, turn = 0
  while received < laps * capacity {
    offered = pattern[sent % period..][..write_sizes[turn % write_sizes.size]]
    accepted = ring.write(offered)
    if accepted != min(offered.size, capacity - (sent - received)) {
      Log.line("a write at byte {sent} accepted {accepted} of {offered.size}")
      return 1
    }

    sent += accepted

    wanted = read_sizes[turn % read_sizes.size]
    moved = ring.read(edit out[..wanted])
    if out[..moved] != pattern[received % period..][..min(wanted, sent - received)] {
      Log.line("a read of {wanted} at byte {received} returned the wrong bytes")
      return 1
    }

    received += moved
    turn += 1
  }

  half = "a".repeat(capacity / 4)
  for delimiter in ["\r\n", "{half}b{half}"] {
    if not check_longest_records(delimiter) or not check_last_records(delimiter) {
      Log.line("the longest records went wrong, with a delimiter of {delimiter.size}")
      return 1
    }
  }

  Console.print("{received.with_commas()} bytes passed through unchanged")
  0
}
