// Limits on work, which no claim covers. A call that did too much would make its test run out of
// steps. test/speed.sh checks real times.

import random
import ../ringbuf { Ring, move_waiting, set_waiting }

// None of these calls may make a pass over the storage, or over the waiting bytes.
test "a short call does little work on a large ring" {
  capacity = 1 << 22
  var ring = Ring.new(capacity), bytes = [u8(1); 200]
  for start in [0, 1, capacity / 2, capacity - 1] {
    for count in [0, 200, capacity / 2 - 1, capacity - 200] {
      for length in [1, 100, 200] {
        for _ in 0..5000 {
          set_waiting(edit ring, start, count)
          expect ring.write(bytes[..length]) == length
          expect ring.peek(edit bytes[..length]) == length
          expect ring.peek_at(count, edit bytes[..length]) == length
          expect ring.read(edit bytes[..length]) == length
          expect ring.discard(length) == min(length, count)
        }
      }
    }
  }
}

test "a find or a record does little work if its match comes early in a large ring" {
  capacity = 1 << 22
  delimiter = each("\r\n", "\r\nEND")
  var bytes = List.filled(capacity, u8(0)), out = [u8(0); 200]
  for i, byte in delimiter.bytes { bytes[100 + i] = byte }
  for start in [0, capacity / 2, capacity - 101, capacity - 1] {
    var ring = Ring.new(capacity)
    expect ring.write(bytes) == capacity
    move_waiting(edit ring, start)
    for _ in 0..50_000 {
      set_waiting(edit ring, start, capacity)
      expect ring.find(delimiter, 1) == 100
      expect ring.read_record(delimiter, edit out) == :record(length: 100)
    }
  }
}

// If each call searched all of the waiting bytes, this would run out of steps.
test "a million letters that are written one at a time aren't searched afresh after each" {
  record = List.filled_by(1_000_000, i => u8('a' + i % 26))
  wire = concat([record, "\r\n"])
  var ring = Ring.new(wire.size), out = List.filled(record.size, u8(0))
  for burst in wire.chunks(1) {
    expect ring.read_record("\r\n", edit out) == :not_yet and ring.write(burst) == 1
  }

  expect ring.read_record("\r\n", edit out) == :record(length: record.size) and out == record
}

// Megabytes are waiting, so a call that searched them again would soon run out of steps.
test "reading a record only works on what's new, with any delimiter of up to 64 bytes" {
  var rng = random.new(each(0..20))
  size = each(1, 64, rng.between(2, 63))
  var delimiter = List.filled_by(size, _ => u8('a' + rng.below(2)))
  delimiter[rng.below(size)] = '!'
  unit = List.filled_by(rng.between(1, 4), _ => u8('a' + rng.below(2)))
  backlog = unit.repeat((1 << 22) / unit.size)

  // The wrap comes in the backlog, or among the pieces that follow it.
  var ring = Ring.new(5_000_000), out = List.filled(5_000_000, u8(0))
  expect ring.write(backlog) == backlog.size
  move_waiting(edit ring, rng.between(750_000, 750_000 + (4_000_000 >> rng.below(8))))

  // The search may have begun with another delimiter.
  if rng.below(2) == 0 { expect ring.read_record("?", edit out) == :not_yet }
  for _ in 0..30_000 {
    expect ring.read_record(delimiter, edit out) == :not_yet
    _ = ring.write(backlog[..rng.between(0, 8)])
    _ = ring.read(edit out[..rng.below(3)])
    ring.discard(rng.below(3))
  }

  length = ring.count
  expect ring.write(delimiter) == size
  expect ring.read_record(delimiter, edit out) == :record(length: length)
}
