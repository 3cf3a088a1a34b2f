// Makes a million calls of random kinds and sizes, on rings of several capacities, and checks each
// answer. Then it reads records from such rings. As a script it gets a development build, which
// never takes the branches for AVX-512, so vectors.sh also runs it optimized.
//
// vectors.sh copies this file to another project, so it can't import helpers from this one.
import random
import ringbuf { Ring }

const capacities = [1, 63, 64, 129, 200, 256, 4096, 5000, 192_000]
const calls_per_ring = 30_000
const max_length = 8192

const delimiters: List<Text> = ["\n", "\r\n", "\r\n\r\n", "\r\n--boundary-7MA4YWxkTrZu0gW\r\n"]
const wire_size = 30_000

// The stream repeats after a prime number of bytes, so a copy to the wrong place shows.
const period = 251

// This isn't in the stream, and each buffer has a margin of it, so a copy of too many bytes shows.
const filler = u8(255)
const margin = 128

type Mistake { description: Text }

fn check<T: Equal + Shown>(what: Str, actual: T, expected: T) {
  if actual != expected {
    fail Mistake { description: "{what} was {actual}, not {expected}" }
  }
}

// Checks that a call copied just the `due` bytes to `out`, and then puts the filler back.
fn check_copied(call: Str, edit out: [u8], size: Size, due: [u8]) {
  if out[..size] != due {
    right = out[..size].common_prefix(due).size
    fail Mistake { description: "{call} gave {size} bytes for {due.size}, with {right} right" }
  }

  if out[size..size + margin].any(byte => byte != filler) {
    fail Mistake { description: "{call} changed the buffer past its {size} bytes" }
  }

  out[..size].fill(filler)
}

fn check_counters(ring: Ring, sent: Int, consumed: Int) {
  check("the count", ring.count, sent - consumed)
  check("the read position", ring.read_position, consumed % ring.capacity())
}

// Makes random calls on bytes, whose lengths are multiples of `unit`.
fn check_bytes(capacity: Size, unit: Size, longest: Size, pattern: [u8]) {
  var ring = Ring.new(capacity), rng = random.new(capacity), sent = 0, received = 0
  var out = List.filled(max_length + margin, filler)
  for turn in 0..calls_per_ring {
    length = unit * rng.between(0, longest / unit)
    due = pattern[received % period..][..min(length, sent - received)]
    {
      match rng.below(7) {
        0..=2 => {
          accepted = ring.write(pattern[sent % period..][..length])
          check("write's answer", accepted, min(length, capacity - (sent - received)))
          sent += accepted
        }
        3 => {
          check("discard's answer", ring.discard(length), due.size)
          received += due.size
        }
        4 => {
          copied = ring.peek(edit out[..length])
          check_copied("peek", edit out, copied, due)
        }
        else => {
          moved = ring.read(edit out[..length])
          check_copied("read", edit out, moved, due)
          received += moved
        }
      }

      check_counters(ring, sent, received)
    } catch e {
      fail Mistake { description: "at call {turn}, for {length} bytes, {e.description}" }
    }
  }
}

// Returns records of up to `longest` bytes. The last one has no delimiter.
fn random_records(edit rng: random.Rng, delimiter: [u8], longest: Size) -> List<u8> {
  var wire = List<u8>()
  while wire.size < wire_size {
    for _ in 0..rng.between(0, longest) { wire.push(u8(rng.below(32))) }
    wire.extend(delimiter)
  }

  for _ in 0..rng.between(1, longest) { wire.push(u8(rng.between('A', 'Z'))) }
  wire
}

// A ring that's being sent a wire of records. `sent`, `consumed` and `record_start` are places in
// the wire, and the last is where the oldest record that hasn't ended starts.
type Link {
  ring: Ring,
  wire: List<u8>,
  delimiter: List<u8>,
  out: List<u8>,
  buffer_size: Size,
  sent: Int = 0,
  consumed: Int = 0,
  record_start: Int = 0,
}

fn Link.limit(self) -> Int { min(@buffer_size, @ring.capacity() - @delimiter.size) }

fn Link.send(edit self, length: Size) {
  accepted = @ring.write(@wire[@sent..].first_items(length))
  if accepted == 0 {
    fail Mistake { description: "the ring was full after not_yet" }
  }

  @sent += accepted
}

fn Link.check_find(self, offset: Size) {
  expected = @wire[@consumed + offset..@sent].find_bytes(@delimiter).map(at => offset + at)
  check("find's answer from {offset}", shown(@ring.find(@delimiter, offset)), shown(expected))
}

fn shown(offset: Int?) -> Text {
  if offset is some(at) { "{at}" } else { "none" }
}

fn Link.check_peek_at(edit self, offset: Size, length: Size) {
  copied = @ring.peek_at(offset, edit @out[..length])
  due = @wire[@consumed + offset..@sent].first_items(length)
  check_copied("peek_at({offset})", edit @out, copied, due)
}

// Reads records until `:not_yet`.
fn Link.check_read_records(edit self) {
  loop {
    (due, after) = @wire[@record_start..@sent].cut_bytes(@delimiter)
    (is_whole, fits) = (after is not none, due.size <= @limit())
    answer = @ring.read_record(@delimiter, edit @out[..@buffer_size])
    match answer {
      :record(length) if is_whole and fits => {
        check_copied("read_record", edit @out, length, due)
        @consumed += length + @delimiter.size
      }
      :too_long(dropped, has_ended) if not fits and has_ended == is_whole => @consumed += dropped
      :not_yet if not is_whole => return
      else => {
        record = "{if is_whole { "a whole" } else { "an unfinished" }} record of {due.size} bytes"
        fail Mistake { description: "read_record gave {answer} for {record}" }
      }
    }

    if is_whole {
      @record_start += due.size + @delimiter.size
      check("the number of bytes reported by a record's end", @consumed, @record_start)
    }
  }
}

fn Link.check_closing_read(edit self) {
  last = @wire[@record_start..]
  answer = @ring.closing_read(@delimiter, edit @out[..@buffer_size])
  if last.size <= @limit() {
    check("closing_read's answer", answer, :record(length: last.size))
    check_copied("closing_read", edit @out, last.size, last)
  } else {
    check("closing_read's answer", answer, :too_long(dropped: @sent - @consumed, has_ended: true))
  }

  check("is_empty after closing_read", @ring.is_empty(), true)
  check_counters(@ring, @sent, consumed: @sent)
}

// Sends records of up to `longest` bytes in random bursts, and looks inside the ring and reads
// records after each. The buffer is too short for some of them.
fn check_records(capacity: Size, delimiter: [u8], longest: Size) {
  var rng = random.new(capacity)
  var link = Link {
    ring: Ring.new(capacity),
    wire: random_records(edit rng, delimiter, longest),
    delimiter,
    out: List.filled(longest + margin, filler),
    buffer_size: longest * 3 / 4,
  }

  {
    while link.sent < link.wire.size {
      link.send(rng.between(1, 2 * longest))
      offset = rng.between(0, link.ring.count)
      link.check_find(offset)
      link.check_peek_at(offset, longest)
      link.check_read_records()
      check_counters(link.ring, link.sent, link.consumed)
    }

    link.check_closing_read()
  } catch e {
    place = "with {link.sent} bytes sent and a limit of {link.limit()}"
    fail Mistake { description: "{place}, {e.description}" }
  }
}

fn main() -> u8 {
  pattern = List.filled_by(max_length + period, i => u8(i % period))
  for capacity in capacities {
    for (unit, longest) in [(1, 20), (1, 140), (1, max_length), (64, max_length)] {
      check_bytes(capacity, unit, longest, pattern) catch e {
        Log.line("ring of {capacity}, requests of up to {longest} by {unit}: {e.description}")
        return 1
      }
    }

    for delimiter in delimiters.filter(delimiter => delimiter.size <= capacity) {
      for longest in [10, 140, 2000] {
        check_records(capacity, delimiter, longest) catch e {
          Log.line(
            "ring of {capacity}, records of up to {longest} and {delimiter}: {e.description}"
          )
          return 1
        }
      }
    }
  }

  Console.print("every answer was right")
  0
}
