// Laws about the records of a whole stream, however it's cut into writes.

import ../ringbuf { RecordAnswer, Ring }
import ../searching

// The records in a whole stream, with none in place of each that's overlong. This knows nothing of
// rings, or of how the bytes arrive. If the stream `closes`, any bytes after its last delimiter are
// a record too.
spec fn records_in(
  stream: [u8],
  delimiter: [u8],
  limit: Int,
  drops_first: Bool,
  closes: Bool,
) -> [[u8]?] {
  require delimiter.size > 0
  decreases stream.size

  length = stream.find_bytes(delimiter) else {
    if not closes or (stream.size == 0 and not drops_first) { return [] }
    return if drops_first or stream.size > limit { [none] } else { [stream] }
  }

  later = records_in(stream[length + delimiter.size..], delimiter, limit, false, closes)
  if drops_first or length > limit { [none] + later } else { [stream[..length]] + later }
}

// The records that the ring has yet to hand over or report as ended, if it's sent the `unsent`
// bytes.
spec fn records_due(
  ring: Ring,
  unsent: [u8],
  delimiter: [u8],
  buffer_size: Int,
  closes: Bool,
) -> [[u8]?] {
  require delimiter.size > 0

  limit = min(buffer_size, ring.capacity() - delimiter.size)
  records_in(ring.contents() + unsent, delimiter, limit, ring.is_dropping_a_record(), closes)
}

pub type LinkCall = write(Size) | read_record

// What a caller was told, in order: each record's bytes, or none when an overlong one ended.
pub type Records = List<List<u8>?>

// However a stream is cut into writes, whenever records are read, and wherever the ring wraps, the
// records are those of the whole stream, and each overlong one ends exactly once, in its place.
// After the given calls it sends the rest, and since that always ends, the link can't stall.
//
// If it `closes`, it changes to closing reads as soon as the rest is sent.
pub fn run_link(
  edit ring: Ring,
  stream: [u8],
  calls: [LinkCall],
  delimiter: [u8],
  edit out: [u8],
  closes: Bool,
) -> Records {
  require 0 < delimiter.size <= ring.capacity()

  spec due = records_due(old ring, stream, delimiter, old out.size, closes)

  claim result == due
  claim if closes { ring.is_empty() and not ring.is_dropping_a_record() }
  claim ring.capacity() == (old ring).capacity()
  claim terminates

  var records = Records(), sent: Size = 0
  for call in calls {
    invariant sent <= stream.size and ring.capacity() == (old ring).capacity()
    invariant records + records_due(ring, stream[sent..], delimiter, out.size, closes) == due

    match call {
      :write(length) => sent += send(edit ring, stream[sent..], length)
      :read_record =>
        _ = take_record(edit ring, stream[sent..], delimiter, edit out, edit records, closes)
    }
  }

  loop {
    invariant sent <= stream.size and ring.capacity() == (old ring).capacity()
    invariant records + records_due(ring, stream[sent..], delimiter, out.size, closes) == due
    decreases 3 * (stream.size - sent) + reads_left(ring)

    answer = if closes and sent == stream.size {
      take_closing(edit ring, delimiter, edit out, edit records)
    } else {
      take_record(edit ring, stream[sent..], delimiter, edit out, edit records, closes)
    }

    if answer is :not_yet {
      if sent == stream.size { return records }
      sent += send(edit ring, stream[sent..], stream.size)
    }
  }
}

// Once a closing read says `:not_yet`, the next stream gives the same records as on a new ring,
// whatever state the ring was in, and even with another delimiter or buffer.
pub fn reopen_link(
  edit ring: Ring,
  old_delimiter: [u8],
  edit old_out: [u8],
  stream: [u8],
  calls: [LinkCall],
  delimiter: [u8],
  edit out: [u8],
  closes: Bool,
) -> (Records, Records) {
  require 0 < old_delimiter.size <= ring.capacity(), 0 < delimiter.size <= ring.capacity()
  claim result.0 == result.1
  claim terminates

  while ring.closing_read(old_delimiter, edit old_out) is not :not_yet {
    invariant ring.capacity() == (old ring).capacity()
    decreases reads_left(ring)
  }

  var new_ring = Ring.new(ring.capacity())
  reopened = run_link(edit ring, stream, calls, delimiter, edit out, closes)
  (reopened, run_link(edit new_ring, stream, calls, delimiter, edit out, closes))
}

// Each answer but `:not_yet` lowers this, since it consumes a byte or ends an overlong record.
spec fn reads_left(ring: Ring) -> Int {
  2 * ring.count + if ring.is_dropping_a_record() { 1 } else { 0 }
}

fn send(edit ring: Ring, unsent: [u8], length: Size) -> Size {
  claim result == min(min(length, unsent.size), (old ring).free_space())
  claim ring.contents() + unsent[result..] == (old ring).contents() + unsent

  ring.write(unsent.first_items(length))
}

fn take_record(
  edit ring: Ring,
  unsent: [u8],
  delimiter: [u8],
  edit out: [u8],
  edit records: Records,
  closes: Bool,
) -> RecordAnswer {
  require 0 < delimiter.size <= ring.capacity()
  claim records + records_due(ring, unsent, delimiter, out.size, closes)
    == old records + records_due(old ring, unsent, delimiter, out.size, closes)
  claim if result is :not_yet {
    reads_left(ring) == reads_left(old ring)
      and not ring.is_full()
      and records_due(ring, [], delimiter, out.size, false).size == 0
  } else {
    reads_left(ring) < reads_left(old ring)
  }

  claim ring.capacity() == (old ring).capacity()

  spec waiting = ring.contents()
  spec limit = min(out.size, ring.capacity() - delimiter.size)
  spec was_dropping = ring.is_dropping_a_record()
  answer = ring.read_record(delimiter, edit out)
  match answer {
    :record(length) => {
      records.push(copy out[..length])
      proof match_stays_first(waiting, unsent, delimiter)
      prove ring.contents() + unsent == (waiting + unsent)[length + delimiter.size..]
    }
    :too_long(dropped, has_ended) => {
      if has_ended { records.push(none) }
      prove ring.contents() + unsent == (waiting + unsent)[dropped..]
      proof match_stays_first(waiting, unsent, delimiter)
      proof if not has_ended {
        dropping_loses_no_record(waiting + unsent, dropped, delimiter, limit, was_dropping, closes)
      }
    }
    :not_yet | :bad_delimiter => {}
  }

  answer
}

fn take_closing(
  edit ring: Ring,
  delimiter: [u8],
  edit out: [u8],
  edit records: Records,
) -> RecordAnswer {
  require 0 < delimiter.size <= ring.capacity()
  claim records + records_due(ring, [], delimiter, out.size, true)
    == old records + records_due(old ring, [], delimiter, out.size, true)
  claim if result is :not_yet {
    ring.is_empty() and not ring.is_dropping_a_record()
  } else {
    reads_left(ring) < reads_left(old ring)
  }

  claim ring.capacity() == (old ring).capacity()

  answer = ring.closing_read(delimiter, edit out)
  if answer is :record(length) { records.push(copy out[..length]) }
  if answer is :too_long(_, true) { records.push(none) }
  answer
}

// Bytes that arrive later can't add a match that lies wholly in the earlier ones.
proof fn match_stays_first(waiting: [u8], unsent: [u8], delimiter: [u8]) {
  require delimiter.size > 0
  claim every at in 0..waiting.size - delimiter.size + 1 {
    appears_at(waiting + unsent, delimiter, at) == appears_at(waiting, delimiter, at)
  }

  claim if waiting.find_bytes(delimiter) is some(at) {
    (waiting + unsent).find_bytes(delimiter) == at
  }
}

proof fn dropping_loses_no_record(
  stream: [u8],
  dropped: Int,
  delimiter: [u8],
  limit: Int,
  was_dropping: Bool,
  closes: Bool,
) {
  require delimiter.size > 0, 0 <= dropped <= stream.size, was_dropping or dropped > limit >= 0
  require every at in 0..dropped { not appears_at(stream, delimiter, at) }
  claim records_in(stream[dropped..], delimiter, limit, true, closes)
    == records_in(stream, delimiter, limit, was_dropping, closes)

  searching.matches_in_rest(stream, dropped, stream[dropped..], delimiter)
  if stream[dropped..].find_bytes(delimiter) is some(at) {
    prove appears_at(stream, delimiter, dropped + at)
    prove stream.find_bytes(delimiter) == dropped + at
    prove stream[dropped..][at + delimiter.size..] == stream[dropped + at + delimiter.size..]
  } else {
    prove stream.find_bytes(delimiter) is none
  }
}
