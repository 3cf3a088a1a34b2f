// Laws about the records of a whole stream, however it's cut into writes.

import ../ringbuf { RecordAnswer, Ring }
import ../searching

// What a caller is told of one record: its bytes, or that it was overlong and has ended.
pub type Record = whole(List<u8>) | overlong

pub type LinkCall = write(Size) | read_record

// Whether the caller finishes with `read_record` or with `closing_read`.
pub type Ending = left_open | closed

// However a stream is cut into writes, whenever records are read, and wherever the ring wraps, the
// records are those of the whole stream, and each overlong one ends exactly once, in its place.
// After the given calls it sends the rest, and since that always ends, the link can't stall.
pub fn pass_stream(
  edit ring: Ring,
  stream: [u8],
  calls: [LinkCall],
  delimiter: [u8],
  edit out: [u8],
  ending: Ending,
) -> List<Record> {
  require 0 < delimiter.size <= ring.capacity()

  spec due = records_due([], old ring, stream, delimiter, old out.size)

  claim match ending {
    :left_open => result == due.delimited
    :closed => result == due.all() and ring.is_empty() and not ring.is_dropping_a_record()
  }

  claim ring.capacity() == (old ring).capacity()
  claim terminates

  var records = send_all(edit ring, stream, calls, delimiter, edit out)
  match ending {
    :left_open => read_rest(edit ring, delimiter, edit out, edit records)
    :closed => close(edit ring, delimiter, edit out, edit records)
  }

  records
}

// Once a closing read says `:not_yet`, the next stream gives the same records as on a new ring,
// whatever state the ring was in, and even with another delimiter or buffer.
pub fn reopen_link(
  edit ring: Ring,
  old_delimiter: [u8],
  edit old_out: [u8],
  stream: [u8],
  calls: [LinkCall],
  delimiter: [u8],
  edit out: [u8],
  ending: Ending,
) -> (List<Record>, List<Record>) {
  require 0 < old_delimiter.size <= ring.capacity(), 0 < delimiter.size <= ring.capacity()
  claim result.0 == result.1
  claim terminates

  var old_records = List<Record>()
  close(edit ring, old_delimiter, edit old_out, edit old_records)

  var new_ring = Ring.new(ring.capacity())
  reopened = pass_stream(edit ring, stream, calls, delimiter, edit out, ending)
  (reopened, pass_stream(edit new_ring, stream, calls, delimiter, edit out, ending))
}

// A stream's records: those that end with a delimiter, and the last one, if there's any more. Only
// a closing read gives that.
spec data Split { delimited: [Record], last: Record? }

spec fn Split.all(self) -> [Record] {
  if @last is some(record) { @delimited + [record] } else { @delimited }
}

// Splits a whole stream. This knows nothing of rings, or of how the bytes arrive.
spec fn split(stream: [u8], delimiter: [u8], limit: Int, drops_first: Bool) -> Split {
  require delimiter.size > 0, limit <= Size.max_items()
  decreases stream.size

  length = stream.find_bytes(delimiter) else {
    if stream.size == 0 and not drops_first { return Split { delimited: [], last: none } }
    return Split { delimited: [], last: record_of(stream, limit, drops_first) }
  }

  later = split(stream[length + delimiter.size..], delimiter, limit, drops_first: false)
  Split { ..later, delimited: [record_of(stream[..length], limit, drops_first)] + later.delimited }
}

spec fn record_of(bytes: [u8], limit: Int, is_dropped: Bool) -> Record {
  require limit <= Size.max_items()

  if is_dropped or bytes.size > limit { :overlong } else { :whole(bytes) }
}

// The records that a caller has `taken`, and then those that it will get if it sends the `unsent`
// bytes. The laws hold because no call changes this.
spec fn records_due(
  taken: [Record],
  ring: Ring,
  unsent: [u8],
  delimiter: [u8],
  buffer_size: Int,
) -> Split {
  require delimiter.size > 0

  limit = min(buffer_size, ring.capacity() - delimiter.size)
  later = split(ring.contents() + unsent, delimiter, limit, ring.is_dropping_a_record())
  Split { ..later, delimited: taken + later.delimited }
}

// Each answer but `:not_yet` lowers this, since it consumes a byte or ends an overlong record.
spec fn reads_left(ring: Ring) -> Int {
  2 * ring.count + if ring.is_dropping_a_record() { 1 } else { 0 }
}

// Makes the calls, and then sends the rest of the stream, reading records to make room for it.
fn send_all(
  edit ring: Ring,
  stream: [u8],
  calls: [LinkCall],
  delimiter: [u8],
  edit out: [u8],
) -> List<Record> {
  require 0 < delimiter.size <= ring.capacity()

  spec due = records_due([], old ring, stream, delimiter, old out.size)

  claim records_due(result, ring, [], delimiter, out.size) == due
  claim ring.capacity() == (old ring).capacity()

  var records = List<Record>(), sent: Size = 0
  for call in calls {
    invariant sent <= stream.size and ring.capacity() == (old ring).capacity()
    invariant records_due(records, ring, stream[sent..], delimiter, out.size) == due

    match call {
      :write(length) => sent += send(edit ring, stream[sent..], length)
      :read_record => _ = take_record(edit ring, stream[sent..], delimiter, edit out, edit records)
    }
  }

  while sent < stream.size {
    invariant sent <= stream.size and ring.capacity() == (old ring).capacity()
    invariant records_due(records, ring, stream[sent..], delimiter, out.size) == due
    decreases 3 * (stream.size - sent) + reads_left(ring)

    if take_record(edit ring, stream[sent..], delimiter, edit out, edit records) is :not_yet {
      sent += send(edit ring, stream[sent..], stream.size)
    }
  }

  records
}

// Reads records until `:not_yet`.
fn read_rest(edit ring: Ring, delimiter: [u8], edit out: [u8], edit records: List<Record>) {
  require 0 < delimiter.size <= ring.capacity()

  spec due = records_due(old records, old ring, [], delimiter, old out.size)

  claim records == due.delimited
  claim ring.capacity() == (old ring).capacity()

  while take_record(edit ring, [], delimiter, edit out, edit records) is not :not_yet {
    // Each call only moves a record from those to come to those that were taken.
    invariant records_due(records, ring, [], delimiter, out.size) == due
    decreases reads_left(ring)
  }
}

// Makes closing reads until `:not_yet`.
fn close(edit ring: Ring, delimiter: [u8], edit out: [u8], edit records: List<Record>) {
  require 0 < delimiter.size <= ring.capacity()

  spec due = records_due(old records, old ring, [], delimiter, old out.size)

  claim records == due.all() and ring.is_empty() and not ring.is_dropping_a_record()
  claim ring.capacity() == (old ring).capacity()

  while take_closing(edit ring, delimiter, edit out, edit records) is not :not_yet {
    invariant records_due(records, ring, [], delimiter, out.size).all() == due.all()
    decreases reads_left(ring)
  }
}

fn send(edit ring: Ring, unsent: [u8], length: Size) -> Size {
  claim result == min(min(length, unsent.size), (old ring).free_space())
  claim ring.contents() + unsent[result..] == (old ring).contents() + unsent

  ring.write(unsent.first_items(length))
}

fn take_record(
  edit ring: Ring,
  unsent: [u8],
  delimiter: [u8],
  edit out: [u8],
  edit records: List<Record>,
) -> RecordAnswer {
  require 0 < delimiter.size <= ring.capacity()
  claim records_due(records, ring, unsent, delimiter, out.size)
    == records_due(old records, old ring, unsent, delimiter, out.size)
  claim if result is :not_yet {
    reads_left(ring) == reads_left(old ring)
      and not ring.is_full()
      and records_due(records, ring, [], delimiter, out.size).delimited == records
  } else {
    reads_left(ring) < reads_left(old ring)
  }

  claim ring.capacity() == (old ring).capacity()

  spec waiting = ring.contents()
  spec limit = min(out.size, ring.capacity() - delimiter.size)
  spec was_dropping = ring.is_dropping_a_record()
  answer = ring.read_record(delimiter, edit out)
  match answer {
    :record(length) => {
      records.push(:whole(copy out[..length]))
      proof match_stays_first(waiting, unsent, delimiter)
    }
    :too_long(dropped, has_ended) => {
      if has_ended { records.push(:overlong) }
      proof match_stays_first(waiting, unsent, delimiter)
      proof if not has_ended {
        dropping_loses_no_record(waiting + unsent, dropped, delimiter, limit, was_dropping)
      }
    }
    :not_yet | :bad_delimiter => {}
  }

  answer
}

fn take_closing(
  edit ring: Ring,
  delimiter: [u8],
  edit out: [u8],
  edit records: List<Record>,
) -> RecordAnswer {
  require 0 < delimiter.size <= ring.capacity()
  claim records_due(records, ring, [], delimiter, out.size).all()
    == records_due(old records, old ring, [], delimiter, out.size).all()
  claim if result is :not_yet {
    ring.is_empty() and not ring.is_dropping_a_record()
  } else {
    reads_left(ring) < reads_left(old ring)
  }

  claim ring.capacity() == (old ring).capacity()

  answer = ring.closing_read(delimiter, edit out)
  if answer is :record(length) { records.push(:whole(copy out[..length])) }
  if answer is :too_long(_, true) { records.push(:overlong) }
  answer
}

// Bytes that arrive later can't add a match that lies wholly in the earlier ones.
proof fn match_stays_first(waiting: [u8], unsent: [u8], delimiter: [u8]) {
  require delimiter.size > 0
  claim every at in 0..waiting.size - delimiter.size + 1 {
    appears_at(waiting + unsent, delimiter, at) == appears_at(waiting, delimiter, at)
  }

  claim if waiting.find_bytes(delimiter) is some(at) {
    (waiting + unsent).find_bytes(delimiter) == at
  }
}

proof fn dropping_loses_no_record(
  stream: [u8],
  dropped: Int,
  delimiter: [u8],
  limit: Int,
  was_dropping: Bool,
) {
  require delimiter.size > 0, 0 <= dropped <= stream.size, was_dropping or dropped > limit >= 0
  require limit <= Size.max_items()
  require every at in 0..dropped { not appears_at(stream, delimiter, at) }
  claim split(stream[dropped..], delimiter, limit, drops_first: true)
    == split(stream, delimiter, limit, drops_first: was_dropping)

  // No delimiter starts in the dropped bytes, so the rest has the same first one.
  searching.matches_in_rest(stream, dropped, stream[dropped..], delimiter)
}
