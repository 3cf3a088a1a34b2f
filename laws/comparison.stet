// Laws that compare the ring with the plain one, which moves one byte at a time.
//
// They say that the two rings start alike, and that the same call on both gives the same answer and
// leaves them alike. Each also names the calls that it makes, since doing nothing would leave the
// rings alike too.
//
// A call's own claims leave out any argument that its `require` or its types refuse. These laws
// pass any argument and never panic, so no call can refuse one.

import ../plain { PlainRing }
import ../ringbuf { RecordAnswer, Ring }

spec fn are_alike(ring: Ring, plain: PlainRing) -> Bool {
  ring.capacity() == plain.capacity()
    and ring.read_position == plain.read_position
    and ring.count == plain.count
    and ring.contents() == plain.contents()
    and ring.is_dropping_a_record() == plain.is_dropping
}

pub fn make_both(capacity: Size) -> (Ring, PlainRing) {
  claim are_alike(result.0, result.1) and result.0.capacity() == capacity
  claim never panics

  (Ring.new(capacity), PlainRing.new(capacity))
}

pub fn write_to_both(edit ring: Ring, edit plain: PlainRing, bytes: [u8]) -> (Size, Size) {
  claim if are_alike(old ring, old plain) { result.0 == result.1 and are_alike(ring, plain) }
  claim Ring.write(_, bytes) called and PlainRing.write(_, bytes) called
  claim never panics

  (ring.write(bytes), plain.write(bytes))
}

pub fn read_from_both(
  edit ring: Ring,
  edit plain: PlainRing,
  edit out: [u8],
  edit plain_out: [u8],
) -> (Size, Size) {
  claim if are_alike(old ring, old plain) and old out == old plain_out {
    result.0 == result.1 and out == plain_out and are_alike(ring, plain)
  }

  claim Ring.read called and PlainRing.read called
  claim never panics

  (ring.read(edit out), plain.read(edit plain_out))
}

pub fn peek_in_both(
  ring: Ring,
  plain: PlainRing,
  edit out: [u8],
  edit plain_out: [u8],
) -> (Size, Size) {
  claim if are_alike(ring, plain) and old out == old plain_out {
    result.0 == result.1 and out == plain_out
  }

  claim Ring.peek called and PlainRing.peek called
  claim never panics

  (ring.peek(edit out), plain.peek(edit plain_out))
}

pub fn peek_at_in_both(
  ring: Ring,
  plain: PlainRing,
  offset: Size,
  edit out: [u8],
  edit plain_out: [u8],
) -> (Size, Size) {
  claim if are_alike(ring, plain) and old out == old plain_out {
    result.0 == result.1 and out == plain_out
  }

  claim Ring.peek_at(_, offset, _) called and PlainRing.peek_at(_, offset, _) called
  claim never panics

  (ring.peek_at(offset, edit out), plain.peek_at(offset, edit plain_out))
}

pub fn discard_from_both(edit ring: Ring, edit plain: PlainRing, length: Size) -> (Size, Size) {
  claim if are_alike(old ring, old plain) { result.0 == result.1 and are_alike(ring, plain) }
  claim Ring.discard(_, length) called and PlainRing.discard(_, length) called
  claim never panics

  (ring.discard(length), plain.discard(length))
}

pub fn find_in_both(ring: Ring, plain: PlainRing, pattern: [u8], offset: Size) -> (Size?, Size?) {
  claim if are_alike(ring, plain) { result.0 == result.1 }
  claim Ring.find(_, pattern, offset) called and PlainRing.find(_, pattern, offset) called
  claim never panics

  (ring.find(pattern, offset), plain.find(pattern, offset))
}

pub fn read_record_from_both(
  edit ring: Ring,
  edit plain: PlainRing,
  delimiter: [u8],
  edit out: [u8],
  edit plain_out: [u8],
) -> (RecordAnswer, RecordAnswer) {
  claim if are_alike(old ring, old plain) and old out == old plain_out {
    result.0 == result.1 and out == plain_out and are_alike(ring, plain)
  }

  claim Ring.read_record(_, delimiter, _) called and PlainRing.read_record(_, delimiter, _) called
  claim never panics

  (ring.read_record(delimiter, edit out), plain.read_record(delimiter, edit plain_out))
}

pub fn closing_read_from_both(
  edit ring: Ring,
  edit plain: PlainRing,
  delimiter: [u8],
  edit out: [u8],
  edit plain_out: [u8],
) -> (RecordAnswer, RecordAnswer) {
  claim if are_alike(old ring, old plain) and old out == old plain_out {
    result.0 == result.1 and out == plain_out and are_alike(ring, plain)
  }

  claim Ring.closing_read(_, delimiter, _) called and PlainRing.closing_read(_, delimiter, _) called
  claim never panics

  (ring.closing_read(delimiter, edit out), plain.closing_read(delimiter, edit plain_out))
}

// Nor can any state of a ring be one that its queries refuse.
pub fn ask_each_query(ring: Ring) -> (Size, Size, Bool, Bool) {
  claim never panics

  (ring.capacity(), ring.free_space(), ring.is_empty(), ring.is_full())
}
