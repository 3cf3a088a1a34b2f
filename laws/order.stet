// The law that bytes come out of a ring in the order they went in.

import ../ringbuf { Ring }

pub type Call = write(List<u8>) | read(Size) | peek(Size) | discard(Size)

pub data Traffic { accepted: List<u8>, consumed: List<u8> }

// Whatever order the calls come in, no byte is lost, repeated or reordered: those that were read or
// discarded, followed by those that are still waiting, are exactly those that the writes accepted.
pub fn make_calls(edit ring: Ring, calls: [Call]) -> Traffic {
  claim result.consumed + ring.contents() == (old ring).contents() + result.accepted
  claim ring.read_position
    == ((old ring).read_position + result.consumed.size) % max(ring.capacity(), 1)

  var accepted = List<u8>(), consumed = List<u8>()
  for call in calls {
    // The law holds after each call, and not only after the last.
    invariant consumed + ring.contents() == (old ring).contents() + accepted

    match call {
      :write(bytes) => accepted.extend(bytes[..ring.write(bytes)])
      :read(length) => {
        var out = List.filled(length, u8(0))
        moved = ring.read(edit out)
        consumed.extend(out[..moved])
      }
      :peek(length) => {
        var out = List.filled(length, u8(0))
        _ = ring.peek(edit out)
      }
      :discard(length) => {
        // A discard only says how many bytes it dropped, so a peek has to show which they were.
        var waiting = List.filled(ring.count, u8(0))
        _ = ring.peek(edit waiting)
        consumed.extend(waiting[..ring.discard(length)])
      }
    }
  }

  Traffic { accepted, consumed }
}
