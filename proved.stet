// A law about any series of calls. This file is only here for its proof, and users can't import it.
import ./ringbuf { Ring }

pub type Call = write(List<u8>) | read(Size) | peek(Size)

pub data Traffic { accepted: List<u8>, delivered: List<u8> }

// Whatever order the calls come in, no byte is lost, repeated or reordered: those that were read,
// followed by those that are still waiting, are exactly those that the writes accepted.
pub fn make_calls(edit ring: Ring, calls: [Call]) -> Traffic {
  claim result.delivered + ring.contents() == (old ring).contents() + result.accepted

  var accepted = List<u8>(), delivered = List<u8>()
  for call in calls {
    // The law holds after each call, and not only after the last.
    invariant delivered + ring.contents() == (old ring).contents() + accepted

    match call {
      :write(bytes) => accepted.extend(bytes[..ring.write(bytes)])
      :read(length) => {
        var out = List.filled(length, u8(0))
        moved = ring.read(edit out)
        delivered.extend(out[..moved])
      }
      :peek(length) => {
        var out = List.filled(length, u8(0))
        _ = ring.peek(edit out)
      }
    }
  }

  Traffic { accepted, delivered }
}
