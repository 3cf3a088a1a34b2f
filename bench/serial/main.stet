// Times a serial link: messages arrive in bursts that pay no attention to where one ends, and a
// parser takes each of them as soon as it's whole.
import random
import ringbuf { Ring }

const stream_size = 4_000_000_000
const capacity = 4096
const header_size = 2
const min_body_size = 4
const max_body_size = 120
const max_burst_size = 64

// The link repeats this many messages, but cuts them into different bursts each time.
const recorded_messages = 4096

// The checksum covers the first and last byte of each body, so that no read can be left out.
data Tally { messages: Int = 0, checksum: Int = 0 }

fn Tally.add(edit self, body: [u8]) {
  @messages += 1
  @checksum += Int(body[0]) + Int(body[body.size - 1])
}

fn random_messages(edit rng: random.Rng) -> List<u8> {
  var wire = List<u8>()
  for _ in 0..recorded_messages {
    length = rng.between(min_body_size, max_body_size)
    wire.put_le16(u16(length))
    wire.extend(rng.bytes(length))
  }

  wire
}

// Sends the wire's messages over and over, until at least `size` bytes have gone.
fn run_link(wire: [u8], size: Int, edit rng: random.Rng) -> Tally {
  var ring = Ring.new(capacity), tally = Tally {}
  var header = [u8(0); header_size], body = [u8(0); max_body_size]
  for _ in 0..size.ceil_div(wire.size) {
    var sent = 0
    while sent < wire.size {
      sent += ring.write(wire[sent..].first_items(rng.between(1, max_burst_size)))
      while ring.peek(edit header) == header_size {
        length = Int(header.load_le16(0))
        if ring.count < header_size + length { break }

        ring.discard(header_size)
        received = ring.read(edit body[..length])
        tally.add(body[..received])
      }
    }
  }

  tally
}

fn main() {
  var rng = random.new(1)
  wire = random_messages(edit rng)
  start = Clock.monotonic()
  tally = run_link(wire, stream_size, edit rng)
  Log.line("took {Clock.monotonic() - start}")
  Console.print("{tally.messages.with_commas()} messages, with checksum {tally.checksum}")
}
