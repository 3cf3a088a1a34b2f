// A serial port feeding a parser. Each message is a byte that gives its length and then its text,
// but the port delivers bytes in bursts that pay no attention to where a message ends.
import ringbuf { Ring }

const max_text_size = 255

// Prints each message that has arrived in full, and leaves a partial one in the ring.
fn print_messages(edit ring: Ring) {
  var header = [u8(0)], text = [u8(0); max_text_size]
  while ring.peek(edit header) == 1 {
    length = Int(header[0])
    if ring.count < 1 + length { return }

    ring.discard(1)
    received = ring.read(edit text[..length])
    Console.print(text[..received].utf8_lossy())
  }
}

fn main() {
  // The longest message has to fit, or the ring could fill up with one that never completes.
  var ring = Ring.new(1 + max_text_size)
  var wire = List<u8>()
  for message in ["hello", "temperature 21.5", "humidity 40", "goodbye"] {
    wire.push(u8(message.size))
    wire.extend(message)
  }

  for burst in wire.chunks(7) {
    // A write takes only what fits, so offer the rest again once the parser has made room.
    var sent = 0
    while sent < burst.size {
      sent += ring.write(burst[sent..])
      print_messages(edit ring)
    }
  }
}
