// Times a stream of bytes through a ring, in requests of several sizes, beside a Deque that moves
// the same bytes one at a time.
import ringbuf { Ring }
import extra/timing

const capacity = 100_003

const stream_size = 1 << 16

fn pass_through_ring(edit ring: Ring, request_size: Int, stream: [u8], edit out: [u8]) -> Int {
  var received = 0
  for request in stream.chunks(request_size) {
    accepted = ring.write(request)
    received += ring.read(edit out[received..received + accepted])
  }

  received
}

fn pass_through_deque(
  edit queue: Deque<u8>,
  request_size: Int,
  stream: [u8],
  edit out: [u8],
) -> Int {
  var received = 0
  for request in stream.chunks(request_size) {
    for byte in request { queue.push_back(byte) }
    while queue.pop_front() is some(byte) {
      out[received] = byte
      received += 1
    }
  }

  received
}

fn main() {
  stream = List.filled_by(stream_size, i => u8(i % 251))
  var ring = Ring.new(capacity), queue = Deque<u8>(), out = List.filled(stream_size, u8(0))
  for request_size in [1, 4, 16, 256, 4096, stream_size] {
    sizes = timing.inputs_with_size([request_size], "B", _ => stream_size)
    report = timing.run((edit bench) => {
      bench.time("deque", sizes, size => pass_through_deque(edit queue, size, stream, edit out))
      bench.time("ring", sizes, size => pass_through_ring(edit ring, size, stream, edit out))
    })

    Console.print("Requests of {request_size.with_noun("byte", "bytes")}")
    Console.print(report.comparison_text("deque"))
  }
}
