// Times an audio capture: a sound card delivers periods, and an encoder takes larger blocks.
import random
import ringbuf { Ring }

const stream_size = 100_000_000_000
const capacity = 192_000
const period_size = 1920
const block_size = 4096

// The checksum covers one byte of each block, at a place that moves, so that no read can be left
// out.
data Tally { blocks: Int = 0, checksum: Int = 0 }

fn Tally.add(edit self, block: [u8]) {
  require block.size == block_size

  @checksum += block[@blocks % block_size]
  @blocks += 1
}

// Captures the same period over and over, until at least `size` bytes have gone.
fn run_capture(period: [u8], size: Int) -> Tally {
  var ring = Ring.new(capacity), block = List.filled(block_size, u8(0)), tally = Tally {}
  for _ in 0..size.ceil_div(period.size) {
    if ring.write(period) < period.size { panic("the encoder fell behind") }
    while ring.count >= block_size {
      received = ring.read(edit block)
      tally.add(block[..received])
    }
  }

  tally
}

fn main() {
  var rng = random.new(1)
  period = rng.bytes(period_size)
  start = Clock.monotonic()
  tally = run_capture(period, stream_size)
  Log.line("took {Clock.monotonic() - start}")
  Console.print("{tally.blocks.with_commas()} blocks, with checksum {tally.checksum}")
}
