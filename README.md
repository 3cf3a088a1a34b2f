# ringbuf
A fixed-size queue of bytes, for passing them from a producer to a consumer, such as a serial port and its parser. It never grows, and each read or write copies at most two slices, one on each side of the point where the storage wraps around.

Add it to your project with `stet add PATH_TO_THIS_FOLDER local/ringbuf`, and then:

```stet
import local/ringbuf { Ring }

fn main() {
  var ring = Ring.new(8), out = [u8(0); 5]
  message = "hello, world".bytes

  sent = ring.write(message)  // Only 8 bytes fit, so keep the rest for later.
  received = ring.read(edit out)
  Console.print("sent {sent}, received {out[..received].utf8_lossy()}")  // sent 8, received hello

  more = ring.write(message[sent..])  // These wrap around.
  Console.print("sent {more} more, and {ring.count} are waiting")  // sent 4 more, and 7 are waiting
}
```

| Call | What it does |
|-|-|
| `Ring.new(capacity)` | Makes an empty ring, of any capacity that memory allows. This is the only call that allocates. |
| `write(bytes)` | Adds as many of the bytes as fit. |
| `read(edit out)` | Moves the oldest bytes to the start of `out`, until it's full or the ring is empty. |
| `peek(edit out)` | Like `read`, but leaves the bytes in the ring. |
| `discard(length)` | Drops the oldest `length` bytes, or all of them if fewer are waiting. |
| `count`, `read_position` | How many bytes are waiting, and where in the storage the oldest is. |
| `capacity()`, `free_space()`, `is_empty()`, `is_full()` | Say how much room there is. |
| `contents()` | The waiting bytes, oldest first, for use in your own claims only. |

`write`, `read`, `peek` and `discard` return how many bytes they handled, and never wait for more. A Ring is an ordinary value with no lock of its own, so pass it with `edit`, as a copy is a separate queue.

demo/main.stet parses messages that arrive in pieces. Run it with `stet run demo/main.stet`.

## What's proved
For a ring of any capacity, in any state:
- A write, read, peek or discard gives the same result, contents, read position and count as moving the bytes one at a time (plain.stet).
- A write accepts exactly the smaller of the request and the free space, and puts those bytes behind the ones that are waiting.
- A read, peek or discard handles exactly the smaller of the request and the count, oldest bytes first. A read or a peek leaves the rest of `out` alone.
- Over any series of writes, reads and peeks, no byte is lost, repeated or reordered (proved.stet).
- The count never exceeds the capacity, and no call changes the capacity.
- Those four calls never panic, allocate or free. The last two are checked for this package's native code, and not for a JavaScript build.

`is_empty` and `is_full` are only tested. That a call copies at most two slices has no claim: `write` and `peek` have no loop, and `read` is a peek and a discard. The tests also compare the ring with a plain list, try every state of rings of up to 6 bytes, and stream over 100 MB through a ring of 16 MB.

## Speed
`stet build bench/main.stet -o tmp/bench && tmp/bench` writes a stream and reads it back, beside a `Deque<u8>` that moves one byte at a time. On one noisy x86-64 machine, with all the data in cache:

| Bytes in each request | Through the ring | Against the Deque |
|-:|-:|-|
| 1 | 0.1 GB/s | 1.5 times slower |
| 4 | 0.4 to 0.7 GB/s | 2 times faster |
| 16 | 2 to 3 GB/s | 7 times faster |
| 256 | 7 to 10 GB/s | 20 to 30 times faster |
| 4,096 or 65,536 | 12 to 17 GB/s | 30 to 50 times faster |
