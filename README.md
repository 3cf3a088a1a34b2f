# ringbuf
This package is a fixed-size queue of bytes, for passing them from a producer to a consumer, such as a serial port and its parser. It never grows, and each read or write copies at most two slices, one on each side of the point where the storage wraps around. It can also cut the bytes into records at a delimiter.

## Passing bytes
Add it to your project with `stet add PATH_TO_THIS_FOLDER local/ringbuf`. Then make a ring, write to it and read from it:

```stet
import local/ringbuf { Ring }

fn main() {
  var ring = Ring.new(8), out = [u8(0); 5]
  message = "hello, world".bytes

  sent = ring.write(message)  // Only 8 bytes fit, so keep the rest for later.
  received = ring.read(edit out)
  Console.print("sent {sent}, received {out[..received].utf8_lossy()}")

  more = ring.write(message[sent..])  // These wrap around.
  Console.print("sent {more} more, and {ring.count} are waiting")
}
```

That prints:

```text
sent 8, received hello
sent 4 more, and 7 are waiting
```

| Call | What it does |
|-|-|
| `write(bytes)` | Adds as many of the bytes as fit. |
| `read(edit out)` | Moves the oldest bytes to the start of `out`, until it's full or the ring is empty. |
| `peek(edit out)` | Copies the same bytes, but leaves them in the ring. |
| `peek_at(offset, edit out)` | Peeks from `offset` bytes past the oldest. |
| `discard(length)` | Drops the oldest `length` bytes, or all of them if fewer are waiting. |
| `find(pattern, offset = 0)` | Gives the offset of the first match at `offset` or later, counting from the oldest byte, or none. An empty pattern is never found. |
| `count`, `read_position` | Say how many bytes are waiting, and how many have been consumed, modulo the capacity. |
| `capacity()`, `free_space()`, `is_empty()`, `is_full()` | Say how much room there is. |

The first five return how many bytes they handled, and never wait for more. A Ring is an ordinary value with no lock, so pass it with `edit`, since a copy is a separate queue. Your own claims can also use `contents()` and `is_dropping_a_record()`. To see a parser for messages that start with their length, run `stet run demo/main.stet`.

## Reading records
If each message ends with a delimiter, call `read_record` after each write until it answers `:not_yet`. When no more bytes are coming, do the same with `closing_read`, which also gives you a last record that has no delimiter.

```stet
import local/ringbuf { RecordAnswer, Ring }

// Prints what a call did, and returns whether to call again.
fn report(answer: RecordAnswer, line: [u8]) -> Bool {
  match answer {
    :record(length) => Console.print("line: {line[..length].utf8_lossy()}")
    :too_long(dropped, has_ended) => Console.print("dropped {dropped}, ended: {has_ended}")
    :not_yet => return false
    :bad_delimiter => panic("the ring is smaller than its delimiter")
  }

  true
}

fn main() {
  var ring = Ring.new(16), line = [u8(0); 8]
  for burst in ["OK\r", "\nmuch too long for the ring\r\n", "READY\r\nDONE"] {
    var sent = 0
    while sent < burst.size {
      sent += ring.write(burst.bytes[sent..])
      while report(ring.read_record("\r\n", edit line), line) {}
    }
  }

  while report(ring.closing_read("\r\n", edit line), line) {}
}
```

That prints:

```text
line: OK
dropped 11, ended: false
dropped 15, ended: false
dropped 2, ended: true
line: READY
line: DONE
```

A record is the bytes before the first delimiter, and may be empty. It's overlong if it doesn't fit in your buffer, or in the ring along with a delimiter. Such a record is dropped whole, starting as soon as the waiting bytes are sure to be too many. Each call deals with one record at most.

| Answer | What happened |
|-|-|
| `:record(length)` | A record was copied to the start of your buffer. It and any delimiter were consumed. |
| `:too_long(dropped, has_ended)` | This many bytes of an overlong record were dropped, including any delimiter that ended it. Until it ends, later calls drop more of it whatever their buffer, and `read_record` keeps one byte fewer than the delimiter has. |
| `:not_yet` | There was nothing to hand over or drop. The ring has room for another byte. |
| `:bad_delimiter` | The delimiter is empty, or longer than the capacity. Nothing changed. |

The two calls differ only when no whole delimiter is waiting. A closing read then takes all of the waiting bytes as the last record, with the same limit. It ends a record that was being dropped, even if it has 0 bytes left to drop. Otherwise an empty ring gives `:not_yet`, and not an empty record.

**Keep your delimiter to 64 bytes or fewer.** The ring then remembers how far it has searched, so a record takes time in proportion to its length, even if you read or discard between calls. A longer delimiter is searched for afresh on every call, and a record of megabytes that arrives in small pieces can then take minutes. You may change the delimiter at any time, but each change may also search afresh.

### Starting afresh
**Emptying the ring doesn't stop the dropping.** If an overlong record was being dropped when you discarded or read everything, your next good record is taken for the rest of it, and is dropped too. To start afresh, follow the discard with closing reads:

```stet
import local/ringbuf { Ring }

fn main() {
  var ring = Ring.new(16), line = [u8(0); 4]
  _ = ring.write("toolong")
  _ = ring.read_record("\n", edit line)  // This starts the dropping.

  ring.discard(ring.count)
  while ring.closing_read("\n", edit line) is :too_long(_, _) {}  // Without this, OK is dropped.

  _ = ring.write("OK\n")
  if ring.read_record("\n", edit line) is :record(length) {
    Console.print(line[..length].utf8_lossy())  // This prints OK.
  }
}
```

## What's proved
`stet prove` shows that these hold for any ring and any request. The claims are in ringbuf.stet and laws/.
- Each call gives the answer that's described above, and changes no more of your buffer than it hands over. It leaves the same bytes, count and read position as a plain ring that moves one byte at a time (plain.stet).
- Over any series of writes, reads, peeks and discards, no byte that a write accepted is lost, repeated or reordered. The count never exceeds the capacity, which never changes.
- However a stream is cut into writes, a loop that writes and reads records gets to its end, and gives the records that splitting all of it would. If you finish with closing reads, you get the last record too, and each overlong one is reported as ended exactly once. This is for one good delimiter and one buffer length, with no plain read or discard in between.
- With a good delimiter, closing reads always get to `:not_yet`. The ring is then empty, and the next stream gives the same records as on a new ring. Only `read_record` starts the dropping, and only it or a closing read stops it.
- Every call but `Ring.new` returns, and never panics. In this package's native build, none of them allocates or frees. To check your own build, put `claim never allocates` and `claim never frees` on the function that uses the ring. In JavaScript the calls do allocate.
- A call copies at most two slices, which carry all of the bytes that it accepted or handed over. A write may move up to 4,096 waiting bytes to the front of the storage, and that counts as one of its two. A slice here is one call of a function in copying.stet, so a copy made by a loop elsewhere, such as the one that remembers a delimiter, isn't counted.

## What's only tested
Nothing is proved about how long a call takes, or about the machine code that's built from the source.

`stet test` runs worked cases, and compares the ring with simple models, in every state of a small ring and over random calls. It also checks that short calls and resumed searches do little work on a large ring.

`stet test --scripts` adds the scripts in test/. They make a million random calls natively, with and without AVX-512, and as JavaScript and Wasm. They also pass records of 16 MB, and check the times of long records and of records that are full of the start of their delimiter.

## Speed
These times are from one noisy x86-64 machine. To repeat one, run `stet build bench/serial/main.stet -o tmp/bench && tmp/bench`.

| Benchmark | Load | With AVX-512 | Built with `--no-avx512` |
|-|-|-:|-:|
| bench/serial | 4 GB of short messages, in bursts of 1 to 64 bytes | 2.2 to 2.6 s | 3.1 to 3.5 s |
| bench/audio | 100 GB, written by 1,920 bytes and read by 4,096 | 1.6 to 2.1 s | 2.2 to 2.5 s |

bench/main.stet compares the ring with a `Deque` that moves one byte at a time. The ring is 2 times slower for requests of 1 byte, 4 times faster for 16 bytes and 70 times faster for 4,096.

On a processor without AVX-512, use a release, since your program's plain `stet build` takes 5 to 6 s for the serial load. JavaScript moves the audio at about 0.6 GB/s, and Wasm is about 20 times faster. The first write to each page of a large ring can wait for a page fault, which you can avoid by filling the ring and discarding it all before you start.

bench/records compares `read_record` with peeking at everything and searching the copy. It's usually as fast or up to twice as fast, but it loses on these loads:

| Load | How long it takes, against peeking and searching |
|-|-|
| A backlog of records of up to 8 bytes | 1.8 times with AVX-512, 2.6 without, 2 in Wasm and 10 in JavaScript |
| A backlog of GPS sentences with a literal CR LF, in bursts of up to 4,096 through a ring of 4,096 | About 1.3 times, even with AVX-512 |
| Short records or XML, with a delimiter of 4 bytes or more | Up to 1.3 times in a native build |
| A backlog of lines of up to 80 bytes, without AVX-512 | 1.1 times with CR LF, and 1.4 with a delimiter of 4 bytes or more. In your program's plain `stet build`, 1.6 and 1.9 |
| The same backlog in JavaScript | 4 times |
| Other loads in JavaScript or Wasm | Up to 1.6 times |
| A long delimiter whose first bytes the data keeps repeating | Up to 15 ns more for each byte of the delimiter, when a search crosses the wrap |
