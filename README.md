# ringbuf
A fixed-size queue of bytes, for passing them from a producer to a consumer, such as a serial port and its parser. It never grows, and each read or write copies at most two slices, one on each side of the point where the storage wraps around.

Add it to your project with `stet add PATH_TO_THIS_FOLDER local/ringbuf`, and then:

```stet
import local/ringbuf { Ring }

fn main() {
  var ring = Ring.new(8), out = [u8(0); 5]
  message = "hello, world".bytes

  sent = ring.write(message)  // Only 8 bytes fit, so keep the rest for later.
  received = ring.read(edit out)
  Console.print("sent {sent}, received {out[..received].utf8_lossy()}")  // sent 8, received hello

  more = ring.write(message[sent..])  // These wrap around.
  Console.print("sent {more} more, and {ring.count} are waiting")  // sent 4 more, and 7 are waiting
}
```

| Call | What it does |
|-|-|
| `Ring.new(capacity)` | Makes an empty ring, of any capacity that memory allows. In a native build, this is the only call that allocates. |
| `write(bytes)` | Adds as many of the bytes as fit. |
| `read(edit out)` | Moves the oldest bytes to the start of `out`, until it's full or the ring is empty. |
| `peek(edit out)` | Like `read`, but leaves the bytes in the ring. |
| `peek_at(offset, edit out)` | Like `peek`, but starts `offset` bytes past the oldest, and returns 0 at or past the end. |
| `discard(length)` | Drops the oldest `length` bytes, or all of them if fewer are waiting. |
| `find(pattern, offset = 0)` | Gives the offset of the first match that starts at `offset` or later, or none. An empty pattern is never found. |
| `read_record(delimiter, edit out)` | Moves the bytes before the first `delimiter` to the start of `out`, or drops a record that's too long. |
| `closing_read(delimiter, edit out)` | Like `read_record`, but for when no more bytes are coming, so the last record needs no delimiter. |
| `count`, `read_position` | How many bytes are waiting, and how many have been consumed, modulo the capacity. |
| `capacity()`, `free_space()`, `is_empty()`, `is_full()` | Say how much room there is. |
| `contents()`, `is_dropping_a_record()` | The waiting bytes, oldest first, and whether an overlong record has yet to end. They're for use in your own claims only. |

`write`, `read`, `peek`, `peek_at` and `discard` return how many bytes they handled, and never wait for more. A Ring is an ordinary value with no lock of its own, so pass it with `edit`, as a copy is a separate queue.

demo/main.stet parses messages that arrive in pieces. Run it with `stet run demo/main.stet`.

## Delimited records
If each message ends with a delimiter, call `read_record` after each write until it answers `:not_yet`:

```stet
import local/ringbuf { Ring }

fn print_lines(edit ring: Ring) {
  var line = [u8(0); 8]
  loop {
    match ring.read_record("\r\n", edit line) {
      :record(length) => Console.print("line: {line[..length].utf8_lossy()}")
      :too_long(dropped, has_ended) => Console.print("dropped {dropped}, ended: {has_ended}")
      :not_yet => return
      :bad_delimiter => panic("the ring is smaller than its delimiter")
    }
  }
}

fn main() {
  var ring = Ring.new(16)
  for burst in ["OK\r", "\nmuch too long for the ring\r\n", "READY\r\nT=21;"] {
    var sent = 0
    while sent < burst.size {
      sent += ring.write(burst.bytes[sent..])
      print_lines(edit ring)
    }
  }

  // "T=21;" is still waiting. Look inside it without consuming anything.
  equals = ring.find("=") else return
  var value = [u8(0); 2]
  copied = ring.peek_at(equals + 1, edit value)
  Console.print("value: {value[..copied].utf8_lossy()}")
}
```

That prints:

```text
line: OK
dropped 11, ended: false
dropped 15, ended: false
dropped 2, ended: true
line: READY
value: 21
```

A record is the bytes before the first match of the delimiter, and may be empty. Its limit is the smaller of `out.size` and the capacity less the delimiter's length. It's known to be overlong once its delimiter is found past the limit, or once the count reaches the limit plus the delimiter's length without one. Each call deals with one record at most, and gives a `RecordAnswer`:

| Answer | What happened |
|-|-|
| `:record(length)` | A record within the limit was copied to the start of `out`. It and its delimiter were consumed. |
| `:too_long(dropped, has_ended)` | This many bytes of an overlong record were dropped, including its delimiter if it has ended. Until then, each later call drops more of it, whatever the buffer, and keeps one byte fewer than the delimiter has. |
| `:not_yet` | There was nothing to hand over or drop, and nothing that you can see changed. The ring has room for another byte. |
| `:bad_delimiter` | It's empty, or longer than the capacity. Nothing changed. |

Plain reads, peeks and discards still see whatever is waiting, and neither start nor stop the dropping, even if they empty the ring (see [Starting afresh](#starting-afresh)).

With a delimiter of up to 64 bytes, the ring remembers how far it has searched. So a record takes time in proportion to its length, however small the pieces that it arrives in, even if you read or discard between calls. **A longer delimiter is searched for afresh on every call,** and then a record of megabytes that arrives in small pieces can take minutes. You may change the delimiter at any time, but the ring only remembers one, so each change may search the waiting bytes again.

## When the stream ends
A device or a file may stop without a final delimiter. Once no more bytes are coming, call `closing_read` until it answers `:not_yet`:

```stet
import local/ringbuf { Ring }

fn main() {
  var ring = Ring.new(16), line = [u8(0); 8]
  _ = ring.write("OK\r\nDONE")
  loop {
    match ring.closing_read("\r\n", edit line) {
      :record(length) => Console.print("line: {line[..length].utf8_lossy()}")  // OK, then DONE
      :too_long(dropped, _) => Console.print("dropped {dropped}")
      :not_yet => break
      :bad_delimiter => panic("the ring is smaller than its delimiter")
    }
  }
}
```

If a whole delimiter is waiting, or the delimiter is bad, it does just what `read_record` does. Otherwise the waiting bytes are the last record, including any first part of a delimiter, and it has the same limit:

| Answer | What happened |
|-|-|
| `:record(length)` | The waiting bytes were within the limit. They were copied to the start of `out`, and consumed. |
| `:too_long(dropped, true)` | The waiting bytes were all dropped. They were over the limit, or were the rest of an overlong record that was already being dropped. If none of that record was left, `dropped` is 0. |
| `:not_yet` | Nothing was waiting or being dropped, so a stream that ends with its delimiter gets no extra empty record. |

So an overlong last record is reported as ended, like any other, and the dropping stops. The ring still takes writes, and after `:not_yet` they give the same records as on a new ring.

## Starting afresh
**Emptying the ring doesn't stop the dropping.** The ring can't know whether the next bytes are the rest of an overlong record. So if one was being dropped when you discarded or read everything, your next good record is dropped too. To start afresh, follow the discard with closing reads:

```stet
import local/ringbuf { Ring }

fn main() {
  var ring = Ring.new(16), line = [u8(0); 4]
  _ = ring.write("toolong")
  _ = ring.read_record("\n", edit line)  // This starts the dropping.

  ring.discard(ring.count)
  while ring.closing_read("\n", edit line) is :too_long(_, _) {}  // Without this, OK is dropped.

  _ = ring.write("OK\n")
  if ring.read_record("\n", edit line) is :record(length) {
    Console.print("line: {line[..length].utf8_lossy()}")  // OK
  }
}
```

If you want the records that are still waiting, leave out the discard, and make closing reads until `:not_yet`, as when the stream ends.

## What's proved
These hold for a ring of any capacity, in any state, and a request of any size.

Of every call:
- A write, read, peek, discard, `peek_at`, `find`, `read_record` or `closing_read` gives the same result, waiting bytes, read position and count as it does on a plain ring that moves one byte at a time (plain.stet, compared in proved.stet).
- The read position advances by the bytes that a call consumed, modulo the capacity. A write leaves it alone.
- The count never exceeds the capacity, and no call changes the capacity.
- Every call but `Ring.new` always returns, and never panics. In a native build it never allocates or frees.

Of bytes:
- A write accepts exactly the smaller of the request and the free space, and puts those bytes behind the ones that are waiting.
- A read, peek or discard handles exactly the smaller of the request and the count, oldest bytes first. `peek_at` copies the waiting bytes from its offset on, as many as fit. None of them changes the rest of `out`.
- Over any series of writes, reads, peeks and discards, no byte that a write accepted is lost, repeated or reordered (proved.stet).
- `find` gives the first match that starts at its offset or later and lies wholly in the waiting bytes. It gives none only if there's no such match, or the pattern is empty.
- `is_empty` is true exactly when no bytes are waiting, `is_full` exactly when they fill the capacity, and `free_space` is the capacity less those bytes.

Of records:
- `read_record` and `closing_read` give each answer exactly as described above. They consume just the record and any delimiter, or just the bytes that they report as dropped. Only `:record` changes `out`, and not past the record. What the ring remembers of earlier searches never changes an answer.
- Neither hands over the rest of an overlong record that's being dropped. Only `read_record` starts that dropping, and only these two calls stop it.
- Unless the delimiter is bad, the ring has room for another byte after either call. So a loop that writes and reads records always gets to the end of the stream (proved.stet).
- However a stream is cut into writes, you get the records that you'd get by splitting all of it and leaving out the overlong ones. If you finish with closing reads, any bytes after the last delimiter count as one more record, and each overlong record is reported as ended exactly once, in its place among the others. This is for one delimiter and buffer length, with no plain read or discard in between (proved.stet).
- Unless the delimiter is bad, closing reads always get to `:not_yet`. The ring is then empty, and the next stream gives the same records as on a new ring (proved.stet).

Of copying:
- A call copies at most two slices, which carry all of the bytes that it accepted or handed over. A discard or a find copies nothing, and only a write changes the storage.
- A write may move the waiting bytes to the front of the storage, but only if there are 4,096 or fewer. That counts as one of its two slices.

The source has one design for AVX-512 and a fallback for other processors, and the proofs cover both. They stop here:
- Nothing is proved about how long a call takes, including all that's under Speed. Tests check that a short write, read, peek or discard is quick on a large ring, that a search stops at an early match, that one search for a long pattern doesn't take quadratic time, and that `read_record` doesn't search a long record again as each piece arrives.
- A slice is one call of a copying function in copying.stet. Each is proved to copy the right bytes, but not to do it in few moves, and a short one may touch up to 128 bytes of the storage.
- An extra copy made without those functions wouldn't be counted. package.stet stops the other modules from calling `copy_from` or `copy_items`, but not from copying in a loop, as bookmark.stet does to remember a delimiter.
- Allocating and freeing are checked in this package's own native build. To check yours, put `claim never allocates` and `claim never frees` on the function that uses the ring. In JavaScript the calls give the same answers, but do allocate.
- The machine code that's built from this source is only tested.

## What's tested
`stet test` compares the ring with a plain list and with the plain ring, and tries every state of rings of up to 6 bytes. For searches and records, it tries small rings with every mix of two letters, and cuts random streams into random bursts. It runs both the AVX-512 design and the fallback, but a lane at a time, and not on the processor's vectors.

`stet test --scripts` also runs these:
- test/large.stet streams over 100 MB through a ring of 16 MB, in a development build. It also reads the longest records that fit there, with delimiters of 2 bytes and 8 MB, and as a stream's last record.
- test/mixed.stet makes a million random calls, and then finds, peeks at offsets and reads records in random streams that end with a closing read, also in a development build. That only runs the fallback.
- test/vectors.sh makes those calls on the processor's own vectors, with and without AVX-512. It does so in this package's build, and in the build and the release of another project that imports it. If it finds no AVX-512 on the machine, it still runs every build, and then reports itself as skipped.
- test/portable.sh makes those calls as JavaScript and as Wasm, in a development build and a release of each.
- test/speed.sh runs test/speed/main.stet as an optimized build, with and without AVX-512. It checks that records of 1 MB and 16 MB take under a second in bursts of 1 and 64, and times records that are full of the start of their delimiter against peeking and searching.

To run the million calls on real vectors by hand:

```sh
stet build test/mixed.stet -o tmp/mixed && tmp/mixed              # With AVX-512, if you have it.
stet build test/mixed.stet --no-avx512 -o tmp/mixed && tmp/mixed  # Without it.
```

## Speed
Four things make it fast:
- A short request is copied with few or no branches on its size, and a long one by whole cache lines (copying.stet).
- While the consumer keeps up, a write that's long or near the end of the storage slides the few waiting bytes back to the front. So a large ring that takes long writes only touches its first few pages.
- A search tests 64 places at a time, where the bytes lie in the storage. At the wrap it only compares the few bytes that a match could span (searching.stet).
- `read_record` carries on from where its last search stopped (bookmark.stet).

These times are from one noisy x86-64 machine. To repeat one, run `stet build bench/serial/main.stet -o tmp/bench && tmp/bench`.

| Benchmark | Load | With AVX-512 | Built with `--no-avx512` |
|-|-|-:|-:|
| bench/serial | 4 GB of short messages, written to a ring of 4,096 bytes in bursts of 1 to 64 | 2.2 to 2.6 s | 3.1 to 3.5 s |
| bench/audio | 100 GB, written to a ring of 192,000 bytes by 1,920 and read by 4,096 | 1.6 to 2.1 s | 2.2 to 2.5 s |

The audio program's peak memory is 136 KB, which is less than its ring's capacity. The system supplies a large ring's pages as they're first written, so such a write can wait for a page fault. To get that over with, fill the ring and discard it all before you start.

Only a release can tell this package that the processor lacks AVX-512. On such a machine, your program's plain `stet build` runs the AVX-512 design with narrower instructions, and the serial link takes 5 to 6 s.

A JavaScript build also runs that design, which suits it badly. The audio capture moves about 0.6 GB/s there, and requests of up to 32 bytes are slower than moving one byte at a time. A Wasm release is about 20 times faster, or more.

bench/main.stet writes requests of one size and reads each straight back, beside a `Deque<u8>` that moves one byte at a time:

| Bytes in each request | Through the ring | Against the Deque |
|-:|-:|-|
| 1 | 0.1 GB/s | 2 times slower |
| 4 | 0.5 GB/s | 1.3 times faster |
| 16 | 1.7 GB/s | 4 times faster |
| 256 | 13 GB/s | 35 times faster |
| 4,096 | 22 GB/s | 70 times faster |
| 65,536 | 14 GB/s | 40 times faster |

bench/records times `read_record` against a parser that peeks at everything after each burst, and uses each record where it lies in that copy. These loads end their records with CR LF:

| Longest record | Longest burst | Ring | With AVX-512 | Built with `--no-avx512` |
|-:|-:|-:|-|-|
| 80 | 1 | 256 | 1.5 times faster | 1.4 times faster |
| 80 | 64 | 256 | The same | The same |
| 80 | 64 | 4,096 | 1.1 times faster | The same |
| 80 | 4,096 | 4,096 | 1.1 times faster | About 10% slower |
| 2,000 | 64 | 4,096 | 2 times faster | 1.8 times faster |
| 2,000 | 65,536 | 65,536 | 1.2 times faster | 1.1 times faster |
| 8 | 4,096 | 4,096 | 1.8 times slower | 2.6 times slower |

Records that are full of their delimiter's first byte, such as zeros before `00 00 01` or dashes before `--boundary`, are read 1.1 to 2.5 times faster than by that parser.

These are the loads where `read_record` loses to it:
- **A large backlog of tiny records,** by 5 to 10 ns for each in a native build. That parser copies hundreds of them at once, and `read_record` has to copy each by itself. With records of up to 8 bytes, it's 2 times slower in Wasm and 10 times slower in JavaScript.
- **A delimiter of 4 bytes or more,** on short records or XML, by up to about 30% in a native build. On a backlog of lines without AVX-512, it's 40% in a release, and 90% in your program's plain `stet build`, which also loses 60% there with CR LF.
- **A long delimiter whose first few bytes the data keeps repeating,** by up to about 15 ns for each byte of the delimiter, when a search crosses the wrap.
- **A backlog of ordinary lines in JavaScript, which is 4 times slower.** With `--js --release`, 1 MB of lines of up to 80 bytes, in bursts of up to 4,096 through a ring of 4,096, takes 12 ms against 3 ms. Plain loops would cut that to 1.4 times, but this package can't tell JavaScript from your program's plain `stet build`, where they'd double the time. Wasm takes about 1 ms, so use that if you can.
- **Other loads in JavaScript or Wasm,** such as records of a few hundred bytes, by up to about 1.6 times.

To time another target, run `stet run bench/records/main.stet --js --release`, or the same with `--wasm`.
