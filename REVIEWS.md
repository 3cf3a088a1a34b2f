# Reviews

## 2027-01-07, after the closing read (fcacc20)
I found no wrong answer, lost byte or panic. I found two loads where reading records is too slow.

### What I tried
All of it was from another project that imports this one, on an x86-64 machine with AVX-512.
- Random mixes of every call, against a list model written from README.md: 16 million calls with AVX-512, 8 million without, and 600,000 each as JavaScript and as Wasm. Capacities went from 0 to 9,000 and offsets up to 2^56. Delimiters were up to 200 bytes, often nearly repeated, and sometimes changed partway through a record. Every answer, buffer, count and read position matched.
- A ring of just over 4 GB, with a find, a peek and closing reads at its wrap. All were right. A capacity of 2^56 stops the program, as NOTES.md says.
- 900 patterns of up to 1 MB that nearly repeat, across the wrap. All were right, and the slowest took 20 ms.
- README.md's three examples, and its advice to claim `never allocates` in the caller. They work as it says.
- Timing `read_record` while changing the record's length, the burst, the data and the wrap.

### Bugs
**1. A long record that arrives in small pieces takes minutes.**
- Input: a record of letters that ends with CR LF, and a ring and a buffer that are 2 bytes longer than the record. Write it in bursts, and call `read_record` after each, as README.md says to.
- Right: the record, within a second or so. A parser that uses this ring's `find` with an offset, and then `read`, needs well under that. NOTES.md's rule about peeking and searching doesn't cover this, but it's minutes of work for a size that README.md tests, and for the size of a USB or TCP packet.
- What it did: the answer is right, but a record 4 times as long takes about 20 times as long.

| Record | Burst | `read_record` | `find` with an offset |
|-:|-:|-:|-:|
| 1 MB | 64 | 0.4 s | 2 ms |
| 4 MB | 64 | 6 s | 6 ms |
| 16 MB | 64 | 118 s | 16 ms |
| 64 MB | 1,460 | 188 s | 62 ms |
| 1 MB | 1 | 17 s | 16 ms |

**2. With a short delimiter that starts with a repeated byte, reading records can be 3 times slower than peeking and searching.**
- Input: the delimiter `00 00 01` (a video stream's start code), and 32 MB of records that are all zeros, as padding is. After each burst, read records until `:not_yet`. The other parser is the one in bench/records. `--boundary` with records of dashes does the same.
- Right: no slower than that parser, by the last rule in NOTES.md. It's neither of the two loads that were accepted. The records aren't tiny and the delimiter isn't long, and README.md puts that loss at about 15 ns for each byte of the delimiter, which is 45 ns here.
- What it did: these are the best of 5 runs of a release, and much the same with `--no-avx512`. With records of letters, `read_record` kept up.

| Record | Burst | Ring | `read_record` | Peek and search |
|-:|-:|-:|-:|-:|
| 2,000 | 1,500 | 4,096 | 28 ms | 10 ms |
| 40,000 | 65,536 | 65,536 | 23 ms | 6 ms |
| 500,000 | 65,536 | 1 MB | 39 ms | 12 ms |

To see it in one call, fill a ring of 1 MB with zeros, discard 768 KB, and write 512 KB more zeros. `read_record` then takes 520 µs to say `:not_yet`, and peeking and searching takes 41 µs.

### For the owner to decide
NOTES.md names both of these, so they aren't bugs. Each was tried with a ring of 16, a buffer of 4 and the delimiter LF.
- **Emptying the ring with a discard can cost the next good record.** Write `toolong`, and read a record: too long, 7 dropped, not ended. Call `discard(count)` to start afresh, and write `OK\n`. That's dropped too, as too long, 3 dropped, ended. A closing read in place of the discard would have kept it. Should README.md advise that, or should a discard of everything stop the dropping?
- **An overlong last record may never be reported as ended** (the second open question in NOTES.md). Write `toolong`, and read a record as above. A closing read then says not yet. With CR LF it says too long, 1 dropped, ended. With a delimiter of one byte, this happens to every overlong last record if records are read after each write, so a caller that counts or logs bad records when they end misses that one.

## 2027-01-07, a second look at the same code (951f6ad)
I found no wrong answer, lost byte or panic. I found more loads where reading records is too slow, mostly in JavaScript. The two bugs and the two questions above are still open.

### What I tried
I looked where the first review didn't, from another project that imports this one.
- Memory safety of the machine code, from a C caller: 27 million random calls against a model, with the storage, the buffer and the delimiter each placed against an unmapped page. No call faulted, wrote outside its bytes or used the allocator, in a build, a release or a release without AVX-512.
- Sizes that the compiler knows, which change the inlined code: arrays of 28 sizes from 0 to 320, and literal delimiters. Rings were also copied and swapped partway, and two began as a `const`. All 3.4 million steps matched a model in each of four native builds, and in JavaScript and Wasm.
- Three producers and three consumers that share a ring through a port. All 6,000 records arrived, once each.
- A caller's own proofs, that piping one ring into another loses nothing and that closing reads end. Both were proved from the public claims. Using part of the buffer as the delimiter doesn't compile.
- Rings of 1 GB in JavaScript and Wasm, which were right at the wrap. Just over 2 GB or 4 GB stops the program for lack of memory, and doesn't give a smaller ring.
- The memory of a 256 MB ring. It stays small with writes of over 64 bytes and a backlog of up to 4,096, and otherwise is all touched, which fits README.md.
- Timing records in JavaScript and Wasm, and with delimiters such as `\r\n\r\n` and `</message>`.

The library also builds for ARM Linux and macOS, but I couldn't run it there.

### Bug
**3. Reading ordinary lines is 4 times slower than peeking and searching in JavaScript, and some other loads lose a little too.**
- Input: the loads of bench/records, run by `stet run FILE --js --release`, or with `--wasm`. The last three rows below are loads that I added to a copy of it.
- Right: no slower than that benchmark's other parser, by the last rule in NOTES.md, which isn't limited to native builds. The accepted loss on tiny records is 5 to 10 ns each, and README.md shows the first row below as 1.1 times faster. It warns that JavaScript copies slowly, but both parsers copy through the ring.
- What it did: the answers are right. The table gives `read_record`'s time over the other parser's, so more than 1 is slower. The first row in JavaScript is 15.6 ms against 3.9 ms for 1 MB, or about 470 ns more for each line. A second benchmark of my own showed the same losses.

| Delimiter | Longest record | Longest burst | Ring | JavaScript | Wasm | Native, AVX-512 |
|-|-:|-:|-:|-:|-:|-:|
| CR LF | 80 | 4,096 | 4,096 | 4.2 | 1.1 | 0.8 |
| CR LF | 400 | 4,096 | 4,096 | 1.6 | 1.1 | 0.8 |
| CR LF | 2,000 | 64 | 4,096 | 1.3 | 1.0 | 0.7 |
| CR LF | 40,000 | 1,460 | 65,536 | 1.4 | 1.4 | 0.6 |
| CR LF CR LF | 80 | 64 | 256 | 1.1 | 1.2 | 1.1 |
| CR LF CR LF | 80 | 4,096 | 4,096 | 4.3 | 1.5 | 1.2 |

This is the least of the three bugs. If the rule is only meant for native builds, NOTES.md should say so. What's left is then a loss of 10 to 30% with delimiters of 4 bytes or more, on short records or on XML.
