# Notes

## Open questions
- You accepted a native loss of 30% with delimiters of 4 bytes or more. Without AVX-512, a backlog of short lines loses more than that, and a caller's plain `stet build` loses even with CR LF (README.md, Speed). Is that accepted too?

## Rules that must always hold
1. My bytes come out in the order they went in, and none is lost, repeated or overwritten.
2. A write or a read leaves the ring just as moving the same bytes one at a time would: the same contents, read position and count.
3. A write accepts exactly as much as fits, and a read returns exactly as much as is waiting, up to the length that I asked for.
4. The ring never holds more than its capacity, and its capacity never changes.
5. Peeking shows what the next read would return and consumes nothing. Nor does peeking at an offset, or finding. Discarding drops only the oldest bytes.
6. Once I have a ring, using it never crashes or hangs. In a native build it never allocates or frees memory, and other builds give the same answers.
7. For one delimiter and buffer length, I get the same records, whole and in order, however the stream is cut into writes and wherever it wraps. No part of an overlong record is ever handed to me as a record.
8. After *not yet* the ring has room for another byte, so the link can't stall.
9. No byte goes missing unreported: each one that reading a record or a closing read consumes is in a record, in its delimiter, or counted as dropped.
10. Once a closing read says *not yet*, the ring is empty, and what I write next gives the same records as it would on a new ring.
11. If I finish with closing reads, each overlong record is reported as ended exactly once, however the stream is cut into writes. That's for one delimiter and buffer length, with no plain read or discard in between.

## Other rules
- A capacity of 0 is allowed. Such a ring is both empty and full, every call moves 0 bytes, and every delimiter is bad.
- A ring that becomes empty keeps its read position, which doesn't go back to 0.
- A write may also move up to 4,096 bytes that were already waiting, so a short one can now and then take as long as that copy.
- Bytes that were read, discarded or dropped aren't wiped. They stay in the storage, out of callers' reach, until a write overwrites them, and a slide can leave a second copy there.
- If the system refuses the memory for the capacity, `Ring.new` stops the program, as any other allocation would. But it doesn't touch that memory, and Linux may promise more than it has, so a ring that was made can still run the machine out of memory as it fills.
- An offset is a `Size`, from 0 to 2^56, as a discard's length is. It counts from the oldest waiting byte, and so does the offset that a find gives.
- A record over the limit is dropped whole, even the part that's still to come. Only reading a record starts that, and only reading a record or a closing read stops it. So if a plain read or a discard takes that record's delimiter, the dropping goes on through the next one.
- While a record is being dropped, each call looks for the delimiter that it's given, even if the dropping began with another. A bad delimiter doesn't stop the dropping.
- With a delimiter of up to 64 bytes, a record takes time in proportion to its length, however it's cut into writes and wherever it wraps. In a native build, 16,000,000 bytes in bursts of 64 take under a second, and so do 1,000,000 in bursts of 1.
- Reading records should be no slower than peeking at everything and searching the copy. That includes records that are full of the delimiter's first byte. The losses that README.md lists under Speed are accepted: tiny records, long delimiters, about 30% in a native build with delimiters of 4 bytes or more, and about 1.6 times in other builds.
- In JavaScript, a backlog of short lines is read 4 times slower than by peeking and searching. The aim is 1.5 times, but not at the cost of slowing any native build.
