# Notes

## Rules that must always hold
1. My bytes come out in the order they went in, and none is lost, repeated or overwritten. A write accepts exactly as much as fits, and a read returns exactly as much as is waiting, up to the length that I asked for. Each leaves the contents, read position and count that moving those bytes one at a time would.
2. The ring never holds more than its capacity, and its capacity never changes.
3. Peeking shows what the next read would return and consumes nothing. Nor does peeking at an offset, or finding. Discarding drops only the oldest bytes.
4. Once I have a ring, using it never crashes or hangs. In a native build it never allocates or frees memory, and other builds give the same answers.
5. For one delimiter and buffer length, I get the same records, whole and in order, however the stream is cut into writes and wherever it wraps. No part of an overlong record is ever handed to me as a record. If I finish with closing reads, and make no plain read or discard in between, each overlong record is reported as ended exactly once.
6. No byte goes missing unreported: each one that reading a record or a closing read consumes is in a record, in its delimiter, or counted as dropped.
7. After *not yet* the ring has room for another byte, so the link can't stall. If a closing read said it, the ring is empty, and what I write next gives the same records as it would on a new ring.

## Other rules
- A capacity of 0 is allowed. Such a ring is both empty and full, and every call moves 0 bytes.
- Bytes that were read, discarded or dropped aren't wiped. They stay in the storage, out of callers' reach, until a write overwrites them, and a write that moves the waiting bytes can leave a second copy there.
- If the system refuses the memory for the capacity, `Ring.new` stops the program, as any other allocation would. But it doesn't touch that memory, and Linux may promise more than it has, so a ring that was made can still run the machine out of memory as it fills.
- An offset is a `Size`, from 0 to 2^56, as a discard's length is.
- While a record is being dropped, each call looks for the delimiter that it's given, even if the dropping began with another. If a plain read or a discard takes that record's delimiter, the dropping goes on through the next one.
- In a native build, a record of 16,000,000 bytes that arrives in bursts of 64 is read in under a second, and so is one of 1,000,000 in bursts of 1.
- Reading records should be no slower than peeking at everything and searching the copy, even if they're full of the delimiter's first byte. The only exceptions are the losses that README.md lists under Speed.
