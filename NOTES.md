# Notes

## Open questions
- Must the oldest byte really be at `read_position` in the private storage? SPEC.md only asks that the contents, read position and count equal those of moving one byte at a time, and they do. But a write may slide a few waiting bytes to the front of the storage, as one of its two slices, so that a large ring stays in cache. If that isn't wanted, make `should_slide` return false, and the audio capture takes about twice as long.
- Is a capacity of 0 allowed? SPEC.md sets no lower limit, so it is. Such a ring is both empty and full, and every call moves 0 bytes.
- What if a caller discards more than is waiting? SPEC.md doesn't say. Like a read, it takes what's there and returns how much that was.

## Rules that must always hold
1. My bytes come out in the order they went in, and none is lost, repeated or overwritten.
2. A write or a read leaves the ring just as moving the same bytes one at a time would: the same contents, read position and count.
3. A write accepts exactly as much as fits, and a read returns exactly as much as is waiting, up to the length that I asked for.
4. The ring never holds more than its capacity, and its capacity never changes.
5. Peeking shows what the next read would return and consumes nothing. Discarding drops only the oldest bytes.
6. Once I have a ring, using it never allocates or frees memory, and never crashes or hangs.

## Other rules
- A ring that becomes empty keeps its read position, which doesn't go back to 0.
- A write may also move up to 4,096 bytes that were already waiting, so a short one can now and then take as long as that copy.
- Bytes that were read or discarded aren't wiped. They stay in the storage, out of callers' reach, until a write overwrites them, and a slide can leave a second copy there.
- If there isn't enough memory for the capacity, `Ring.new` stops the program, as any other allocation would.
