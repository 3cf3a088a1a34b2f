# Notes

## Open questions
- Should `Ring.new` take all of its memory at once? SPEC.md says that reads and writes never allocate, and they never call the allocator. But the system supplies a large ring's pages as they're first written, so filling a new ring of 16 MB takes 500 to 4,096 page faults, which an audio callback may mind. Touching each page in `Ring.new` would move those faults, and any shortage of memory, to the start. Every ring would then use its whole capacity in memory.
- Does JavaScript matter? There, reads and writes give the right answers but do allocate, which SPEC.md rules out. Slices are objects there, so some of that can't be avoided. Most of the cost can: if copying.stet asked only `not has_avx512()`, the audio capture would be about 25 times faster in JavaScript. An importer's plain `stet build` would then never use AVX-512, and the serial link would take about 45% longer in it on a machine that has AVX-512, and about 20% less on one that hasn't. A native release would run the same designs as now.
- Must the oldest byte really be at `read_position` in the private storage? SPEC.md only asks that the contents, read position and count equal those of moving one byte at a time, and they do. But a write may slide a few waiting bytes to the front of the storage, as one of its two slices, so that a large ring stays in cache. If that isn't wanted, remove the slide, with the claims and tests that expect it, and the audio capture takes about twice as long.
- Is a capacity of 0 allowed? SPEC.md sets no lower limit, so it is. Such a ring is both empty and full, and every call moves 0 bytes.
- What if a caller discards more than is waiting? SPEC.md doesn't say. Like a read, it takes what's there and returns how much that was.

## Rules that must always hold
1. My bytes come out in the order they went in, and none is lost, repeated or overwritten.
2. A write or a read leaves the ring just as moving the same bytes one at a time would: the same contents, read position and count.
3. A write accepts exactly as much as fits, and a read returns exactly as much as is waiting, up to the length that I asked for.
4. The ring never holds more than its capacity, and its capacity never changes.
5. Peeking shows what the next read would return and consumes nothing. Discarding drops only the oldest bytes.
6. Once I have a ring, using it never allocates or frees memory, and never crashes or hangs.

## Other rules
- A ring that becomes empty keeps its read position, which doesn't go back to 0.
- A write may also move up to 4,096 bytes that were already waiting, so a short one can now and then take as long as that copy.
- Bytes that were read or discarded aren't wiped. They stay in the storage, out of callers' reach, until a write overwrites them, and a slide can leave a second copy there.
- If the system refuses the memory for the capacity, `Ring.new` stops the program, as any other allocation would. But Linux may promise more than it has, so a ring that was made can still run the machine out of memory as it fills.
