# ringbuf
A fixed-size queue of bytes, whose reads and writes copy at most two slices.
