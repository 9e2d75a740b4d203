// Adds up counts of a capture's pulses, bits or copies.

// A line gives at most two bits, so it would take over 100 petabytes of lines to pass a Size.
pub inline fn add_counts(a: Size, b: Size) -> Size {
  Size.of(a + b) else panic("a capture has fewer than 2^55 lines")
}
