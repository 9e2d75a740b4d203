// Picks a sensor's bursts out of hiss, however much of that there is.
//
// A tight squelch opens some way into a burst, and may close before its end. So the pulses on
// either side get through too, as many as the longest copy has.
import ./capture { Pulse }
import ./frame { max_bits }
import ./histogram { Width, bin_of }
import ./squelch { Squelch }

const margin = max_bits + 1

pub type Gate {
  squelch: Squelch = Squelch.new(:tight),
  ring: [Pulse; margin] = [Pulse { start: 0, on: 0, off: 0 }; margin],
  next: Int = 0,
  held: Int = 0,      // How many of the ring's latest pulses haven't been passed on.
  open_for: Int = 0,  // How many more pulses get through.
} where 0 <= next < margin, 0 <= held <= margin, 0 <= open_for <= margin

pub fn Gate.new() -> Gate { Gate {} }

// Calls `handle` with each pulse that's now known to be in a burst or beside one.
pub fn Gate.push<E>(edit self, pulse: Pulse, handle: fn(Pulse) fails E) {
  if Width.of(pulse.on) is some(on)
      and Width.of(pulse.off) is some(off)
      and @squelch.admit(bin_of(on), bin_of(off)) {
    @open_for = margin
  }

  @ring[@next] = pulse
  @next = (@next + 1) % margin
  @held = min(@held + 1, margin)
  if @open_for == 0 { return }
  @open_for -= 1
  while @held > 0 {
    oldest = @ring[(@next + margin - @held) % margin]
    @held -= 1
    handle(oldest)
  }
}

test "a burst gets through whole, once and in order, with the pulses on each side of it" {
  var gate = Gate.new(), passed = List<Int>()
  for at in 0..2000 {
    width = if 1000 <= at < 1030 { 700 } else { 16 << (at % 10) }
    gate.push(
      Pulse { start: at, on: width, off: 70_000 - width },
      pulse => passed.push(pulse.start),
    )
  }

  expect passed == List.filled_by(passed.size, at => passed[0] + at)
  expect 1000 - 256 <= passed[0] <= 1012 - 256 and passed.last() == 1030 + 256
}
