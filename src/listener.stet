// Turns pulses into bursts. It holds them back from the receiver until the next pause, which shows
// whether they were a wrecked copy. By then the receiver would have dropped some of them as hiss,
// and might have ended their burst.
import ./burst { Burst }
import ./capture { Pulse }
import ./frame { max_bits }
import ./receiver { Receiver, Signal }
import ./wreck { wreck_in }

const max_run = 2 * (max_bits + 1) + 1

type RunSize = Int where 0 <= it <= max_run

// A copy has a pulse for each bit and one to close it, up to as many sync pulses, and a stop pulse.
// Manchester code has no fixed number of pulses, so no run of it is taken for a wrecked copy.
fn longest_run(signal: Signal) -> RunSize {
  if signal.code.scheme is :transitions { 0 } else { 2 * (signal.frame_size + 1) + 1 }
}

pub type Listener {
  signal: Signal,
  receiver: Receiver,
  run: [Pulse; max_run] = [Pulse { start: 0, on: 0, off: 0 }; max_run],
  held: RunSize = 0,
  room: RunSize,  // This is 0 once the run is too long to be a copy.
}

pub fn Listener.new(signal: Signal) -> Listener {
  Listener { signal, receiver: Receiver.new(signal), room: longest_run(signal) }
}

// Calls `handle` with each burst that's now known to have ended.
pub inline fn Listener.push<E>(edit self, pulse: Pulse, handle: fn(Burst) fails E) {
  if @held >= @room {
    if @held > 0 { pass_on(edit @receiver, @run[..@held], handle) }
    @held = 0
    @room = 0
  }

  // Any number of overlong pulses may come before a copy, so they take no room.
  if @room == 0 or (@held == 0 and @signal.code.on.classify(pulse.on) is :overlong) {
    pass_on(edit @receiver, [pulse], handle)
  } else {
    @run[@held] = pulse
    @held += 1
  }

  if @signal.code.off.classify(pulse.off) is :overlong { @end_run(handle) }
}

// The end of the capture counts as a pause, and ends the last burst.
pub fn Listener.finish<E>(edit self, handle: fn(Burst) fails E) {
  @end_run(handle)
  @receiver.finish(handle)
}

// Passes on the pulses that were held, with those of a wrecked copy as one piece.
fn Listener.end_run<E>(edit self, handle: fn(Burst) fails E) {
  run = @run[..@held]
  if wreck_in(run, @signal.code, @signal.frame_size) is some(span) {
    pass_on(edit @receiver, run[..span.first], handle)
    @receiver.push_wreck(run[span.first], run[span.end - 1], handle)
    pass_on(edit @receiver, run[span.end..], handle)
  } else {
    pass_on(edit @receiver, run, handle)
  }

  @held = 0
  @room = longest_run(@signal)
}

fn pass_on<E>(edit receiver: Receiver, pulses: [Pulse], handle: fn(Burst) fails E) {
  for pulse in pulses { receiver.push(pulse, handle) }
}
