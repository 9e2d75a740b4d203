// Gathers the timing of a whole capture in fixed histograms.
import ./capture { Pulse }
import ./histogram { Histogram, Width }

pub type Survey {
  pub readonly pulse_count: Int = 0,
  pub readonly on: Histogram = Histogram.new(),
  pub readonly off: Histogram = Histogram.new(),
}

pub fn Survey.new() -> Survey { Survey {} }

pub fn Survey.add(edit self, pulse: Pulse) {
  @pulse_count += 1

  // This leaves out lone blips of noise, which could otherwise outnumber the sensor's pulses.
  on = Width.of(pulse.on) else return
  off = Width.of(pulse.off) else return
  @on.add(on)
  @off.add(off)
}
