import random
import ./capture { Pulse }
import ./helpers { Sensor, jittered }
import ./transmitter { Durations, Transmitter, typical }

fn code_of(pulses: [Durations]) -> LineCode? {
  var survey = Survey.new()
  for pulse in pulses { survey.add(Pulse { start: 0, on: pulse.on, off: pulse.off }) }
  likeliest_code(survey, :coarse)
}

// Returns twenty random messages, each after the same header.
fn traffic(
  radio: Transmitter,
  seed: u32,
  jitter_percent: Int,
  header: [Durations] = [],
) -> List<Durations> {
  var rng = random.new(seed), pulses = List<Durations>()
  for _ in 0..20 {
    pulses.extend(header)
    pulses.append(radio.send(transmitter.bits_of(rng.below(1 << 40), 40)))
  }

  jittered(pulses, jitter_percent, edit rng)
}

test "the scheme is found through 20% of jitter, and every width is read" (
  sensor: Sensor,
  seed: u32,
) {
  pulses = traffic(sensor.radio(), seed, 20)
  code = code_of(pulses) else panic("no code was found")
  expect code.scheme == sensor.scheme
  expect pulses.all(pulse => code.on.classify(pulse.on) is :short | :long)
  expect pulses.count(pulse => code.off.classify(pulse.off) is :short | :long) == pulses.size - 20
}

test "a long header pulse isn't taken for data" {
  sensor = each(Sensor.all)
  code = code_of(traffic(sensor.radio(), 1, 10, [Durations { on: 9000, off: 4500 }]))
  expect code?.scheme == sensor.scheme
  expect code.map(found => found.on.classify(9000)) == :overlong
}

test "a gap may be tied to the pulse after it" {
  var pulses = traffic(typical(:pulse_width), 1, 10)
  for at in 1..pulses.size { pulses[at - 1].off = pulses[at].off }
  expect code_of(pulses)?.scheme == :pulse_width
}

test "two widths on each side aren't Manchester code unless they're halves and wholes" {
  var pulses = traffic(typical(:gap_width), 1, 0)
  for at in 0..pulses.size by 4 { pulses[at].on = 800 }
  expect code_of(pulses)?.scheme == :gap_width
}

test "nor are they if one side's second width is only a sync pulse" {
  radio = Transmitter { scheme: :gap_width, on: [500, 500], off: [500, 1000], pause: 4000 }
  expect code_of(traffic(radio, 1, 0, [Durations { on: 1000, off: 500 }]))?.scheme == :gap_width
}

test "the ranges, worked by hand" {
  expect code_of(traffic(typical(:gap_width), 1, 0)) == LineCode {
    scheme: :gap_width,
    on: Widths { short: Range { low: 300, high: 700 } },
    off: Widths { short: Range { low: 600, high: 1400 }, long: Range { low: 1415, high: 2800 } },
  }
}

test "there's no code in silence, or in a steady beat" {
  expect code_of([]) is none
  expect code_of(List.filled(100, Durations { on: 500, off: 500 })) is none
}

test "any durations can be surveyed" (durations: List<(u16, u16)>) {
  _ = code_of(durations.map(((on, off)) => Durations { on, off }))
}

test "the scheme is found in five times as much hiss" (sensor: Sensor, seed: u32) {
  var rng = random.new(seed), pulses = List<Durations>()
  for burst in traffic(sensor.radio(), seed, 10).chunks(200) {
    for _ in 0..5 * burst.size {
      pulses.push(Durations {
        on: rng.between(16, 32) << rng.below(6),
        off: rng.between(32, 64) << rng.below(9),
      })
    }

    pulses.extend(burst)
  }

  expect code_of(pulses)?.scheme == sensor.scheme
}
