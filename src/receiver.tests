import random
import ./ballot { Tally }
import ./frame { Frame }
import ./helpers { length_of, timed, typical_code, with_last_gap }
import ./line_code { Scheme }
import ./listener { Listener }
import ./transmitter { Durations, Length, bits_of, typical }

const silence = 500_000
const good = 0xa7_3c_51_e9
const other = 0xa7_3c_53_e9

// A burst, without what only its claims keep.
data Outcome { start: Micros, copies: Size, winner: Tally? }

fn receive(scheme: Scheme, durations: [Durations], frame_size: FrameSize = 32) -> List<Outcome> {
  var listener = Listener.new(Signal { code: typical_code(scheme), frame_size, silence })
  var bursts = List<Burst>()
  for pulse in timed(durations) { listener.push(pulse, burst => bursts.push(burst)) }
  listener.finish(burst => bursts.push(burst))
  bursts.map(burst => Outcome { start: burst.start, copies: burst.copies, winner: burst.winner })
}

// What can happen to one copy on its way.
type Fate = clean | flipped | glitched | faded

fn sent(scheme: Scheme, fate: Fate) -> List<Durations> {
  var pulses = typical(scheme).send(bits_of(if fate is :flipped { other } else { good }, 32))
  if fate is :glitched { pulses[3].on = 50 }
  if fate is :faded { pulses[pulses.size / 3].off = 5000 }
  pulses
}

fn tally(number: Int, votes: Size) -> Tally {
  Tally { frame: Frame.of(bits_of(number, 32)), votes }
}

test "a burst gives one result, which is what most of its copies say" (
  scheme: Scheme,
  first: Fate,
  rest: List<Fate>,
) {
  fates = [first] + rest
  clean = fates.count(fate => fate is :clean)
  flipped = fates.count(fate => fate is :flipped)
  var winner: Tally? = none
  if 2 * clean > fates.size { winner = tally(good, clean) }
  if 2 * flipped > fates.size { winner = tally(other, flipped) }
  expect receive(scheme, fates.flat_map(fate => sent(scheme, fate)))
    == [Outcome { start: 0, copies: fates.size, winner }]
}

test "it takes the whole silence to end a burst" {
  one = sent(:gap_width, :clean)
  expect receive(:gap_width, with_last_gap(one, silence - 1) + one).map(burst => burst.copies)
    == [2]
  expect receive(:gap_width, with_last_gap(one, silence) + one).map(burst => burst.copies) == [1, 1]
}

test "blips of noise neither join two bursts nor make one" {
  one = sent(:pulse_width, :clean)
  noise = List.filled(100, Durations { on: 500, off: 20_000 })
  expect receive(:pulse_width, noise + one + noise + one + noise).map(burst => burst.winner)
    == [tally(good, 1), tally(good, 1)]
}

// Two pulses of hiss. The first is anything at all, and the second is too short on one side or
// both.
data Crackle { on: HissWidth, off: HissWidth, blip: Blip }
type HissWidth = Int where 0 <= it <= 3000

table Blip | on: Length | off: Length {
  pulse    | 100        | 1000
  gap      | 500        | 100
  both     | 100        | 100
}

test "hiss is no copy, makes no burst, and neither holds a burst open nor moves it" (
  scheme: Scheme,
  first: Crackle,
  rest: List<Crackle>,
) {
  pattern = ([first] + rest).flat_map(crackle => [
    Durations { on: crackle.on, off: crackle.off },
    Durations { on: crackle.blip.on, off: crackle.blip.off },
  ])

  var hiss = List<Durations>()
  for _ in 0..=silence / length_of(pattern) { hiss.extend(pattern) }
  turn = sent(scheme, :clean) + with_last_gap(hiss, 5000)
  expect receive(scheme, turn + turn) == [
    Outcome { start: 0, copies: 1, winner: tally(good, 1) },
    Outcome { start: length_of(turn), copies: 1, winner: tally(good, 1) },
  ]
}

test "a copy with an odd width in every sixth pulse still counts against the rest" {
  scheme = each(Scheme.all)
  var weak = sent(scheme, :clean)
  for at in each(1..6)..weak.size by 6 { weak[at].on = 50 }
  expect receive(scheme, weak + sent(scheme, :flipped)).map(burst => (burst.copies, burst.winner))
    == [(2, none)]
}

test "two copies that run together count as two damaged ones" {
  one = sent(:pulse_width, :clean)
  expect receive(:pulse_width, one + one + with_last_gap(one, 500) + one)
    == [Outcome { start: 0, copies: 4, winner: none }]
}

test "copies that are cut short agree with nothing, even each other" {
  short = typical(:pulse_width).send(bits_of(good, 20))
  one = sent(:pulse_width, :clean)
  expect receive(:pulse_width, short + short + short + one + one + one)
    == [Outcome { start: 0, copies: 6, winner: none }]
}

test "scraps count by their bits, to the nearest frame, and large ones count singly" {
  (sizes, damaged) = each(
    ([7, 7, 7, 7, 7], 0),
    ([15], 0),
    ([16], 1),
    ([16, 16], 1),
    ([17, 17], 2),
    ([47], 1),
    ([48], 2),
    ([8, 8, 8, 8, 8, 8], 2),
  )

  var pulses = sent(:pulse_width, :clean)
  for size in sizes {
    pulses.append(typical(:pulse_width).send(bits_of(good, size)))
  }

  winner: Tally? = if damaged == 0 { tally(good, 1) } else { none }
  expect receive(:pulse_width, pulses) == [Outcome { start: 0, copies: 1 + damaged, winner }]
}

test "a scrap by itself is no burst, and doesn't count against the next one" {
  scrap = with_last_gap(typical(:pulse_width).send(bits_of(good, 15)), silence)
  one = sent(:pulse_width, :clean)
  expect receive(:pulse_width, scrap + scrap + one).map(burst => burst.winner) == [tally(good, 1)]
}

test "a copy whose last bit is taken for a stop pulse is still damaged, however small the frame" {
  scheme = each(Scheme.pulse_width, Scheme.transitions)
  size = each(8, 9, 32)
  whole = typical(scheme).send(bits_of(0xa7, size))
  var short = copy whole
  short[short.size - 1].on = 50
  expect receive(scheme, short + short + whole, size)
    == [Outcome { start: 0, copies: 3, winner: none }]
}

fn width_code(varies_gaps: Bool) -> Scheme {
  if varies_gaps { :gap_width } else { :pulse_width }
}

fn striped(scheme: Scheme, size: Size) -> List<Durations> {
  typical(scheme).send(List.filled_by(size, at => at % 3 == 0))
}

// Cuts short `count` of the pulses, or their gaps, but not the pause.
fn wrecked(take pulses: List<Durations>, count: Size, edit rng: random.Rng) -> List<Durations> {
  var places = List.filled_by(pulses.size, at => at)
  rng.shuffle(edit places)
  for at in places[..count] {
    if at == pulses.size - 1 or rng.below(2) == 0 {
      pulses[at].on = 100
    } else {
      pulses[at].off = 100
    }
  }

  pulses
}

// A pulse that carries no bit, at either end of a copy.
table Marker | on: Length {
  odd        | 100
  overlong   | 3000
}

test "a copy with up to half of its pulses odd is one copy, wherever they are" (
  varies_gaps: Bool,
  size: FrameSize,
  sync: Marker?,
  stop: Marker?,
  are_wrecked: [Bool; 5],
  seed: u32,
) {
  scheme = width_code(varies_gaps)
  clean = striped(scheme, size)
  var rng = random.new(seed), pulses = List<Durations>()
  for is_wrecked in are_wrecked {
    // An odd sync pulse is among the half, and at least one odd pulse isn't the closing one.
    most = (clean.size - Int(sync == :odd) - Int(varies_gaps and stop is not none)) / 2
    count = if rng.below(2) == 0 { most } else { 2 + rng.below(most - 1) }
    if sync is some(marker) { pulses.push(Durations { on: marker.on, off: 1000 }) }
    pulses.append(wrecked(clean, if is_wrecked { count } else { 0 }, edit rng))
    if stop is some(marker) {
      if varies_gaps { _ = pulses.pop() } else { pulses[pulses.size - 1].off = 1000 }
      pulses.push(Durations { on: marker.on, off: 8000 })
    }
  }

  votes = are_wrecked.count(is_wrecked => not is_wrecked)
  [burst] = receive(scheme, pulses, size) else panic("not one burst")
  expect burst.copies == 5
  expect (burst.winner?.votes else 0) == (if votes >= 3 { votes } else { 0 })

  // An odd sync and a spoiled last bit look just like a spoiled first bit and a stop pulse.
  is_sync_a_bit = sync == :odd and not varies_gaps and stop is none and pulses[size].on == 100
  expect burst.start
    == (if sync is some(marker) and not is_sync_a_bit { marker.on + 1000 } else { 0 })
}

test "a wrecked copy joins a burst and holds it open just as a clean one does" (
  varies_gaps: Bool,
  seed: u32,
) {
  scheme = width_code(varies_gaps)
  var rng = random.new(seed)
  clean = sent(scheme, :clean)
  wreck = wrecked(clean, 16, edit rng)
  var twin = copy clean
  if varies_gaps { twin[32] = wreck[32] }  // If this is odd it's a stop pulse, in both.
  for gap in [silence / 2, silence - 1, silence] {
    seen = [wreck, twin].map(middle => {
      pulses = with_last_gap(clean, gap) + with_last_gap(middle, gap) + clean
      receive(scheme, pulses).map(burst => burst.copies)
    })

    expect seen[0] == seen[1]
  }
}

// Cuts short every second pulse, but neither the first nor the last.
fn riddled(take pulses: List<Durations>) -> List<Durations> {
  for at in 1..pulses.size - 1 by 2 { pulses[at].on = 100 }
  pulses
}

test "the capture's end is a wrecked copy's pause" {
  scheme = width_code(each(true, false))
  cut = with_last_gap(copy riddled(striped(scheme, 32))[..32], 1000)
  expect receive(scheme, sent(scheme, :flipped) + cut)
    == [Outcome { start: 0, copies: 2, winner: none }]
}

type Flaw = too_short | too_long | too_odd | overlong_pulse | no_pause_before | no_pause_after

test "a run that just misses being a wrecked copy is noise" {
  scheme = width_code(each(true, false))
  var run = riddled(striped(scheme, 32))
  hiss = with_last_gap(riddled(striped(scheme, each(1..70))), 1000)
  match each(Flaw.all) {
    :too_short => run = riddled(striped(scheme, 31))
    :too_long => run = riddled(striped(scheme, 33))
    :too_odd => for at in [2, 4][..34 - run.size] { run[at].off = 100 }
    :overlong_pulse => run[9].on = 3000
    :no_pause_before => run = hiss + run
    :no_pause_after => run = with_last_gap(run, 1000) + hiss
  }

  expect receive(scheme, sent(scheme, :clean) + run)
    == [Outcome { start: 0, copies: 1, winner: tally(good, 1) }]
}

test "a wrecked Manchester copy is noise" {
  wreck = riddled(typical(:transitions).send(bits_of(each(0, 1, good), 32)))
  expect receive(:transitions, sent(:transitions, :clean) + wreck)
    == [Outcome { start: 0, copies: 1, winner: tally(good, 1) }]
}

// Cuts a copy into three pieces, each of under half a frame.
fn shattered(scheme: Scheme) -> List<Durations> {
  bits = bits_of(good, 32)
  [bits[..10], bits[10..21], bits[21..]].flat_map(part => typical(scheme).send(part))
}

// A copy with no fate is shattered.
type Copies = List<Fate?> where 1 <= it.size <= 4

fn burst_of(scheme: Scheme, copies: Copies) -> List<Durations> {
  copies.flat_map(each => if each is some(fate) { sent(scheme, fate) } else { shattered(scheme) })
}

// These are too many bits for hiss, and too few for a copy.
type StrayBits = Int where 8 <= it < 16

// This is longer than a copy can last.
type Clearance = Int where 110_000 <= it <= 600_000

test "noise that's no copy changes no burst, whatever is on each side of it" (
  scheme: Scheme,
  first: Copies,
  second: Copies,
  size: StrayBits,
  before: Clearance,
  after: Clearance,
) {
  noise = with_last_gap(typical(scheme).send(bits_of(other, size)), max(after, silence - before))
  earlier = burst_of(scheme, first)
  later = burst_of(scheme, second)
  quiet = with_last_gap(earlier, before + length_of(noise))
  bursts = receive(scheme, quiet + later)
  expect bursts.map(burst => (burst.start, burst.copies))
    == [(0, first.size), (length_of(quiet), second.size)]
  expect receive(
    scheme,
    with_last_gap(earlier, before) + noise + with_last_gap(later, before) + noise,
  ) == bursts
}

test "noise is no part of a whole copy, however close it comes" {
  scheme = each(Scheme.all)
  noise = typical(scheme).send(bits_of(other, 15))
  bursts = receive(scheme, noise + sent(scheme, each(:clean, :glitched)) + noise)
  expect bursts.map(burst => (burst.start, burst.copies)) == [(length_of(noise), 1)]
}

test "a faded copy holds a burst open from its first piece to its last" {
  scheme = each(Scheme.all)
  one = sent(scheme, :clean)
  (gap, copies) = each((silence - 1, 3), (silence, 1))
  pulses = with_last_gap(one, gap) + with_last_gap(shattered(scheme), gap) + one
  expect receive(scheme, pulses).map(burst => burst.copies) == List.filled(3 / copies, copies)
}

test "scraps that add up to a copy still count, however they're spread" {
  one = with_last_gap(sent(:pulse_width, :clean), 400_000)
  scrap = with_last_gap(typical(:pulse_width).send(bits_of(good, 10)), 400_000)
  expect receive(:pulse_width, one + scrap + scrap + scrap + one)
    == [Outcome { start: 0, copies: 3, winner: tally(good, 2) }]
  expect receive(:pulse_width, each(scrap + scrap + one, one + scrap + scrap))
    == [Outcome { start: 0, copies: 2, winner: none }]
}

test "the scraps between a burst's copies are added up" {
  one = sent(:pulse_width, :clean)
  scrap = typical(:pulse_width).send(bits_of(good, 10))
  expect receive(:pulse_width, one + scrap + one + scrap + one)
    == [Outcome { start: 0, copies: 4, winner: tally(good, 3) }]
}
