// Compares `learn`, with and without --glance, with slow models that share none of its code.
import random
import sim
import server/scenarios { CommandResult, run_command, write_file }
import ../clock
import ../main { with_tool }
import ./fixtures { capture_of, in_doubt, no_pairing, refusal, spaced, spelled }

// Reads a field from a frame's text, by working on strings as one would on paper.
fn number_on_paper(bits: Str, order: Str, polarity: Str, digits: Str) -> Int? {
  var text =
    bits.bytes.map(bit => if (bit == '1') == (polarity == "plain") { u8('1') } else { '0' })
  if order == "low-first" { text.reverse() }
  number = try text.parse_digits(2)

  // A number in BCD looks like a decimal one when it's written in hex.
  if digits == "binary" { number } else { number.to_radix(16, 1).parse_digits(10) }
}

// With 100 added, this still fits in nine bits of BCD.
type Offset = Int where 0 <= it <= 99

// Lists the fields of a 12-bit frame that give every reading, on a display that goes up to 100
// and shows `offset` less than the field's number.
fn fields_on_paper(readings: [(Text, Int)], offset: Offset) -> List<Text> {
  widest_binary = (100 + offset).to_radix(2, 1).size
  var fields = List<Text>()
  for first in 0..12 {
    for last in first..12 {
      width = last - first + 1
      for (digits, narrowest, widest) in [("binary", 1, widest_binary), ("bcd", 5, 9)] {
        if not narrowest <= width <= widest { continue }
        for order in ["high-first", "low-first"][..min(width, 2)] {
          for polarity in ["plain", "inverted"] {
            if readings.all(
              ((bits, shown)) => number_on_paper(bits[first..=last], order, polarity, digits)
                == shown + offset
            ) {
              fields.push("{first}-{last} {order} {polarity} {digits}")
            }
          }
        }
      }
    }
  }

  fields
}

fn zero_option(zero: Int) -> Text {
  if zero == 0 { "" } else { " --zero {zero}" }
}

// One burst, and how long after it the gardener copied the display, if at all.
data Visit { moisture: Percent, other_bits: u8, delay: Delay? }
type Percent = Int where 0 <= it <= 100
type Delay = Int where 0 <= it <= 9
type Visits = List<Visit> where it.size <= 5

test "learn lists just the fields that fit, and each one logs the readings as they were typed" (
  first: Percent,
  rest: Visits,
  is_bcd: Bool,
  is_reversed: Bool,
  has_tenths: Bool,
  drawn: Offset,
) with scenarios {
  zero = each(0, if has_tenths { drawn / 10 } else { drawn })
  offset = if has_tenths { 10 * zero } else { zero }
  var frames = List<Text>(), readings = List<(Text, Int)>(), typed = "", lines = List<Text>()
  for at, visit in [Visit { moisture: first, other_bits: 0, delay: 0 }] + rest {
    sent = visit.moisture + offset
    number = if is_bcd { "{sent}".parse_digits(16) else never } else { sent }
    var bits = "10{number.to_radix(2, 9)}{visit.other_bits % 2}".bytes.map(bit => bit)
    if is_reversed { bits.reverse() }
    frames.push(bits.utf8_lossy())
    delay = visit.delay else continue
    value = if has_tenths {
      "{visit.moisture / 10}.{visit.moisture % 10}"
    } else {
      "{visit.moisture}"
    }

    // The readings are given latest first.
    typed = "0:00:{at}{delay}={value} {typed}"
    readings.push((frames[at], visit.moisture))
    lines.push("0:00:{at}0,{value},5,5")
  }

  expected = fields_on_paper(readings, offset)
  with_tool(() => {
    bursts = frames.map(bits => spelled("{bits} ".repeat(5)))
    write_file("capture", spaced(10s, bursts))
    command = "learn capture {typed}--max {if has_tenths { 10 } else { 100 }}{zero_option(zero)}"
    learned = run_command(command)
    if expected.size == 1 {
      expect learned.exit_code == 0 and learned.stdout.contains("moisture   {expected[0]}\n")
    } else {
      expect learned.exit_code == 3 and learned.stdout == ""
      expect learned.stderr.lines().filter(line => line.starts_with("  ")).map(line => copy line)
        == List.filled_by(expected.size, at => "  {at + 1}. bits {expected[at]}")
    }

    position = Sim.below(expected.size)
    chosen = run_command("{command} --choose {position + 1}").stdout
    expect chosen.contains("moisture   {expected[position]}\n")
    expect lines.all(line => chosen.lines().has(line))

    write_file("table", chosen)
    expect chosen.cut_text("\n\n").1 == run_command("decode table capture").stdout
  })
}

// With so few senders, moistures and names, they often coincide.
type OneOfFour = Int where 0 <= it < 4
const turn_ids = ["101", "011", "110", "001"]
const turn_moistures = [78, 41, 100, 0]

// A burst, and the reading of some sender that the gardener may have copied after it. The display
// catches a burst that was spoiled here. A `wrong_name` is used in place of that sender's own.
data Turn {
  sender: OneOfFour,
  moisture: OneOfFour,
  damage: OneOfFour,
  noted: OneOfFour?,
  wrong_name: OneOfFour?,
}

// With 100 added, this still fits in seven bits.
type SmallZero = Int where 0 <= it <= 27

type Turns = List<Turn> where it.size <= 7

// `frames` has the last unspoiled frame of each sender.
data Note { name: Text, seconds: Int, shown: Int, frames: List<Text?> }

// Returns the turns' capture, and the readings. There's always one of the first burst.
fn play(first: OneOfFour, turns: [Turn], zero: SmallZero) -> (Text, List<Note>) {
  var capture = "", notes = List<Note>()
  var frames: List<Text?> = [none, none, none, none], display: List<Int?> = [none, none, none, none]
  opening = Turn { sender: 0, moisture: first, damage: 0, noted: 0, wrong_name: none }
  for at, turn in [opening] + turns {
    moisture = turn_moistures[turn.moisture]
    bits = "{turn_ids[turn.sender]}{(moisture + zero).to_radix(2, 7)}10"
    is_spoiled = turn.damage == 3
    capture.add(capture_of(["{bits} {bits[..11]}{Int(is_spoiled)}"]))
    if not is_spoiled { frames[turn.sender] = bits }
    display[turn.sender] = moisture
    noted = turn.noted else continue
    shown = display[noted] else continue
    notes.push(Note { name: "bed{turn.wrong_name else noted}", seconds: 10 * at, shown, frames })
  }

  (capture, notes)
}

// Tries every way to give the names different senders, and lists each under the fields that it
// fits.
fn pairings_on_paper(names: [Text], notes: [Note], offset: Offset) -> Map<Text, List<List<Int>>> {
  var by_field = Map<Text, List<List<Int>>>()
  for number in 0..4.pow(names.size) {
    given = List.filled_by(names.size, at => number / 4.pow(at) % 4)
    if Set.of(given).size < names.size { continue }
    readings = notes.filter_map(note => {
      note.frames[given[names.find(note.name) else never]].map(bits => (bits, note.shown))
    })

    if readings.size < notes.size { continue }
    for field in fields_on_paper(readings, offset) { by_field.get_or_insert(field, []).push(given) }
  }

  by_field
}

test "a glance gets the answer that trying every pairing gives, in any order of its readings" (
  first: OneOfFour,
  turns: Turns,
  seed: u32,
  drawn: SmallZero,
) with scenarios {
  zero = each(0, drawn)
  (capture, in_order) = play(first, turns, zero)
  var notes = in_order, names = List<Text>(), rng = random.new(seed)
  rng.shuffle(edit notes)
  for note in notes { names.push_unique(note.name) }
  typed = notes.map(note => "{note.name}@{clock.format(note.seconds)}={note.shown}").join(" ")
  by_field = pairings_on_paper(names, notes, zero)
  fields = fields_on_paper([], zero).filter(field => by_field.has(field))
  with_tool(() => {
    write_file("capture", capture)
    command = "learn capture --glance --id-bits 3 {typed}{zero_option(zero)}"
    var learned = run_command(command), position = 0
    if fields.is_empty() {
      expect learned == refusal(1, no_pairing)
      return
    }

    if fields.size > 1 {
      expect learned.exit_code == 3 and learned.stdout == ""
      expect learned.stderr.lines().filter(line => line.starts_with("  ")).map(line => copy line)
        == List.filled_by(fields.size, at => "  {at + 1}. bits {fields[at]}")
      position = Sim.below(fields.size)
      learned = run_command("{command} --choose {position + 1}")
    }

    check_outcome(learned, fields[position], zero, names, by_field[fields[position]])
  })
}

fn check_outcome(
  learned: CommandResult,
  field: Str,
  zero: Int,
  names: [Text],
  pairings: [List<Int>],
) {
  start = field.cut('-').0.to_int() else never
  var doubts = "", rows = ""
  for at, name in names {
    ids = Set.of(pairings.map(given => "{turn_ids[given[at]]}")).keys().sorted()
    if ids.size > 1 { doubts.add("  {name} could be {ids.join(" or ")}\n") }
    rows.add("probe      {name} {ids[0]}\n")
  }

  if start < 3 {
    expect learned
      == refusal(1, "the id would reach into the moisture at bit {start}, so lower --id-bits")
  } else if pairings.size > 1 {
    expect learned == in_doubt(doubts)
  } else {
    expect learned.exit_code == 0
    zero_row = if zero == 0 { "" } else { "zero       {zero}\n" }
    expect learned.stdout.contains("moisture   {field}\n{zero_row}max        100\n{rows}\n")
  }
}
