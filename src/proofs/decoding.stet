// The words on each line of a table. `lines` writes them, and `parse` reads them.
part of decoding

pub spec fn are_rows_of(lines: [Text], table: Table) -> Bool {
  code = table.signal.code
  max_at = if table.zero > 0 { 8 } else { 7 }
  lines.size == max_at + 1 + table.probes.size
    and has_words(lines[0], "pulsecode", ["table", "1"])
    and has_words(lines[1], "code", [code.scheme.label])
    and has_words(lines[2], "pulses-us", widths_words(code.on))
    and has_words(lines[3], "gaps-us", widths_words(code.off))
    and has_words(lines[4], "silence-us", [decimal(table.signal.silence)])
    and has_words(lines[5], "frame-bits", [decimal(table.signal.frame_size)])
    and has_words(lines[6], "moisture", table.moisture.words())
    and (table.zero == 0 or has_words(lines[7], "zero", [decimal(table.zero)]))
    and is_row(lines[max_at], "max")
    and values_in(lines[max_at]) is [max_shown]
    and amount.spells(max_shown, table.max_shown)
    and every at, probe in table.probes {
      is_row(lines[max_at + 1 + at], "probe")
        and spells_probe(values_in(lines[max_at + 1 + at]), probe)
    }
}

spec fn is_row(line: [u8], key: [u8]) -> Bool { line.word_list() is [first, ..] and first == key }

spec fn values_in(line: [u8]) -> [[u8]] {
  if line.word_list().is_empty() { [] } else { line.word_list()[1..] }
}

spec fn has_words(line: [u8], key: [u8], values: [[u8]]) -> Bool {
  is_row(line, key) and values_in(line) == values
}

spec fn widths_words(widths: Widths) -> [[u8]] {
  short = range_word(widths.short.low, widths.short.high)
  if widths.long is some(long) { [short, range_word(long.low, long.high)] } else { [short] }
}

spec fn spells_probe(words: [[u8]], probe: Probe) -> Bool {
  words is [name, ..] and name == probe.name and words[1..].join("") == digits_of(probe.id.bits())
}
