// Lemmas about splitting a line into words, for the proof that a table reads back.

pub spec fn is_gap(c: u8) -> Bool { c is ' ' | '\t' | '\n' | '\r' | 12 }

pub spec fn is_word(text: [u8]) -> Bool {
  text.size > 0 and every c in text { not is_gap(c) }
}

pub spec fn is_one_line(text: [u8]) -> Bool {
  every c in text { c is not '\n' | '\r' }
}

pub spec fn range_word(low: Int, high: Int) -> [u8] {
  claim if 0 <= low <= high <= Int.max_value() {
    is_word(result)
      and result.cut('-') is (before, some(after))
      and before.parse_digits(10) == low
      and after.parse_digits(10) == high
  } by {
    number_reads_back(low, 0)
    number_reads_back(high, 0)
    cut_join(decimal(low), '-', decimal(high))
  }

  signed_decimal(low) + "-" + signed_decimal(high)
}

pub proof fn one_word(text: [u8]) {
  require is_word(text)
  claim text.word_list() == [text]
}

pub proof fn word_then_more(word: [u8], rest: [u8]) {
  require is_word(word)
  claim (word + " " + rest).word_list() == [word] + rest.word_list()
}

pub proof fn leading_spaces(count: Int, text: [u8]) {
  require count >= 0
  claim (repeated_byte(' ', count) + text).word_list() == text.word_list()

  if count > 0 { leading_spaces(count - 1, text) }
}

pub proof fn words_rejoin(text: [u8]) {
  decreases text.size
  claim text.word_list().join("") == text.filter(c => not is_gap(c))

  start = text.word_start(0)
  if start < text.size {
    end = text.word_end(start + 1)
    words_rejoin(text[end..])
    prove text[..start].filter(c => not is_gap(c)).size == 0
    prove text[start..end].filter(c => not is_gap(c)) == text[start..end]
    prove text.word_list().join("") == text[start..end] + text[end..].word_list().join("")
  }
}
