// Times since a capture began, as the gardener reads and writes them.
import ./capture { Micros }

pub fn whole_seconds(time: Micros) -> Int { time / 1_000_000 }

// Whether the text is this many seconds, as H:MM:SS.
pub spec fn spells(text: [u8], seconds: Int) -> Bool {
  text.parts(':') is [hours, mm, ss]
    and hours.parse_digits(10) == seconds / 3600
    and mm.size == 2
    and mm.parse_digits(10) == seconds % 3600 / 60
    and ss.size == 2
    and ss.parse_digits(10) == seconds % 60
}

// Returns H:MM:SS. The hours go on past 24.
pub fn format(seconds: Int) -> Text {
  claim if seconds >= 0 { spells(result, seconds) and not result.has(',') }

  "{seconds / 3600}:{(seconds / 60 % 60).zero_pad(2)}:{(seconds % 60).zero_pad(2)}"
}

// Returns the seconds in H:MM:SS. All three parts are needed, since 5:00 could mean two things.
pub fn parse(text: Str) -> Int? {
  claim every seconds: Int { (result == seconds) == spells(text, seconds) }

  [hours, minutes, seconds] = text.split(':').list() else return none
  (try (try hours.parse_digits(10)).checked_mul(3600)).checked_add(
    60 * (try parse_sixtieths(minutes)) + (try parse_sixtieths(seconds))
  )
}

fn parse_sixtieths(text: Str) -> Int? {
  number = try text.parse_digits(10)
  if text.size == 2 and number < 60 { number } else { none }
}

test "a time reads back" (seconds: u32) { expect parse(format(seconds)) == Int(seconds) }

test "anything else is refused" {
  expect parse(each("5:00", "0:5:00", "0:60:00", "0:00:60", "-1:00:00", "9999999999999999:00:00"))
    is none
}

expect format(whole_seconds(59_999_999)) == "0:00:59"
expect format(100 * 3600 + 62) == "100:01:02"
