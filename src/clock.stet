// Times since a capture began, as the gardener reads and writes them.
import ./capture { Micros }

pub fn whole_seconds(time: Micros) -> Int { time / 1_000_000 }

// Returns H:MM:SS. The hours go on past 24.
pub fn format(seconds: Int) -> Text {
  "{seconds / 3600}:{(seconds / 60 % 60).zero_pad(2)}:{(seconds % 60).zero_pad(2)}"
}

expect format(whole_seconds(59_999_999)) == "0:00:59"
expect format(100 * 3600 + 62) == "100:01:02"
