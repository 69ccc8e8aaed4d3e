// What Linux says that this process holds in memory.

import io

data Growth { kb: Int }

Growth is Shown {
  fn text(self) -> LogLine { "the process grew by {@kb} KB after the table was made" }
}

// Shrinking fails too, since a table is freed after its last use, and that could hide its growth.
pub fn check_growth(kb: Int, slack_kb: Int) {
  if kb.abs() > slack_kb { fail Growth { kb } }
}

// All of its resident memory, in kilobytes.
pub fn resident_kb() -> Int { kilobytes_of("Rss:") }

// The same without the program's code and constants, which Linux reads in as they're first used.
pub fn data_kb() -> Int { kilobytes_of("Anonymous:") }

// This file's figures are exact, and those in `status` and `statm` may lag.
fn kilobytes_of(label: Str) -> Int {
  for line in io.read_text("/proc/self/smaps_rollup").lines() {
    if line.strip_prefix(label) is some(rest) {
      return rest.trim_suffix("kB").trim().to_int() else panic("{label} should be a number")
    }
  }

  panic("there should be a line for {label}")
}
