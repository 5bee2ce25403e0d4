// Values that the tests share.

import time { Date }
import ./calendar { Calendar }

pub fn date(text: Str) -> Date { Date.parse(text) else panic("a test's date is valid") }

// Covers 2027, which begins on a Friday.
pub fn court() -> Calendar {
  Calendar {
    first: date("2027-01-01"),
    last: date("2027-12-31"),
    holidays: Map.of_pairs([
      (date("2027-02-15"), "Presidents' Day"),
      (date("2027-05-31"), "Memorial Day"),
      (date("2027-11-25"), "Thanksgiving"),
      (date("2027-11-26"), "Day after Thanksgiving"),
    ]),
  }
}

// Every break that Unicode says has to end a line.
pub table LineEnd     | chars: Str {
  line_feed           | "\n"
  carriage_return     | "\r"
  both                | "\r\n"
  vertical_tab        | "\u{b}"
  form_feed           | "\u{c}"
  next_line           | "\u{85}"
  line_separator      | "\u{2028}"
  paragraph_separator | "\u{2029}"
}
