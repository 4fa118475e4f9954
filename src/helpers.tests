// Short ways to write a test's input.
import time
import ./sheets { BadInput, Sheet }

pub fn sheet(rows: [Str]) -> Sheet { Sheet { name: "test.csv", text: rows.join("\n") } }

pub fn today() -> Moment {
  time.parse("2026-05-04T23:00:00Z") else panic("that's a time")
}

// The cell for a time some hours before `today()`, which is blank for none.
pub fn time_cell(hours_ago: Int?) -> Text {
  hours_ago.map(hours => "{today() - 1h * hours}") else ""
}

// With only three values, drawn rows often have the same one.
pub type Few = Int where 0 <= it <= 2

// How many copies a test asks for.
pub type CopyCount = Int where 1 <= it <= 3

// What a drawn row has in its `status` cell.
pub type Outcome = verified | unverified | failed | missing

pub fn Outcome.is_loss(self) -> Bool { self is :failed | :missing }

// A checksum that a test can tell by its last digits.
pub fn xxh(n: Int) -> Text { "xxh64:{n.zero_pad(16)}" }

pub fn md5(n: Int) -> Text { "md5:{n.zero_pad(32)}" }
pub fn sha1(n: Int) -> Text { "sha1:{n.zero_pad(40)}" }

// Each of the elements gets a line, so the first is on line 2.
pub fn hash_list(name: Str, version: Str, elements: [Text]) -> Sheet {
  Sheet { name, text: "<hashlist version='{version}'>\n{elements.join("\n")}\n</hashlist>\n" }
}

// Returns the message with which `attempt` refuses its input.
pub fn refusal(attempt: fn() fails BadInput) -> Text {
  attempt() catch e { return "{e.line.text()}: {e.message}" }
  "nothing was refused"
}
