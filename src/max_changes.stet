// The value of --max-changes.
import ./shortlist { Caps }

const max_cap_count = 20
const largest_cap = 1_000_000

pub data MaxChanges { caps: Caps }

pub MaxChanges is Shown {
  fn text(self) -> Text { @caps.map(cap => "{cap}").join(",") }
}

pub MaxChanges is FromText {
  misfit = "must be 1 to 20 different whole numbers from 0 to 1000000, separated by commas"

  fn read(text: Str) -> MaxChanges? {
    var caps = List<Size>()
    for digits in text.split(',') {
      cap = try digits.parse_digits(10)
      if cap > largest_cap or caps.has(cap) or caps.size == max_cap_count { return none }
      caps.push(cap)
    }

    MaxChanges { caps: caps.sorted() }
  }
}
