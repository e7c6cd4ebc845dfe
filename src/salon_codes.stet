// Says which salon a code means. A spreadsheet saves 0042 as 42, and that mustn't make it another
// salon.
import system
import ./padding { without_padding }

// The codes that are in use, by what's left of them without their zeros. Only a book from an
// earlier release has two that come to the same, and those stay two salons.
pub type SalonCodes { spellings: Map<Text, List<Text>> = Map() }
  claim every plain, codes in @spellings {
    every code in codes { without_padding(code) == plain }
  }

pub data Ambiguous { written: Text, salons: List<Text> }

Ambiguous is Shown {
  fn text(self) -> LogLine {
    choices = system.unquoted_line(@salons.join(" or "))
    "the code {@written} could mean salon {choices}, so write it exactly"
  }
}

pub fn SalonCodes.new() -> SalonCodes { SalonCodes {} }

// Takes note of a code that the book already has.
pub fn SalonCodes.add_existing(edit self, code: Str) {
  claim every other: Text { @has(other) == (other == code or (old self).has(other)) }

  edit known = @spellings.get_or_insert(without_padding(code), [])
  if not known.has(code) { known.push(code) }
}

// Returns the salon's code as it was first written. A new salon keeps the spelling that it has
// here.
pub fn SalonCodes.resolve(edit self, written: Str) -> Text {
  spec known = (old self).like(written)
  claim fails == (known.size > 1 and not known.has(written))

  // It's never a different number, and never a second spelling of a salon that's known.
  claim if succeeds {
    without_padding(result) == without_padding(written)
      and (result == written or not known.has(written))
      and @has(result)
  }

  claim every other: Text {
    @has(other) == ((old self).has(other) or (other == written and known.is_empty()))
  }

  edit spellings = @spellings.get_or_insert(without_padding(written), [])
  if spellings.is_empty() { spellings.push(written) }
  if spellings.size == 1 { return spellings[0] }
  if not spellings.has(written) { fail Ambiguous { written, salons: spellings.sorted() } }
  written
}

pub spec fn SalonCodes.has(self, code: Str) -> Bool { @like(code).has(code) }

// The codes in use that differ from this one only in their zeros, if at all.
spec fn SalonCodes.like(self, code: Str) -> [Text] { @spellings.get(without_padding(code)) else [] }
