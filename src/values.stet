// The small values that requests and rows share. Each is checked as it's read.
import unicode

// A permit's or a load's id, which the client chooses.
pub type Id = Text where is_id(it), "must be 1 to 64 of A-Z, a-z, 0-9, - and _"

// A name has one spelling, so that "Pine" and "pine" can't become two accounts.
pub type Name = Text
  where is_id(it) and it == it.lower_ascii(), "must be 1 to 64 of a-z, 0-9, - and _"

fn is_id(text: Str) -> Bool {
  1 <= text.size <= 64
    and text.bytes.all(byte => byte.is_letter() or byte.is_digit() or byte is '-' | '_')
}

pub type Species = Name
pub const max_species = 50

pub type CubicMeters = Decimal(3)
pub type Money = Decimal(2)

// A reason as it's stored. Older rows may have an invisible one, so this can't be made stricter.
pub type Reason = Text
  where not unicode.trim(it).is_empty() and it.char_count() <= 500,
    "must be 1 to 500 characters, and not blank"

// A reason as a request has to give it.
pub type ReadableReason = Reason where is_readable(it), "must have a visible character"

pub fn is_readable(text: Str) -> Bool {
  for c in text.chars {
    if is_visible(c) { return true }
  }

  false
}

fn is_visible(c: Char) -> Bool {
  // These count as symbols or letters, but are drawn as blanks.
  if c is '\u{2800}' | '\u{fffc}' | '\u{13441}' | '\u{13442}' | '\u{1d159}' { return false }

  not unicode.is_default_ignorable(c)
    and (unicode.is_letter(c) or unicode.is_digit(c) or unicode.is_punctuation_or_symbol(c))
}
