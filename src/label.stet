// Text that people type in.
import unicode

// A name or a code.
pub type Label = Text where is_label(it), "must be 1 to 100 characters, with no space at either end"

pub fn is_label(text: Str) -> Bool {
  1 <= text.char_count() <= 100
    and unicode.trim(text) == text
    and not text.chars.any(c => c.is_unsafe_to_print())
}

expect is_label("Épinette noire") and is_label("x".repeat(100))
expect not is_label(each("", " ", "T-1 ", " T-1", "T\n1"))
expect not is_label("x".repeat(101))

// A label in which everything shows. Otherwise one ticket could be entered in two spellings that
// look the same, and be paid twice. Lookups take any Label, since older rows may not fit.
pub type PlainLabel = Label
  where is_plain(it),
    "must have no invisible characters, unusual or double spaces, or loose accents"

fn is_plain(text: Str) -> Bool { unicode.nfc(text) == text and not can_be_misread(text) }

// Whether a reader could get the wrong idea of what's between its visible characters.
fn can_be_misread(text: Str) -> Bool { text.contains("  ") or text.chars.any(c => has_no_mark(c)) }

// Unicode counts these as letters, marks or symbols, but they're drawn empty: the Braille blank,
// the stand-in for an object, two Egyptian blanks, the Khitan filler and the null notehead.
const empty_symbols = "\u{2800}\u{fffc}\u{13441}\u{13442}\u{16fe4}\u{1d159}"

// Whether it's what README.md calls a blank character. A plain space, which parts words, isn't one.
fn has_no_mark(c: Char) -> Bool {
  not unicode.is_printable(c)
    or unicode.is_default_ignorable(c)
    or empty_symbols.chars.any(empty => empty == c)
}

// A new label with its case set aside, ready to be compared with many saved ones.
pub type Folded { key: Text }

pub fn fold(new: Str) -> Folded { Folded { key: unicode.name_key(new) } }

// Whether a saved label could be read as this new one, without regard to case. An older one may
// have blanks, each of which shows as a space or as nothing, depending on the font.
pub fn reads_as(saved: Str, new: Folded) -> Bool {
  saved_key = unicode.name_key(saved)
  if not can_be_misread(saved) { return saved_key == new.key }

  var rest = new.key[..]
  for c in saved_key.chars {
    rest = if c == ' ' or has_no_mark(c) {
      rest.trim_prefix(" ")
    } else {
      rest.strip_prefix("{c}") else return false
    }
  }

  rest.is_empty()
}

expect reads_as("Z\u{2800}1", fold(each("Z1", "z 1")))
  and reads_as("A\u{200b}B\u{a0}C", fold("AB C"))

expect not reads_as("Z1\u{2800}", fold(each("Z", "Z 1", "Z12"))) and not reads_as("Z 1", fold("Z1"))
