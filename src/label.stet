// Text that people type in.
import unicode

// A name or a code.
pub type Label = Text where is_label(it), "must be 1 to 100 characters, with no space at either end"

pub fn is_label(text: Str) -> Bool {
  1 <= text.char_count() <= 100
    and unicode.trim(text) == text
    and not text.chars.any(c => c.is_unsafe_to_print())
}

expect is_label("Épinette noire") and is_label("x".repeat(100))
expect not is_label(each("", " ", "T-1 ", " T-1", "T\n1"))
expect not is_label("x".repeat(101))

// A new label that has to differ from the others in a way that shows. Otherwise one ticket could be
// entered in two spellings, and be paid twice. Lookups take any Label, since older rows may not
// fit.
pub type UniqueLabel = Label
  where hides_nothing(it),
    "must have no invisible characters, unusual or double spaces, or loose accents"

fn hides_nothing(text: Str) -> Bool {
  unicode.nfc(text) == text
    and not text.contains("  ")
    and not text.chars.any(c => unicode.is_default_ignorable(c) or (c.is_space() and c != ' '))
}
