// Text that people type in.
import unicode

// A name or a code. Stray spaces are refused, or one ticket could be entered in two spellings.
pub type Label = Text where is_label(it), "must be 1 to 100 characters, with no space at either end"

pub fn is_label(text: Str) -> Bool {
  1 <= text.char_count() <= 100
    and unicode.trim(text) == text
    and not text.chars.any(c => c.is_unsafe_to_print())
}

expect is_label("Épinette noire") and is_label("x".repeat(100))
expect not is_label(each("", " ", "T-1 ", " T-1", "T\n1"))
expect not is_label("x".repeat(101))
