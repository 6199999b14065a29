// Keeps a name that's written right to left from reversing the words and figures around it.
import unicode

const left_to_right_mark = "\u{200e}"

// Unicode sets these blocks aside for Hebrew, Arabic and the other right-to-left scripts.
fn is_right_to_left_letter(c: Char) -> Bool {
  Int(c) is 0x590..=0x8ff | 0xfb1d..=0xfdff | 0xfe70..=0xfeff | 0x10800..=0x10fff
      | 0x1e800..=0x1efff
    and unicode.is_letter(c)
}

// A name as it has to be written beside anything else.
pub fn marked(name: Str) -> Text {
  if name.chars.any(c => is_right_to_left_letter(c)) {
    "{left_to_right_mark}{name}{left_to_right_mark}"
  } else {
    name
  }
}
