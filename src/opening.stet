// Tells a study from other files by how it begins, so that an unfinished one counts too.
import io

type Encoding = utf8 | utf16_little | utf16_big

const byte_order_mark: Char = '\u{feff}'

// Whether a file begins with { and then ", apart from white space and a byte-order mark. It's read
// no further than that takes.
pub fn looks_like_a_study(path: Path) -> Bool {
  var file = io.reader(path)
  _ = file.fill(2)
  encoding: Encoding = match file.buffered() {
    [0xff, 0xfe, ..] => :utf16_little
    [0xfe, 0xff, ..] => :utf16_big
    else => :utf8
  }

  next_visible(edit file, encoding) == '{' and next_visible(edit file, encoding) == '"'
}

// This is none at the end of the file, or at bytes that aren't a whole character.
fn next_visible(edit file: io.Reader, encoding: Encoding) -> Char? {
  loop {
    _ = file.fill(4)
    (found, size) = try first_char(file.buffered(), encoding)
    file.skip(size)
    if not found.is_space() and found != byte_order_mark { return found }
  }
}

// Returns the character's size in bytes too.
fn first_char(bytes: [u8], encoding: Encoding) -> (Char, Size)? {
  match encoding {
    :utf8 => bytes.decode_char(0)
    :utf16_little => (try Char.of(try bytes.le16(0)), 2)
    :utf16_big => (try Char.of(try bytes.be16(0)), 2)
  }
}
