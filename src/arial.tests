import ./draw { Font }
import ./ruler

test "the chart leaves room for each letter, with its accent joined to it or typed after it" {
  for font in [Font {}, Font { is_bold: true }] {
    for letter in ruler.letters() {
      for words in ["{letter}", unicode.nfd("{letter}")] {
        expect font.width(words) >= ruler.width(words, font)
      }
    }
  }
}

test "every character outside ASCII is padded alike: guessed at, measured or invisible" {
  expect padding("winter out ~", 20.0) == 0.0
  expect padding("a{each("Ա", "Щ", "é", "\u{200e}")}".repeat(3), 20.0) == 27.0
}
