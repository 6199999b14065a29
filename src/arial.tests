import ./draw { Font }
import ./ruler

test "the chart leaves room for each letter, with its accent joined to it or typed after it" {
  for font in [Font {}, Font { is_bold: true }] {
    for letter in ruler.letters() {
      for words in ["{letter}", unicode.nfd("{letter}")] {
        expect font.width(words) >= ruler.width(words, font)
      }
    }
  }
}
