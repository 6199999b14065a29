// How much room to leave for text in Arial, since an SVG can't measure its own. Every guess at a
// width is here: `unlisted` for a letter that wasn't measured, and `padding` for a whole line.
import unicode

// Each character is listed under the narrowest of these widths, in ems, that it fits in. They were
// read from Liberation Sans, which is made to Arial's widths. Kerning pushes ϊ, ΐ and ’ well
// away from some letters, so they have more.
const regular_rows: List<(F64, Text)> = [
  (0.20, "'′"),
  (0.24, "ijlįĵĺļłſίιіј‘‚‛"),
  (0.28, " !,./:;I[\\]ft|\u{a0}¦·ÌÍÎÏìíîïĨĩĪīĬĭĮİıţŧțΙΪІЇї’"),
  (0.32, "ľ"),
  (0.36, "\"()-`r\{}¡¨²³´¸¹ŀŕŗřΐϊ‐‑“”„•‹›‾ℓ"),
  (0.40, "*ª°ºťΊτгѓⁿ"),
  (0.44, "кќґ"),
  (0.48, "^ĳέεζξзт"),
  (0.52, "JcksvxyzçýÿćĉċčĴķĸśŝşšŷźżžșγκλνςЈсухэєѕўҐỳ‼↑↓↕"),
  (0.56, "#$0123456789?L_abdeghnopqu¢£¤¥§«¯±¶»àáâãäåèéêëðñòóôõö÷ùúûüþāăąđēĕėęěĝğġģĥħĹĻĽĿŁń"),
  (0.56, "ņňŋōŏőũūŭůűųƒǻΓήΰδηθουχϋόύЃГавеийнопрчьяѐёђћѝџѳ–‗†‡₣₤€"),
  (0.60, "+<=>~¬µ×άαβμρЌКбдлц−"),
  (0.64, "FTZ¿ßøďŉŢŤŦŹŻŽǿȚΖΣΤσЎЗТУъ℮"),
  (0.68, "&ABEKPSVXYÀÁÂÃÄÅÈÉÊËÝÞĀĂĄĒĔĖĘĚĶŚŜŞŠŶŸǺȘΆΑΒΔΕΚΛΞΡΥΧΫφЀЁЅАБВДЕЛРХЧЬжỲ"),
  (0.72, "πψЄЏИЙПЭмы"),
  (0.76, "CDHNRUw©®ÇÐÑÙÚÛÜĆĈĊČĎĐĤĦĲŃŅŇŊŔŖŘŨŪŬŮŰŲŵΏΗΝΠΩЍНСЦЯюẁẃẅ"),
  (0.80, "GOQÒÓÔÕÖØĜĞĠĢŌŎŐǾΈΌΘΟΦωώОФЪѲ"),
  (0.84, "Mm¼½¾ΉΜΨМфшщњ⅛⅜⅝⅞"),
  (0.88, "ΎЂЋ"),
  (0.92, "%æǽШЫљ℅"),
  (0.96, "WœŴЖЩẀẂẄ"),
  (1.00, "ÆŒǼ—―…‰™←→↔"),
  (1.04, "@ЊЮ"),
  (1.08, "Љ№"),
  (1.12, "₧"),
]

const bold_rows: List<(F64, Text)> = [
  (0.24, "'′"),
  (0.28, " ,./I\\ijl|\u{a0}¦·ÌÍÎÏìíîïĨĩĪīĬĭĮįİıĵĺļłſΙΪίιІЇіј‘‚‛"),
  (0.32, "ї’"),
  (0.36, "!()-:;[]`ft¡¨²³´¸¹ţŧț‐‑•‹›‾"),
  (0.40, "*r\{}ª°ºľŕŗřΐϊⁿ"),
  (0.44, "гѓ"),
  (0.48, "\"ŀťΊέεζξτґ"),
  (0.52, "zźżžзктќҐ“”„ℓ↑↓↕"),
  (0.56, "#$0123456789J_aceksvxy¢£¤¥§«¯±¶»àáâãäåçèéêë÷ýÿāăąćĉċčēĕėęěĳĴķĸśŝşšŷƒǻșγθκλνςЈаес"),
  (0.56, "ухэѐёєѕўỳ–‗†‡₣₤€"),
  (0.60, "+<=>^~¬µ×ΰυχϋύЃГчя−"),
  (0.64, "?FLTZbdghnopqu¿ßðñòóôõöøùúûüþđĝğġģĥħĹĻĽĿŁńņňŋōŏőŢŤŦũūŭůűųŹŻŽǿȚΓΖΣΤάήαβδημορόЌЎЗК"),
  (0.64, "ТУбвдийлнопрцьђћѝџѳ‼℮"),
  (0.68, "EPSVXYÈÉÊËÝÞĒĔĖĘĚŚŜŞŠŶŸȘΕΛΞΡΥΧΫЀЁЅЕРХỲ"),
  (0.72, "ďŉΔσφЄЏБДИЙЛПЧЬЭЯж"),
  (0.76, "&ABCDHKNRU©®ÀÁÂÃÄÅÇÐÑÙÚÛÜĀĂĄĆĈĊČĎĐĤĦĶŃŅŇŊŔŖŘŨŪŬŮŰŲǺΆΑΒΗΚΝΠψЍАВНСЦмъ"),
  (0.80, "GOQwÒÓÔÕÖØĜĞĠĢĲŌŎŐŵǾΘΟπОѲẁẃẅ"),
  (0.84, "M¼½¾ΌΏΜΦΨΩМш⅛⅜⅝⅞"),
  (0.88, "ΈωώЋФЪфщыю"),
  (0.92, "%mæǽΉЂЖњ℅"),
  (0.96, "WœŴΎẀẂẄ"),
  (1.00, "@ÆŒǼЫљ—―…‰™←→↔"),
  (1.04, "ШЩЮ"),
  (1.08, "Њ"),
  (1.12, "Љ₧№"),
]

const regular: Map<Char, F64> = by_character(regular_rows)
const bold: Map<Char, F64> = by_character(bold_rows)

const kerning = 1.02  // Some pairs of letters are set a little apart.
const widest = 1.4    // Enough for a double letter such as Ǆ.

// A guess for each column that a letter of another script takes in a terminal.
const regular_column = 0.57
const bold_column = 0.62

// With a regular column, this makes a little over an em.
const padding_ems = 0.45

fn by_character(rows: [(F64, Text)]) -> Map<Char, F64> {
  Map.of_pairs(rows.flat_map(((width, letters)) => letters.char_list().map(each => (each, width))))
}

pub fn ems(words: Str, is_bold: Bool) -> F64 {
  // An accent that's typed after its letter is set as one with it, which may be wider.
  if words.is_ascii() { sum(words, is_bold) } else { sum(unicode.nfc(words), is_bold) }
}

fn sum(words: Str, is_bold: Bool) -> F64 {
  var total = 0.0
  for letter in words.chars {
    listed = if is_bold { bold.get(letter) } else { regular.get(letter) }
    total += listed else unlisted(letter, is_bold)
  }

  total * kerning
}

// A rarer letter of these alphabets, or a symbol, gets ample room. For other scripts it's a guess.
fn unlisted(letter: Char, is_bold: Bool) -> F64 {
  columns = unicode.char_width(letter)
  if columns > 0 and unicode.script(letter) is :latin | :greek | :cyrillic | :common {
    return widest
  }

  F64(columns) * if is_bold { bold_column } else { regular_column }
}

// Pixels to add to a line's width where a guess that's too low could add up. Every character
// outside ASCII is padded alike, even a letter that was measured, or a mark that takes no room.
pub fn padding(words: Str, font_size: F64) -> F64 {
  outside_ascii = words.chars.filter(letter => letter.utf8_size() > 1).size
  padding_ems * font_size * F64(outside_ascii)
}

test "a letter that wasn't measured gets more room than any that was" {
  most = max(regular.values().max() else 0.0, bold.values().max() else 0.0)
  for letter in "ỘƯǄἮѬҖ".chars { expect ems("{letter}", each(false, true)) > most }
}

expect ems("\u{200d}\u{301}", false) == 0.0
