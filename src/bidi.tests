import unicode
import ./chart { chart }
import ./picture { Picture }
import ./report { report }
import ./route { Route, Season }
import ./samples { steady, study_of }
import ./study { Study }
import ./units { Name }
import ./variant { Variant }

table Piece     | text: Text       | is_right_to_left: Bool {
  hebrew        | "\u{5d0}\u{5b8}" | true
  arabic        | "\u{628}"        | true
  syriac        | "\u{710}"        | true
  thaana        | "\u{780}"        | true
  nko           | "\u{7ca}"        | true
  hebrew_form   | "\u{fb2a}"       | true
  arabic_form   | "\u{fefb}"       | true
  phoenician    | "\u{10900}"      | true
  adlam         | "\u{1e900}"      | true
  latin         | "é"              | false
  armenian      | "\u{586}"        | false
  armenian_form | "\u{fb17}"       | false
  devanagari    | "\u{904}"        | false
  chinese       | "東"             | false
  digits        | " 7"             | false
  arabic_digit  | "\u{667}"        | false
  brackets      | "(!)"            | false
}

type Pieces = List<Piece> where 1 <= it.size <= 4

// `stand_in` is as wide as `typed`, in a letter that's nowhere else in the output.
data Sample { typed: Text, shown: Text, stand_in: Text }

fn sample(pieces: Pieces, letter: Str) -> Sample {
  typed = pieces.map(piece => piece.text).join("") + letter
  Sample {
    shown: if pieces.any(piece => piece.is_right_to_left) {
      "\u{200e}{typed}\u{200e}"
    } else {
      typed
    },
    stand_in: letter.repeat(unicode.display_width(typed)),
    typed,
  }
}

// `names` are for the title, a variant, a route and a season. Each is in all the places that it can
// be: beside figures, before "out" or "back", in a result's brackets, and off the scale.
fn named_study(names: [Text], is_one_season: Bool) -> Study {
  seasons: List<Season> = [Season { name: Name(names[3]), headwind_kt: 80 }, Season { name: "dry" }]
  routes: List<Route> = [
    Route { name: Name(names[2]), distance_nm: 2_400, round_trip: true, seasons },
    Route { name: "One way", distance_nm: 2_000, seasons },
    Route { name: Name(names[2]), distance_nm: 9_000 },
  ]
  study = Study {
    ..study_of([Variant { ..steady(), name: Name(names[1]) }], routes),
    title: names[0],
  }

  if is_one_season { study.in_season(Name(names[3])) else panic("no season") } else { study }
}

fn samples_of(pieces: (Pieces, Pieces, Pieces, Pieces)) -> List<Sample> {
  [sample(pieces.0, "Q"), sample(pieces.1, "X"), sample(pieces.2, "Y"), sample(pieces.3, "Z")]
}

test "a report is as it would be with plain names, but for the marks around right-to-left ones" (
  pieces: (Pieces, Pieces, Pieces, Pieces),
  is_one_season: Bool,
) {
  names = samples_of(pieces)
  var expected = report(named_study(names.map(name => name.stand_in), is_one_season))
  for name in names { expected = expected.replace(name.stand_in, name.shown) }
  expect report(named_study(names.map(name => name.typed), is_one_season)) == expected
}

test "in the chart, a right-to-left name is between marks unless it's by itself" (
  pieces: (Pieces, Pieces, Pieces, Pieces),
  is_one_season: Bool,
) {
  names = samples_of(pieces)
  picture = Picture.read(chart(named_study(names.map(name => name.typed), is_one_season)))
  for words in picture.all_words() {
    for name in names.filter(each => each.typed != words.text) {
      expect words.text.count(name.shown) == words.text.count(name.typed)
    }

    if names.all(name => name.shown == name.typed) { expect not words.text.contains("\u{200e}") }
  }
}
