// Which files -o replaces, and which it leaves because they hold a study.
import server/scenarios { CommandResult, read_file, read_file_bytes, run_command, write_file }
import ./main { refusal, small_report, small_study, with_tool }

test "the file that's read isn't replaced, even if it doesn't begin as a study does"
    with scenarios {
  with_tool(() => {
    write_file("s.json", "passenger_kg: 100\n")
    expect run_command("report s.json -o s.json") == refusal(2, "--out would overwrite the study")
    expect read_file("s.json") == "passenger_kg: 100\n"
  })
}

test "a study that comes through a pipe isn't replaced" with scenarios {
  with_tool(() => {
    expect run_command("report - -o study.json", input: small_study)
      == refusal(2, "--out would overwrite the study")
    expect read_file("study.json") == small_study
  })
}

test "a study that's changed on its way through a pipe isn't replaced" with scenarios {
  changed = small_study.replace(`"passenger_kg": 100`, `"passenger_kg": 95`)
  with_tool(() => {
    expect run_command("report - -o study.json", input: changed)
      == refusal(2, "--out would overwrite the study")
    expect read_file("study.json") == small_study
  })
}

test "an unfinished study isn't replaced, but a report that begins with a brace is" with scenarios {
  draft = "\u{feff}\n\{\r\n\t \"passenger_kg\": WEIGHT,\n"
  with_tool(() => {
    write_file("draft.json", draft)
    expect run_command("chart study.json -o draft.json")
      == refusal(2, "--out would overwrite the study")
    expect read_file("draft.json") == draft

    write_file("old.txt", small_report.replace("Payload and range", `{draft} "Coast"`))
    expect run_command("report study.json -o old.txt") == CommandResult {}
    expect read_file("old.txt") == small_report
  })
}

table Blank | text: Text {
  space     | " "
  tab       | "\t"
  line_feed | "\n"
  crlf      | "\r\n"
  no_break  | "\u{a0}"
  page      | "\u{3000}".repeat(5_000)  // This takes more than one read.
}

type Gap = List<Blank> where it.size <= 3
type Encoding = utf8 | utf8_with_mark | utf16_little | utf16_big

fn encode(text: Str, encoding: Encoding) -> List<u8> {
  if encoding is :utf8 { return copy text.bytes }
  if encoding is :utf8_with_mark { return concat(["\u{feff}", text]) }
  var units = List<u16>(), bytes = List<u8>()
  units.extend_utf16("\u{feff}{text}")
  for unit in units {
    if encoding is :utf16_big { bytes.put_be16(unit) } else { bytes.put_le16(unit) }
  }

  bytes
}

// What a file begins with, apart from white space.
table Opening | first: Text | second: Text     | is_study: Bool {
  study       | `{`         | small_study[1..] | true
  unfinished  | `{`         | `"`              | true
  brace       | `{`         | ""               | false
  object      | `{`         | `} "a"`          | false
  nested      | `{`         | `{"a": 1}}`      | false
  list        | `[`         | `{"a": 1}]`      | false
  quoted      | `"`         | `{"`             | false
  report      | "é"         | `{"a": 1}`       | false
  blank       | ""          | ""               | false
}

test "-o replaces just the files that don't begin as a study does, wherever the study comes from" (
  gaps: (Gap, Gap),
  encoding: Encoding,
  is_piped: Bool,
) with scenarios {
  (before, between) = (gaps.0.map(blank => blank.text), gaps.1.map(blank => blank.text))
  command = if is_piped { "report - -o out" } else { "report study.json -o out" }
  with_tool(() => {
    for opening in Opening.all {
      text = "{before.join("")}{opening.first}{between.join("")}{opening.second}"
      contents = encode(text, encoding)
      write_file("out", contents)
      result = run_command(command, input: "{small_study}\n")
      if opening.is_study {
        expect result == refusal(2, "--out would overwrite the study")
        expect read_file_bytes("out") == contents
      } else {
        expect result == CommandResult {} and read_file("out") == small_report
      }
    }
  })
}
