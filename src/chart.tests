const example: [u8] = embed "../examples/kestrel.json"

// The plot's labels are the only text with a halo.
fn plot_labels(study: Study) -> List<Text> {
  svg = chart(study)
  group = (svg.cut_text("paint-order").1 else panic("no labels")).cut_text("</g>").0
  group.lines()
    .filter_map(line => line.strip_suffix("</text>"))
    .map(line => copy (line.cut_last('>').1 else ""))
}

test "the plot names every edge and corner of the example" {
  labels = plot_labels(Study.read(example))
  for limit in ["zero-fuel weight", "takeoff weight", "tank size"] {
    expect labels.count(label => label == limit) >= 3
  }

  expect labels.has("landing weight") and labels.has("3,120 nm") and labels.has("12,903 kg")
  expect labels.count(label => label.ends_with(" nm")) == 10
}

test "the plot names each route of the example, and what stops it" {
  study = Study.read(example)
  labels = plot_labels(study)
  for route in study.routes { expect labels.has(route.name) }
  for performance in study.performances {
    for verdict in performance.verdicts.filter(verdict => verdict.falls_short()) {
      count = if verdict.allowance.payload is none {
        "no flight"
      } else {
        "{verdict.passengers} of {verdict.wanted}"
      }

      expect labels.join("\n").contains("{count}\n{verdict.stopped_by()}\n")
    }
  }
}

test "a crowded plot says so, and the table still has every route that falls short" {
  var study = Study.read(example)
  expect not chart(study).contains("Not every label fits")

  study.routes = List.filled(60, study.routes[6])
  for edit performance in study.performances {
    performance.verdicts = List.filled(60, performance.verdicts[6])
  }

  svg = chart(study)
  expect svg.contains("Not every label fits")
  expect svg.count(">no flight: tank size<") == 120 and svg.count(">short: tank size<") == 60
}
