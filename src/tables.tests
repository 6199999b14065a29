const example: [u8] = embed "../examples/kestrel.json"

fn words(row: [Cell]) -> List<Text> { row.map(cell => "{cell.main.words} | {cell.note.words}") }

test "a variant's row names each edge, and the corner where it ends" {
  expect words(edges(Study.read(example)).rows[0]) == [
    "K-200 | 144 seats, 447 kt",
    "zero-fuel weight | to 2,161 nm with 17,000 kg",
    "takeoff weight | to 3,120 nm with 12,903 kg",
    "tank size | to 3,719 nm with 0 kg",
  ]
}

test "a route's row has each variant's passengers, and what stops it" {
  rows = routes(Study.read(example)).rows
  expect words(rows[5]) == [
    "Dublin – Minneapolis | 3,240 nm, 50 kt headwind, wants 140",
    "14 passengers, 3,649 nm in still air | short: tank size",
    "0 passengers, 3,645 nm in still air | no flight: tank size",
    "168 passengers, 3,645 nm in still air | served",
  ]
  expect rows[0][0].note.words == "300 nm, lands in 1,350 m"
  expect rows[2][0].note.words == "1,530 nm, 30 kt headwind, takes off in 1,750 m"
  expect rows[3][0].note.words == "2,600 nm, 45 kt tailwind"
}
