import ./captions { wording_for }
import ./draw { xy }
import ./frame { Axis }
import ./stems { stems }

const example: [u8] = embed "../examples/kestrel.json"

// One pixel is one mile or one kilogram.
const plain_frame = Frame {
  left: 0.0,
  top: -32_768.0,
  right: 4_096.0,
  bottom: 0.0,
  miles: Axis { step: 1, end: 4_096 },
  payload: Axis { step: 1, end: 32_768 },
}

fn markers_of(route: Size) -> List<(Xy, List<Text>)> {
  study = Study.read(example)
  clusters(study, plain_frame).filter(cluster => cluster.route == route).flat_map(cluster => {
    cluster.markers.map(marker => (cluster.at, wording_for(study, route, marker.variant)))
  })
}

test "a marker stands at the still-air distance, and at the weight of its passengers" {
  expect markers_of(4) == [
    (xy(3_004.0, -13_300.0), ["133 of 144", "takeoff weight"]),
    (xy(3_000.0, -14_700.0), ["147 of 192", "tank size"]),
    (xy(3_000.0, -17_200.0), ["172"]),
  ]
}

test "a route that can't be flown sits on the axis, and one past its end says so" {
  expect markers_of(6)[0] == (xy(4_096.0, 0.0), ["no flight", "tank size"])
  study = Study.read(example)
  names = stems(study, clusters(study, plain_frame), plain_frame).map(stem => stem.name)
  expect names.size == 10 and names[6] == "Dublin – Seattle (off the scale)"
}
