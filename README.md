# payload-range

Charts how much an aircraft can carry over each distance, names the limit behind every edge, and
places customers' routes against it, with the passengers that each variant could carry.

    stet build -o tmp/payload-range
    tmp/payload-range chart examples/kestrel.json -o tmp/kestrel.svg
    tmp/payload-range report examples/kestrel.json

`chart` makes an SVG, and `report` gives the same figures as text. Both print unless `-o` names a
file, and read standard input if the study is `-`. The exit code is 1 for a mistake in the study, 2
for a bad command line or a file that can't be read, and 3 if the output couldn't be written. A
route that falls short isn't an error.

## The study

A study is a JSON file of whole numbers, in kilograms, nautical miles, knots and meters.
examples/kestrel.json is a full one, for a made-up family of aircraft. This is a small one:

```json
{
  "passenger_kg": 100,
  "variants": [{
    "name": "Model A",
    "empty_kg": 40000, "max_zero_fuel_kg": 60000, "max_landing_kg": 64000, "max_takeoff_kg": 72000,
    "tank_kg": 20000, "seats": 180, "cruise_kt": 440,
    "reserves": {"minutes": 45},
    "burn": [{"weight_kg": 40000, "kg_per_hour": 1700}, {"weight_kg": 72000, "kg_per_hour": 2400}]
  }],
  "routes": [{"name": "Dublin – Boston", "distance_nm": 2600, "headwind_kt": 60}]
}
```

| Field | Meaning |
|-|-|
| `title` | Optional. |
| `passenger_kg` | One passenger with baggage. |
| **Each of `variants`** | |
| `name`, `seats`, `cruise_kt` | The speed is true airspeed. |
| `empty_kg` | Ready to fly, with crew, but no fuel or payload. |
| `max_zero_fuel_kg`, `max_landing_kg`, `max_takeoff_kg`, `tank_kg` | The limits. |
| `reserves` | Fuel that's still aboard on landing: the sum of any of `fixed_kg`, `minutes`, `alternate_nm` and `trip_percent` (of the trip's time). |
| `burn` | Rows of `weight_kg` and `kg_per_hour`, from light to heavy, up to at least `max_takeoff_kg`. |
| `taxi_kg`, `climb_kg` | Optional. Fuel that's burned before takeoff, and what the climb burns beyond cruising. |
| `takeoff_runway`, `landing_runway` | Optional. Rows of `length_m` and the `weight_kg` that it allows, from short to long. |
| **Each of `routes`** | Optional. |
| `name`, `distance_nm` | The distance is over the ground, one way. |
| `headwind_kt` | Optional. A tailwind is negative. |
| `departure_runway_m`, `arrival_runway_m` | Optional. Each needs a table that covers it in every variant, as below. |
| `passengers` | Optional. How many the customer wants to carry. The default is every seat. |

A study is refused if a route's runway is longer than the last row of any variant's table, and that
row allows less than the variant's certified weight: `max_takeoff_kg` for a departure, or
`max_landing_kg` for an arrival. The table can't say what such a runway allows, so that holds even
if the route would be served. A table may stop low if no route goes past it, and one that reaches
the certified weight serves any longer runway.

To have the study accepted, add the missing rows. If you know that more length gains nothing, say so
with a longer row of the same weight: after `{"length_m": 2200, "weight_kg": 69000}`, add
`{"length_m": 5000, "weight_kg": 69000}`. The runway is then named when that weight stops a route.

A table's first row is the shortest runway that the variant may use. A shorter one isn't a mistake
in the study: the route gets "no flight", and the runway is named.

## Reading the chart

Each line is a variant's boundary in still air, on long runways, with a diamond at each corner. A
route is a stem at the still-air distance that its wind makes it worth. Each variant has a marker on
the stem, at the weight of the passengers that it could carry. The marker is hollow if the route
falls short, and is then labeled with what stops it: zero-fuel weight, landing weight, takeoff
weight, tank size, departure runway, arrival runway or seats. Markers in one place are drawn as
rings, and a caption names its route or variant where the stem or the color wouldn't tell. The
tables below the plot have every edge and route, even when the plot is too crowded for all its
labels.

## What's proved, and what's tested

These are proved of the calculation, for every study that's accepted:

- Each variant and route in the study gets its own figures, in order, at the study's passenger
  weight.
- A variant burns fuel at the rates in its own table, read in straight lines between the rows. Each
  kilogram is priced at its heavier end, and below the first row at that row's rate.
- Reserve fuel is never spent. The fuel that's burned before landing covers the distance, and what's
  left covers every part of the reserves. No smaller amount of fuel would do both. Times are counted
  in whole microseconds.
- A runway allows the weight that's read from its own table, rounded down: nothing if it's shorter
  than the first row, and never more than the last. A longer runway never allows less.
- No route's figures or label rest on a runway that's longer than its table, unless that table
  reaches the certified weight.
- A runway that allows the certified weight is never named as what stops a route, at either end.
- A load can be flown within the weight limits, the tanks and the runways' weights exactly when it's
  no more than the allowed payload.
- Allowed payload never rises with distance.
- A route's passengers are the most whole passengers that fit both the allowed payload and the
  seats, at the first whole still-air mile that covers its wind.
- A route is called "served" exactly when it can be flown with the passengers that it asks for.
  Otherwise it's "short" or "no flight", followed by what stops it, which is never blank.
- If a route falls short, the limits named are exactly those that one more passenger would break,
  or that the empty aircraft breaks if there's no flight. The load that was asked for breaks them
  too. Seats are named exactly when they're all filled and more are wanted.
- The edges cover the whole boundary. Each has just the limits that apply all along it, and ends
  only where none of them goes on. A corner is at its edge's last mile, with the payload that's
  allowed there, and the last one is at the ferry range with none.

The proofs start from the decoded JSON, and stop at the figures and a route's outcome in words.
Above a burn table's last row, its rate stands in. No flight that heavy is allowed, so that only
affects which limits are named.

These are only tested:

- Reading the study, which studies are refused and for which mistake, and that `-o` never replaces
  it.
- That leaving off a runway table's last rows gets a route refused, or changes nothing.
- That the fuel figures match physics. They're compared with Breguet's range equation, and with a
  model that flies each flight forward.
- That each limit goes by the right name, and so is compared with the right weight. A test checks
  that lifting the limits that one more kilogram would break gains payload, and that lifting all the
  others gains none.
- The report, which is compared with figures that were worked out by hand.
- The SVG. Tests read finished charts, of chosen and generated studies, by the numbers on their three
  axes. They check each corner, marker and wind arrow, that a marker is hollow just when its route
  falls short, that a filled one never covers the center of such a place, that the line is within a
  pixel of the boundary at every mile, and that each cell of the route table is in its place. With
  two variants and up to four routes, every edge, corner, stem and marker has to have its label
  nearby or on a line. With up to eight variants, each caption has to say whose it is. The stems
  themselves are checked on chosen studies.

The numbers' ranges and the order of each table are checked when the study is read.
