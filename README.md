# payload-range

This is a command for an aircraft builder's sales engineers, who need to show a customer which
routes a proposed aircraft can serve. You give it a *study*, which is a file with each variant of
the aircraft and the customer's routes. It works out how much payload a variant can carry over each
distance, and how many passengers that makes on each route. Where a route falls short, it names the
limit that stops it. The answer comes as a text report or as an SVG chart.

## A first study

This study is in examples/small.json. It has one variant and three routes:

```json
{
  "passenger_kg": 100,
  "variants": [{
    "name": "Model A",
    "empty_kg": 40000, "max_zero_fuel_kg": 60000, "max_landing_kg": 64000, "max_takeoff_kg": 72000,
    "tank_kg": 20000, "seats": 180, "cruise_kt": 440,
    "reserves": {"minutes": 45},
    "burn": [{"weight_kg": 40000, "kg_per_hour": 1700}, {"weight_kg": 72000, "kg_per_hour": 2400}]
  }],
  "routes": [
    {"name": "Dublin – Málaga", "distance_nm": 1010, "passengers": 160},
    {"name": "Dublin – Boston", "distance_nm": 2600, "headwind_kt": 60},
    {"name": "Dublin – Los Angeles", "distance_nm": 4500}
  ]
}
```

From the top of the project, build the program and ask for a report:

```sh
stet build -o tmp/payload-range
tmp/payload-range report examples/small.json
```

The second command prints this:

```text
Payload and range

Model A, 180 seats
Limit             Up to nm  Payload kg
zero-fuel weight     1,999      20,000
takeoff weight       3,718      11,998
tank size            4,276           0

Route                 Still-air nm  Payload kg  Passengers  Wanted  Result
Dublin – Málaga              1,010      20,000         180     160  served
Dublin – Boston              3,011      15,208         152     180  short: takeoff weight
Dublin – Los Angeles         4,500           -           0     180  no flight: tank size
Routes served: 1 of 3
```

The first table is the variant's boundary of payload against distance. Each row is one edge of it,
with the limit behind that edge and the corner where it ends. Model A carries its full 20,000 kg as
far as 1,999 nautical miles. Beyond that, its takeoff weight makes it trade payload for fuel, until
the tanks are full at 3,718 nm. With no payload it reaches 4,276 nm, which is its *ferry range*.
Every flight lands with all of its reserve fuel.

The second table has a row for each route. "Still-air nm" is the distance that the wind makes the
route worth, and "Payload kg" is the most that's allowed on it. "Passengers" is how many the variant
could carry, rounded down and no more than its seats. "Wanted" is how many the customer asks for.

- Málaga is **served**, since it wants 160 passengers and there's room for 180.
- Boston is **short**. Its headwind turns 2,600 nm into 3,011, where the takeoff weight leaves room
  for 152. It gives no number of passengers, so it wants every seat.
- Los Angeles has **no flight**, since the tanks are too small even for the empty aircraft.

To draw the same figures, save a chart and open it in a browser. examples/kestrel.json is a fuller
study of a made-up family of three variants, with runways, round trips and seasons.

```sh
tmp/payload-range chart examples/small.json -o tmp/small.svg
tmp/payload-range chart examples/kestrel.json -o tmp/kestrel.svg
```

## Reading the chart

Each line is a variant's boundary in still air, on long runways, with a diamond at each corner. A
route is a stem at the still-air distance that its wind makes it worth. Each variant has a marker on
the stem, at the weight of the passengers that it could carry, and a *caption* gives their number.
The marker is hollow if the route falls short, and its caption then says what stops it: zero-fuel
weight, landing weight, takeoff weight, tank size, departure runway, arrival runway or seats.

Markers in one place are drawn as rings, and a caption names its route or variant where the stem or
the color wouldn't tell. One that could be taken for a neighbor's has a line to its own marker. The
tables below the plot have every edge and route, even when the plot is too crowded for all its
labels.

## Writing a study

A study is a JSON file of whole numbers, in kilograms, nautical miles, knots and meters.

| Field | Meaning |
|-|-|
| `title` | Optional. |
| `passenger_kg` | One passenger with baggage. |
| **Each of `variants`** | |
| `name`, `seats`, `cruise_kt` | The speed is true airspeed. |
| `empty_kg` | Ready to fly, with crew, but no fuel or payload. |
| `max_zero_fuel_kg`, `max_landing_kg`, `max_takeoff_kg`, `tank_kg` | The limits. |
| `reserves` | Fuel that's still aboard on landing: the sum of any of `fixed_kg`, `minutes`, `alternate_nm` and `trip_percent` (of the trip's time). |
| `burn` | Rows of `weight_kg` and `kg_per_hour`, from light to heavy, up to at least `max_takeoff_kg`. |
| `taxi_kg`, `climb_kg` | Optional. Fuel that's burned before takeoff, and what the climb burns beyond cruising. |
| `takeoff_runway`, `landing_runway` | Optional. Rows of `length_m` and the `weight_kg` that it allows, from short to long. |
| **Each of `routes`** | Optional. |
| `name`, `distance_nm` | The distance is over the ground, one way. |
| `headwind_kt` | Optional. A tailwind is negative. |
| `departure_runway_m`, `arrival_runway_m` | Optional. Each needs a table that covers it in every variant, as below. |
| `passengers` | Optional. How many the customer wants to carry. The default is every seat. |
| `round_trip` | Optional. If true, it's also flown back, with the same distance and passengers, and the runways swapped. |
| `return_headwind_kt` | Optional, and only for a round trip. The wind coming back. Without it, each season's outbound wind is reversed. |
| `seasons` | Optional. One or more, with names that differ in more than case. |
| **Each of `seasons`** | |
| `name` | |
| `headwind_kt`, `return_headwind_kt`, `departure_runway_m`, `arrival_runway_m`, `passengers` | Optional. A season takes what it omits from its route. |

Tables are read in straight lines between their rows. Below a burn table's first row, that row's
rate applies. The program knows nothing of an airport's height or heat, so give a runway a length
that's already corrected for them.

A study is refused if a route's runway is longer than the last row of any variant's table, and that
row allows less than the variant's certified weight: `max_takeoff_kg` for a departure, or
`max_landing_kg` for an arrival. The table can't say what such a runway allows, so that holds even
if the route would be served. A table may stop low if no route goes past it, and one that reaches
the certified weight serves any longer runway.

To have the study accepted, add the missing rows. If you know that more length gains nothing, say so
with a longer row of the same weight: after `{"length_m": 2200, "weight_kg": 69000}`, add
`{"length_m": 5000, "weight_kg": 69000}`. The runway is then named when that weight stops a route.

A table's first row is the shortest runway that the variant may use. A shorter one isn't a mistake
in the study: the route gets "no flight", and the runway is named.

## Round trips and seasons

This route of examples/kestrel.json is flown both ways, in two seasons. The far runway is worth less
in summer's heat:

```json
{
  "name": "Belfast – Larnaca", "distance_nm": 2100, "passengers": 140,
  "round_trip": true, "departure_runway_m": 1830,
  "seasons": [
    {"name": "winter", "headwind_kt": -40, "return_headwind_kt": 55},
    {"name": "summer", "headwind_kt": -15, "arrival_runway_m": 1700}
  ]
}
```

Each of its four flights is a *leg*. They go season by season, out before back, and each is judged
as a one-way route would be. The report gives each a row, and counts the routes that are served.
These are some of the K-300LR's:

    Route                   Still-air nm  Payload kg  Passengers  Wanted  Result
    Dublin – Florence                900      13,076         130     172  short: departure runway (back)
      out                            900      17,369         172     172  served
      back                           900      13,076         130     172  short: departure runway
    Belfast – Larnaca              2,173      11,444         114     140  short: departure runway (summer back)
      winter out                   1,929      15,013         150     140  served
      winter back                  2,393      20,200         172     140  served
      summer out                   2,033      14,518         145     140  served
      summer back                  2,173      11,444         114     140  short: departure runway
    Dublin – Calgary               3,956      14,526         145     130  served
      winter                       3,956      14,526         145     130  served
      summer                       3,600      17,063         170     170  served
    Routes served: 5 of 10

A season can ask for its own number of passengers, out and back. Calgary wants 170, but only 130 in
winter, so the 145 that winter's wind leaves room for are enough:

```json
{
  "name": "Dublin – Calgary", "distance_nm": 3560, "passengers": 170,
  "seasons": [
    {"name": "winter", "headwind_kt": 45, "passengers": 130},
    {"name": "summer", "headwind_kt": 5}
  ]
}
```

A route has the figures of its tightest leg, Wanted among them: the one with the least payload, no
flight being least of all. Ties go to the longest still-air distance, then the earliest leg.

A route is served only if all its legs are. If summer wanted 171 above, Calgary's row would still
have winter's 145 and 130, but would say "short: takeoff weight (summer)". The result names every
limit that stops the first passenger who's turned away, on any leg that wants that many. If some leg
has no flight, it names every limit that stops the empty aircraft instead, which seats never do.
Unless a limit does this on every leg, those legs follow in brackets. A leg that's served is never
among them.

A result's "departure runway" is the one that the leg leaves from, so on the way back it's the
route's `arrival_runway_m`. A refusal names the leg, and the field as it was typed:

    payload-range: A on Hop (winter back): arrival_runway_m needs a takeoff_runway table

Both commands take `--season NAME`, in any case, and add it to the title. Routes with seasons then
have only that season's legs, and are left out if they lack it. Routes without seasons stay. The
whole study is still checked first.

In the chart, a round trip or a route with seasons still has one marker for each variant. It's on
the stem of that variant's tightest leg, with that leg's wind arrow, and its caption names the
limits and legs as the result does. It's hollow if any leg falls short, and its caption begins as in
"140, short on another leg" if the tightest one doesn't. The route's row in the table says whether
it's a round trip, and gives its seasons and each variant's tightest leg. A season with its own
number says so there, as in "wants 130". The last line counts the routes that each variant serves.

## What to watch out for

The program gives no warning of any of these.

- A season that gives only `headwind_kt` still comes home in its route's `return_headwind_kt`, if
  the route has one. Give such a season its own return wind.
- `--season` silently leaves out a route whose season is misspelled.
- A season that wants 0 passengers must still be flown, and can set the route's figures. If a season
  isn't flown, leave it out.
- A burn table that starts above the empty weight can undersell, and the tanks may then be named as
  the limit. Start it at `empty_kg` or below.
- `"reserves": {}` means no reserves at all, and neither the report nor the chart shows the
  reserves.
- Curing the limit that's named may not serve the route, since another can come next.
- In the chart, a later variant's line hides an earlier one's where they're the same.
- Two routes may share a name, and then a caption's name doesn't tell them apart.

## Files, exit codes and names

Both commands print their output unless `-o` names a file, and read standard input if the study is
`-`. The exit code is 1 for a mistake in the study, 2 for a bad command line, a file that can't be
read or a season that no route has, and 3 if the output couldn't be written. A route that falls
short isn't an error.

`-o` never replaces a study. Wherever the study comes from, it refuses the study's own file, and any
ordinary file that begins with `{` and then `"`, ignoring white space and a byte-order mark. That
covers other studies and unfinished ones. The exit code is then 2, and the file is left as it was.
Other files, pipes and devices are written.

A name or title with a right-to-left letter, such as one in Hebrew or Arabic, could reverse the
figures after it. So the report writes an invisible mark, U+200E, just before and just after it,
which takes up no column. The chart keeps its words in order too. Refusals have no such marks, and
a study can't have them.

The chart leaves room for Latin, Greek and Cyrillic names, accented or not, as wide as Arial sets
them. For other scripts and fonts the width is a guess, so such a name may run into other words.

## What's proved, and what's tested

What's proved holds for every study that's accepted, while a test only tries some. The proofs are
about the calculation. They start once the study has been read, and stop at the figures and each
route's result. Reading, printing and drawing are only tested.

These are proved of fuel and payload:

- Reserve fuel is never spent. The fuel that's burned covers the distance, and what's left covers
  every part of the reserves. No less fuel would do both. Times are in whole microseconds.
- A variant burns fuel at the rates in its own table, read in straight lines between the rows. Each
  kilogram burns at the rate for its heavier end. Below the first row, that row's rate applies.
- A load fits the weight limits, the tanks and the runways exactly when it's no more than the
  allowed payload.
- Allowed payload never rises with distance.
- A leg's passengers are the most whole passengers that fit both the allowed payload and the seats.
  Its still-air distance allows for its wind, and is rounded up to a whole mile.

These are proved of runways:

- A runway allows the weight that's read from its own table, rounded down. That's nothing if it's
  shorter than the first row, and never more than the last. A longer runway never allows less.
- No figure or label rests on a runway that's longer than its table, unless that table reaches the
  certified weight.
- A runway that allows the certified weight is never blamed, at either end.

These are proved of routes:

- Each variant and route gets its own figures, in order, at the study's passenger weight. With
  `--season`, so does each route that's kept.
- A route's legs go season by season, out before back, with the route's distance and that season's
  winds, runways and passengers. Each gets the figures that it would get by itself. A plain route is
  one leg.
- What a leg asks for never changes the payload or the passengers that it could carry.
- A route has the figures of its tightest leg, so its passengers are the most that every leg can
  carry.
- A route is "served" exactly when every leg can be flown with all the passengers that it asks for.
  Otherwise it's "short" or "no flight", followed by at least one limit. So is each leg by itself.

These are proved of the limits that are named:

- A leg that falls short names just the limits that one more passenger would break. With no flight,
  it names those that the empty aircraft breaks. The load that was asked for breaks them too.
- A leg names seats exactly when there's a flight, they're all filled and more are wanted.
- Of a route's legs that fall short, those that carry the fewest passengers are blamed, no flight
  being fewest of all. The route names just their limits. A leg that's served is never blamed.
- A limit has no brackets after it exactly when it's named for every leg.
- The edges cover the whole boundary. Each names just the limits that apply all along it, and ends
  only where none of them goes on.
- A corner is at its edge's last mile, with the payload that's allowed there. The last corner is at
  the ferry range, with no payload.

These rules on naming have three gaps:

- It's only tested that each limit goes by the right name. If "takeoff weight" and "landing weight"
  were swapped, the proofs wouldn't notice. A test checks that lifting the limits that one more
  kilogram would break gains payload, and that lifting all the others gains none.
- Which legs are blamed is proved, but the list that's written in brackets is only tested. So are
  the legs' names and the order of the limits. Generated routes are compared with a model that types
  each leg as a one-way route, and boards one passenger at a time.
- Above a burn table's last row, the proofs use that row's rate, which may be too low. No count
  depends on it, but a route that's over the takeoff weight may not be labeled "tank size" too.

The rest is only tested, on chosen studies and on generated ones:

- **The physics.** The fuel figures are compared with Breguet's range equation, and with a model
  that flies each flight forward.
- **Reading a study.** Tests cover its defaults, ranges and order of rows, and which mistake gets it
  refused. They check that leaving off a runway table's last rows gets a route refused, or changes
  nothing.
- **The command line.** Tests check the exit codes, that `-o` replaces other files but never a
  study, and that `--season` keeps the right routes and legs.
- **The report.** It's compared with figures that were worked out by hand, and its names are tried
  in many scripts.
- **The chart.** Tests read the finished SVG as a person would, by the numbers on its axes. They
  check that its corners, markers, arrows and tables match the figures, that each line is within a
  pixel of its boundary, and that each caption is true of whatever a reader would take it for. That
  no label is left out is only checked with a few routes, and the stems only on chosen studies.
- **The room for words.** Tests check that no words collide, going by the widths of Liberation Sans,
  which match Arial's. Rarer letters, such as those of Vietnamese, weren't measured, and get ample
  room.

## Changing the program

SPEC.md is the owner's brief, and NOTES.md has the rules that must always hold and the finer ones.
Before a change lands, `stet prove --thorough` and `stet test --thorough --scripts` have to pass.
The code is in src/, where each file begins by saying what it's for.

- study.stet reads a study, and main.stet is the command around it.
- The calculation builds up from burn.stet through flight.stet to allowance.stet, which finds the
  payload for one distance. From that, envelope.stet traces the boundary, leg.stet judges one leg,
  and service.stet judges a whole route.
- report.stet writes the report. chart.stet lays out the chart, from curves.stet, markers.stet,
  stems.stet, captions.stet and tables.stet, and labels.stet finds room for their words.
- A module's tests are beside it, and the main_*.tests files run the whole command. The spec
  functions, the model in service.tests, ruler.tests and the wording in caption_checks.tests look
  like copies of the code. They're what it's checked against, so keep them apart from it.
