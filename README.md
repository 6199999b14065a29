# payload-range

Charts how much an aircraft can carry over each distance, names the limit behind every edge, and
places customers' routes against it, with the passengers that each variant could carry.

    stet build -o tmp/payload-range
    tmp/payload-range chart examples/kestrel.json -o tmp/kestrel.svg
    tmp/payload-range report examples/kestrel.json

`chart` makes an SVG, and `report` gives the same figures as text. Both print unless `-o` names a
file, and read standard input if the study is `-`. The exit code is 1 for a mistake in the study, 2
for a bad command line or a file that can't be read, and 3 if the output couldn't be written. A
route that falls short isn't an error.

## The study

A study is a JSON file of whole numbers, in kilograms, nautical miles, knots and meters.
examples/kestrel.json is a full one, for a made-up family of aircraft. This is a small one:

```json
{
  "passenger_kg": 100,
  "variants": [{
    "name": "Model A",
    "empty_kg": 40000, "max_zero_fuel_kg": 60000, "max_landing_kg": 64000, "max_takeoff_kg": 72000,
    "tank_kg": 20000, "seats": 180, "cruise_kt": 440,
    "reserves": {"minutes": 45},
    "burn": [{"weight_kg": 40000, "kg_per_hour": 1700}, {"weight_kg": 72000, "kg_per_hour": 2400}]
  }],
  "routes": [{"name": "Dublin – Boston", "distance_nm": 2600, "headwind_kt": 60}]
}
```

| Field | Meaning |
|-|-|
| `title` | Optional. |
| `passenger_kg` | One passenger with baggage. |
| **Each of `variants`** | |
| `name`, `seats`, `cruise_kt` | The speed is true airspeed. |
| `empty_kg` | Ready to fly, with crew, but no fuel or payload. |
| `max_zero_fuel_kg`, `max_landing_kg`, `max_takeoff_kg`, `tank_kg` | The limits. |
| `reserves` | Fuel that's still aboard on landing: the sum of any of `fixed_kg`, `minutes`, `alternate_nm` and `trip_percent` (of the trip's time). |
| `burn` | Rows of `weight_kg` and `kg_per_hour`, from light to heavy, up to at least `max_takeoff_kg`. |
| `taxi_kg`, `climb_kg` | Optional. Fuel that's burned before takeoff, and what the climb burns beyond cruising. |
| `takeoff_runway`, `landing_runway` | Optional. Rows of `length_m` and the `weight_kg` that it allows, from short to long. |
| **Each of `routes`** | Optional. |
| `name`, `distance_nm` | The distance is over the ground, one way. |
| `headwind_kt` | Optional. A tailwind is negative. |
| `departure_runway_m`, `arrival_runway_m` | Optional. Each needs its table in every variant. |
| `passengers` | Optional. How many the customer wants to carry. The default is every seat. |

## Reading the chart

Each line is a variant's boundary in still air, on long runways, with a diamond at each corner. A
route is a stem at the still-air distance that its wind makes it worth. Each variant has a marker on
the stem, at the weight of the passengers that it could carry. The marker is hollow if the route
falls short, and is then labeled with what stops it: zero-fuel weight, landing weight, takeoff
weight, tank size, departure runway, arrival runway or seats. The tables below the plot have every
edge and route, even when the plot is too crowded for all its labels.

## What's proved, and what's tested

These are proved of the calculation, for every study that's accepted:

- A load can be flown within the weight limits, the tanks and the runways' weights exactly when it's
  no more than the allowed payload.
- Reserve fuel is never spent. The fuel that's burned before landing covers the distance, and what's
  left covers every part of the reserves.
- Allowed payload never rises with distance.
- A route's passengers are the most whole passengers that fit both the allowed payload and the
  seats, at a still-air distance that's never less than its wind calls for.
- The limits that are found for a route are exactly those that one more kilogram would break, or
  that the empty aircraft breaks if there's no flight. An edge's limits are among those at every
  mile of it, and the edges cover the whole boundary.

These are only tested:

- Reading the study, and which studies are refused.
- Reading between the rows of the burn and runway tables, which the proofs take as given. Fuel is
  compared with Breguet's range equation, and with a model that flies each flight forward.
- That each limit goes by the right name. A test checks that lifting the named limits gains payload,
  and that lifting all the others gains none.
- Turning the results into corners, labels, the report and the SVG.

The numbers' ranges and the order of each table are checked when the study is read.
