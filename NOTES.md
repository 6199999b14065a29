# Notes

## Open questions about the spec
None.

## Rules that must always hold
1. No load that we promise breaks a weight limit, the tanks or a runway's limit.
2. Reserve fuel is never spent to gain range: every flight lands with all of it.
3. Allowed payload never rises with distance.
4. Passenger counts are whole numbers, always rounded down, and never more than the seats.
5. We don't undersell: one more kilogram than the allowed payload would break a limit.
6. Every edge, and every route that falls short, is labeled with the limit that actually stops it.
7. No figure or label rests on a runway that's longer than its table, unless that table reaches the certified weight.
8. A runway that allows the certified weight is never blamed, at either end of a route.
9. A route never promises more passengers than any of its legs can carry, and is served exactly when all of them are.
10. Each leg is judged just as a one-way route would be that asks for the same passengers. What it asks for never changes the payload or the passengers that it could carry, and with no flight it falls short even if it asks for nobody.
11. `-o` never replaces a study. That covers the file that was read, however it begins, and whether it's named by a link or read from standard input. For a pipe, that's any file with just the same contents. In telling how another file begins, white space is any of Unicode's, and a byte-order mark may mean UTF-16. One that has contents but can't be read is left too, with exit code 3.
12. No caption credits a route or a variant with a count or a limit that isn't its own.

## Other rules
These are the ones that neither SPEC.md nor README.md gives.

### Figures
- All reserves but `fixed_kg` are priced at the cruise burn. Wind applies to the trip, and so to `trip_percent`, but not to `alternate_nm`.
- Rounding is always against the aircraft: fuel and still-air distance go up to a whole kilogram or mile, and payload and runway weights go down. So a corner is the last whole mile at which its limit applies.

### Reading a study
- A study is refused whole if it has an unknown field, two variants of one name, a variant that can't fly even empty, or a headwind that a variant can't make way against.
- A burn table can't burn less at a higher weight, and a runway table can't allow less on a longer runway.
- Weights go up to 1,000,000 kg, speeds to 5,000 kt and still-air distances to 100,000 nm. A variant that could fly that far is refused, since its burn table must be wrong.
- Of several mistakes in routes, the first is reported: by variant, then by route, then by leg, then wind, takeoff and landing. So on the way back, `arrival_runway_m` comes first. A wind that's too strong is reported by its leg, with no field.
- A season's field that's `null` counts as omitted, so a season can't take away its route's runway, return wind or number of passengers.
- The names of variants and of seasons are compared ignoring case and spaces at either end. A `--season` that's blank or has control characters is a bad command line.

### The chart and the report
- The distance axis stretches to a third past the longest ferry range for a route's tightest leg, in still air or over the ground. One that's past the end of the axis stands there, marked "off the scale". Variants that share a stem share that mark. There's no wind arrow if the distance over the ground is past the end.
- A marker that's within 5 pixels of an earlier one, of any route, is drawn with it as rings, the hollow ones innermost. Markers there of one color and fill share a ring. Neighbors can still overlap, but a place where a route falls short always has a hollow center. Their captions have the exact counts.
- A caption shows whose it is by a name, its color, or a line or its place, though routes with the same captions needn't be told apart:
  - It begins with its route's name if a route with different captions has a stem within 20 pixels, or if one with the same captions has other variants' rings in that very place. It has its variant's name from the seventh on, where colors repeat.
  - In black, it's for all of its route's rings there, hollow or filled, that have none in their own color. So a route has at most one such in a place. If another caption of that route's is left out there, each ring's is in its own color instead, where there's room.
  - With no line, its middle is at least 3 pixels nearer to its own marker than to its route's others that say something else, unless its color tells them apart. If it lacks its route's name too, it's that much nearer than to any other route's marker, crosses no other route's stem, and doesn't sit within 20 pixels above one.
- A label with no room beside what it names goes up to 600 pixels away, on a line. So may a caption that would lie across a variant's line or an arrow. Once one hasn't fit even there, the chart says so, and later labels only get the room nearby.
- A long result is wrapped in the chart, between limits and between legs, only if its route is a round trip or has seasons.
- The chart's table says "round trip", or "one way" for a one-way route with seasons. Winds and runways there are those of the way out, unless they say "back". A season's line ends with "wants 130" only if the season gives that number itself.
- A right-to-left letter is one of any such script, not just Hebrew and Arabic. Their digits and punctuation alone get a name no marks. The title and the season after it are marked separately. The chart uses the same marks, wherever a name shares its line.
