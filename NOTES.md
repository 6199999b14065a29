# Notes

## Open questions about the spec
None.

## Rules that must always hold
1. No load that we promise breaks a weight limit, the tanks or a runway's limit.
2. Reserve fuel is never spent to gain range: every flight lands with all of it.
3. Allowed payload never rises with distance.
4. Passenger counts are whole numbers, always rounded down, and never more than the seats.
5. We don't undersell: one more kilogram than the allowed payload would break a limit.
6. Every edge, and every route that falls short, is labeled with the limit that actually stops it.
7. No figure or label rests on a runway that's longer than its table, unless that table reaches the certified weight.
8. A runway that allows the certified weight is never blamed, at either end of a route.
9. A route never promises more passengers than any of its legs can carry, and is served exactly when all of them are.
10. Each leg gets just the figures and result that it would get as a one-way route that asks for its season's number.
11. What a season asks for never changes the payload or the passengers that a leg could carry.
12. `-o` never replaces a study.
13. No caption credits a route or a variant with a count or a limit that isn't its own.

## Other rules
- A percentage reserve is of the trip's time, not its fuel. All reserves but `fixed_kg` are priced at the cruise burn.
- Runways are read from tables, with no model of height or heat, so a route gives a length that's already corrected for them.
- A leg falls short when a variant carries fewer passengers than it asks for: its season's number, or else its route's, or else every seat. Zero is a number like any other. A route's Wanted is its tightest leg's.
- A label names all the limits that stop the first passenger who's turned away, or the empty flight, on any leg that falls short, and none that would be met later. So a leg that's served is never named, and nor is one that falls short if another that falls short carries fewer.
- Seats don't stop an empty aircraft, so "no flight" never names them.
- Rounding is always against the aircraft: fuel and still-air distance go up to a whole kilogram or mile, and payload and runway weights go down. So a corner is the last whole mile at which its limit applies.
- Tables are read in straight lines between their rows. Below the first row of a burn table, that row's rate applies.
- Past a burn table's last row, that row's rate stands in. No count depends on it, but a route that's over the takeoff weight may not be labeled "tank size" too.
- A burn table can't burn less at a higher weight, and a runway table can't allow less on a longer runway.
- Wind applies to the trip, and so to `trip_percent`, but not to `alternate_nm`.
- A route that can't be flown even empty falls short, even if it asks for no passengers.
- A study is refused whole if it has an unknown field, two variants of one name (ignoring case), a variant that can't fly even empty, or a headwind that a variant can't make way against.
- Of several mistakes in routes, the first is reported: by variant, then by route, then by leg, then wind, takeoff and landing. So on the way back, `arrival_runway_m` comes first. A wind that's too strong is reported by its leg, with no field.
- A season's field that's `null` counts as omitted, so a season can't take away its route's runway, return wind or number of passengers.
- Season names are compared as variants' are, ignoring case and spaces at either end. A `--season` that's blank or has control characters is a bad command line.
- Weights go up to 1,000,000 kg, speeds to 5,000 kt and still-air distances to 100,000 nm. A variant that could fly that far is refused, since its burn table must be wrong.
- The distance axis stretches to a third past the longest ferry range for a route's tightest leg, in still air or over the ground. One that's past the end of the axis stands there, marked "off the scale". Variants that share a stem share that mark. There's no wind arrow if the distance over the ground is past the end.
- A variant's line is drawn within a pixel of its boundary, so a sheer drop or a light aircraft's whole-kilogram steps show as they are.
- A marker that's within 5 pixels of an earlier one, of any route, is drawn with it as rings, the hollow ones innermost. Markers there of one color and fill share a ring. Neighbors can still overlap, but a place where a route falls short always has a hollow center. Their captions have the exact counts.
- A caption begins with its route's name if a route with different captions has a stem within 20 pixels, and with its variant's from the seventh on, where colors repeat. It has its route's name too if a route with the same captions has other variants' rings in that very place.
- A caption in black is for all of that route's rings there, hollow or filled, that have none in their own color. So a route has at most one in a place. If one of its other captions there is left out, each ring's is in its own color instead, where there's room.
- A caption with neither its route's name nor a line has its middle at least 3 pixels nearer to its own marker than to any other route's. It crosses no other route's stem, and doesn't sit within 20 pixels above one. Routes with the same captions needn't be told apart.
- A caption with no line is also 3 pixels nearer to its own marker than to its route's others that say something else, unless its color tells them apart.
- If a route falls short though its tightest leg is served, its caption begins "140, short on another leg", and not "140 of 130".
- The chart's table says "round trip", or "one way" for a route with seasons. A route with neither has no such words, and no tightest leg. Winds and runways there are those of the way out, unless they say "back". A season's line ends with "wants 130" only if the season gives that number itself.
- A long result of a route with several legs is wrapped in the chart, between limits and between legs.
- A label with no room beside what it names goes up to 600 pixels away, on a line. So may a caption that would lie across a variant's line or an arrow. Once one hasn't fit even there, the chart says so, and later labels only get the room nearby.
- A right-to-left letter is one of any such script, not just Hebrew and Arabic. Their digits and punctuation alone get a name no marks. The title and the season after it are marked separately. The chart uses the same marks, wherever a name shares its line.
- `-o` refuses the file that was read, however it begins, and whether it's named by a link or read from standard input. If the study comes through a pipe, that means any file with just the same contents.
- In telling how a file begins, white space is any of Unicode's, and a byte-order mark may say that the file is UTF-16. A file that has contents but can't be read might be a study, so `-o` leaves it, with exit code 3.
