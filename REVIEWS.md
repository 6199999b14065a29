# Reviews

## 2027-01-09, of 0cf9a42

Two bugs, both in how the chart is laid out. I found no wrong payload, count or result.

### What I tried
- 1,500 random studies with round trips, seasons, their own passengers and `--season`, against a
  model written apart from the program. Every route's row, leg's row and count agreed, as did each
  corner before the last, and every chart was valid XML. 4,000 light aircraft had no repeated edge.
- The ends of the numbers' ranges, nulls, tied legs, a flat burn table, and names with markup,
  commas, emoji or other scripts.
- A study that's cut short, doubled, empty or has a byte-order mark, the report piped back in, a
  full disk, and `-o` at the study by a link, a descriptor or a pipe.
- About 5,000 charts of two to four close routes, searched for misplaced captions. I looked at nine
  charts in Chromium.
- Large studies. A chart takes 9 s for 20 variants on 2,000 routes, and 6 s for 200 round trips of
  365 seasons. 50,000 routes take 136 s to chart and 1 s to report, but that's no real network.

### Bugs
Both inputs are examples/kestrel.json with other routes, given to `chart`.

**1. A short route's caption can sit on another route's marker, with nothing to say whose it is.**

Keep only the K-300LR, with these routes:

    {"name": "Alpha", "distance_nm": 3056, "passengers": 190, "arrival_runway_m": 1512},
    {"name": "Bravo", "distance_nm": 2874, "passengers": 140}

Alpha is short and Bravo is served, so the limit should read as Alpha's. SPEC.md has each short
route labeled with its limit, and README.md says that "a caption names its route or variant where
the stem or the color wouldn't tell".

On an almost empty plot, Alpha's "172 of 190 / arrival runway + seats" is written right on top of
Bravo's marker, and is nearer to it than to Alpha's. It has no route name and no line. Bravo's "172"
is between the two stems. So Bravo seems to be stopped by a runway, and Alpha to have no limit. The
table is right. The stems are 41 pixels apart, which is past the 20 within which NOTES.md promises a
name.

It happens with two hollow markers too, where the fill is no clue. With Alpha at 3,560 nm wanting
190, and Bravo at 3,720 nm, Alpha's caption is above Bravo's marker and Bravo's is on Alpha's stem.

**2. A long route name in Cyrillic capitals is written over the passenger count in the table.**

Add a fourth variant, a copy of the K-300LR named K-300XR, and have this one route:

    {"name": "МОСКВА (ШЕРЕМЕТЬЕВО) – ЮЖНО-САХАЛИНСК (ХОМУТОВО)", "distance_nm": 3600}

The K-200's cell should read "25 passengers, 3,600 nm in still air". The table is what README.md
sends a reader to when the plot is crowded, and the ticket on round trips says "Nothing may run into
the next column".

In Chromium, the name's last letters cover the "25", which can't be read. On the plot, the name also
runs into the corner label "3,898 nm / 15,620 kg".

### For the owner to decide
README.md or NOTES.md allows each of these, but each could hurt a user.

1. **`-o` destroys a study that's changed on its way through a pipe.** With a copy of the example,
   `sed 's/"passenger_kg": 100/"passenger_kg": 95/' s.json | payload-range report - -o s.json` exits
   with 0, and s.json is now the report. Should `-o` refuse any file that holds a study?
2. **A route's row can say "short" beside more passengers than are wanted.** This is the open
   question in NOTES.md. With Calgary wanting 171, the K-300LR's row has 145 carried, 130 wanted and
   "short: takeoff weight (summer)". It also happens when the legs tie, and winter is tightest only
   by coming first: on 1,000 nm, with winter wanting 100 and summer 180, the row has 172, 100 and
   "short: seats (summer)". I'd keep rule 9, since "served" would oversell summer.
3. **A route's return wind outlives a season's own wind.** On a round trip of 3,400 nm with
   `return_headwind_kt` 10, a winter that gives only `headwind_kt` -80 comes home against 10 kt. The
   K-300LR is "served" with 172. With winter's wind reversed it carries 112. The report shows no
   winds, so nothing there warns of it.
4. **A misspelled season drops its route without a word.** If one route has "summer" and a short one
   has "sumer", `--season summer` says "Routes served: 1 of 1". Should it say what was left out?
5. **Curing the named limit may not serve the route.** You've settled both of these cases.
   - The K-300 on 2,900 nm from 1,800 m is "short: departure runway", with 99 of 192. With no runway
     limit it's still short, with 164.
   - Give the K-300LR a `max_takeoff_kg` of 62,000 and a `tank_kg` of 31,000, and fly 6,000 nm. It's
     "no flight: takeoff weight + tank size". Without its last burn row, "tank size" isn't named.

## 2027-01-09, second review, of 8769844

Two more bugs, both in how right answers are shown. I found no wrong payload, count or result, and
no panic. The code hasn't changed since the review above, so its two bugs are still open.

### What I tried
- Repeated fields, `144.0`, `"144"`, a number past 64 bits, UTF-16 and Windows-1252. Each is refused
  with a message. Names with invisible characters are refused or give valid XML.
- `-o` at the study through `..`, a linked folder, a trailing slash, a here-string and `>>`. The
  study was always kept. Also repeated options, closed streams and a dangling link.
- 2,000 odd studies of up to 26 variants, with no payload, no seats, or weights from 1 kg up. None
  took half a second to chart, or put a marker or a label's position off the page.
- About 3,000 charts of 8 to 50 routes, searched for what a left-out label does to the rest.
- In Chromium: weight variants that share edges, six and eight variants, monthly seasons, crossing
  wind arrows, and names that are written right to left.

### Bugs
Both inputs are examples/kestrel.json with other routes.

**1. On a crowded plot, a black caption can blame a variant for a limit that doesn't stop it.**

Chart 30 routes, "Dublin – 1" to "Dublin – 30", at 3,000 nm, 3,030 nm and so on, each with a
`departure_runway_m` of 1,250.

On Dublin – 26, at 3,750 nm, the K-300LR is stopped only by the runway. Its tanks reach 4,786 nm. So
it should be labeled "departure runway", or not at all. NOTES.md says that a black caption "is for
all of that route's rings there, hollow or filled, that have none in their own color".

The route's only caption is "no flight / tank size + departure runway", in black. That's true of the
other two variants, but the K-300LR's green ring is there too, with no green caption, so its tanks
are blamed. The chart does say that not every label fits, but not that one that's there may be
wrong. The table is right. The same happened in 7 of 200 random studies of 40 routes.

**2. A name in Hebrew or Arabic scrambles the numbers that follow it.**

Keep only the K-300LR, with this route:

    {"name": "Tel Aviv", "distance_nm": 3400, "seasons": [{"name": "חורף", "headwind_kt": 60}]}

The season's line in the chart's table should read "NAME: 60 kt headwind", and its row in the report
should have each figure under its heading. Such names are accepted, and the direction marks that
would cure this in the study are refused as control characters.

In Chromium, the chart's line reads "60 :NAME kt headwind" from left to right. The report, opened
there as UTF-8 text, has the row backward: the payload of 15,128 is under "Still-air nm", and the
distance of 3,924 is under "Payload kg". The bytes are in the right order, so a terminal that
doesn't reorder text wouldn't show this.

### For the owner to decide
1. **A burn table that starts too high undersells, and the tanks are blamed.** Leave off the
   K-300LR's first burn row, and fly 3,940 nm against 35 kt, wanting 80. It goes from "served" with
   87 to "short: tank size" with 68, and its ferry range from 4,786 nm to 4,461. NOTES.md has the
   first row's rate apply below it, but nothing warns of that. A runway table that runs out is
   refused for much the same harm. Should this be?
2. **A season that wants nobody still decides the route.** Fly the K-200 on 3,000 nm, wanting 130 in
   a calm summer and 0 in winter. With 75 kt against it in winter, the route is "served" with 24
   passengers, though summer carries 134. With 90 kt it's "no flight". That's as the ticket says,
   but an engineer may well write 0 for a season that isn't flown.
3. **`"reserves": {}` is accepted, and neither output shows the reserves.** The K-300LR then carries
   167 on the route in 1, and not 87, on a chart that doesn't say that it lands dry.
4. **A variant's line can be wholly hidden.** Add a copy of the K-300LR with 200 seats, and only the
   copy's line and diamonds show. Both sets of labels are there. Likewise, the wind arrows of routes
   three apart in the study are at one height, and merge where they overlap, and the rings of six
   variants with no flight at 5,000 nm cover that number on the axis.
