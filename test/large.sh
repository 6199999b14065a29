#!/bin/sh
# Runs both commands on the heaviest, farthest-flying variants that a study may have, with
# thousands of routes, and then with thousands of legs.
set -eu

variants() {
  echo '{"passenger_kg": 100, "variants": ['
  for n in 1 2 3 4; do
    [ "$n" = 1 ] || echo ,
    cat <<END
{"name": "Giant $n", "empty_kg": $n, "max_zero_fuel_kg": 900000, "max_landing_kg": 1000000,
 "max_takeoff_kg": 1000000, "tank_kg": 999990, "seats": 100000, "cruise_kt": 5000, "reserves": {},
 "burn": [{"weight_kg": 1, "kg_per_hour": 50000}, {"weight_kg": 1000000, "kg_per_hour": 50010}]}
END
  done
}

{
  variants
  echo '], "routes": [{"name": "Farthest", "distance_nm": 100000}'
  n=0
  while [ "$n" -lt 5000 ]; do
    echo ", {\"name\": \"Route $n\", \"distance_nm\": $((n * 19)), \"headwind_kt\": $((n % 200 - 100))}"
    n=$((n + 1))
  done
  echo ']}'
} > study.json

"$PROGRAM" report study.json > report.txt
[ "$(grep -c '^Route [0-9].*short: ' report.txt)" = 20000 ]
[ "$(grep -c '^Farthest.*no flight: ' report.txt)" = 4 ]

"$PROGRAM" chart study.json -o chart.svg
[ "$(grep -c '>short: ' chart.svg)" = 20000 ]
[ "$(tail -n 1 chart.svg)" = '</svg>' ]

# Each of these round trips has 1,000 seasons, and is stopped on the way out in every one.
seasons='{"name": "Season 0"}'
n=1
while [ "$n" -lt 1000 ]; do
  seasons="$seasons, {\"name\": \"Season $n\"}"
  n=$((n + 1))
done

{
  variants
  echo '], "routes": [{"name": "Plain", "distance_nm": 1, "passengers": 1}'
  for n in 1 2 3; do
    echo ", {\"name\": \"Route $n\", \"distance_nm\": ${n}0000, \"headwind_kt\": 100,"
    echo "\"round_trip\": true, \"seasons\": [$seasons]}"
  done
  echo ']}'
} > study.json

"$PROGRAM" report study.json > report.txt
[ "$(grep -c '^  Season .*short: ' report.txt)" = 24000 ]
[ "$(grep -c '^Route [0-9].*(Season 0 out, .*, Season 999 out)' report.txt)" = 12 ]
[ "$(grep -c '^Routes served: 1 of 4$' report.txt)" = 4 ]

"$PROGRAM" chart study.json -o chart.svg
[ "$(grep -c '>tightest leg: Season 0 out<' chart.svg)" = 12 ]

"$PROGRAM" report study.json --season 'season 999' > report.txt
[ "$(grep -c '^  Season 999 ' report.txt)" = 24 ]

# Now the first season, which has the tightest leg, asks for nobody. The others still fall short.
sed 's/"Season 0"/&, "passengers": 0/' study.json > quiet.json
"$PROGRAM" report quiet.json > report.txt
[ "$(grep -c '^  Season 0 .* 0  served$' report.txt)" = 24 ]
[ "$(grep -c '^Route [0-9].* 0  short: .*(Season 1 out, .*, Season 999 out)' report.txt)" = 12 ]
[ "$(grep -c '^Routes served: 1 of 4$' report.txt)" = 4 ]

"$PROGRAM" chart quiet.json -o chart.svg
[ "$(grep -c '>Season 0: .*, wants 0<' chart.svg)" = 3 ]
