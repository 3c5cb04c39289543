#!/bin/sh
# A file in the inbox that's larger than memory mustn't keep the watcher from the others.
set -eu

printf 'precinct,county,district,registered\na1,Adams,North,100\n' > list.csv
"$PROGRAM" init site list.csv Ada Bo > log
mkdir site/inbox
truncate -s 1T site/inbox/huge.csv  # It's sparse, so it takes no room.

# Spaces pad this one to the largest size that's taken.
printf 'precinct,revision,Ada,Bo\na1,1,5,%63999967s\n' 6 > site/inbox/sound.csv
[ "$(wc -c < site/inbox/sound.csv)" -eq 64000000 ]

timeout 120 "$PROGRAM" watch site > log 2>&1 &
watcher=$!
trap 'kill $watcher' EXIT
until [ -e site/done/2/sound.csv ] && [ -e site/rejected/2/huge.csv ]; do
  kill -0 $watcher || { echo "the watcher stopped: $(cat log)"; exit 1; }
  sleep 0.1
done
rm site/rejected/2/huge.csv
grep -qF '"votes":{"Ada":5,"Bo":6}' site/public/current.json
