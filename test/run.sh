#!/bin/sh
# Tries each command of the built program, $PROGRAM, on a real disk. It runs in an empty folder.
set -eu

fail() { echo "$*"; exit 1; }

# Runs a command, saves what it prints in the file out, and checks its exit code.
expect_exit() {
  expected_code=$1
  shift
  code=0
  "$PROGRAM" "$@" > out 2>&1 || code=$?
  [ "$code" = "$expected_code" ] || fail "$*: exit code $code, and not $expected_code: $(cat out)"
}

expect_text() { grep -qF -- "$2" "$1" || fail "expected '$2' in $1, but got: $(cat "$1")"; }

umask 022
printf 'precinct,county,district,registered\na1,Adams,North,100\nb1,Brown,North,100\n' > list.csv
printf 'precinct,revision,Ada,Bo\na1,1,5,6\nb1,1,90,20\n' > reports.csv

expect_exit 2 submit site
expect_exit 0 init site list.csv Ada Bo
expect_exit 3 submit site reports.csv
expect_text site/public/current.json '"votes":{"Ada":5,"Bo":6}'
[ -L site/public/current.json ] || fail "current.json isn't a link"
[ -z "$(find site/public ! -perm -o=r)" ] || fail "a web server couldn't read every file"

expect_exit 0 status site
expect_text out 'held: b1 revision 1'
expect_exit 0 register site b1 110
expect_exit 0 ack site 1 2 3
expect_exit 0 recover site
expect_text out 'change 4: total, root 3: Bo -> Ada'
expect_exit 0 prune site --keep 1
expect_text out 'removed 2 roots'

# The watcher waits for a sender to close its file, and rejects a link or a pipe unread.
mkdir site/inbox
ln -s ../../reports.csv site/inbox/link.csv
mkfifo site/inbox/pipe.csv
timeout 120 "$PROGRAM" watch site > log 2>&1 &
watcher=$!
trap 'kill $watcher' EXIT
{
  printf 'precinct,revision,Ada,Bo\na1,2,1,1\n'
  sleep 2
  printf 'b1,2,2,2\n'
} > site/inbox/slow.csv

is_all_filed() {
  [ -e site/done/4/slow.csv ] && [ -L site/rejected/*/link.csv ] && [ -p site/rejected/*/pipe.csv ]
}

until is_all_filed; do
  kill -0 $watcher || fail "the watcher stopped: $(cat log)"
  sleep 0.1
done
expect_text site/public/current.json '"votes":{"Ada":3,"Bo":3}'

expect_exit 1 withdraw site b1 --contest house
expect_exit 0 withdraw site b1 --contest main
expect_text out 'b1 revision 2: withdrawn'
expect_text site/public/current.json '"reporting":1,"votes":{"Ada":1,"Bo":1}'
