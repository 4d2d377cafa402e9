#!/bin/sh
# Runs the built program, $PROGRAM, against the toy bank. It starts in an empty folder.
set -eu

example=$(dirname "$0")/../example
python3 "$example/bank.py" "$PORT" 120 &
bank=$!
patrol=
trap 'kill -9 $bank $patrol 2> /dev/null || true' EXIT

expect_exit() {
  expected=$1
  shift
  code=0
  "$@" > out 2>&1 || code=$?
  [ "$code" = "$expected" ] || { echo "$*: exit code $code, not $expected: $(cat out)"; exit 1; }
}

expect_text() {
  grep -qF -- "$1" out || { echo "expected '$1', but got: $(cat out)"; exit 1; }
}

ask_bank() {
  python3 -c 'import sys, urllib.request as web
print(web.urlopen(web.Request(sys.argv[2], method=sys.argv[1])).read().decode())' "$1" "$URL$2"
}

bank_shows() { ask_bank GET /toy/state 2> /dev/null | grep -qF -- "$1"; }

wait_until() {
  for _ in $(seq 200); do
    if "$@"; then return; fi
    sleep 0.1
  done
  echo "never true: $*"
  exit 1
}

expect_clean() {
  ask_bank GET /toy/state > state
  if grep -qF '"language": "cy"' state; then echo "a change was left behind"; exit 1; fi
}

expect_exit 0 "$PROGRAM" --help
expect_text usage
expect_exit 2 "$PROGRAM" check missing
expect_text 'no such file or folder'

mkdir demo
cp "$example/passwords.json" demo
sed "s|http://127.0.0.1:8642|$URL|; s|\"30s\"|\"200ms\"|; s|\"20s\"|\"5s\"|" \
  "$example/patrol.json" > demo/patrol.json
wait_until bank_shows '{}'

expect_exit 0 "$PROGRAM" check demo
expect_exit 0 "$PROGRAM" once demo
expect_text 'language: passed as ann'
expect_clean

# A wrong password spoils its user, and not the site.
sed 's/bob-secret/wrong/' "$example/passwords.json" > demo/passwords.json
expect_exit 4 "$PROGRAM" once demo
expect_text 'bob: SPOILED, at "send the password": wrong password'
cp "$example/passwords.json" demo
expect_exit 0 "$PROGRAM" restore demo bob
expect_exit 0 "$PROGRAM" report demo

# A journey that times out is undone, even if the patrol is told to stop meanwhile.
ask_bank POST /toy/stall > /dev/null
"$PROGRAM" run demo > log &
patrol=$!
wait_until bank_shows '"language": "cy"'
kill "$patrol"
expect_exit 143 wait "$patrol"
expect_clean
expect_exit 1 "$PROGRAM" report demo
expect_text 'at "choose Welsh": the journey timed out'

# The next patrol cleans up after one that was killed.
"$PROGRAM" run demo > log &
patrol=$!
wait_until bank_shows '"language": "cy"'
kill -9 "$patrol"
expect_exit 137 wait "$patrol"
patrol=
expect_exit 1 "$PROGRAM" once demo
expect_text ' confirmed'
expect_clean
