#!/bin/sh
# Runs the built program against the toy bank over real https, with good and bad certificates.
set -eu

command -v openssl > /dev/null || { echo "this needs openssl" > "$SKIP_FILE"; exit 0; }

example=$(dirname "$0")/../example
site=https://127.0.0.1:$PORT
bank=
trap 'kill $bank 2> /dev/null || true' EXIT

new_key="-newkey ec -pkeyopt ec_paramgen_curve:P-256 -nodes"

new_authority() {
  openssl req -x509 $new_key -subj "/CN=$1" -days 2 -keyout "$1.key" -out "$1.crt" 2> openssl.log
}

# Writes NAME.pem, given NAME AUTHORITY HOST DAYS.
issue() {
  openssl req $new_key -subj /CN=bank -keyout "$1.key" -out "$1.csr" 2> openssl.log
  printf 'subjectAltName=%s\nextendedKeyUsage=serverAuth\n' "$3" > "$1.ext"
  openssl x509 -req -in "$1.csr" -CA "$2.crt" -CAkey "$2.key" -set_serial 1 -days "$4" \
    -extfile "$1.ext" -out "$1.crt" 2> openssl.log
  cat "$1.crt" "$1.key" > "$1.pem"
}

# Prints each customer who has been sent a password, whether it was right or wrong.
customers() {
  python3 -c 'import json, ssl, sys, urllib.request as web
anyone = ssl._create_unverified_context()
for name, customer in sorted(json.load(web.urlopen(sys.argv[1], context=anyone)).items()):
    print(name, customer["language"])' "$site/toy/state"
}

open_bank() {
  if [ -n "$bank" ]; then
    kill "$bank"
    wait "$bank" 2> /dev/null || true
  fi

  python3 "$example/bank.py" "$PORT" 120 "$1.pem" &
  bank=$!
  for _ in $(seq 200); do
    if customers > /dev/null 2>&1; then return; fi
    sleep 0.1
  done
  echo "the bank didn't start"
  exit 1
}

# Walks once from a new folder. The password is in the very first request, so that no earlier step
# can be the one that meets the certificate.
expect_walk() {
  rm -rf demo
  mkdir demo
  cp "$example/passwords.json" demo
  python3 -c 'import json, sys
config = json.load(open(sys.argv[1]))
config["site"] = sys.argv[2]
del config["sign_in"]["before"], config["sign_in"]["submit"]["form"]["csrf"]
print(json.dumps(config))' "$example/patrol.json" "$site" > demo/patrol.json

  # The patrol connects to the site itself, so a proxy that isn't there makes no difference.
  code=0
  https_proxy=http://127.0.0.1:9 "$PROGRAM" once demo > out 2>&1 || code=$?
  if [ "$code" != "$1" ] || ! grep -qF -- "$2" out || grep -q -e -secret -e SPOILED out; then
    echo "expected exit code $1 and '$2', but got $code: $(cat out)"
    exit 1
  fi
}

expect_refusal() {
  reason="not sent, because the peer's certificate $1"
  expect_walk 1 "language: SITE FAILURE as ann, at \"send the password\": $reason"
  sent=$(customers)
  [ -z "$sent" ] || { echo "a password was sent for: $sent"; exit 1; }
}

new_authority trusted
new_authority stranger
issue expired trusted IP:127.0.0.1 0
issue good trusted IP:127.0.0.1 2
issue other_host trusted DNS:bank.example 2
issue unknown_signer stranger IP:127.0.0.1 2

# The system's own roots don't have this authority.
open_bank good
expect_refusal "isn't trusted"

export SSL_CERT_FILE="$PWD/trusted.crt"
expect_walk 0 "language: passed as ann"
[ "$(customers)" = "$(printf 'ann en\ncy en')" ]

open_bank unknown_signer
expect_refusal "isn't trusted"

open_bank other_host
expect_refusal "doesn't have this host"

sleep 1  # It was only valid for the second in which it was issued.
open_bank expired
expect_refusal "has expired"
