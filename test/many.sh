#!/bin/sh
# Walks many journeys at once, first with a large pool and then with a few users to fight over.
set -eu

example=$(dirname "$0")/../example
python3 "$example/bank.py" "$PORT" 300 &
bank=$!
trap 'kill $bank' EXIT

walk() {
  mkdir "$1"
  python3 - "$example/patrol.json" "$URL" "$@" <<'END'
import json, sys, time, urllib.request

example, site, folder, journeys, users = sys.argv[1:]
config = json.load(open(example))
names = [f"{folder}{n}" for n in range(int(users))]
config["site"] = site
config["users"] = [{"name": name, "tags": ["online"]} for name in names]
config["journeys"] = [
    dict(config["journeys"][0], name=f"journey{n}", timeout="2m") for n in range(int(journeys))
]
json.dump(config, open(f"{folder}/patrol.json", "w"))
json.dump({name: f"{name}-secret" for name in names}, open(f"{folder}/passwords.json", "w"))

for _ in range(200):
    try:
        urllib.request.urlopen(f"{site}/login")
        break
    except OSError:
        time.sleep(0.1)
END
  "$PROGRAM" once "$1" > out || { cat out; exit 1; }
  [ "$(grep -c 'so far: 1 passed' out)" = "$2" ]
  [ "$(grep -c ': ready$' out)" = "$3" ]
}

walk large 200 1000
walk small 200 3
