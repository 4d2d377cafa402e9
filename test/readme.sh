#!/bin/sh
# Runs README.md's example with a bank that's slow to start, and compares what it prints.
set -eu

project=$(dirname "$0")/..
block() { sed -n "/^\`\`\`$1\$/,/^\`\`\`\$/p" "$project/README.md" | grep -v '^```'; }
without_times() { sed -E 's/[0-9-]{10}T[0-9:.]{12}Z/TIME/' | sort; }

mkdir example tmp
ln -s "$PROGRAM" tmp/main
cp "$project/example/passwords.json" example
sed "s/8642/$PORT/" "$project/example/patrol.json" > example/patrol.json
{ echo 'import time; time.sleep(1)'; sed "s/8642/$PORT/; s/3600/60/" "$project/example/bank.py"; } \
  > example/bank.py

block sh | sed "/^stet build\$/d; s/8642/$PORT/" > pasted.sh
timeout 60 sh pasted.sh > printed
block text | without_times > expected
without_times < printed | diff expected -
