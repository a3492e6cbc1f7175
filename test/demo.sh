#!/bin/sh
# Runs the demo's batch against its registries, first with all of them up and then with one down.
# Then it carries on from that outage.
set -eu

demo=$(dirname "$0")/../demo
sed "s/:8700/:$PORT/" "$demo/config.json" > config.json

outcomes() {
  python3 "$demo/registries.py" --port "$PORT" "$@" \
    "$PROGRAM" --config config.json ${record:+--record "$record"} "$demo/applications.jsonl" > out 2> err
  sort out | cut -d '"' -f 8 | tr '\n' ' '
}

[ "$(outcomes)" = 'met unmet needs_documents met met unmet ' ]
grep -qx 'residence: 2 lookups' err

[ "$(outcomes --down residence)" = 'met unmet needs_documents needs_documents needs_documents unmet ' ]

record=answers.jsonl
[ "$(outcomes --down residence)" = 'met unmet needs_documents needs_documents needs_documents unmet ' ]
[ "$(outcomes)" = 'met unmet needs_documents met met unmet ' ]
[ "$(tr '\n' ' ' < err)" = 'business: 0 lookups property: 0 lookups residence: 2 lookups ' ]
