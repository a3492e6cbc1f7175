#!/bin/sh
# Runs test/busy_run.py at full size. It takes minutes, so the gate leaves it out.
# Run `stet build` first.
set -eu

top=$(cd "$(dirname "$0")/.." && pwd)
folder=$(mktemp -d)
trap 'rm -r "$folder"' EXIT
cd "$folder"
PROGRAM=$top/tmp/main PORT=${PORT:-8743} "$top/test/busy_run.py" full
