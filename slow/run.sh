#!/bin/sh
# Runs one of the tests that are too slow for the gate. Run it from the project's top.
#   slow/run.sh busy_desk   test/run.stet with a dozen full sailings, which takes a few minutes
#   slow/run.sh flood       slow/flood.stet against a small server, which takes 90 seconds
set -e
case "$1" in
  busy_desk) script=test/run.stet; export OTHER_SAILINGS=11 ;;
  flood) script=slow/flood.stet ;;
  *) echo "usage: slow/run.sh busy_desk|flood" >&2; exit 2 ;;
esac

stet build
work=$(mktemp -d)
trap 'rm -rf "$work"' EXIT
stet build "$script" --dev -o "$work/run"

export PROGRAM="$PWD/tmp/main" PORT="${PORT:-8099}"
export URL="http://127.0.0.1:$PORT"
cd "$work"
./run
