#!/bin/sh
# Runs test/run.stet with a dozen full sailings that are still to leave, which takes a few minutes.
# Run it from the project's top.
set -e
stet build
work=$(mktemp -d)
trap 'rm -rf "$work"' EXIT
stet build test/run.stet --dev -o "$work/run"

export PROGRAM="$PWD/tmp/main" PORT="${PORT:-8099}" OTHER_SAILINGS=11
export URL="http://127.0.0.1:$PORT"
cd "$work"
./run
