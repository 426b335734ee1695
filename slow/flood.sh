#!/bin/sh
# Runs slow/flood.stet against a small server, which takes 90 seconds. Run it from the project's top.
set -e
stet build
work=$(mktemp -d)
trap 'rm -rf "$work"' EXIT
stet build slow/flood.stet --dev -o "$work/flood"

export PROGRAM="$PWD/tmp/main" PORT="${PORT:-8099}"
export URL="http://127.0.0.1:$PORT"
cd "$work"
./flood
