#!/bin/sh
# Runs test/largest.stet with branches and captions of as many bytes as they can have. It can take
# over a minute. Run `stet build` first, and then this from the project's top.
set -eu
folder=$(mktemp -d)
trap 'rm -rf "$folder"' EXIT
stet build test/largest.stet --dev -o "$folder/largest"

roses() { printf '🌹%.0s' $(seq "$1"); }
export PROGRAM="${PROGRAM:-$PWD/tmp/main}" PORT="${PORT:-8099}"
cd "$folder"
URL="http://127.0.0.1:$PORT" BRANCH=$(roses 99) CAPTION=$(roses 300) ./largest
echo passed
