#!/bin/sh
# Runs test/largest.stet with the uploads all in one year, in years of about 50, which are the
# slowest to plan, and in every year that's allowed. It takes about a minute. Run `stet build`
# first, and then this from the project's top.
set -eu
folder=$(mktemp -d)
trap 'rm -rf "$folder"' EXIT
stet build test/largest.stet --dev -o "$folder/largest"

export PROGRAM="${PROGRAM:-$PWD/tmp/main}" PORT="${PORT:-8099}"
for years in 1 40 401; do
  mkdir "$folder/$years"
  cd "$folder/$years"
  URL="http://127.0.0.1:$PORT" YEARS=$years ../largest
done
echo passed
