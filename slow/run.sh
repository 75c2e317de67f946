#!/bin/sh
# Runs the scripts in this folder, or those that are named, one at a time, since they compare times.
# Each gets what `stet test --scripts` gives the ones in test/. Run `stet build` first.
set -e
top=$(cd "$(dirname "$0")/.." && pwd)
export PROGRAM="${PROGRAM:-$top/tmp/main}" PORT="${PORT:-8095}"
export URL="http://127.0.0.1:$PORT"
folder=$(mktemp -d)
trap 'rm -rf "$folder"' EXIT
[ $# -gt 0 ] || set -- "$top"/slow/*.stet
for script in "$@"; do
  rm -rf "$folder/data"
  stet build "$script" -o "$folder/script"
  (cd "$folder" && ./script 2> log) || { grep -v ' audit: ' "$folder/log"; exit 1; }
  echo "$(basename "$script") passed"
done
