#!/bin/sh
# Runs the large school with a catch-up in all 40 classes, which takes about three minutes.
# Run `stet build` first.
top=$(cd "$(dirname "$0")/.." && pwd)
folder=$(mktemp -d)
trap 'rm -rf "$folder"' EXIT
cd "$folder" || exit
PROGRAM="$top/tmp/main" PORT="${PORT:-18080}" python3 "$top/test/large_school.py" 40
