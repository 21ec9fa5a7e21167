#!/bin/sh
# Runs test/large_library.py with 15,000 cards and 30,000 books out. Filling the server takes over a
# minute, so the gate leaves this out.
set -e
cd "$(dirname "$0")/.."
project=$PWD
stet build
folder=$(mktemp -d)
trap 'rm -rf "$folder"' EXIT
cd "$folder"
CARDS=15000 PORT=${PORT:-18431} PROGRAM="$project/tmp/main" "$project/test/large_library.py"
