#!/bin/sh
# Runs test/large.py with three laps of its A3 track. PROGRAM is the built program's full path.
set -eu

large=$(cd "$(dirname "$0")/../test" && pwd)/large.py
folder=$(mktemp -d)
trap 'rm -r "$folder"' EXIT
cd "$folder"
LAPS=3 "$large"
