#!/bin/sh
# Runs the scripts on memory with hotels of many shapes, since how much room a history takes depends
# on its length. Set PROGRAM to the built server's full path, and PORT to a free port.
set -e
script=$(cd "$(dirname "$0")/../test" && pwd)/memory.py
folder=$(mktemp -d)
trap 'rm -r "$folder"' EXIT
cd "$folder"
for sets in 60 125 400; do
  "$script" 16 $sets 64
  "$script" 16 $sets 0
  "$script" 32 $sets 0
done
"$script" 16 1 64 trouble
"$script" 32 1 64 trouble
for megabytes in 16 20 24 32; do
  "$script" $megabytes 1 64 swaps
  "$script" $megabytes 1 0 swaps
done
"$(dirname "$script")/seasons.py" more
"$(dirname "$script")/look_ups.py" 17M 18M 20M 22M 24M 32M
