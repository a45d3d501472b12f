#!/bin/sh
# Runs test/run.py on the largest warehouse, which has 88,209 slots. Set PROGRAM to the built
# server's full path, and PORT to a free port.
set -e
script=$(cd "$(dirname "$0")/../test" && pwd)/run.py
folder=$(mktemp -d)
trap 'rm -r "$folder"' EXIT
cd "$folder"
"$script" 99 9 99
