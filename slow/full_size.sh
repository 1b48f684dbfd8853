#!/bin/sh
# Runs test/large.py at the size of the OEIS, which takes too long for the gate.
# From the project's top: stet build && slow/full_size.sh tmp/main
set -eu

PROGRAM=$(realpath "$1")
export PROGRAM
script=$(realpath "$(dirname "$0")/../test/large.py")
folder=$(mktemp -d)
trap 'rm -r "$folder"' EXIT
cd "$folder"
python3 "$script" 380000
