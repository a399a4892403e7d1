#!/bin/sh
# Runs trees of two million nodes, including the deepest and the widest, through every call. A
# recursion would run out of stack here, and a quadratic step would run out of time.
set -e
folder=$(mktemp -d)
trap 'rm -r "$folder"' EXIT
stet build bench/main.stet -o "$folder/bench"
timeout 120 "$folder/bench" 2000000
