#!/bin/sh
# Runs the spec's full range through an optimized build.
set -e
folder=$(mktemp -d)
trap 'rm -r "$folder"' EXIT
stet build bench/hour.stet -o "$folder/hour"
"$folder/hour"
