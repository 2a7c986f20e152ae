#!/bin/sh
# Runs the built program, $PROGRAM, on real files.
set -eu

printf 'duration,low\n2,25000\n' > video.csv
"$PROGRAM" video.csv | grep -qF 'low (100 kbps)'
"$PROGRAM" --help | grep -q usage
