#!/bin/sh
# Runs the built program, $PROGRAM, on real files.
set -eu

printf 'duration,low\n2,25000\n' > video.csv
printf 'duration,kbps\n10,800\n' > trace.csv
"$PROGRAM" video.csv trace.csv | grep -q '^speed  *0.250 s '
"$PROGRAM" --help | grep -q usage
