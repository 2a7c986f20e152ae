#!/bin/sh
# Runs the built program, $PROGRAM, on the examples and on inputs at its limits.
set -eu
examples=$(dirname "$0")/../examples

expect_row() {
  tr -s ' ' < out | grep -qxF -- "$1" || { echo "expected '$1' in:"; head -40 out; exit 1; }
}

# Checks that `out` has this many rows of bytes, and that each adds up as it's printed.
expect_balanced() {
  tr -d , < out | awk -v rows="$1" '
    /^policy +downloaded/ { inside = 1; next }
    NF == 0 { inside = 0 }
    inside { seen++; if ($2 != $3 + $4 + $5 + $6) { print "unbalanced: " $0; bad = 1 } }
    END { exit bad || seen != rows }'
}

echo "the examples"
"$PROGRAM" "$examples/film.csv" "$examples/tunnel.csv" "$examples/cafe.csv" \
  --viewer "$examples/viewer.csv" > out
expect_row 'speed 0.200 s 2 35.681 s 2.639 s 7 3,275 kbps 166.480 s viewer'
expect_row 'Stall 1 of 1 with speed,abandon: at 180.639 s for 10.118 s'
expect_balanced 12

echo "the rows of the examples that README.md shows"
sed -n '/^## The three files/,/^## Comparing/s/^    //p' "$examples/../README.md" > shown
[ -s shown ]
cat "$examples/film.csv" "$examples/tunnel.csv" "$examples/viewer.csv" > out
if grep -vxFf out shown; then echo "those rows aren't in the examples"; exit 1; fi

echo "the report that README.md shows"
"$PROGRAM" "$examples/film.csv" "$examples/tunnel.csv" --viewer "$examples/viewer.csv" \
  -p speed -p speed,abandon --lead-up 2 > out
sed -n '/^Here is part of what that prints/,/^Each row/s/^    //p' "$examples/../README.md" > shown
[ -s shown ]
if grep -vxFf out shown; then echo "those lines aren't printed"; exit 1; fi

echo "a pause during the tunnel's stall"
printf 'time,action,position\n20,seek,60\n75,pause,\n85,resume,\n' > viewer.csv
"$PROGRAM" "$examples/film.csv" "$examples/tunnel.csv" --viewer viewer.csv -p speed > out
printf '  %s\n' '75.000 s  the viewer pauses' '85.000 s  the viewer resumes' > shown
grep -A2 '70.639 s  the buffer runs out' out | tail -2 | cmp - shown

echo "the ranking that README.md shows"
"$PROGRAM" "$examples/film.csv" "$examples/tunnel.csv" --every 10s --laps 2 > out
sed -n '/^That ranking begins/,/^- /s/^    //p' "$examples/../README.md" > shown
tail -7 out | head -3 | cmp - shown

echo "the film with a small buffer, on a fast network"
printf 'duration,kbps\n1000,100000\n' > trace.csv
"$PROGRAM" "$examples/film.csv" trace.csv --max-buffer 8s -p buffer > out
expect_row 'buffer,low=2,high=8 0.015 s 0 0.000 s 0.000 s 3 4,615 kbps 240.000 s video'

echo "a larger buffer wastes more at a quit"
printf 'duration,kbps\n1000,20000\n' > trace.csv
printf 'time,action,position\n30,quit,\n' > viewer.csv
"$PROGRAM" "$examples/film.csv" trace.csv --viewer viewer.csv -p speed > out
expect_row 'speed 33,725,333 15,377,469 0 0 18,347,864 54.4%'
"$PROGRAM" "$examples/film.csv" trace.csv --viewer viewer.csv -p speed --max-buffer 240s > out
grep -q ' 79.5%$' out

echo "quick seeks don't make that network look slow"
awk 'BEGIN {
  print "time,action,position"
  for (n = 0; n < 6; n++) print 20 + n / 5 ",seek," 100 + n * 10
  print "41,quit,"
}' > viewer.csv
"$PROGRAM" "$examples/film.csv" trace.csv --viewer viewer.csv -p speed --latency 300ms > out
tr -s ' ' < out | grep -qF ' 3.404 s 2 4,061 kbps '

echo "the longest wait at the highest speed"
printf 'duration,only\n1,1\n1,1\n' > video.csv
printf 'duration,kbps\n100,100000000\n' > trace.csv
"$PROGRAM" video.csv trace.csv --min-buffer 1s --latency 10s -p speed > out
expect_row 'speed 10.001 s 1 9.001 s 0.000 s 0 0 kbps 2.000 s video'
expect_row ' From 10.001 s until the stall, the network averaged 100,000,000 kbps.'
expect_row ' No quality of segment 2 would have arrived in time.'

echo "a full disk isn't success"
if [ -w /dev/full ]; then
  code=0
  "$PROGRAM" "$examples/film.csv" "$examples/tunnel.csv" > /dev/full 2> err || code=$?
  [ "$code" = 3 ]
fi

echo "the largest sizes, in the shortest segments, at the highest and lowest speeds"
awk 'BEGIN { print "duration,low,high"; while (n++ < 2000) print "0.001,999999999999,1000000000000" }' \
  > video.csv
printf 'duration,kbps\n100000,100000000\n450000,0.001\n450000,0\n' > trace.csv
"$PROGRAM" video.csv trace.csv trace.csv --min-buffer 1ms --max-buffer 1000000s \
  -p hybrid,abandon,window=1000,safety=1000 -p buffer,low=0,high=0.001 > out
# One low and 1,249 high segments arrive at full speed, and then 450,000 bits.
expect_row 'buffer,low=0,high=0.001 1,250,000,000,056,249 1,249,999,999,999,999 0 0 56,250 0.0%'
expect_balanced 4

echo "the longest viewing: a million seconds of trace, half a million segments, and 10,000 seeks"
awk 'BEGIN {
  print "duration,a,b,c,d"
  while (n++ < 500000) print "2," 100000 + n % 977 ",275000,625000," 1250000 + n % 9973
}' > video.csv
awk 'BEGIN { print "duration,kbps"; while (n++ < 1000000) print "1," (n % 97 < 40 ? 0 : n % 4999) }' \
  > trace.csv
awk 'BEGIN { print "time,action,position"; while (n++ < 10000) print n * 100 ",seek," n * 7919 % 900000 }' \
  > viewer.csv
"$PROGRAM" video.csv trace.csv --viewer viewer.csv > out
expect_balanced 6
[ "$(grep -c ' s  *trace$' out)" = 6 ]
stalls=$(awk '/ s +trace$/ { total += $4 } END { print total }' out)
[ "$stalls" -gt 10000 ]
[ "$(grep -c '^Stall ' out)" = "$stalls" ]

echo "that viewing with no latency, a phone's and the most"
"$PROGRAM" video.csv trace.csv --viewer viewer.csv --latency 0ms \
  | sed '/^Trace/s/, 0.000 s latency$//' | cmp - out
for latency in 0.300 10.000; do
  "$PROGRAM" video.csv trace.csv --viewer viewer.csv --latency "${latency}s" > out
  expect_row "Trace: trace.csv, $latency s latency"
  expect_balanced 6
done

echo "the film from every 10 s of a day's trace"
head -86401 trace.csv > day.csv
"$PROGRAM" "$examples/film.csv" day.csv --every 10s --laps 2 > out
expect_row 'Trace: day.csv, 8,640 starts, 2 laps'

echo "a viewing that wraps around that day is the same as on a file that's cut by hand"
{ head -1 day.csv; tail -100 day.csv; sed -n '2,86301p' day.csv; } > cut.csv
"$PROGRAM" "$examples/film.csv" cut.csv | grep -v '^Trace' > by_hand
"$PROGRAM" "$examples/film.csv" day.csv --start 86300s --laps 1 | grep -v '^Trace' | cmp - by_hand

# Each of these takes about a second. If a viewing so much as stepped over the rows, laps or actions
# that it never reaches, there would be 10^10 steps or more.
echo "the most starts, on the most rows and then with the most laps"
printf 'duration,only\n1,1000\n' > video.csv
awk 'BEGIN { print "time,action,position"; while (n++ < 500000) print n + 100 ",resume," }' > viewer.csv
timeout 30 "$PROGRAM" video.csv trace.csv --viewer viewer.csv --every 10s --laps 1 > out
expect_row 'Trace: trace.csv, 100,000 starts, 1 lap'
head -1001 trace.csv > lap.csv
timeout 30 "$PROGRAM" video.csv lap.csv --every 10ms --laps 1000 > out
expect_row 'Trace: lap.csv, 100,000 starts, 1,000 laps'

# Each of these takes under a second. Stepping over the rows in the pause would take 10^9 steps or more.
echo "a long pause, from every 10 s of a day's trace"
awk 'BEGIN { print "duration,kbps"; while (n++ < 86400) print "1," 2000 + n * 7919 % 4999 }' > day.csv
pause_and_then() {
  printf 'time,action,position\n100,pause,\n%s\n' "$1" > viewer.csv
  timeout 15 "$PROGRAM" "$examples/film.csv" day.csv --viewer viewer.csv --every 10s --laps 4 > out
}
pause_and_then ''
expect_row 'speed 0.360 s 691 177.202 s 0.000 s 37126 2,608 kbps 860711.153 s 0.0% 8640'
pause_and_then '80000,resume,'
expect_row 'speed 0.360 s 691 177.202 s 0.000 s 61647 2,581 kbps 2073600.000 s 0.0% 0'
pause_and_then '100,quit,'
expect_row 'speed 0.38% 2,608 kbps 691 0.000 s 0.000 s 0.556 s 34990.000 s'
