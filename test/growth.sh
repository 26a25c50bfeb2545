#!/bin/sh
# Each script here is huge in one way. It takes a second or two if the time grows in step with its
# size, and minutes if it grows with the square.
set -e

# Rehearses the script that an awk program prints, in which n is its size.
rehearse() {
  awk -v n=150000 "BEGIN { $2 }" > script
  (ulimit -t 20; exec "$PROGRAM" --tries 3 script) > out || { echo "$1: exit code $?"; exit 1; }
  grep -qF 'No step failed' out
}

rehearse "many permits, each on its own point" '
  for (i = 0; i < n; i++) print "point p" i " holes 1\npermit j" i " covers p" i
  print "crew c\n06:00 shift w"
  for (i = 0; i < n; i++) print "07:00 w locks p" i "\n07:00 w opens j" i
  for (i = 0; i < n; i++) print "08:00 w closes j" i "\n08:00 w unlocks p" i'
