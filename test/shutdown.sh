#!/bin/sh
# Rehearses a whole plant's shutdown: 200 crews of 5 hand over 2,000 points twice a day for 2 weeks.
# Each crew locks ten points of its own and one that it shares with the next crew.
set -e

awk -v crews=200 -v days=14 'BEGIN {
  for (p = 0; p < crews * 10; p++) print "point p" p " holes 3"
  for (c = 0; c < crews; c++) {
    covers = ""
    for (p = 0; p < 10; p++) covers = covers " p" (c * 10 + p)
    print "permit job" c " covers" covers
  }
  for (c = 0; c < crews; c++) {
    first = to_night = to_day = ""
    for (w = 0; w < 5; w++) {
      comma = w ? ", " : ""
      day[w] = "day" c "-" w
      first = first comma day[w]
      to_night = to_night comma "night" c "-" w " for " day[w]
      to_day = to_day comma day[w] " for night" c "-" w
      points[w] = " p" (c * 10 + w) " p" (c * 10 + w + 5)
    }
    points[0] = points[0] " p" ((c + 1) % crews * 10)
    print "crew c" c "\n06:00 shift " first
    for (w = 0; w < 5; w++) print "06:10 " day[w] " locks" points[w]
    print "06:30 " day[0] " opens job" c
    for (d = 2; d <= days + 1; d++) print "18:00 shift " to_night "\nday " d "\n06:00 shift " to_day
    print "07:00 " day[0] " closes job" c
    for (w = 0; w < 5; w++) print "07:30 " day[w] " unlocks" points[w]
    print "08:00 shift ends"
  }
}' > script

"$PROGRAM" script > out
grep -qxF 'No step failed, out of 62800.' out
grep -qF 'In 20 orders tried, no other step failed.' out

# A point has no locks just once, at the very end.
test "$(grep -c ' 0 locks ' out)" = 2000
test "$(grep -c 'day 15 07:30  0 locks ' out)" = 2000

# Three more crews each borrow one of a hasp's two holes, at different moments of a busy minute.
awk 'BEGIN {
  print "point spare holes 2"
  for (c = 0; c < 3; c++) {
    print "point own" c " holes 1\ncrew extra" c "\n06:00 shift x" c
    for (turn = 0; turn < 30; turn++) {
      point = turn == c * 14 ? "spare" : "own" c
      print "18:00 x" c " locks " point "\n18:00 x" c " unlocks " point
    }
  }
}' >> script

code=0
"$PROGRAM" script > out || code=$?
test "$code" = 1
grep -qF "can't lock spare: its hasp is full (see --order 3)" out
