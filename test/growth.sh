#!/bin/sh
# Each script here is huge in one way. It takes a second or two if the time grows in step with its
# size, and far longer if it grows with the square.
set -e
status=0

# Rehearses the script that an awk program prints, in which n is its size.
rehearse() {
  awk -v n=150000 "BEGIN { $2 }" > script
  (ulimit -t 20; exec "$PROGRAM" --tries 3 script) > out || { echo "$1: exit code $?"; status=1; }
}

rehearse "many permits, each on its own point" '
  for (i = 0; i < n; i++) print "point p" i " holes 1\npermit j" i " covers p" i
  print "crew c\n06:00 shift w"
  for (i = 0; i < n; i++) print "07:00 w locks p" i "\n07:00 w opens j" i
  for (i = 0; i < n; i++) print "08:00 w closes j" i "\n08:00 w unlocks p" i'

rehearse "many permits, one after another on the same point" '
  print "point p holes 1"
  for (i = 0; i < n; i++) print "permit j" i " covers p"
  print "crew c\n06:00 shift w"
  for (i = 0; i < n; i++) {
    print "07:00 w locks p\n07:00 w opens j" i "\n07:00 w closes j" i "\n07:00 w unlocks p"
  }'

rehearse "one permit that covers many points, while many others are unlocked" '
  for (i = 0; i < n; i++) print "point p" i " holes 1\npoint q" i " holes 1"
  printf "permit j covers"
  for (i = 0; i < n; i++) printf " p" i
  print "\ncrew c\n06:00 shift w"
  for (i = 0; i < n; i++) print "07:00 w locks p" i
  print "07:00 w opens j"
  for (i = 0; i < n; i++) print "08:00 w locks q" i "\n08:00 w unlocks q" i'

rehearse "many workers, who all hand over to one" '
  for (i = 0; i < n; i++) print "point p" i " holes 2"
  printf "crew c\n06:00 shift w"
  for (i = 0; i < n; i++) printf ", w" i
  for (i = 0; i < n; i++) printf "\n07:00 w" i " locks p" i
  printf "\n18:00 shift w"
  for (i = 0; i < n; i++) printf ", w for w" i'

rehearse "many crews, on one hasp in one minute" '
  print "point p holes " n
  for (i = 0; i < n / 3; i++) print "crew c" i "\n06:00 shift w" i "\n07:00 w" i " locks p"'

rehearse "one worker on many permits, who unlocks other points and then hands over" '
  for (i = 0; i < n; i++) print "point p" i " holes 2\npermit j" i " covers p" i
  print "point q holes 1\ncrew c\n06:00 shift w"
  for (i = 0; i < n; i++) print "07:00 w locks p" i "\n07:00 w opens j" i "\n07:00 w signs on j" i
  for (i = 0; i < n; i++) print "08:00 w locks q\n08:00 w unlocks q"
  print "18:00 shift v for w"'

rehearse "many open permits on one point, which a worker who is on another keeps unlocking" '
  print "point p holes 2\npoint q holes 1\npermit k covers q"
  for (i = 0; i < n; i++) print "permit j" i " covers p"
  print "crew c\n06:00 shift v, w\n06:10 v locks p"
  print "06:10 w locks q\n06:10 w opens k\n06:10 w signs on k"
  for (i = 0; i < n; i++) print "07:00 v opens j" i "\n07:00 w locks p\n07:00 w unlocks p"'

rehearse "many workers on one permit, who all hand over to one" '
  print "point p holes " n + 1 "\npermit j covers p"
  printf "crew c\n06:00 shift w"
  for (i = 0; i < n; i++) printf ", w" i
  printf "\n06:10 w locks p\n06:10 w opens j"
  for (i = 0; i < n; i++) printf "\n07:00 w" i " locks p\n07:00 w" i " signs on j"
  printf "\n18:00 shift w"
  for (i = 0; i < n; i++) printf ", w for w" i'

rehearse "many crews, who sign on to one permit in one minute" '
  print "point p holes " n "\npermit j covers p"
  print "crew c\n05:00 shift w\n05:00 w locks p\n05:00 w opens j"
  for (i = 0; i < n / 3; i++) {
    print "crew c" i "\n06:00 shift w" i "\n07:00 w" i " locks p\n07:00 w" i " signs on j"
  }'

rehearse "one permit that's extended to many points, with a worker on it who then hands over" '
  for (i = 0; i < n; i++) print "point p" i " holes 2"
  print "point q holes 2\npermit j covers q\ncrew c\n06:00 shift w"
  print "06:10 w locks q\n06:10 w opens j\n06:10 w signs on j"
  for (i = 0; i < n; i++) print "07:00 w locks p" i "\n07:00 w extends j to p" i
  print "18:00 shift v for w"'

rehearse "many permits that are extended to one point, which has many locks" '
  print "point p holes " n "\npoint q holes 1"
  for (i = 0; i < n; i++) print "permit j" i " covers q"
  printf "crew c\n06:00 shift w"
  for (i = 0; i < n; i++) printf ", w" i
  print "\n06:10 w locks q"
  for (i = 0; i < n; i++) {
    print "07:00 w" i " locks p\n07:00 w opens j" i "\n07:00 w extends j" i " to p"
  }'

rehearse "many crews, who extend one permit in one minute" '
  for (i = 0; i < n / 3; i++) print "point p" i " holes 1"
  print "point q holes 1\npermit j covers q"
  print "crew c\n05:00 shift w\n05:00 w locks q\n05:00 w opens j"
  for (i = 0; i < n / 3; i++) {
    print "crew c" i "\n06:00 shift w" i "\n07:00 w" i " locks p" i
    print "07:00 w" i " extends j to p" i
  }'

rehearse "many crews, who each stop early with a lock on" '
  print "point p holes " n
  for (i = 0; i < n / 3; i++) print "crew c" i "\n06:00 shift w" i "\n07:00 w" i " locks p"
  print "crew c\nday 2\n07:00 shift w"'
test "$(grep -c '^Warning: crew' out)" = 50000 || { echo "not every crew was warned of"; status=1; }

exit $status
