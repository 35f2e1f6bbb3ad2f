#!/bin/sh
# Runs each command on a game of 200,000 events, which is some 400 times a real one.
set -eu

"$PROGRAM" game new
awk 'BEGIN {
  print "add home lineup a b c d e"
  print "add away lineup v w x y z"
  print "add away sub u for z"
  for (i = 0; i < 50000; i++) {
    print "add home sub f for a"
    print "add home made f 2 assist b"
    print "add home sub a for f"
    print "add away made v 3"
  }
}' | "$PROGRAM" game apply | tail -n 1 | grep -qx 'added 200003'

"$PROGRAM" game add home made a 1 | grep -qx 'added 200004'
"$PROGRAM" game amend 3 away sub t for z | grep -qx 'amended 3'
"$PROGRAM" game insert 4 home made a 3 | grep -qx 'inserted 200005'
"$PROGRAM" game delete 5 | grep -qx 'deleted 5'

# This many corrections cause a compaction.
awk 'BEGIN { for (i = 1; i <= 100; i++) print "delete " 5 + 4 * i }' | "$PROGRAM" game apply > out
test "$(ls game | tr '\n' ' ')" = 'events.1 head '

"$PROGRAM" game check | grep -qx 'ok: the views equal a recomputation from 199,904 events'
test "$("$PROGRAM" game events | wc -l)" -eq 199904
"$PROGRAM" game players | grep -q '^home  f  *99798 '
"$PROGRAM" game lineups | grep -q '^away  t v w x y .* 150000  *99802  *+50198$'

# The same size again with a clock, as 25,000 periods of the greatest length.
"$PROGRAM" timed new
awk 'BEGIN {
  print "add home lineup a b c d e"
  print "add away lineup v w x y z"
  for (i = 0; i < 25000; i++) {
    print "add period 99:59"
    print "add 90:00 home sub f for a"
    print "add 80:00 home made f 2 assist b"
    print "add 70:00 home sub a for f"
    print "add 60:00 away made v 3"
    print "add away foul w"
    print "add 0:00 home made a 1"
    print "add end"
  }
}' | "$PROGRAM" timed apply | tail -n 1 | grep -qx 'added 200002'

# A new first period renumbers all the others.
printf 'insert 3 period 0:01\ninsert 3 end\n' | "$PROGRAM" timed apply > out
"$PROGRAM" timed amend 4 91:00 home sub f for a | grep -qx 'amended 4'
"$PROGRAM" timed add period 5:00 | grep -qx 'added 200005'
"$PROGRAM" timed add end | grep -qx 'added 200006'

"$PROGRAM" timed check | grep -qx 'ok: the views equal a recomputation from 200,006 events'
"$PROGRAM" timed players | grep -q '^home  f  *500001:00  *50000 '
"$PROGRAM" timed lineups | grep -q '^away  v w x y z  *2499588:21  *75000 '
"$PROGRAM" timed score > out
grep -q '^home  0  3  3 .* 3  *0  75000$' out
grep -qx 'period 25002 ended' out

# A rename of 75,001 events leaves the score alone, and so does one of a single lineup.
"$PROGRAM" timed rename home a 1 | grep -qx 'renamed a to 1 in 75001 events'
"$PROGRAM" timed rename away z 0 | grep -qx 'renamed z to 0 in 1 event'
"$PROGRAM" timed check | grep -qx 'ok: the views equal a recomputation from 200,006 events'
"$PROGRAM" timed lineups | grep -q '^away  0 v w x y  *2499588:21  *75000 '
"$PROGRAM" timed score | cmp - out

# If a file is in the way, such a rename stays in the log. That took 24 s to read without an index.
echo mine > timed/events.3
"$PROGRAM" timed rename home 1 a 2> err | grep -qx 'renamed 1 to a in 75001 events'
grep -q 'events.3 is in the way' err
timeout 10 "$PROGRAM" timed check | grep -q '^ok'
mv timed/events.3 backup
"$PROGRAM" timed rename away 0 z > out
test "$(ls timed | tr '\n' ' ')" = 'events.2 head '

# A join's warning has every id, on one line.
"$PROGRAM" timed add home lineup g h i j k > out
"$PROGRAM" timed rename home a g 2> err > out
test "$(wc -l < err)" -eq 1
test "$(cut -d : -f 3 err | wc -w)" -eq 75001
