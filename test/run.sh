#!/bin/sh
# Runs the built program, $PROGRAM, on real files and pipes, and on a very long list.
set -eu

# 200,000 segments along the equator, each with 111 m of route and 115 m of cable.
awk 'BEGIN {
  print "position,P0,0,-100.000"
  for (i = 1; i <= 200000; i++) printf "segment,111,115,LW\nposition,P%d,0,%.3f\n", i, i / 1000 - 100
}' > long.csv

"$PROGRAM" check long.csv > out
grep -qx 'cable length: 23000000 m' out

"$PROGRAM" locate long.csv 5750023 --from P200000 > out
grep -qx 'estimated position: 0.000000, 49.999800' out

# Each position but the last has a reading of one fault, 20 m short of P200000.
awk 'BEGIN {
  for (i = 0; i < 200000; i++) printf "reading,P%d,P200000,%d,%d,0%%\n", i, 22999980 - 115 * i, 5 + i
}' > readings.csv
"$PROGRAM" search long.csv readings.csv > out
grep -qx 'fault 1 of 1: 22999975 m to 22999985 m of cable from P0, 15 m to 25 m from P200000' out

# The vaguest reading allows the whole cable.
echo reading,P200000,P0,1000000000,1000000000,10% > vague.csv
"$PROGRAM" search long.csv vague.csv > out
[ "$(grep -c '^position: ' out)" = 200001 ]
[ "$(grep -cx 'cable: 115 m (LW)' out)" = 200000 ]

# This takes out P100000, and 100 m of cable around it.
cat > repair.csv <<END
cut,P200000,11499950,11500050
position,RJ1,0,0.0004
segment,,900,spare
position,RJ2,0,-0.0004
END
"$PROGRAM" splice long.csv repair.csv -o revised.csv 2> err
grep -qx 'cable length: 23000000 m - 100 m removed + 900 m inserted = 23000800 m' err

# Every line outside the repair is as it was.
{
  printf '%s\n' length,23000800 removed,P100000
  head -n 199999 long.csv
  printf '%s\n' segment,65,65,LW position,RJ2,0,-0.0004 segment,89,900,spare \
    position,RJ1,0,0.0004 segment,65,65,LW
  tail -n 199999 long.csv
} > expected.csv
cmp expected.csv revised.csv

# A rename changes one line, and adds one for the old name.
"$PROGRAM" rename revised.csv rj1 'Joint 7' -o renamed.csv 2> err
grep -qx 'renamed: RJ1 to Joint 7' err
{
  printf '%s\n' length,23000800 removed,P100000 removed,RJ1
  tail -n +3 revised.csv | sed 's/^position,RJ1,/position,Joint 7,/'
} > expected.csv
cmp expected.csv renamed.csv

# A list can go down a pipe.
"$PROGRAM" splice long.csv repair.csv 2> err | "$PROGRAM" check /dev/stdin > out
grep -qx 'cable length: 23000800 m' out

# A repair that cuts out all but the shores leaves 200,001 names to remember, RJ1 among them.
cat > whole.csv <<END
cut,P0,0,23000800
position,WJ1,0,-100
segment,,24000000
position,WB,0,0
segment,,12000000
position,WJ2,0,100
END
"$PROGRAM" splice revised.csv whole.csv -o relaid.csv 2> err
[ "$(grep -c '^removed,' relaid.csv)" = 200001 ]
code=0
"$PROGRAM" splice relaid.csv repair.csv > out 2> err || code=$?
[ "$code" = 1 ]
grep -q 'RJ1 was removed' err

# Every reading but the one from P0 is now from a removed position.
code=0
"$PROGRAM" search relaid.csv readings.csv > out 2> err || code=$?
[ "$code" = 1 ]
[ ! -s out ]
[ "$(grep -c 'was removed from the list' err)" = 199999 ]
