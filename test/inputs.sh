#!/bin/sh
# No command's output goes into one of its inputs, by any name or redirection.
set -eu

printf '%s\n' position,A,0,0 segment,111,115 position,B,0,0.001 > list.csv
printf '%s\n' cut,A,50,60 position,X,0,0.0004 segment,,90 position,Y,0,0.0005 > repair.csv
printf '%s\n' reading,A,B,50,5,0% > readings.csv
for input in list repair readings; do
  cp $input.csv $input.original
  ln $input.csv $input.hard
  ln -s $input.csv $input.soft
done

expect_untouched() {
  echo "trying $2"
  code=0
  eval "\"\$PROGRAM\" $2" > out 2> err || code=$?
  cmp list.original list.csv
  cmp repair.original repair.csv
  cmp readings.original readings.csv
  [ "$code" = "$1" ]
}

expect_refused() {
  expect_untouched 3 "$1"
  grep -q 'is one of the inputs' err
}

expect_silent() {
  expect_untouched 3 "$1"
  [ ! -s out ]
  [ ! -e new.csv ]
}

for name in csv hard soft; do
  for redirection in '>>' '1<>'; do
    expect_refused "check list.csv $redirection list.$name"
    expect_refused "locate list.csv 5 --from A $redirection list.$name"
    expect_refused "search list.csv readings.csv $redirection list.$name"
    expect_refused "search list.csv readings.csv $redirection readings.$name"
  done

  for way in '>>' '1<>' '-o' '-o /dev/stdout >>'; do
    expect_refused "splice list.csv repair.csv $way list.$name"
    expect_refused "splice list.csv repair.csv $way repair.$name"
    expect_refused "splice /dev/stdin repair.csv < list.csv $way list.$name"
    expect_refused "rename list.csv A C $way list.$name"
  done
done

# Nor do its messages, whether it would have worked, been refused, or failed to read or save a file.
ln -s loop loop
for name in csv hard soft; do
  for way in '2>> FILE' '2<> FILE' '>> FILE 2>&1'; do
    for input in list repair readings; do
      file=$input.csv
      redirection=$(echo "$way" | sed "s/FILE/$input.$name/")
      expect_silent "check $file $redirection"
      expect_silent "check /dev/stdin < $file $redirection"
      expect_silent "locate $file 5 --from A $redirection"
      expect_silent "rename $file A C $redirection"
      expect_silent "rename $file A C -o new.csv $redirection"
      expect_silent "rename $file A C -o nowhere/new.csv $redirection"
      for other in list.csv repair.csv readings.csv missing loop .; do
        for files in "$file $other" "$other $file"; do
          expect_silent "search $files $redirection"
          expect_silent "splice $files -o new.csv $redirection"
        done
      done
    done
  done
done

# Any other file takes the output.
"$PROGRAM" splice list.csv repair.csv >> revised.csv 2> err
"$PROGRAM" check revised.csv >> out
grep -qx 'cable length: 195 m' out
grep -q 'positions inserted: X, Y' err

# A pipe or a device may be both an input and standard error.
mkfifo pipe
exec 3<> pipe
expect_untouched 2 "splice missing pipe 2>&3"
head -n 1 <&3 | grep -q 'missing: no such file'
expect_untouched 1 "check /dev/null 2> /dev/null"

# A wrong command line has no inputs, so it's reported wherever standard error goes.
code=0
"$PROGRAM" locate list.csv 2>> list.csv || code=$?
[ "$code" = 2 ]
grep -q splicer list.csv
