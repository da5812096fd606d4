#!/bin/sh
# However an input and --svg name the same file, $PROGRAM refuses to save the picture over it.
set -eu

printf 'store,region,hours\nAyr,North,24/7\n' > stores.csv
printf 'stores,from,until\nAyr,2027-01-04,2027-01-05\n' > windows.csv
printf 'time,store,server\n2027-01-04T10:00:00Z,Ayr,a\n' > log.csv
cat log.csv stores.csv windows.csv > before

# Takes the log, the stores, the windows and the picture.
run() {
  "$PROGRAM" "$1" --stores "$2" --maintenance "$3" --svg "$4" --from 2027-01-04 --until 2027-01-05
}

refused() {
  status=0
  run "$@" > report 2> message || status=$?
  cat log.csv stores.csv windows.csv | cmp - before || { echo "an input was lost: $*"; exit 1; }
  [ "$status $(cat message)" = "2 strips: --svg names one of the inputs" ] \
    || { echo "it wasn't refused: $*"; exit 1; }
}

for file in log.csv stores.csv windows.csv; do
  ln -s $file soft-$file
  ln $file hard-$file
done

for way in "" ./ soft- hard-; do
  for file in log.csv stores.csv windows.csv; do
    refused log.csv stores.csv windows.csv "$way$file"
  done

  refused - stores.csv windows.csv "${way}log.csv" < log.csv
  refused /dev/stdin stores.csv windows.csv "${way}log.csv" < log.csv
  refused log.csv /dev/stdin windows.csv "${way}stores.csv" < stores.csv
done

# Any other file may be replaced, whether standard input is a file or a pipe.
cp log.csv one.svg
cp log.csv two.svg
run - stores.csv windows.csv one.svg < log.csv > report
cat log.csv | run - stores.csv windows.csv two.svg > report
grep -q '^<svg ' one.svg
cmp one.svg two.svg
