#!/bin/sh
# Runs the built program, $PROGRAM, on whole years. It runs in an empty folder.
set -eu

expect_line() {
  grep -qxF -- "$1" out || { echo "missing line: $1"; exit 1; }
}

expect_rows() {
  found=$(grep -c "^[0-9]\{4\}-.*$2" out || true)
  [ "$found" = "$1" ] || { echo "expected $1 rows with '$2', but found $found"; exit 1; }
}

# A town with daylight saving, and a dimming period inside the hour that's skipped and repeated.
"$PROGRAM" --year 2027 --latitude 51.5074 --longitude -0.1278 --on -4 --off -3 \
  --utc-offset +00:00 --dst-start 'last Sun Mar 01:00' --dst-end 'last Sun Oct 02:00' \
  --dim 23:00-05:00=50 --dim 01:15-01:45=30 > out
expect_rows 365 'down to 30%'
expect_rows 365 'up to 50%'
expect_rows 2 changes
expect_line 'Place    51.5074 degrees north, 0.1278 degrees west'
expect_line 'Clocks   2027-03-28 01:00+00:00 becomes 2027-03-28 02:00+01:00'
expect_line '         2027-10-31 02:00+01:00 becomes 2027-10-31 01:00+00:00'
expect_line "2027-10-31 Sun  changes  14h40m     50%  01:15+01:00 down to 30%, \
01:45+01:00 up to 50%, 05:00+00:00 up to 100%, 06:37+00:00 off, 16:57+00:00 on at 100%, \
23:00+00:00 down to 50%"

# At a pole, lamps switch twice a year.
"$PROGRAM" --year 2028 --latitude -90 --longitude 0 --on -0.833 --utc-offset +12:00 > out
expect_rows 366 ''
expect_rows 364 'all day$'
expect_line 'Clocks   UTC+12:00 all year'

# The most work: a dimming period for every minute, and a sun that never leaves twilight.
periods=$(awk 'BEGIN {
  for (m = 0; m < 1440; m++)
    printf "--dim %02d:%02d-%02d:%02d=%d ", m / 60, m % 60, (m + 1) / 60, (m + 1) % 60, 1 + m % 100
}')
"$PROGRAM" --year 2200 --latitude 90 --longitude 180 --on 90 --off -90 --utc-offset -23:59 \
  $periods > out
expect_rows 365 'on all day, 00:00 down to 1%, 00:01 up to 2%, .*, 23:59 up to 40%$'
expect_line 'Lit in 2200: 8760h00m'

# The longest list: the header, the start and an event for every minute. Clocks move as far as they
# can, so nearly a day is skipped, and later repeated.
"$PROGRAM" --year 2200 --latitude 90 --longitude 180 --on 90 --off -90 --utc-offset -23:59 \
  --dst-start '1 Apr 00:00' --dst-end '1 Oct 23:59' --dst-shift 1439 $periods --csv > out 2> warnings
expect_line 'date,time,power,note'
expect_rows 525601 ''
expect_rows 1439 ',dimming (for the skipped ..:..)$'
expect_rows 1439 ',dimming (UTC+00:00)$'

# The first event shares the start's minute, and the skipped ones share the jump's.
printf 'lamps: warning: a time on %s repeats or goes back, so keep every row in the order listed\n' \
  2200-01-01 2200-04-01 | cmp - warnings

# A period of its own for every night, which switches off for two hours across midnight.
set --
for month in Jan:31 Feb:29 Mar:31 Apr:30 May:31 Jun:30 Jul:31 Aug:31 Sep:30 Oct:31 Nov:30 Dec:31; do
  for day in $(seq "${month#*:}"); do
    set -- "$@" --dim "23:00-01:00=0 in $day ${month%:*}"
  done
done
"$PROGRAM" --year 1800 --latitude 90 --longitude 180 --on 90 --off -90 --utc-offset +23:59 \
  "$@" --undimmed '31 Dec' > out
expect_rows 364 '23:00 off'
expect_rows 364 '01:00 on at 100%'
expect_line 'Lit in 1800: 8032h00m'

# A refused value is quoted whole, even if it's about as long as an argument can be.
dates=$(awk 'BEGIN { for (i = 0; i < 18000; i++) printf "24 Dec," }')
code=0
"$PROGRAM" --year 2027 --latitude 0 --longitude 0 --on 0 --utc-offset +00:00 \
  --undimmed "$dates$(printf '\377')" > out 2> refusal || code=$?
[ "$code" = 2 ] && [ ! -s out ] && [ "$(wc -l < refusal)" -eq 1 ] || { echo 'not refused'; exit 1; }
case $(cat refusal) in
  "lamps: --undimmed '$dates\\x{ff}' has to be real dates "*' (see --help)') ;;
  *) echo 'the long value is not quoted whole'; exit 1 ;;
esac

# Lost output is reported.
if [ -w /dev/full ]; then
  for layout in '' --csv; do
    code=0
    "$PROGRAM" --year 1800 --latitude 0 --longitude 0 --on 0 --utc-offset +00:00 $layout \
      > /dev/full 2> out || code=$?
    [ "$code" = 3 ] || { echo "expected exit code 3, but got $code"; exit 1; }
    grep -q 'the calendar is incomplete' out
  done

  # Some of the rows may have got out, so their warning isn't lost with the rest.
  "$PROGRAM" --year 1800 --latitude 0 --longitude 0 --on 0 --utc-offset +00:00 --csv \
    --dim 00:00-05:00=50 > /dev/full 2> out || true
  grep -q 'warning: a time on 1800-01-01' out
fi
