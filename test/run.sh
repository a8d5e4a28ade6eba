#!/bin/sh
# Runs the built program, $PROGRAM, on the example, then edits the plan and runs it again.
set -e

example=$(dirname "$0")/../example
cp "$example/school.plan" plan

build() {
  "$PROGRAM" build plan --clock "$example/london.clock" --from 2027-01-01 --to 2027-07-31 --out site
}

identifiers() { grep '^UID:' site/people/ann.ics | sort; }

build
test "$(ls site/audiences site/people | grep -c -e '\.ics$' -e '\.html$')" = 6
test "$(grep -c '<section>' site/people/ann.html)" = 7
identifiers > before
test -s before
test -z "$(uniq -d before)"
for name in concert_event sports_event february_break spring_begins spring_ends; do
  grep -q "^UID:$name@riverside.example" before
done

# The briefing is the plan's last series, so these lines edit it.
cat >> plan <<'END'
  move 2027-01-08 to 2027-04-06
  cancel 2027-01-11
  from 2027-04-12 meets every Tuesday and Friday
END

# Postponing an event, or making it last all day, keeps its identifier too.
sed -e 's/dates 2027-03-18/dates 2027-03-23/' -e '/at 19:00 to 21:00/d' plan > edited
mv edited plan
build
grep -q '^DTSTART;VALUE=DATE:20270323' site/people/ann.ics
identifiers | diff before -
grep -q '^DTSTART:20270406T071500Z' site/people/ann.ics
test "$(grep -c '^DTSTART:20270108' site/people/ann.ics)" = 0

echo '  cancel 2027-01-12' >> plan
code=0
build 2> errors || code=$?
test "$code" = 1
grep -q 'briefing has no meeting to cancel on 2027-01-12' errors
