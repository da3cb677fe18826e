#!/bin/sh
# Takes the built program through a draft, her answer to its question, and a mistake.
set -e

cat > log.csv <<'END'
time,event,app,detail
2027-01-05 09:00,window,Figma,Acme logo
2027-01-05 10:00,window,Safari,Serif fonts
2027-01-05 10:30,window,Figma,Birch label
2027-01-05 11:00,idle,,
END

"$PROGRAM" log.csv Clients/Acme/ Clients/Birch/ > draft
grep -q 'Birch  *30m to bill' draft
grep -q 'Doubtful, and not billed  30m' draft

"$PROGRAM" log.csv Acme Birch --questions > questions
sed 's/?$/Birch/' questions > decisions
"$PROGRAM" --round 15 --decisions decisions log.csv Acme Birch > draft
grep -q 'Birch  1h 00m to bill' draft
if grep -q Doubtful draft; then exit 1; fi

code=0
"$PROGRAM" missing.csv Acme 2> error || code=$?
test "$code" = 2
grep -q 'no such file' error
