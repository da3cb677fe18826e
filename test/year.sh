#!/bin/sh
# Drafts and invoices a busy year: 240 days of eight hours, with a new window every 20 seconds.
set -e

awk 'BEGIN {
  print "time,event,app,detail"
  for (day = 0; day < 240; day++) {
    date = sprintf("2026-%02d-%02d", int(day / 20) + 1, day % 20 + 1)
    print date " 09:00,active,,"
    for (turn = 0; turn < 1440; turn++) {
      at = sprintf("%s %02d:%02d:%02d", date, 9 + int(turn / 180), int(turn / 3) % 60, turn % 3 * 20)
      client = turn < 720 ? "Acme" : "Birch"
      file = turn < 720 ? "heron.ai" : "wheat.ai"
      if (turn % 3 == 1) {
        print at ",window,Safari,Page " turn
      } else {
        print at ",window,Illustrator," file
        print at ",save,Illustrator,Clients/" client "/" file
      }
    }
    print date " 17:00,idle,,"
  }
}' > year.csv

"$PROGRAM" year.csv Acme Birch > draft
grep -q 'Acme  *960h 00m to bill' draft
grep -q 'Total  1920h 00m to bill  1920h 00m worked' draft

"$PROGRAM" year.csv Acme Birch --from 2026-01-02 --invoice Acme --rate 99999999.99 > invoice
grep -qx '2026-12-20,4:00,399999999.96,heron.ai' invoice
grep -qx 'Total,956:00,95599999990.44,' invoice

# Without her saves, every day needs describing. Each of its 240 pages has only 20 seconds.
grep -v ',save,' year.csv | sed 's/heron.ai/Acme mark/; s/wheat.ai/Birch label/' > unsaved.csv
"$PROGRAM" unsaved.csv Acme Birch --invoice Acme --describe > described
test "$(grep -c ',4:00,,,Illustrator: Acme mark$' described)" = 240

# Each day adds another logo.sketch, which she goes back to all day. It looks personal, so she's asked.
awk -F, -v OFS=, '
  $2 == "save" { if (day != substr($1, 1, 10)) { day = substr($1, 1, 10); print $1, $2, $3, "Acme/" day "/logo.sketch" }; next }
  $3 == "Illustrator" { $4 = "logo" }
  $3 == "Safari" { $3 = "Mail" }
  { print }' year.csv > namesakes.csv
"$PROGRAM" namesakes.csv Acme Birch --personal logo --full --invoice Acme 2> warning > invoice
grep -q '1280h 00m is still doubtful' warning
