# timesheet

Rebuilds a designer's billable work from her own log of windows, saved files and idle periods. It prints a draft timesheet with the evidence for each entry, and a short list of doubtful stretches. It only reads the log and your decisions, and has no access to the network.

    stet build -o tmp/timesheet
    tmp/timesheet demo/week.csv Acme Birch

After the log come your clients' folders, by name or by path, so `~/Clients/*` works too. Part of the draft looks like this:

    Tuesday 2027-01-05
      Acme   3h 15m to bill  3h 20m worked
      Birch  1h 30m to bill  1h 35m worked
      Total  4h 45m to bill  4h 55m worked

      09:00-11:56  Acme  2h 50m
        09:00-09:12     12m  Mail: Acme: brief for the new mark, round 2 [the title names the client]
        09:12-09:25     13m  Safari: wading birds - Pinterest [a short gap in the client's work]
        09:25-10:20     55m  Illustrator: heron.ai [saved in the client's folder]

    Doubtful, and not billed  58m

      2027-01-05 13:30-13:48,13:50-14:15  43m  amid work for Acme and Birch
        13:30-13:48  18m  Safari: Slab serifs - MyFonts
        13:50-14:15  25m  Illustrator: Untitled-1

| Option | What it does |
|-|-|
| `--round 6` | Bills in steps of 6 minutes instead of 15. |
| `--alias "Jo Park=Birch"` | Gives a client another name. You can repeat it. |
| `--personal "my bank"` | Sets apart windows with those words in their app or title. You can repeat it. |
| `--questions` | Prints only the doubts, as decisions to fill in. |
| `--decisions FILE` | Applies your decisions. |
| `--full` | Also lists windows and doubts of under a minute. |

It exits with 1 for a mistake in a file, 2 for a wrong command line or a file that it can't read, and 3 if its output was lost.

## Deciding

    tmp/timesheet demo/week.csv Acme Birch --questions >> tmp/decisions.txt

In that file, replace each `?` with a client, or with `-` to bill nobody. You can split a line, or add your own to overrule any part of the draft:

    2027-01-05 13:30-13:48 Acme
    2027-01-05 13:50-14:15 Birch
    2027-01-06 11:05-11:20 -

Then draft again:

    tmp/timesheet demo/week.csv Acme Birch --decisions tmp/decisions.txt

## The log

It's a CSV in UTF-8, and its lines are put in order of time for you.

    time,event,app,detail
    2027-01-05 09:25,window,Illustrator,heron.ai @ 200%
    2027-01-05 09:58:30,save,Illustrator,~/Clients/Acme/heron.ai
    2027-01-05 10:56,idle,,
    2027-01-05 13:00,active,,
    2027-01-05 13:20,idle,,

- `window` says that a window came to the front, and gives its title.
- `save` says that an app saved or exported a file. Spell the app as in its `window` lines.
- `idle` says that you left, and lasts until `active`. End the log with one.
- Times are by your own clock. If they all have an offset, as in `2027-01-05T09:25:00+01:00`, work across a change of the clocks is counted correctly too.

## How it places your time

1. A window has a **clear owner** if its title names one client, if you saved or exported from it into their folder, or if it shows a file that you saved for them in the same sitting.
2. Music, and mail or chat that points to no client, are **interruptions**.
3. Any other window goes to the **client next to it**, if it fills a short gap in their work or shares a distinctive word with it, and no other client is on its other side.
4. The rest is **doubtful**, and isn't billed.
5. Each client's day is rounded to the nearest step, but up only if rounding the others down pays for it.

NOTES.md has the details.

## What's proved, and what's tested

Proved, for every input:
- Of the stretches in the ledger that the timesheet is made from, no two that have different clients touch the same minute, and no second is assigned twice.
- A day's bills never add up to more than the time assigned to clients that day. Rounding adds at most half a step to a client's time, and takes away less than a step.
- A save counts as your own only if the app in front made it, during that visit to the window.
- Placing never assigns unclear work whose nearest clear work in the sitting, before and after it, is for two different clients, and never moves clear work to another client.
- Applying a decision, or entering a stretch in the ledger, neither adds time nor loses any.

Only tested: reading your files, finding idle time and sittings, telling your saves from the same app's autosaves, recognizing clients and interruptions, that work which can be placed is, which times a decision covers, revising guesses after a decision, dividing the ledger among days and clients, and printing. Generated days are also checked from log to timesheet against a second-by-second model.
