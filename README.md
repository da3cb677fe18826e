# timesheet

Rebuilds a designer's billable work from her own log of windows, saved files and idle periods. It prints a draft timesheet with the evidence for each entry and a short list of doubtful stretches, or one client's invoice. It only reads the log and your decisions, and has no access to the network.

    stet build -o tmp/timesheet
    tmp/timesheet demo/week.csv Acme Birch

After the log come your clients' folders, by name or by path, so `~/Clients/*` works too. A client is known by the last name in the path, so Acme/Brand and Birch/Brand are refused together. Part of the draft looks like this:

    Tuesday 2027-01-05
      Acme   3h 15m to bill  3h 20m worked
      Birch  1h 30m to bill  1h 35m worked
      Total  4h 45m to bill  4h 55m worked

      09:00-11:56  Acme  2h 50m
        09:00-09:12     12m  Mail: Acme: brief for the new mark, round 2 [the title names the client]
        09:12-09:25     13m  Safari: wading birds - Pinterest [a short gap in the client's work]
        09:25-10:20     55m  Illustrator: heron.ai [saved in the client's folder]

    Doubtful, and not billed  58m

      2027-01-05 13:30-13:48,13:50-14:15  43m  amid work for Acme and Birch
        13:30-13:48  18m  Safari: Slab serifs - MyFonts
        13:50-14:15  25m  Illustrator: Untitled-1

| Option | What it does |
|-|-|
| `--round 6` | Bills in steps of 6 minutes instead of 15. |
| `--alias "Jo Park=Birch"` | Gives a client another name. You can repeat it. |
| `--personal "my bank"` | Sets apart windows with those words in their app or title. You can repeat it. |
| `--questions` | Prints only the doubts, as decisions to fill in. |
| `--decisions FILE` | Applies your decisions. |
| `--full` | Also lists windows and doubts of under a minute. |
| `--from 2027-01-04`, `--to 2027-01-08` | Shows and totals only those days, both included. Either may be given alone. The whole log and all your decisions are still checked, and used to place your time. |
| `--invoice Acme` | Prints only that client's invoice, as CSV. |
| `--rate 80` | Gives the invoice a price for each hour, such as 80 or 72.50. |
| `--describe` | Says what you worked on, where a line of the invoice has no files. |

It exits with 1 for a mistake in a file, 2 for a wrong command line or a file that it can't read, and 3 if its output was lost.

## Deciding

    tmp/timesheet demo/week.csv Acme Birch --questions >> tmp/decisions.txt

In that file, replace each `?` with a client, or with `-` to bill nobody. You can split a line, or add your own to overrule any part of the draft:

    2027-01-05 13:30-13:48 Acme
    2027-01-05 13:50-14:15 Birch
    2027-01-06 11:05-11:20 -

On a day when your clock changes, a time may come twice. So that day's questions also say which clock they mean, as in `2027-10-31 UTC+01:00 02:00-02:30 ?`.

Then draft again:

    tmp/timesheet demo/week.csv Acme Birch --decisions tmp/decisions.txt

## Invoicing

    tmp/timesheet demo/week.csv Acme Birch --from 2027-01-04 --to 2027-01-08 --invoice Acme --rate 80

That prints a CSV with a line for each day that has time to bill to the client, whom you can give by name or alias:

    date,time,amount,files
    2027-01-05,3:15,260.00,heron.ai
    Total,3:15,260.00,

- `time` is the draft's time to bill. Each day's amount is rounded to the nearest cent, and the total adds up the lines. Without `--rate`, the amounts are empty.
- `files` has the files that you saved into their folder, under their entries that day. It leaves out one that's also inside another client's folder, or whose name names another client or has a `--personal` phrase. Names match in whole words, so like-birch.ai is left out but BirchLogo.ai isn't. If `files` would start like a formula, an apostrophe comes first.
- If `--questions` would still ask anything about the period, standard error says how much time that is.

With `--describe`, the invoice has a last column, `work`:

    date,time,amount,files,work
    2027-01-05,1:30,120.00,wheat.ai,
    2027-01-06,1:30,120.00,,Figma: Birch packaging
    Total,3:00,240.00,,

- `work` is filled only where a day's `files` is empty. It's the window that you spent longest in under their entries that day, written as in the draft. In a tie, it's the first. It gets an apostrophe as `files` does.
- A window is passed over if it has no title, has a `--personal` phrase, names another client anywhere, even in the app's name, or names a file that you didn't save into their folder. If none is left, `work` is empty.
- A file is known by an ending with a letter in it, such as .pdf or .3dm, or by your saves of it. So "10.30am" is passed over too, but "v2.1" isn't. Any other title can appear, so read the column before you send it.

## The log

It's a CSV in UTF-8, and its lines are put in order of time for you. Lines with the same time have to be in the order that they happened.

    time,event,app,detail
    2027-01-05 09:25,window,Illustrator,heron.ai @ 200%
    2027-01-05 09:58:30,save,Illustrator,~/Clients/Acme/heron.ai
    2027-01-05 10:56,idle,,
    2027-01-05 13:00,active,,
    2027-01-05 13:20,idle,,

- `window` says that a window came to the front, and gives its title.
- `save` says that an app saved or exported a file. Spell the app as in its `window` lines.
- `idle` says that you left, and lasts until `active`. End the log with one.
- A **silence** is over 2 hours with no `window`, `idle` or `active` line while you aren't idle. Over 15 minutes is enough if it ends with `active`, as when a laptop wakes. A sleep of up to 2 hours that ends any other way can't be seen, and counts as time in the window that was in front. Of a silence of over 24 hours, only the first day is listed, and a note says so.
- Times are by your own clock. If they all have an offset, as in `2027-01-05T09:25:00+01:00`, work across a change of the clocks is counted correctly too.

## How it places your time

1. A window has a **clear owner** if its title names one client, if you saved or exported from it into their folder, or if it shows a file that you saved for them in the same sitting.
2. Music, and mail or chat that points to no client, are **interruptions**. Going back to a client's file isn't one, even if its name has a site's, as "heron - Facebook" does. If it has a `--personal` phrase, it's doubtful.
3. Any other window goes to the **client next to it**, if it fills a short gap in their work or shares a distinctive word with it, and no other client is on its other side. A silence counts as a client's side if its title, your saves in it or your decision point to them.
4. The rest is **doubtful**, and isn't billed.
5. Each client's day is rounded to the nearest step, but up only if rounding the others down pays for it.

Your home folder, such as /Users/jo, points to no client when a path starts with it.

A title's last part, after ` - `, ` – ` or ` — `, names no client and shares no word if it's the app's name as your log spells it, or Google Chrome, Microsoft Edge or Mozilla Firefox, in any case. A site's name still counts, so "Flats - Google Search" shares a word with a client's google-ads.ai. So does the app's name anywhere else, even as the whole title.

The log can't tell an autosave from your own save. So a window can go to the wrong client if the app in front autosaves their file, that file fits the title, and nothing else points to the real owner. It could be their logo.ai behind "logo.ai", or their logo-old.pdf, which looks like its export. The entry lists the saved path, as their invoice may its name, and a decision overrules it.

NOTES.md has the details.

### Titles that are understood

A title shows the file whose whole name starts it, or follows the app's name, whatever marks the name has. These all count:

| Form | Example |
|-|-|
| The name, or its path | `[WIP] heron.ai`, `~/Clients/Acme/heron.ai` |
| With a star, a zoom level or other text after it | `*heron.ai - Illustrator`, `heron.ai* @ 200% (RGB/Preview)`, `heron.svg: 2` |
| After the app's name | `Illustrator - [heron.ai]`, `Adobe Illustrator 2027 - heron.ai` |
| Without its ending, alone or before a mark | `heron [v2]`, `heron [v2] — Edited` |
| GIMP's | `*heron.xcf-1.0 (RGB color, 2 layers) 800x600 – GIMP` |

The marks are ` - `, ` – `, ` — `, ` | `, ` @ `, ` (`, `[`, `]` and `*`. A longer name is another file, so `heron - logo.ai`, `logo (1).pdf` and `logo.ai-old` don't show logo.ai. But only a common format shows that a name goes on after a mark or a blank, so `logo (1)` and `logo (1).kra` may be taken for it. Your saves are ignored if a title starts with anything else, as `● heron.ai` does.

A picture or a PDF is an export if it comes from an export dialog, or begins with the words of the name in front, as heron-dark.png does from `heron.kra`. A dot or a slash is part of that name, as in `St. Lucia` and `r/design`, unless the name looks like a file or a path:
- It looks like a file if it stops with an ending, such as .kra or .3dm, other than a common site's such as .com. More words may follow only a common format, such as .ai or .pdf. Its folders and its ending are then left out.
- It looks like a path if it starts with a slash, `~/` or a drive. Its folders are then left out.

That's the limit. Pages called `Node.js`, `Jasper.ai review` and `/r/design` pass for files, so a download of design-brief.pdf counts as the last one's export. And `work/heron` and `heron.kra 100%` pass for words, so their heron-dark.png is ignored.

## What's proved, and what's tested

The proofs start after your log, decisions and options have been read, and stop before the draft or the invoice is printed. They cover every run that finishes, and don't rule out a crash.

They take your log at its word, so a sleep that it doesn't show counts as time at the computer. They also don't show that a window goes to the right client: **recognizing clients and files in titles and paths is only tested**, and each rule below that speaks of them relies on it.

Proved of the draft (`sheet.draft` and `days.Day`):
- Each second at the computer is in the draft exactly once, under its own date. No idle second is, and no save adds any time. Time before the first or after the last `window`, `idle` or `active` line is left out. So is a silence of over 24 hours, from its first midnight on.
- A silence is billed only where you decide so, whatever was saved in it.
- No minute is billed to two clients.
- Each client's time worked is exactly the time that's assigned to them that day. A day's bills never add up to more than those times.
- Bills are whole steps, at most half a step over a client's time and less than a step under. Nobody is left half a step or more short if the day can pay for another step, and whoever is nearest to that step goes first.
- Your decisions hold for all the time at the computer that they name, and no other time is marked as decided. The exception is the rest of a minute that another client is billed for, which is set apart.

Proved of a period and an invoice (`Sheet.within`, src/invoices.stet, src/deliverables.stet and src/descriptions.stet):
- A period has exactly its own days, each just as it is in the whole draft.
- An invoice has one line for each day with time to bill to the client, in order of date. The line has that day's bill, and its price to the nearest cent, a half going up.
- The lines of invoices for two back-to-back periods add up, to the second and the cent, to those of one invoice for both. That's for the same log, decisions and other options. As your log grows, later work can change the bill for a day that you've already invoiced.
- Each file on an invoice is listed under the client's time that day, is in their folder and no other client's, and doesn't name another client. That you saved it yourself is only tested.
- `--describe` adds, drops and moves no line, and changes no line's date, time, amount or files.
- `work` is only on a line with no files. It tells of a window that's under the client's time that day, and doesn't name another client. That it names no file from outside their folder is only tested.

The next rules are each proved of one step, and only tests check that the steps are joined up correctly. In them, *clear work* is a window with a clear owner, and a *guess* is a window that goes to the client next to it.
- A sitting ends exactly where you're away for more than 15 minutes, or at a silence (`attention.sittings`).
- Within a sitting (`placement.settle`):
  - Unclear work between clear work for two different clients is assigned only by your decision.
  - A guess is for the client whose clear or decided work is nearest, on each side that has any. On a side that has none, it doesn't border on a silence that points to another client. Working out whom a silence points to is only tested.
  - No guess reaches past a window that's in doubt because it points to two clients, looks personal or may be your own file.
  - Only your decision moves clear work to another client, or takes away a stretch of it that lasts 30 seconds or more.
- After that, the only change is to set apart the rest of a minute that another client is billed for (`Ledger.of`, `days.from_ledger`).
- A save counts as yours only if it came while you were in that window, in the app that made it, and not idle. The file has to be the window's document, or else a picture or a PDF in another format (`saves.in_front`). Working out where you were, telling an export from any other picture, and that none of your own saves is missed, are only tested.

Also only tested:
- Reading your files and options, putting the log in order, refusing two folders of the same name, and leaving out your home folder.
- Recognizing interruptions and telling them from a client's files, placing all the work that can be placed, and giving a tie in rounding to whoever came first that day.
- That background saves change nothing. There are two exceptions. An autosave that looks just like your own save or export counts as yours, as explained above. And a second file of the same name can put a window in doubt, along with the guesses that rested on it, which may change who gets a brief look or a shared minute nearby.
- That an invoice leaves out personal names and windows, and lists every other file that it should, once and in order.
- That `work` is filled when it can be, with the longest window, and passes over untitled ones.
- All printing, including an invoice's CSV, its Total row and its warning, and the draft's notes and which of them a period keeps.

Generated logs are checked from their text to the draft against two models. One goes second by second through a quarter of an hour. The other covers several days and three clients, with breaks, long gaps, silences and saves in them, midnights, changes of the clocks and decisions.
