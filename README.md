# timesheet

This command is for a designer who can't remember by Friday which client had Tuesday afternoon. You give it a log of your windows, saved files and idle periods, and the names of your clients' folders. It drafts a timesheet with the evidence for each entry, asks you about the time that it can't place, and then writes each client's invoice.

It doesn't record the log, so you need a logger of your own. It reads only that log and your decisions, changes no file, and has no access to the network. Its draft can be wrong, so read it, and the [known limits](#known-limits), before you send an invoice.

## From a log to an invoice

Build the program in this folder. Each example then runs as shown, on the two days in demo/week.csv.

    $ stet build -o tmp/timesheet

### 1. Keep a log

The log is a CSV file in UTF-8, like this one:

    time,event,app,detail
    2027-01-05 09:25,window,Illustrator,heron.ai @ 200%
    2027-01-05 09:58:30,save,Illustrator,~/Clients/Acme/heron.ai
    2027-01-05 10:56,idle,,
    2027-01-05 13:00,active,,
    2027-01-05 13:20,idle,,

- `window` says that a window came to the front, and gives its title.
- `save` says that an app saved or exported a file. Spell the app as in its `window` lines.
- `idle` says that you left. Only `active` ends it, since windows can come forward by themselves. End the log with `idle`, or its last window gets no time.

Times are by your own clock. If they all have an offset, as in `2027-01-05T09:25:00+01:00`, work across a change of the clocks is counted correctly too. The lines are sorted by their second, and those in the same second have to be in the order that they happened.

### 2. Read the draft

After the log come your clients' folders, by name or by path, so `~/Clients/*` works too. A client is known by the last name in the path, so Acme/Brand and Birch/Brand are refused together.

    $ tmp/timesheet demo/week.csv Acme Birch
    Tuesday 2027-01-05
      Acme   3h 15m to bill  3h 20m worked
      Birch  1h 30m to bill  1h 35m worked
      Total  4h 45m to bill  4h 55m worked

      09:00-11:56  Acme  2h 50m
        09:00-09:12     12m  Mail: Acme: brief for the new mark, round 2 [the title names the client]
        09:12-09:25     13m  Safari: wading birds - Pinterest [a short gap in the client's work]
        09:25-10:20     55m  Illustrator: heron.ai [saved in the client's folder]
                               saved ~/Clients/Acme/heron.ai
        10:26-11:32  1h 06m  Illustrator: heron.ai [shows a file that you saved for the client]
                               saved ~/Desktop/heron-dark@2x.png
        11:32-11:38      6m  Preview: heron-dark@2x.png [shows a file that you saved for the client]
        11:38-11:56     18m  Safari: heron in flight - Google Images [shares "heron" with the client's work]

      13:00-13:30  Acme  30m
        13:00-13:30  30m  Zoom: Acme review [the title names the client]

      14:15-15:50  Birch  1h 35m
        14:15-15:50  1h 35m  Illustrator: wheat.ai [saved in the client's folder]
                               saved ~/Clients/Birch/wheat.ai

      Set apart  8m
        10:20-10:26  6m  Slack: studio-chat [an interruption]
        13:48-13:50  2m  Spotify: Foals - Birch Tree [an interruption]

    Wednesday 2027-01-06
      Birch  1h 30m to bill  1h 35m worked
      Total  1h 30m to bill  1h 35m worked

      09:30-11:05  Birch  1h 35m
        09:30-11:05  1h 35m  Figma: Birch packaging [the title names the client]

    All days
      Acme   3h 15m to bill  3h 20m worked
      Birch  3h 00m to bill  3h 10m worked
      Total  6h 15m to bill  6h 30m worked

    Doubtful, and not billed  58m

      2027-01-05 13:30-13:48,13:50-14:15  43m  amid work for Acme and Birch
        13:30-13:48  18m  Safari: Slab serifs - MyFonts
        13:50-14:15  25m  Illustrator: Untitled-1

      2027-01-06 11:05-11:20  15m  it points to Acme and Birch
        11:05-11:20  15m  Numbers: Invoices for Acme and Birch

    Note: 2 background saves were ignored.

The brackets say why a window was billed or set apart. Time that's set apart or doubtful isn't billed.

### 3. Decide the doubts

`--questions` prints the doubts as lines for you to fill in:

    $ tmp/timesheet demo/week.csv Acme Birch --questions

    # Replace each ? with a client's name, or with - to bill nobody.

    # 43m, amid work for Acme and Birch
    #    13:30-13:48  18m  Safari: Slab serifs - MyFonts
    #    13:50-14:15  25m  Illustrator: Untitled-1
    2027-01-05 13:30-13:48,13:50-14:15 ?

    # 15m, it points to Acme and Birch
    #    11:05-11:20  15m  Numbers: Invoices for Acme and Birch
    2027-01-06 11:05-11:20 ?

Add them to a file of decisions:

    $ tmp/timesheet demo/week.csv Acme Birch --questions >> tmp/decisions.txt

In that file, replace each `?` with a client, or with `-` to bill nobody. You can split a line, or add your own to overrule the draft for any time at the computer. Two lines that disagree are refused. The answers in demo/decisions.txt look like this:

    $ cat demo/decisions.txt
    2027-01-05 13:30-13:48 Acme
    2027-01-05 13:50-14:15 Birch
    2027-01-06 11:05-11:20 -

On a day when your clock changes, a time may come twice. So that day's questions also say which clock they mean, as in `2027-10-31 UTC+01:00 02:00-02:30 ?`.

Give the file to every later draft and invoice, by `--decisions`. With these answers nothing is left to ask, so this prints nothing:

    $ tmp/timesheet demo/week.csv Acme Birch --decisions demo/decisions.txt --questions

### 4. Write an invoice

`--invoice` takes a client's name or alias, and prints a CSV with a line for each day that has time to bill to them:

    $ tmp/timesheet demo/week.csv Acme Birch --decisions demo/decisions.txt --from 2027-01-04 --to 2027-01-08 --invoice Acme --rate 80
    date,time,amount,files
    2027-01-05,3:30,280.00,heron.ai
    Total,3:30,280.00,

- `time` is the draft's time to bill. Each day's amount is rounded to the nearest cent, and the total adds up the lines. Without `--rate`, the amounts are empty.
- `files` has the files that you saved into their folder, under their entries that day. It leaves out one that's also inside another client's folder, or whose name names another client or has a `--personal` phrase. If the cell would start like a formula, an apostrophe comes first.

If `--questions` would still ask anything about the period, a warning on standard error says how much time that is. Here the decisions are left out:

    $ tmp/timesheet demo/week.csv Acme Birch --invoice Acme --rate 80
    date,time,amount,files
    2027-01-05,3:15,260.00,heron.ai
    Total,3:15,260.00,
    timesheet: 58m is still doubtful, and isn't on this invoice

With `--describe`, the invoice has a last column, `work`:

    $ tmp/timesheet demo/week.csv Acme Birch --decisions demo/decisions.txt --invoice Birch --rate 80 --describe
    date,time,amount,files,work
    2027-01-05,2:00,160.00,wheat.ai,
    2027-01-06,1:30,120.00,,Figma: Birch packaging
    Total,3:30,280.00,,

- `work` is filled only where a day's `files` is empty. It's the window that you spent longest in under their entries that day, written as in the draft. In a tie, it's the first. It gets an apostrophe as `files` does.
- A window is passed over if it has no title, has a `--personal` phrase, names another client, even in the app's name, or looks like a file that you didn't save into their folder. If none is left, `work` is empty.

## Options

| Option | What it does |
|-|-|
| `--round 6` | Bills in steps of 6 minutes instead of 15. |
| `--alias "Jo Park=Birch"` | Gives a client another name. You can repeat it. |
| `--personal "my bank"` | Sets apart windows with those words in their app or title. You can repeat it. |
| `--questions` | Prints only the doubts, as decisions to fill in. |
| `--decisions FILE` | Applies your decisions. |
| `--full` | Also lists windows and doubts of under a minute. |
| `--from 2027-01-04`, `--to 2027-01-08` | Shows and totals only those days, both included. Either may be given alone. The whole log and all your decisions are still checked, and used to place your time. |
| `--invoice Acme` | Prints only that client's invoice, as CSV. |
| `--rate 80` | Gives the invoice a price for each hour, such as 80 or 72.50. |
| `--describe` | Says what you worked on, where a line of the invoice has no files. |

The command exits with 1 for a mistake in a file, 2 for a wrong command line or a file that it can't read, and 3 if its output was lost.

## How it places your time

A **silence** is over 2 hours with no `window`, `idle` or `active` line while you aren't idle. Over 15 minutes is enough if it ends with `active`, as when a laptop wakes. A **sitting** lasts until a silence, or until you're away for more than 15 minutes.

1. A silence is doubtful, since you may have been away. If it lasts over 24 hours, only its first day is listed, and a note says so.
2. A window has a **clear owner** if its title names one client, if you saved or exported from it into their folder, or if it shows a file with a distinctive name that you saved for them in the same sitting. A window that points to two clients is doubtful.
3. **Interruptions** are set apart:
   - The apps Spotify, Music, Podcasts, TV, Netflix and Steam are, whatever their titles say.
   - The apps Mail, Outlook, Thunderbird, Messages, Slack, Discord, WhatsApp, Telegram and Signal are, unless the window points to a client. So are the sites Gmail, Facebook, Reddit, YouTube, Netflix and WhatsApp. Going back to a client's file called "heron - Facebook" isn't a visit to that site.
   - A window with a `--personal` phrase is, unless it points to a client. Then it's doubtful.
4. Any other window can go to the client next to it, which is called a **guess**. It has to fill a gap of at most 20 minutes in their work or share a distinctive word with it, and no other client may be on its other side. A silence counts as a client's side if its title, your saves in it or your decision point to them.
5. The rest is **doubtful**, and isn't billed.
6. Each client's day is rounded to the nearest step, but up only if rounding the others down pays for it.

[Titles and files](#titles-and-files) has the fine points of titles, and NOTES.md has the remaining rules.

## Known limits

Wherever the draft gives time to the wrong client, or to none, a decision overrules it. Each limit says what else you can do.

**Time can be billed to the wrong client, or billed though it wasn't work.**
- Only the apps and sites above are known, and only in English. A song called "Birch Tree" in iTunes, VLC or TIDAL, or on YouTube, is billed to Birch, and Teams or Outlook in a browser can be billed in a short gap. Add them with `--personal iTunes`, and you're asked at worst.
- An apostrophe ends a word, so "haven't" names a client called Haven. `--personal "haven't"` makes that a question.
- The app's name counts unless it's the title's last part, after a dash, and a site's name always does. So "Flats - Google Chrome - Jo" and "Flats - Google Search" share "google" with a client's google-ads.ai, for however many hours. Check the rows that say "shares".
- A short gap is billed on little evidence, even between two looks of a second each. It may hold a file that you saved outside every listed client's folder, another client's "logo" in an app that hides endings, or one word of another client's alias, such as "Northwind" of "Northwind Bakery". Check the rows that say "a short gap". List every client, show endings in titles, and make such a word an alias too.
- An autosave or a download by the app in front counts as yours if it fits the title. A client's logo.ai fits "logo.ai", "logo (1)", "logo (1).kra" and "logo - my band", even if you then save that last one as your own. Their logo-old.pdf passes for its export, as design-brief.pdf does for a page called "/r/design". Check the saved paths in the draft, since the invoice may name them, and give files distinctive names.
- Your own save is ignored if you enter its window, save and leave at one logged time, or if the document comes back from "Save As" a second later. So it is if the title is in a form that isn't understood, such as "● heron.ai", or "gull 1/2" for gull 1:2.sketch, and so is an export from "work/heron" or "heron.kra 100%". The window may then go to the client around it. Log to the second, and put the client's name in the file's.
- Fractions of a second are dropped, so lines less than a second apart aren't put in order. Sort the log yourself, oldest first, if it's newest first or merged from several.
- A sleep of up to 2 hours counts as time in the window in front, unless it's over 15 minutes and the next line is `active`. Have your logger write `idle` before a sleep, or `active` first on waking.
- Any folder in a path can name a client, even one that `..` leaves again, or the system's Library for a client called Library. Log paths without `..`, and rename such a client's folder.

**An invoice can be wrong with no warning.**
- The warning leaves out work after a missing `active`, a silence of over 24 hours after its first day, doubts of under a minute, and time that's set apart because you flipped between two clients in under 30 seconds. Read the draft's notes and its "Set apart" rows, and use `--full`. No decision can bill time that the draft leaves out, so add any missing line to the log.
- Only the last `--decisions` is used, and a decision with a wrong date, or for idle time, does nothing. Keep one file, and read the draft with it, which notes each line that misses altogether.
- Later work can change a day that you've already invoiced, since the whole log is used to place time. Keep the invoices that you send, and a copy of the log that each came from.

**An invoice can show what you'd rather it didn't.** Read `files` and `work` before you send it.
- Another client is recognized only by a whole name, in whole words. So BirchLogo.ai gets through, as does a name in a script without blanks, or "birch" for a client called Birch Ltd. Add an alias such as `--alias BirchLogo=Birch`.
- `work` can be any title that was billed, even a private page in a short gap, or an unsaved document with no ending. Use `--personal` for those. It also passes over harmless titles that look like files, such as "10.30am" or "Acme.ai review", so fill in an empty cell yourself.

## What's proved, and what's tested

The proofs start after your log, decisions and options have been read, and stop before the draft or the invoice is printed. They cover every run that finishes, and don't rule out a crash.

They take your log at its word, so a sleep that it doesn't show counts as time at the computer. They also don't show that a window goes to the right client: **recognizing clients and files in titles and paths is only tested**, and each rule below that speaks of them relies on it.

These rules are proved of the draft (`sheet.draft` and `days.Day`):
- Each second at the computer is in the draft exactly once, under its own date. No idle second is, and no save adds any time. Time before the first or after the last `window`, `idle` or `active` line is left out. So is a silence of over 24 hours, from its first midnight on.
- A silence is billed only where you decide so, whatever was saved in it.
- No minute is billed to two clients.
- Each client's time worked is exactly the time that's assigned to them that day. A day's bills never add up to more than those times.
- Bills are whole steps, at most half a step over a client's time and less than a step under. Nobody is left half a step or more short if the day can pay for another step, and whoever is nearest to that step goes first.
- Your decisions hold for all the time at the computer that they name, and no other time is marked as decided. The exception is the rest of a minute that another client is billed for, which is set apart.

These are proved of a period and an invoice (`Sheet.within`, src/invoices.stet, src/deliverables.stet and src/descriptions.stet):
- A period has exactly its own days, each just as it is in the whole draft.
- An invoice has one line for each day with time to bill to the client, in order of date. The line has that day's bill, and its price to the nearest cent, a half going up.
- The lines of invoices for two back-to-back periods add up, to the second and the cent, to those of one invoice for both. That's for the same log, decisions and other options. As your log grows, later work can change the bill for a day that you've already invoiced.
- Each file on an invoice is listed under the client's time that day, is in their folder and no other client's, and doesn't name another client. That you saved it yourself is only tested.
- `--describe` adds, drops and moves no line, and changes no line's date, time, amount or files.
- `work` is only on a line with no files. It tells of a window that's under the client's time that day, and doesn't name another client. That it names no file from outside their folder is only tested.

The next rules are each proved of one step, and only tests check that the steps are joined up correctly. In them, *clear work* is a window with a clear owner.
- A sitting ends exactly where you're away for more than 15 minutes, or at a silence (`attention.sittings`).
- Within a sitting (`placement.settle`):
  - Unclear work between clear work for two different clients is assigned only by your decision.
  - A guess is for the client whose clear or decided work is nearest, on each side that has any. On a side that has none, it doesn't border on a silence that points to another client. Working out whom a silence points to (src/silences.stet) is only tested.
  - No guess reaches past a window that's in doubt because it points to two clients, looks personal or may be your own file.
  - Only your decision moves clear work to another client, or takes away a stretch of it that lasts 30 seconds or more.
- After that, the only change is to set apart the rest of a minute that another client is billed for (`Ledger.of`, `days.from_ledger`).
- A save counts as yours only if it came while you were in that window, in the app that made it, and not idle. The file has to be the window's document, or else a picture or a PDF in another format (`saves.in_front`). Working out where you were, telling an export from any other picture, and that none of your own saves is missed, are only tested.

These are only tested too, and the known limits say where they fall short:
- Reading your files and options, putting the log in order, refusing two folders of the same name, and leaving out your home folder.
- Recognizing interruptions and telling them from a client's files, placing all the work that can be placed, and giving a tie in rounding to whoever came first that day.
- That background saves change nothing. There are two exceptions. An autosave or a download that fits the title in front counts as yours, as the known limits explain. And a second file of the same name can put a window in doubt, along with the guesses that rested on it, which may change who gets a brief look or a shared minute nearby.
- That an invoice leaves out personal names and windows, and lists every other file that it should, once and in order.
- That `work` is filled when it can be, with the longest window, and passes over untitled ones.
- All printing, including an invoice's CSV, its Total row and its warning, and the draft's notes and which of them a period keeps.

Generated logs are checked from their text to the draft against two models. One goes second by second through a quarter of an hour. The other covers several days and three clients, with breaks, long gaps, silences and saves in them, midnights, changes of the clocks and decisions.

## Titles and files

A zoom level and view, as in ` @ 200% (RGB/Preview)`, are left out of a title. Your home folder, such as /Users/jo, points to no client when a path starts with it.

A title's last part, after ` - `, ` – ` or ` — `, names no client and shares no word if it's the app's name as your log spells it, or Google Chrome, Microsoft Edge or Mozilla Firefox, in any case.

A save is yours if the app in front made it, and its title shows the file or the file is an export. A title shows the file whose whole name starts it, or follows the app's name, in these forms:

| Form | Example |
|-|-|
| The name, or its path | `[WIP] heron.ai`, `~/Clients/Acme/heron.ai` |
| With a star, a zoom level or other text after it | `*heron.ai - Illustrator`, `heron.ai* @ 200% (RGB/Preview)`, `heron.svg: 2` |
| After the app's name | `Illustrator - [heron.ai]`, `Adobe Illustrator 2027 - heron.ai` |
| Without its ending, alone or before a mark | `heron [v2]`, `heron [v2] — Edited` |
| GIMP's | `*heron.xcf-1.0 (RGB color, 2 layers) 800x600 – GIMP` |

The marks are ` - `, ` – `, ` — `, ` | `, ` @ `, ` (`, `[`, `]` and `*`, and a name may have them too. A longer name that ends in a common format is another file, so `heron - logo.ai` and `logo (1).pdf` don't show logo.ai. Nor does `logo.ai-old`.

A picture or a PDF is an export if it comes from an export dialog, or begins with the words of the name in front, as heron-dark.png does from `heron.kra`. A file in the format of the one in front is never an export. A dot or a slash is part of the name in front, as in `St. Lucia` and `r/design`, unless that name looks like a file or a path:
- It looks like a file if it stops with an ending, such as .kra or .3dm, other than a common site's such as .com. More words may follow only a common format, such as .ai or .pdf. Its folders and its ending are then left out, even for a page called `Node.js` or `Jasper.ai review`.
- It looks like a path if it starts with a slash, `~/` or a drive. Its folders are then left out.
