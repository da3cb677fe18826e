# Notes

## Rules that must always hold
1. No minute of mine is billed to two clients.
2. Rounding never makes my day longer than the time I worked.
3. A file that's saved in the background doesn't count as my attention.
4. Unclear work between two different clients stays unassigned until I decide, even where one of them is known only by my saves in a silence.
5. Time when I was away is never billed, and none of my time at the computer goes missing.
6. A silence is never billed unless I decide so, whatever was saved in it.
7. The name of my account never makes a file a client's when its path starts with my home folder. Only a path's start is my home folder.
8. A day's bill is the same in the whole draft, in any period and on an invoice. So invoices for back-to-back periods add up, to the minute and the cent, to one invoice for them all.
9. An invoice names only files that I saved myself into that client's folder, and never names another client. That holds for `work` too, even in time that I gave to the client myself.
10. `--describe` never changes an invoice's days, times, amounts or files.
11. `work` tells only of a window that's under that client's entries on that day.
12. The app's name never makes a window a client's if it's the title's last part, after a dash. Anywhere else in a title, it counts.

README.md's known limits say where the program falls short of these, as it does of rule 3 for an autosave that fits the title in front.

## Other rules
These are the ones that neither SPEC.md nor README.md gives.

### Time
- Work past midnight goes on the next day. A change of the clocks takes effect at the first `window`, `idle` or `active` line that has the new offset, and starts a new entry or question.
- A minute is one on the clock. If she changes clients in it, the first keeps its seconds, and the second starts at the next full minute.

### Silences
- A silence of over 24 hours is listed, can be decided and can withdraw a guess only up to its first midnight. The draft, but not the questions, ends with a note for each, in order of time, that gives its start and end by each line's own clock.
- A guess that borders on a silence is withdrawn if the silence's title, her saves in its listed time, or her decision for its nearest second, points to another client. Silences in a row in one window point to a client together, across midnight too, though the limit of 24 hours applies to each by itself.
- Her saves in a silence are shown under its window. They support no guess, and their files and words aren't followed.

### Clients and folders
- Names and `--personal` phrases match in whole words, ignoring case and punctuation. A phrase with no letter or digit matches nothing. "Acme Labs" doesn't also name Acme if both are clients.
- A folder matches a client's name or alias as a whole, ignoring case, on any disk. A file is in two clients' folders only if its own path runs through both, as Acme/references/Birch/logo.ai does.
- Two client arguments with the same last name are refused if the folders before it differ, ignoring case, the kind of slash and a closing slash. They're compared as typed, so Clients/Acme, /Clients/Acme and ~/Clients/Acme all differ. A bare name agrees with any path.
- A home folder is /Users/NAME, /home/NAME or a drive's \Users\NAME, in any case, and it shares no word with a client either. In a title, a path starts after a blank, an opening quote or bracket, or a mark such as a colon. NAME ends at the next slash, or at a mark such as " - " if the path stops there. With no slash after it, only a Windows name can have a blank. Further along a path it's an ordinary folder, so with `--alias Jo=Birch`, /mnt/c/Users/jo is Birch's.

### Titles and saves
- A percentage is no zoom level if a file's ending comes only after it, as in "Sale @ 50% off.ai". The app's name at a title's end is still printed, and still matches a `--personal` phrase.
- If a file's name has an ending of its own in an earlier part, as "St.Lucia - map.ai" does, only a mark, GIMP's numbers or the title's end can follow it. If the title has folders, they have to be the file's, and ~ stands only for a folder in Users or home.
- A save that has the same time as a change of window belongs to the window whose line is before it. If that's an export dialog, or another window of the same app that can't have made it, such as "Save As", it can count for the window that follows. Export dialogs are known by their English titles.
- If two clients' files of the same name are saved in one sitting and the title doesn't tell them apart, the window is doubtful. So it is if one of the two is in no client's folder, unless the name has a distinctive word or the title names the client. If only one is saved, it's taken to be the one in front.
- A title's name with no ending is followed to a file only in the app that saved that file.

### Guesses
- A distinctive word has four or more bytes, has no digit, and isn't a common English one such as "logo" or "final". A file's name is distinctive if it has one.
- A window is related to a client if it shares a distinctive word with their name or the files that she saved for them, or shows such a file's name, and no other client has that too. One that shares such a term only with other clients, or lies between two clients, is doubtful, and the term is shown as a hint. The terms of a window that's in doubt can rule a guess out, but never support one.
- Work in another sitting is never next to a window. A short gap runs from one piece of a client's clear work to the next, and includes pauses and interruptions, which aren't billed.

### Interruptions
- Under 30 seconds in one client's window, within a short gap in another's work, is set apart as a glance, even if the work around it is only glances too.
- A site is recognized if its name is a whole part of the title, apart from a count of unread messages, and isn't in a file's name.
- Outside the listed mail, chat and leisure apps, a window that looks like a site or looks personal isn't set apart if it shows a file that she saved for a client, on any day of the log. A personal one is doubtful, and the other is placed like any window. One that looks like a site has to be in the app that saved the file, and not in Safari, Chrome, Chromium, Firefox, Edge, Arc, Brave, Opera or Vivaldi.

### Decisions and periods
- A decision can change or withdraw a guess next to it, but never settles a doubt outside its own times. In an hour that the clocks repeat, one with no offset covers both passes.
- The draft notes each line of her decisions that covers no time at the computer, whatever the other lines say, and how many windows came forward while she was idle.
- A period keeps a silence's note if it has either of the dates that the note gives, or one between them. The other notes cover the whole log. A period with no time says so in place of the days.

### Invoices
- The warning counts the period's doubts whichever clients they're near.
- `files` draws on what the full draft lists under the client's entries, so a window that a decision splits gives its files to each part. Each name comes once a day, ignoring case, with the spelling and in the order of its first save there. Saves from two windows in the same second are in the order of the windows.
- A file's name and `work` are shown as in the draft, which replaces control characters and drops invisible direction marks. They mustn't name another client or be personal either before or after that. For `work`, a phrase counts in the app or the title, and a client also in the two together. A title that shows as blank is no title.
- `work` adds up a window's time whatever the reasons for it. Windows that the draft writes alike are one, which is passed over if any of them would be.
- `work` may name a file only if that's the window's own document, and she saved it herself into that client's folder and no other's, on any day of the log. A title names a file if it has an ending of two or more letters and digits, with at least one letter, that isn't a common site's such as .com. It also does if it shows, without the ending, a file that she saved from that app, other than a picture or a PDF.
