# Notes

## Rules that must always hold
1. No minute of mine is billed to two clients.
2. Rounding never makes my day longer than the time I worked.
3. A file that's saved in the background doesn't count as my attention.
4. Unclear work between two different clients stays unassigned until I decide, even where one of them is known only by my saves in a silence.
5. Time when I was away is never billed, and none of my time at the computer goes missing.
6. A silence is never billed unless I decide so, whatever was saved in it.
7. The name of my account never makes a file a client's when its path starts with my home folder. Only a path's start is my home folder.
8. A day's bill is the same in the whole draft, in any period and on an invoice. So invoices for back-to-back periods add up, to the minute and the cent, to one invoice for them all.
9. An invoice names only files that I saved myself into that client's folder, and never names another client. That holds for `work` too, even in time that I gave to the client myself.
10. `--describe` never changes an invoice's days, times, amounts or files.
11. `work` tells only of a window that's under that client's entries on that day.
12. The app's name never makes a window a client's if it's the title's last part, after a dash. Anywhere else in a title, it counts.

## Other rules
- The log is a CSV of our own, which README.md describes.
- Only `active` ends an idle period, since windows come forward by themselves. The draft says how many it passed over.
- Related browsing between two different clients is doubtful, and its shared word is shown as a hint. A client whose work is on the far side of a break isn't one of the two.
- A minute is one on the clock. If she changes clients in it, the first keeps its seconds, and the second starts at the next full minute.
- The time worked, which rounding can't exceed, is only what's assigned to clients that day, without doubtful stretches or interruptions.
- A save that the log can't tell from an autosave counts as hers. That's the limit of rule 3, and README.md describes it.
- More than 15 minutes away ends a sitting. So does a silence. Work in another sitting is never "next to" a stretch, except that a guess is withdrawn if it borders on a silence whose title, her saves in it, or her decision for its nearest second, points to another client.
- A silence is more than 2 hours with no `window`, `idle` or `active` line, or more than 15 minutes if the next is an `active` that ends no idle period. All of it is doubtful, whatever was saved. If it's over 24 hours, only the part before the first midnight is listed, can be decided or can withdraw a guess. The draft then ends with a note for each such silence, in order of time, that gives its start and end by each line's own clock. The questions get no note.
- Silences in a row in one window point to a client together, so a save in the last can withdraw a guess before the first. The limit of 24 hours applies to each by itself.
- Her own saves in a silence's listed time are shown under its window, and point the whole silence to their client, across midnight too. They support no guess, and their files and words aren't followed.
- The window that a log ends in gets no time. Work past midnight goes on the next day. A change of the clocks takes effect at the first `window`, `idle` or `active` line that has the new offset, and starts a new entry or question.
- A zoom level and view, as in " @ 200% (RGB/Preview)", are left out of a title. The rest of it counts. A percentage stays if a file's ending comes only after it, as in "Sale @ 50% off.ai".
- The app's name at the end of a title is left out only of naming clients and sharing words. A `--personal` phrase still matches it, and it's still printed.
- A save is hers if the title in front shows its file, or if it's a picture or a PDF that's named after that document or made from an export dialog. An autosave of the document in front therefore shows its owner, but never adds time.
- A save that has the same time as a change of window belongs to the window whose line is before it. If that's an export dialog, or another window of the same app that can't have made it, such as "Save As", it can count for the window that follows.
- A title shows a file in the forms that README.md lists. If a name has an ending of its own in an earlier part, as "St.Lucia - map.ai" does, only a mark, GIMP's numbers or the title's end can follow it. If the title has folders, they have to be the file's, and ~ stands only for a folder in Users or home.
- A file in the format of the one in front is never an export, so a save of "brief 2.pdf" behind "brief.pdf" is in the background.
- If two clients' files of the same name are saved in one sitting and the title doesn't tell them apart, the window is doubtful. So it is if one of the two is in no client's folder, unless the name has a distinctive word or the title names the client. If only one is saved, it's taken to be the one in front, since the log can't show otherwise.
- Names match in whole words, ignoring case and punctuation. A folder has to match as a whole, ignoring case. A window that points to two clients is doubtful.
- A client's folder is known by its last name, on any disk, and an alias matches a folder too. So two client arguments with the same last name are refused if the folders before it differ, ignoring case, the kind of slash and a closing slash. They're compared as typed, so Clients/Acme, /Clients/Acme and ~/Clients/Acme all differ. A bare name agrees with any path.
- If a path starts with /Users/NAME, /home/NAME or a drive's \Users\NAME, in any case, that start names no client and shares no word with one. In a title, a path starts after a blank, an opening quote or bracket, or a mark such as a colon. NAME ends at the next slash, or at a mark such as " - " if the path stops there. With no slash after it, only a Windows name can have a blank. Further along a path it's a folder like any other, so with `--alias Jo=Birch`, /Volumes/Backup/Users/jo and /mnt/c/Users/jo are Birch's.
- A distinctive word has four or more bytes, has no digit, and isn't a common one such as "logo" or "final". A file is only followed into other windows if its name has one.
- A window is related to a client if it shares a distinctive word with their name or the files that she saved for them, or shows such a file's name, and no other client has that too. One that shares such a term only with other clients is doubtful. The terms of a window that's in doubt, because it points to two clients or may be personal, can rule a guess out but never support one.
- A short gap is at most 20 minutes from one piece of a client's clear work to the next, including pauses and interruptions, which aren't billed.
- Under 30 seconds in one client's window, within a short gap in another's work, is an interruption. That holds even if the work around it is only glances too, so flipping between two clients every 20 seconds is set apart with no question.
- Music and video apps are never work. A site such as YouTube is treated like mail or chat if its name is a whole part of the title, apart from a count of unread messages, and isn't in a file's name. A `--personal` window that points to a client is doubtful, and a phrase with no letter or digit matches nothing. The built-in lists of apps, browsers, sites, dialogs and common words are in English.
- A window that looks like a site or looks personal is no interruption if it shows a file that she saved for a client, on any day of the log. A personal one is doubtful, and the other is placed like any window. One that looks like a site has to be in the app that saved the file, and not in Safari, Chrome, Chromium, Firefox, Edge, Arc, Brave, Opera or Vivaldi. None of this applies in a mail, chat, music or video app.
- When clients compete to be rounded up, the one nearest to the next step wins, and in a tie, the one who came first that day.
- A decision never bills idle time or a minute that another client has. Decisions that disagree are refused. In an hour that the clocks repeat, a decision with no offset covers both passes.
- A decision can change or withdraw a guess next to it, but never settles a doubt outside its own times.
- The draft names each line of her decisions that covers no time at the computer, whatever the other lines say.
- A period only chooses what's shown. A silence's note stays if the period has either of the dates that it gives, or one between them. The other notes cover the whole log. A period with no time says so in place of the days.
- An invoice has a line for each day with time to bill, in order of date even if a change of the clocks put the draft's days in another order. Each day's amount is rounded to the nearest cent, a half going up, and the total adds up the lines.
- An invoice's files are those that the full draft lists under the client's entries that day, so a window that a decision splits gives its files to each part. A file is left out unless it's in that client's folder and no other's, or if its name names another client or has a `--personal` phrase. As in a title, "Acme Labs" doesn't also name Acme if both are clients.
- A file is also in another client's folder only if its own path runs through both, as Acme/references/Birch/logo.ai does. So Acme/logo.ai stays on Acme's invoice even if she also saved a Birch/logo.ai.
- Names match in whole words on an invoice too, so BirchLogo.ai and birch2.ai can appear on Acme's. `--alias BirchLogo=Birch` keeps the first off.
- Each name comes once a day, ignoring case, with the spelling and in the order of its first save under those entries. Saves from two windows in the same second are in the order of the windows.
- A name is shown as in the draft, which replaces control characters and drops invisible direction marks. It mustn't name another client or be personal either before or after that.
- The warning beside an invoice totals what `--questions` would ask for the period, whichever clients it's near. So it counts doubts of under a minute only with `--full`.
- `work` is filled only where a day's `files` is empty. It's the window with the most time under the client's entries that day, whatever the reasons, and in a tie the first. Windows that the draft writes alike are one, and it's passed over if any of them would be.
- `work` passes over a window whose title is empty or shows as blank, that has a `--personal` phrase in its app or title, or that names another client in its app, its title or the two together. As for a file's name, that's checked both before and after invisible marks are dropped.
- `work` passes over a title that names a file, unless that's the window's own document, and she saved it herself into that client's folder and no other's, on any day of the log. A title names a file if it has an ending such as .pdf, .kra or .3dm: two or more letters and digits, with at least one letter, that aren't a common site's such as .com. It also does if it shows, without the extension, a file that she saved from that app, other than a picture or a PDF. So "Node.js", "10.30am" and a site with a rare ending are passed over too, and a document that shows no extension and that she never saved, as Figma's are, is let through.
