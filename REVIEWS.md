# Reviews

## 2027-01-08, at e341be4

I tried the built program on file names and titles with brackets, dots, slashes and other scripts; background saves that look like exports; a log that's doubled, linked, piped in, badly quoted, or has a BOM and CR LF; questions appended to the decisions in use; and a full disk. 3,000 random logs with odd titles, midnights, changes of the clocks and decisions gave no crash, and `--describe` changed no other column. 300 busy days with 200 clients took under 8 seconds.

Each log below starts with the header `time,event,app,detail`, and the clients are `Acme Birch`.

### Bugs, worst first

**1. Her own save is ignored if the file's name starts or ends with square brackets, and another client is billed for the time.**

    2027-01-05 09:00,window,Figma,Birch packaging
    2027-01-05 09:30,window,Illustrator,[WIP] heron.ai @ 100% (RGB/Preview)
    2027-01-05 09:40,save,Illustrator,~/Clients/Acme/[WIP] heron.ai
    2027-01-05 09:48,window,Figma,Birch packaging
    2027-01-05 10:00,idle,,

- Right: 09:30-09:48 is Acme's, since she saved the file in front into their folder (README.md, "How it places your time", 1; NOTES.md, "A title shows the file whose name starts it"). With `(WIP)` for `[WIP]`, Acme is billed 15m and Birch 45m.
- Seen: Birch is billed the whole hour, and Acme nothing. There's no doubt, only "1 background save was ignored", and the invoices have no warning.
- The same happens with GIMP's title `*heron.xcf-1.0 (RGB color 8-bit gamma integer, GIMP built-in sRGB, 2 layers) 800x600 – GIMP` and a save of `~/Clients/Acme/heron.xcf`.

It can also put Acme's file on Birch's invoice, against rule 9:

    2027-01-05 09:00,window,Figma,Birch packaging
    2027-01-05 09:06,window,Sketch,heron [v2]
    2027-01-05 09:20,save,Sketch,~/Clients/Acme/heron [v2].sketch
    2027-01-05 09:24,window,Figma,Birch packaging
    2027-01-05 09:30,idle,,

With `--invoice Birch --rate 80 --describe`, the line is `2027-01-05,0:30,40.00,,Sketch: heron [v2]`. Only 12 of those minutes are Birch's, and `work` should be `Figma: Birch packaging` on any line that they get.

**2. A background save bills a client for an unrelated window, if its title has a dot or a slash.**

    2027-01-05 09:00,window,Safari,St. Lucia holidays - Expedia
    2027-01-05 09:01,save,Safari,~/Clients/Birch/St Albans shopfront.pdf
    2027-01-05 10:00,idle,,

- Right: the hour is doubtful. The PDF isn't named after the page, so it's a background save (SPEC.md, and rule 3). That's the answer with `St Lucia`, without the dot.
- Seen: Birch is billed the hour, as "saved in the client's folder".
- The same happens with the title `Is this kerning off? : r/design` and a save of `~/Clients/Birch/design-brief.pdf`.

**3. `work` names a file that she never saved, if its ending starts with a digit.**

    2027-01-05 09:00,window,Zoom,Acme review
    2027-01-05 09:06,window,Rhino,rival-bottle.3dm
    2027-01-05 09:24,window,Zoom,Acme review
    2027-01-05 09:30,idle,,

- Right: with `--invoice Acme --describe`, `work` is `Zoom: Acme review`. Rule 9 and README.md pass over a file that she didn't save into their folder.
- Seen: `Rhino: rival-bottle.3dm`. A window `7-Zip,divorce-papers.7z` gets onto the invoice too.

**4. Common music players are billed as work.**

    2027-01-05 09:00,window,iTunes,Foals - Birch Tree
    2027-01-05 09:30,window,VLC,Foals - Birch Tree.mp3
    2027-01-05 10:00,idle,,

- Right: both are interruptions, as that song is in Spotify in demo/week.csv. NOTES.md says "Music and video apps are never work", and neither it nor README.md says that only six apps are known.
- Seen: Birch is billed the hour, as "the title names the client". TIDAL is billed too.

### For the owner to decide

These follow README.md or NOTES.md, or aren't ruled out by them, but could hurt her. I saw each one.

- **Later work can change a day that's already invoiced.** An hour in "heron in flight - Google Images", after an hour in Acme's heron.ai, makes 5 January 160.00 at a rate of 80. Once the log has a save of Birch/flight-menu.ai on 1 February, the same invoice is 80.00, with a doubt. So rule 8 holds only for invoices made from the same log. Should later days count?
- **An invoice doesn't warn of time that the draft only has a note for.** If the logger misses one `active`, three hours in Acme's windows are left off, and standard error is empty. It's empty too for a period inside a silence of over 24 hours, even with a save for Acme in it.
- **A sleep of up to 2 hours is billed** if the logger writes `window` before `active` on waking, even in the same second. A lunch of 1h 55m went on Acme's invoice.
- **A private page can describe a day.** 18 minutes in "Your biopsy results - MyChart", between two Acme calls, was billed and became `work`, with no decision of hers. Should `work` use only windows that point to the client, or that she decided on?
- **Another client's name reaches an invoice if it's joined to other letters,** as in `Figma: BirchLogo`. In a script without blanks that's the usual spelling: `Figma: 山田商店ロゴ` was on Acme's invoice, though 山田商店 was a client.
- **A song on YouTube is billed** if it has a client's name, as in "Foals - Birch Tree - YouTube".
- **A title with a client's name can look like a file.** For a client called Acme.ai, "Zoom: Acme.ai review" leaves `work` empty.
- **An hour of flipping between two clients every 20 seconds** gave Acme an empty invoice, with no warning.
- **A path with `..` counts for each folder that it names.** `~/Clients/Acme/../../Personal/wedding.ai` was billed to Acme and listed on their invoice.
