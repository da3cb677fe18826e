# Reviews

## 2027-01-08, at e341be4

I tried the built program on file names and titles with brackets, dots, slashes and other scripts; background saves that look like exports; a log that's doubled, linked, piped in, badly quoted, or has a BOM and CR LF; questions appended to the decisions in use; and a full disk. 3,000 random logs with odd titles, midnights, changes of the clocks and decisions gave no crash, and `--describe` changed no other column. 300 busy days with 200 clients took under 8 seconds.

Each log below starts with the header `time,event,app,detail`, and the clients are `Acme Birch`.

### Bugs, worst first

**1. Her own save is ignored if the file's name starts or ends with square brackets, and another client is billed for the time.**

    2027-01-05 09:00,window,Figma,Birch packaging
    2027-01-05 09:30,window,Illustrator,[WIP] heron.ai @ 100% (RGB/Preview)
    2027-01-05 09:40,save,Illustrator,~/Clients/Acme/[WIP] heron.ai
    2027-01-05 09:48,window,Figma,Birch packaging
    2027-01-05 10:00,idle,,

- Right: 09:30-09:48 is Acme's, since she saved the file in front into their folder (README.md, "How it places your time", 1; NOTES.md, "A title shows the file whose name starts it"). With `(WIP)` for `[WIP]`, Acme is billed 15m and Birch 45m.
- Seen: Birch is billed the whole hour, and Acme nothing. There's no doubt, only "1 background save was ignored", and the invoices have no warning.
- The same happens with GIMP's title `*heron.xcf-1.0 (RGB color 8-bit gamma integer, GIMP built-in sRGB, 2 layers) 800x600 – GIMP` and a save of `~/Clients/Acme/heron.xcf`.

It can also put Acme's file on Birch's invoice, against rule 9:

    2027-01-05 09:00,window,Figma,Birch packaging
    2027-01-05 09:06,window,Sketch,heron [v2]
    2027-01-05 09:20,save,Sketch,~/Clients/Acme/heron [v2].sketch
    2027-01-05 09:24,window,Figma,Birch packaging
    2027-01-05 09:30,idle,,

With `--invoice Birch --rate 80 --describe`, the line is `2027-01-05,0:30,40.00,,Sketch: heron [v2]`. Only 12 of those minutes are Birch's, and `work` should be `Figma: Birch packaging` on any line that they get.

**2. A background save bills a client for an unrelated window, if its title has a dot or a slash.**

    2027-01-05 09:00,window,Safari,St. Lucia holidays - Expedia
    2027-01-05 09:01,save,Safari,~/Clients/Birch/St Albans shopfront.pdf
    2027-01-05 10:00,idle,,

- Right: the hour is doubtful. The PDF isn't named after the page, so it's a background save (SPEC.md, and rule 3). That's the answer with `St Lucia`, without the dot.
- Seen: Birch is billed the hour, as "saved in the client's folder".
- The same happens with the title `Is this kerning off? : r/design` and a save of `~/Clients/Birch/design-brief.pdf`.

**3. `work` names a file that she never saved, if its ending starts with a digit.**

    2027-01-05 09:00,window,Zoom,Acme review
    2027-01-05 09:06,window,Rhino,rival-bottle.3dm
    2027-01-05 09:24,window,Zoom,Acme review
    2027-01-05 09:30,idle,,

- Right: with `--invoice Acme --describe`, `work` is `Zoom: Acme review`. Rule 9 and README.md pass over a file that she didn't save into their folder.
- Seen: `Rhino: rival-bottle.3dm`. A window `7-Zip,divorce-papers.7z` gets onto the invoice too.

**4. Common music players are billed as work.**

    2027-01-05 09:00,window,iTunes,Foals - Birch Tree
    2027-01-05 09:30,window,VLC,Foals - Birch Tree.mp3
    2027-01-05 10:00,idle,,

- Right: both are interruptions, as that song is in Spotify in demo/week.csv. NOTES.md says "Music and video apps are never work", and neither it nor README.md says that only six apps are known.
- Seen: Birch is billed the hour, as "the title names the client". TIDAL is billed too.

### For the owner to decide

These follow README.md or NOTES.md, or aren't ruled out by them, but could hurt her. I saw each one.

- **Later work can change a day that's already invoiced.** An hour in "heron in flight - Google Images", after an hour in Acme's heron.ai, makes 5 January 160.00 at a rate of 80. Once the log has a save of Birch/flight-menu.ai on 1 February, the same invoice is 80.00, with a doubt. So rule 8 holds only for invoices made from the same log. Should later days count?
- **An invoice doesn't warn of time that the draft only has a note for.** If the logger misses one `active`, three hours in Acme's windows are left off, and standard error is empty. It's empty too for a period inside a silence of over 24 hours, even with a save for Acme in it.
- **A sleep of up to 2 hours is billed** if the logger writes `window` before `active` on waking, even in the same second. A lunch of 1h 55m went on Acme's invoice.
- **A private page can describe a day.** 18 minutes in "Your biopsy results - MyChart", between two Acme calls, was billed and became `work`, with no decision of hers. Should `work` use only windows that point to the client, or that she decided on?
- **Another client's name reaches an invoice if it's joined to other letters,** as in `Figma: BirchLogo`. In a script without blanks that's the usual spelling: `Figma: 山田商店ロゴ` was on Acme's invoice, though 山田商店 was a client.
- **A song on YouTube is billed** if it has a client's name, as in "Foals - Birch Tree - YouTube".
- **A title with a client's name can look like a file.** For a client called Acme.ai, "Zoom: Acme.ai review" leaves `work` empty.
- **An hour of flipping between two clients every 20 seconds** gave Acme an empty invoice, with no warning.
- **A path with `..` counts for each folder that it names.** `~/Clients/Acme/../../Personal/wedding.ai` was billed to Acme and listed on their invoice.

## 2027-01-08, at b7075f5

The code is the same as in the review above, and I haven't repeated its findings. I tried the built program on coming back to a file without saving it; titles with no extension; real apps' titles; aliases; clients' names that are also ordinary words; lines that share a time or differ by a fraction of a second; repeated options; malformed rows and times; and a title that looks like a decision. Nothing crashed. A log of 3.5 million lines, a sitting of 300,000 windows, 20,000 exports from one dialog, 2,000 files of one name and titles of 4,000 characters each took under 9 seconds.

Each log below starts with the header `time,event,app,detail`, and the clients are `Acme Birch` unless it says otherwise.

### Bugs, worst first

**1. Going back to one client's logo is billed to another client, if the app hides the extension.**

    2027-01-05 09:00,window,Sketch,logo
    2027-01-05 09:20,save,Sketch,~/Clients/Acme/logo.sketch
    2027-01-05 09:30,window,Figma,Birch packaging
    2027-01-05 10:00,window,Sketch,logo
    2027-01-05 10:18,window,Figma,Birch packaging
    2027-01-05 10:30,idle,,

- Right: 10:00-10:18 is doubtful, since it shows the name of a file that she saved only for Acme (NOTES.md, "A window is related to a client if"). That's the answer if the title is `logo.sketch`, and Birch is then billed 30m.
- Seen: Birch is billed 1h, with those 18 minutes as "a short gap in the client's work". The same draft gives the same window to Acme at 09:00.

**2. Work in a client's file is set apart as an interruption, if its name has a personal word or a site's name and she doesn't save again.**

    2027-01-05 09:00,window,Illustrator,wedding-fair.ai
    2027-01-05 09:10,save,Illustrator,~/Clients/Acme/wedding-fair.ai
    2027-01-05 09:15,window,Zoom,Acme review
    2027-01-05 09:30,window,Illustrator,wedding-fair.ai
    2027-01-05 11:00,idle,,

- Right: with `--personal wedding`, 09:30-11:00 is doubtful, as 09:00-09:15 is. It shows a file that she saved for Acme in that sitting, and "a `--personal` window that points to a client is doubtful" (NOTES.md).
- Seen: it's "an interruption", and `--questions` asks only about 09:00-09:15. Once she answers Acme, the invoice is 0:30 for two hours' work, with no warning.
- It also happens with no option. Use the window `Sketch,heron - Facebook` and a save by Sketch of `~/Clients/Acme/heron - Facebook.sketch`. At a rate of 80, Acme's invoice should be 160.00, since NOTES.md excepts a site that's "in a file's name". It's 40.00, though with `Instagram` for `Facebook` it's 160.00.

**3. Her own save is ignored if she enters a window, saves and leaves at the same logged time.** In a log that's kept to the minute, like the demo's, any quick visit to save can do that.

    2027-01-05 09:00,window,Figma,Birch packaging
    2027-01-05 09:30,window,Illustrator,heron.ai
    2027-01-05 09:48,window,Figma,Birch packaging
    2027-01-05 09:50,window,Illustrator,heron.ai
    2027-01-05 09:50,save,Illustrator,~/Clients/Acme/heron.ai
    2027-01-05 09:50,window,Figma,Birch packaging
    2027-01-05 10:00,idle,,

- Right: 09:30-09:48 is Acme's. The save "belongs to the window whose line is before it" (NOTES.md), so she saved that file for Acme in the sitting. That's the answer if the visit lasts one second.
- Seen: Birch is billed the whole hour, and "1 background save was ignored".

**4. Lines less than a second apart aren't put in order, so the wrong client is billed.** This log has its newest line first:

    2027-01-05 11:00:00.000,idle,,
    2027-01-05 09:00:00.800,window,Figma,Acme logo
    2027-01-05 09:00:00.200,window,Figma,Birch packaging

- Right: Acme is billed 2h, as with the oldest line first. The times are accepted and they differ, and README.md says that lines "are put in order of time for you".
- Seen: Birch is billed 2h.
- It also affects saves that are appended from another log. A save at 09:48:00.200 is ignored if its line comes after a change of window at 09:48:00.800.

**5. A background save bills a client for her own document, if its title starts with the name of their file.**

    2027-01-05 09:00,window,Sketch,logo - my band
    2027-01-05 09:10,save,Sketch,~/Clients/Birch/logo.sketch
    2027-01-05 09:40,save,Sketch,~/Personal/logo - my band.sketch
    2027-01-05 10:00,idle,,

- Right: the hour is doubtful (rule 3), as it is without the 09:10 line, or with `.sketch` in the title. README.md excuses an autosave that the log can't tell from her own, but here the 09:40 save shows which file is in front.
- Seen: Birch is billed the hour, as "saved in the client's folder", and their invoice lists logo.sketch.

**6. A word of one client's alias doesn't stop a guess for another client.**

    2027-01-05 09:00,window,Zoom,Acme review
    2027-01-05 09:06,window,Figma,Northwind packaging
    2027-01-05 09:24,window,Zoom,Acme review
    2027-01-05 09:30,idle,,

- Right: with `--alias "Northwind Bakery=Birch"`, 09:06-09:24 is doubtful. An alias is "another name" (README.md), and a window that shares a distinctive word only with another client's name is doubtful (NOTES.md). That's the answer if the folder is called Northwind Bakery.
- Seen: Acme is billed for it, and with `--describe` their invoice says `Figma: Northwind packaging`.

**7. Part of a word such as "haven't" names a client.** The clients here are `Haven Birch`.

    2027-01-05 09:00,window,Safari,Ten films you haven't seen - The Guardian
    2027-01-05 10:00,window,Mail,We haven’t received your rent
    2027-01-05 10:30,idle,,

- Right: nothing is billed, since "names match in whole words" (NOTES.md).
- Seen: Haven is billed 1h 30m, as "the title names the client".

**8. The zoom and view stay in a title if the file's name has " @ ", so a layer's name can choose the client.**

    2027-01-05 09:00,window,Photoshop,"Jazz @ Night.psd @ 50% (Birch logo, RGB/8)"
    2027-01-05 09:30,window,Photoshop,"Jazz @ Night.psd @ 50% (Layer 1, RGB/8)"
    2027-01-05 09:40,save,Photoshop,~/Clients/Acme/Jazz @ Night.psd
    2027-01-05 10:00,idle,,

- Right: the hour is Acme's, as it is with `Jazz at Night.psd`. NOTES.md says that a zoom level and view are left out of a title.
- Seen: Birch is billed the first 30m.

### For the owner to decide

These follow README.md or NOTES.md, or aren't ruled out by them, but could hurt her. I saw each one.

- **A browser's own name counts as part of each title.** After half an hour in Acme's google-ads.ai, three hours of flats and football in windows that end " - Google Chrome" were billed to Acme, for sharing "google". A client called Edge was billed for a page that ends " - Microsoft Edge". Should the app's name be left out, and should a guess have a longest time?
- **Only the last `--decisions` is used,** without a word. An hour that the first file gave to nobody was on Acme's invoice. Should a repeat be refused?
- **A decision that misses can go unnoticed.** With 2026 typed for 2027, the invoice billed the hour that she had struck out, and only the draft would have a note. Giving Acme an hour's call, of which the logger called 55 minutes idle, counted 5 minutes, with no note even in the draft.
- **A save in a "Save As" dialog is ignored if the document comes back a second later.** In a short gap in Birch's work, 18 minutes in Acme's heron.ai then went to Birch.
- **Her saves are ignored if a title starts with something unexpected.** I saw it for `● crane.html - site - Visual Studio Code`, for `* robin [C:\x\robin.blend] - Blender 4.0`, and for `Affinity Designer 2 - stork.afdesign` when the log calls the app Designer.exe. So is a save of `gull 1:2.sketch`, which a Mac shows as `gull 1/2`.
- **A short gap is billed even if she saved its file somewhere else.** With only Acme on the command line, 18 minutes in a file that she saved into ~/Clients/Birch went to Acme.
- **Two looks of a second each can claim 19 minutes.** An untitled drawing between two looks at Acme's mail, amid Birch's work, was billed to Acme.
- **A client can have the name of a system folder.** For /Users/jo/Clients/Library, "My will.pages" in iCloud's /Users/jo/Library/Mobile Documents was billed, and listed on their invoice.
- **Another client's everyday name reaches an invoice if their folder's is longer.** With a client called Birch Ltd, pitch-vs-birch.ai was on Acme's.
- **Teams, and Outlook in a browser, aren't known as chat or mail,** so "Chat | Mum | Microsoft Teams" was billed in a short gap.
- **Brief doubts can add up with no warning.** An hour of them, 50 seconds each, gave no question and an empty invoice. Only the draft shows their total.
