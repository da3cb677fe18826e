// These tests run the real main on a simulated machine.
import server/scenarios { CommandResult, run_command, write_file }
import ./samples

// Runs a scene with the file `log`, which has these lines of one Tuesday.
pub fn with_log(lines: [Str], scene: fn()) { with_rows(samples.on_tuesday(lines), scene) }

// Runs a scene with the file `log`, which has these rows below its header.
pub fn with_rows(rows: Str, scene: fn()) {
  scenarios.run(main, autostart: false, () => {
    write_file("log", samples.log_of(rows))
    scene()
  })
}

const morning: [Str] = [
  "09:00,window,Figma,Acme logo",
  "09:50,window,Finder,Acme",
  "09:50:20,window,Figma,Acme logo",
  "09:58:30,window,Zoom,Jo Park",
  "10:20,window,Numbers,Acme and Birch",
  "10:30,idle,,",
  "12:00,active,,",
  "12:00:05,idle,,",
]

test "the draft has bills, entries with their evidence, and doubts" with scenarios {
  expected = """
    Tuesday 2027-01-05
      Acme   1h 00m to bill     58m 30s worked
      Birch     15m to bill         21m worked
      Total  1h 15m to bill  1h 19m 30s worked

      09:00-09:58:30  Acme  58m 30s
        09:00-09:58:30  58m 10s  Figma: Acme logo [the title names the client]
                            20s  1 brief window [the title names the client]

      09:59-10:20  Birch  21m
        09:59-10:20  21m  Zoom: Jo Park [the title names the client]

      Set apart  30s
        09:58:30-09:59  30s  Zoom: Jo Park [another client has this minute]

    All days
      Acme   1h 00m to bill     58m 30s worked
      Birch     15m to bill         21m worked
      Total  1h 15m to bill  1h 19m 30s worked

    Doubtful, and not billed  10m 05s

      2027-01-05 10:20-10:30  10m  it points to Acme and Birch
        10:20-10:30  10m  Numbers: Acme and Birch

      5s in 1 brief stretch, which --full lists

    """

  with_log(morning, () => {
    expect run_command("log Acme Birch --alias 'Jo Park=Birch'")
      == CommandResult { stdout: expected }
  })
}

test "--full lists everything, and --round sets the step" with scenarios {
  with_log(morning, () => {
    printed = run_command("log Acme Birch --full --round 6").stdout
    expect printed.contains("Finder: Acme") and printed.contains("2027-01-05 12:00-12:00:05")
    expect printed.contains("Acme   54m to bill")
  })
}

test "time that can't be counted is explained" with scenarios {
  with_log(
    ["09:00,idle,,", "09:05,window,Figma,Acme", "09:30,save,Figma,Acme/acme.fig", "10:00,active,,"],
    () => {
      expect run_command("log Acme").stdout.lines().filter(line => line != "") == [
        "The log shows no time at the computer.",
        "Note: 1 background save was ignored.",
        `Note: 1 window came forward while you were idle. Only "active" ends an idle period.`,
        `Note: the log doesn't end with "idle", so the time in its last window isn't counted.`,
      ]
    },
  )
}

test "a title can't control the terminal" with scenarios {
  with_log(["09:00,window,Safari,\"Acme\u{1b}[2J\nTotal\"", "09:10,idle,,"], () => {
    expect run_command("log Acme").stdout.contains("Acme\u{fffd}[2J\u{fffd}Total")
  })
}

test "a mistake prints no timesheet" with scenarios {
  with_log(["09:00,lunch,,"], () => {
    message = "timesheet: log, line 2: expected window, save, idle or active\n"
    expect run_command("log Acme") == CommandResult { exit_code: 1, stderr: message }
    for arguments in ["log", "missing Acme", "log Acme --round 0", "log Acme --alias Jo=Birch"] {
      expect run_command(arguments) is CommandResult { exit_code: 2, stdout: "", .. }
    }
  })
}

test "she fills in the questions, and the draft follows her answers" with scenarios {
  lines = [
    "09:00,window,Figma,Acme",
    "09:30,window,Safari,Serif fonts",
    "09:40,window,Slack,random",
    "09:45,window,Safari,Serif fonts",
    "09:50,window,Figma,Birch",
    "10:05,idle,,",
  ]

  with_log(lines, () => {
    asked = run_command("log Acme Birch --questions").stdout
    expect asked.ends_with("Safari: Serif fonts\n2027-01-05 09:30-09:40,09:45-09:50 ?\n")

    write_file("mine", asked)
    expect run_command("log Acme Birch --decisions mine") == run_command("log Acme Birch")

    write_file("mine", "2027-01-06 09:00-10:00 Acme" + asked.replace(" ?\n", " Birch\n"))
    printed = run_command("log Acme Birch --decisions mine").stdout
    expect printed.contains("09:30-10:05  Birch  30m") and not printed.contains("Doubtful")
    expect printed.contains("Set apart  5m") and printed.contains("Note: line 1 of your decisions")
    expect run_command("log Acme Birch --decisions mine --questions") == CommandResult {}

    write_file("mine", "2027-01-05 09:30-09:40 Brich")
    message = "timesheet: mine, line 1: \"Brich\" isn't one of the clients\n"
    expect run_command("log Acme Birch --decisions mine")
      == CommandResult { exit_code: 1, stderr: message }
  })
}

test "her save in a silence is shown, and puts the browsing before it in doubt" with scenarios {
  lines = [
    "09:00,window,Illustrator,heron.ai",
    "09:30,save,Illustrator,~/Clients/Acme/heron.ai",
    "10:00,window,Safari,heron and grain photos",
    "10:30,window,Illustrator,wheat.ai",
    "11:30,save,Illustrator,~/Clients/Birch/wheat.ai",
    "12:00,save,Illustrator,~/Clients/Acme/heron.ai",
    "13:00,idle,,",
  ]

  expected = """
    Tuesday 2027-01-05
      Acme   1h 00m to bill  1h 00m worked
      Total  1h 00m to bill  1h 00m worked

      09:00-10:00  Acme  1h 00m
        09:00-10:00  1h 00m  Illustrator: heron.ai [saved in the client's folder]
                               saved ~/Clients/Acme/heron.ai

    All days
      Acme   1h 00m to bill  1h 00m worked
      Total  1h 00m to bill  1h 00m worked

    Doubtful, and not billed  3h 00m

      2027-01-05 10:00-10:30  30m  amid work for Acme and Birch
        10:00-10:30  30m  Safari: heron and grain photos [shares "heron" with Acme]

      2027-01-05 10:30-13:00  2h 30m  the log is silent, so you may have been away
        10:30-13:00  2h 30m  Illustrator: wheat.ai
                               saved ~/Clients/Birch/wheat.ai

    Note: 1 background save was ignored.

    """

  with_log(lines, () => {
    expect run_command("log Acme Birch") == CommandResult { stdout: expected }
    expect run_command("log Acme Birch --questions").stdout
      .ends_with("saved ~/Clients/Birch/wheat.ai\n2027-01-05 10:30-13:00 ?\n")
  })
}

test "a background save in a silence is still ignored" with scenarios {
  lines = [
    "09:00,window,Illustrator,heron.ai",
    "09:30,save,Illustrator,~/Clients/Acme/heron.ai",
    "10:00,window,Safari,heron and grain photos",
    "10:30,window,Illustrator,wheat.ai",
    "11:30,save,Dropbox,~/Clients/Birch/wheat.ai",
    "12:00,save,Illustrator,~/Clients/Birch/loaf.ai",
    "13:00,idle,,",
  ]

  expected = """
    Tuesday 2027-01-05
      Acme   1h 30m to bill  1h 30m worked
      Total  1h 30m to bill  1h 30m worked

      09:00-10:30  Acme  1h 30m
        09:00-10:00  1h 00m  Illustrator: heron.ai [saved in the client's folder]
                               saved ~/Clients/Acme/heron.ai
        10:00-10:30     30m  Safari: heron and grain photos [shares "heron" with the client's work]

    All days
      Acme   1h 30m to bill  1h 30m worked
      Total  1h 30m to bill  1h 30m worked

    Doubtful, and not billed  2h 30m

      2027-01-05 10:30-13:00  2h 30m  the log is silent, so you may have been away
        10:30-13:00  2h 30m  Illustrator: wheat.ai

    Note: 2 background saves were ignored.

    """

  with_log(lines, () => {
    expect run_command("log Acme Birch") == CommandResult { stdout: expected }
  })
}

test "the time before an active that ends no idle period is a silence" with scenarios {
  lines = ["09:00,window,Figma,Acme deck", "09:15,active,,", "11:00,active,,", "11:30,idle,,"]

  expected = """
    Tuesday 2027-01-05
      Acme   45m to bill  45m worked
      Total  45m to bill  45m worked

      09:00-09:15  Acme  15m
        09:00-09:15  15m  Figma: Acme deck [the title names the client]

      11:00-11:30  Acme  30m
        11:00-11:30  30m  Figma: Acme deck [the title names the client]

    All days
      Acme   45m to bill  45m worked
      Total  45m to bill  45m worked

    Doubtful, and not billed  1h 45m

      2027-01-05 09:15-11:00  1h 45m  the log is silent, so you may have been away
        09:15-11:00  1h 45m  Figma: Acme deck

    """

  with_log(lines, () => {
    expect run_command("log Acme Birch") == CommandResult { stdout: expected }
  })
}

test "her home folder isn't a client's because an alias has her name" with scenarios {
  lines = [
    "09:00,window,Illustrator,heron.ai",
    "09:30,save,Illustrator,/Users/jo/Clients/Acme/heron.ai",
    "10:00,window,Illustrator,/Users/jo/Desktop/tattoo.ai",
    "10:30,save,Illustrator,/Users/jo/Desktop/tattoo.ai",
    "11:00,window,Zoom,Call with Jo",
    "11:30,idle,,",
  ]

  expected = """
    Tuesday 2027-01-05
      Acme   1h 00m to bill  1h 00m worked
      Birch     30m to bill     30m worked
      Total  1h 30m to bill  1h 30m worked

      09:00-10:00  Acme  1h 00m
        09:00-10:00  1h 00m  Illustrator: heron.ai [saved in the client's folder]
                               saved /Users/jo/Clients/Acme/heron.ai

      11:00-11:30  Birch  30m
        11:00-11:30  30m  Zoom: Call with Jo [the title names the client]

    All days
      Acme   1h 00m to bill  1h 00m worked
      Birch     30m to bill     30m worked
      Total  1h 30m to bill  1h 30m worked

    Doubtful, and not billed  1h 00m

      2027-01-05 10:00-11:00  1h 00m  amid work for Acme and Birch
        10:00-11:00  1h 00m  Illustrator: /Users/jo/Desktop/tattoo.ai
                               saved /Users/jo/Desktop/tattoo.ai

    """

  with_log(lines, () => {
    expect run_command("log Acme Birch --alias Jo=Birch") == CommandResult { stdout: expected }
  })
}

test "two clients' folders with the same name are refused" with scenarios {
  lines = [
    "09:00,window,Illustrator,heron.ai",
    "09:30,save,Illustrator,~/Clients/Acme/Brand/heron.ai",
    "10:00,window,Illustrator,wheat.ai",
    "10:30,save,Illustrator,~/Clients/Birch/Brand/wheat.ai",
    "11:00,idle,,",
  ]

  message = `timesheet: "Clients/Acme/Brand" and "Clients/Birch/Brand" end with the same name, `
    + "so their work can't be told apart\n"
  with_log(lines, () => {
    expect run_command("log Clients/Acme/Brand Clients/Birch/Brand")
      == CommandResult { exit_code: 2, stderr: message }
  })
}

test "a silence of over a day gets a note, but not among the questions" with scenarios {
  log = """
    time,event,app,detail
    2027-01-08 17:00,window,Figma,Acme
    2027-01-11 11:00,window,Figma,Birch
    2027-01-11 12:00,idle,,
    """

  expected = """
    Friday 2027-01-08
      Total  0m to bill  0m worked

    Monday 2027-01-11
      Birch  1h 00m to bill  1h 00m worked
      Total  1h 00m to bill  1h 00m worked

      11:00-12:00  Birch  1h 00m
        11:00-12:00  1h 00m  Figma: Birch [the title names the client]

    All days
      Birch  1h 00m to bill  1h 00m worked
      Total  1h 00m to bill  1h 00m worked

    Doubtful, and not billed  7h 00m

      2027-01-08 17:00-24:00  7h 00m  the log is silent, so you may have been away
        17:00-24:00  7h 00m  Figma: Acme

    Note: the log is silent from 2027-01-08 17:00 to 2027-01-11 11:00, and only the first day of that is listed.

    """

  scenarios.run(main, autostart: false, () => {
    write_file("log", log)
    expect run_command("log Acme Birch") == CommandResult { stdout: expected }
    expect run_command("log Acme Birch --questions").stdout.ends_with("17:00-24:00 ?\n")
  })
}

test "a window that may be a client's file or her own ends the work before it" with scenarios {
  lines = [
    "09:00,window,Figma,Acme",
    "09:30,window,Safari,Slab serifs",
    "09:35,window,Illustrator,logo.ai",
    "09:36,save,Illustrator,~/Clients/Birch/logo.ai",
    "09:37,save,Illustrator,~/Desktop/logo.ai",
    "09:40,window,Figma,Acme",
    "10:10,idle,,",
  ]

  expected = """

    # Replace each ? with a client's name, or with - to bill nobody.

    # 5m, amid work for Acme and Birch
    #    09:30-09:35  5m  Safari: Slab serifs
    2027-01-05 09:30-09:35 ?

    # 5m, it may be Birch's file, or your own of the same name
    #    09:35-09:40  5m  Illustrator: logo.ai
    #                       saved ~/Clients/Birch/logo.ai
    #                       saved ~/Desktop/logo.ai
    2027-01-05 09:35-09:40 ?

    """

  with_log(lines, () => {
    expect run_command("log Acme Birch --questions") == CommandResult { stdout: expected }
  })
}

test "her decision for the end of a silence counts against a guess just after it" with scenarios {
  lines = [
    "09:00,window,Illustrator,Untitled-1",
    "12:00,window,Safari,heron in flight",
    "12:30,window,Illustrator,heron.ai",
    "12:45,save,Illustrator,~/Clients/Acme/heron.ai",
    "13:00,idle,,",
  ]

  expected = """
    Tuesday 2027-01-05
      Birch  1h 00m to bill  1h 00m worked
      Acme      30m to bill     30m worked
      Total  1h 30m to bill  1h 30m worked

      11:00-12:00  Birch  1h 00m
        11:00-12:00  1h 00m  Illustrator: Untitled-1 [you decided]

      12:30-13:00  Acme  30m
        12:30-13:00  30m  Illustrator: heron.ai [saved in the client's folder]
                            saved ~/Clients/Acme/heron.ai

    All days
      Birch  1h 00m to bill  1h 00m worked
      Acme      30m to bill     30m worked
      Total  1h 30m to bill  1h 30m worked

    Doubtful, and not billed  2h 30m

      2027-01-05 09:00-11:00  2h 00m  the log is silent, so you may have been away
        09:00-11:00  2h 00m  Illustrator: Untitled-1

      2027-01-05 12:00-12:30  30m  amid work for Birch and Acme
        12:00-12:30  30m  Safari: heron in flight [shares "heron" with Acme]

    """

  with_log(lines, () => {
    write_file("mine", "2027-01-05 11:00-12:00 Birch\n")
    expect run_command("log Acme Birch --decisions mine") == CommandResult { stdout: expected }
  })
}

const four_days = """
  2027-01-04 09:00,window,Figma,Acme
  2027-01-04 10:00,idle,,
  2027-01-05 09:00,active,,
  2027-01-05 09:00,window,Illustrator,heron.ai @ 200%
  2027-01-05 09:30,save,Illustrator,~/Clients/Acme/heron.ai
  2027-01-05 10:00,save,Illustrator,~/Clients/Acme/Exports/heron-dark.png
  2027-01-05 10:10,window,Safari,Slab serifs - MyFonts
  2027-01-05 10:30,window,Figma,Birch packaging
  2027-01-05 11:06,idle,,
  2027-01-06 09:00,active,,
  2027-01-06 09:00,window,Zoom,Acme review
  2027-01-06 09:40,idle,,
  2027-01-07 09:00,active,,
  2027-01-07 09:00,window,Figma,Acme
  2027-01-07 10:00,window,Numbers,Acme and Birch
  2027-01-07 10:12,idle,,
  """

test "a period shows only its own days, which are still placed by the whole log" with scenarios {
  rows = """
    2027-01-04 23:00,window,Numbers,Acme and Birch
    2027-01-04 23:10,window,Safari,Dribbble
    2027-01-04 23:30,window,Illustrator,heron.ai
    2027-01-04 23:45,save,Illustrator,~/Clients/Acme/heron.ai
    2027-01-05 00:30,window,Safari,heron in flight - Google Images
    2027-01-05 00:45,idle,,
    2027-01-06 17:00,active,,
    2027-01-06 17:00,window,Figma,Birch packaging
    2027-01-08 11:00,idle,,
    """

  expected = """
    Tuesday 2027-01-05
      Acme   45m to bill  45m worked
      Total  45m to bill  45m worked

      00:00-00:45  Acme  45m
        00:00-00:30  30m  Illustrator: heron.ai [shows a file that you saved for the client]
        00:30-00:45  15m  Safari: heron in flight - Google Images [shares "heron" with the client's work]

    All days
      Acme   45m to bill  45m worked
      Total  45m to bill  45m worked

    """

  with_rows(rows, () => {
    command = "log Acme Birch --from 2027-01-05 --to 2027-01-05 --decisions mine"
    write_file("mine", "2027-01-04 23:00-23:10 -\n")
    expect run_command(command) == CommandResult { stdout: expected }

    write_file("mine", "2027-01-04 23:00-23:10 Brich\n")
    expect run_command(command) is CommandResult { exit_code: 1, stdout: "", .. }
  })
}

test "the questions are only about the period" with scenarios {
  expected = """

    # Replace each ? with a client's name, or with - to bill nobody.

    # 12m, it points to Acme and Birch
    #    10:00-10:12  12m  Numbers: Acme and Birch
    2027-01-07 10:00-10:12 ?

    """

  with_rows(four_days, () => {
    expect run_command("log Acme Birch --from 2027-01-06 --questions")
      == CommandResult { stdout: expected }
    expect run_command("log Acme Birch --to 2027-01-04 --questions") == CommandResult {}
  })
}

test "a period with no time says so, and keeps the note on a silence around it" with scenarios {
  rows = """
    2027-01-08 16:00,window,Figma,Acme
    2027-01-08 17:00,window,Finder,Downloads
    2027-01-11 11:00,window,Figma,Birch packaging
    2027-01-11 12:00,idle,,
    """

  expected = """
    The log shows no time at the computer in this period.

    Note: the log is silent from 2027-01-08 17:00 to 2027-01-11 11:00, and only the first day of that is listed.

    """

  with_rows(rows, () => {
    expect run_command("log Acme Birch --from 2027-01-09 --to 2027-01-10")
      == CommandResult { stdout: expected }
    for period in ["--to 2027-01-08", "--from 2027-01-11"] {
      expect run_command("log Acme Birch {period}").stdout.contains("silent from")
    }

    for period in ["--to 2027-01-07", "--from 2027-01-12"] {
      expect run_command("log Acme Birch {period}").stdout
        == "The log shows no time at the computer in this period.\n"
    }
  })
}

test "a silence's note goes by its own dates, even if the clocks turn them back" with scenarios {
  with_rows("2027-01-06 00:30+14:00,active,,\n2027-01-05 23:30-12:00,idle,,", () => {
    for day in 4..=7 {
      printed = run_command("log Acme --from 2027-01-0{day} --to 2027-01-0{day}").stdout
      expect printed.contains("from 2027-01-06 00:30 to 2027-01-05 23:30") == (day is 5 | 6)
    }
  })
}

test "the other notes cover the whole log, whatever the period" with scenarios {
  with_log(
    ["09:00,idle,,", "09:05,window,Figma,Acme", "09:30,save,Figma,Acme/acme.fig", "10:00,active,,"],
    () => {
      write_file("mine", "2027-01-04 09:00-10:00 Acme\n")
      whole = run_command("log Acme --decisions mine").stdout
      expect whole.count("Note: ") == 4
      expect run_command("log Acme --decisions mine --from 2027-02-01").stdout == whole.replace(
        "no time at the computer.\n\nNote",
        "no time at the computer in this period.\n\nNote",
      )
    },
  )
}

fn expect_refusal(options: Str, named: Str) {
  refusal = run_command("log Acme Birch {options}")
  expect refusal.exit_code == 2 and refusal.stdout == "" and refusal.stderr.contains(named)
}

test "a period has real dates, in order" with scenarios {
  with_rows(four_days, () => {
    expect_refusal("--from 2027-01-07 --to 2027-01-05", named: "--from")
    for option in ["--from", "--to"] {
      for date in ["2027-02-29", "2027-13-01", "2027-1-5", "'2027-01-05 09:00'", "today", "''"] {
        expect_refusal("{option} {date}", named: option)
      }
    }
  })
}

test "an invoice is for a client by any name, and rounds each day's amount" with scenarios {
  rows = """
    2027-01-04 09:00,window,Figma,Birch packaging
    2027-01-04 09:10,idle,,
    2027-01-05 09:00,active,,
    2027-01-05 09:10,idle,,
    2027-01-06 09:00,active,,
    2027-01-06 09:04,idle,,
    2027-01-07 09:00,active,,
    2027-01-07 09:30,idle,,
    """

  expected = """
    date,time,amount,files
    2027-01-04,0:10,14.18,
    2027-01-05,0:10,14.18,
    2027-01-07,0:30,42.53,
    Total,0:50,70.89,

    """

  with_rows(rows, () => {
    for name in ["'jo park'", "BIRCH"] {
      expect run_command(
        "log Acme Birch --alias 'Jo Park=Birch' --invoice {name} --rate 85.05 --round 10"
      ) == CommandResult { stdout: expected }
    }
  })
}

test "an invoice with no day to bill has its header and its total" with scenarios {
  with_rows(four_days, () => {
    expect run_command("log Acme Birch --to 2027-01-04 --invoice Birch --rate 72.5")
      == CommandResult { stdout: "date,time,amount,files\nTotal,0:00,0.00,\n" }
    expect run_command("log Acme Birch --to 2027-01-04 --invoice Birch")
      == CommandResult { stdout: "date,time,amount,files\nTotal,0:00,,\n" }
  })
}

test "a wrong invoice or rate is refused, ahead of any mistake in her files" with scenarios {
  with_log(["09:00,lunch,,"], () => {
    write_file("mine", "soon\n")
    expect_refusal("--invoice Cedar --decisions mine", named: "--invoice")
    expect_refusal("--invoice ''", named: "--invoice")
    expect_refusal("--invoice Acme --questions", named: "--invoice")
    expect_refusal("--rate 80", named: "--rate")
    for rate in ["80.125", "-80", "eighty", "''"] {
      expect_refusal("--invoice Acme --rate {rate}", named: "--rate")
    }
  })
}

test "an invoice names only the client's own files, each once" with scenarios {
  lines = [
    "09:00,window,Illustrator,+heron.ai",
    "09:05,save,Illustrator,~/Clients/Acme/+heron.ai",
    "09:10,save,Illustrator,~/Clients/Acme/pitch.ai",
    "09:15,save,Illustrator,~/Desktop/heron-rough.png",
    `09:20,save,Illustrator,"~/Clients/Acme/heron, dark.png"`,
    `09:25,save,Illustrator,"~/Clients/Acme/Final/Heron, Dark.png"`,
    "09:28,save,Illustrator,~/Clients/Acme/heron tattoo.png",
    "09:30,window,Illustrator,like-birch.ai",
    "09:40,save,Illustrator,~/Clients/Acme/like-birch.ai",
    "09:45,window,Illustrator,wheat.ai",
    "09:50,save,Illustrator,~/Clients/Birch/wheat.ai",
    "10:00,idle,,",
  ]

  expected = """
    date,time,amount,files
    2027-01-05,1:00,,"'+heron.ai; heron, dark.png"
    Total,1:00,,

    """

  with_log(lines, () => {
    write_file("mine", "2027-01-05 09:30-10:00 Acme\n")
    expect run_command("log Acme Birch --invoice Acme --personal tattoo --decisions mine")
      == CommandResult { stdout: expected }
  })
}

pub fn doubt_warning(length: Str) -> Text {
  "timesheet: {length} is still doubtful, and isn't on this invoice\n"
}

test "an invoice for a period warns of that period's doubts" with scenarios {
  expected = """
    date,time,amount,files
    2027-01-05,1:15,100.00,heron.ai; heron-dark.png
    2027-01-06,0:30,40.00,
    Total,1:45,140.00,

    """

  with_rows(four_days, () => {
    expect run_command("log Acme Birch --from 2027-01-05 --to 2027-01-06 --invoice Acme --rate 80")
      == CommandResult { stdout: expected, stderr: doubt_warning("20m") }
    expect run_command("log Acme Birch --invoice Acme").stderr == doubt_warning("32m")
  })
}

test "the warning counts a brief doubt only if the questions would ask about it" with scenarios {
  command = "log Acme Birch --alias 'Jo Park=Birch' --invoice Acme --decisions mine"
  with_log(morning, () => {
    write_file("mine", "2027-01-05 10:20-10:29 -\n")
    expect run_command(command).stderr == doubt_warning("1m")
    expect run_command("{command} --full").stderr == doubt_warning("1m 05s")

    write_file("mine", "2027-01-05 10:20-10:30 -\n")
    expect run_command(command).stderr == ""
    expect run_command("{command} --full").stderr == doubt_warning("5s")
  })
}

const two_days = """
  2027-01-05 09:00,window,Illustrator,wheat.ai @ 100%
  2027-01-05 09:40,save,Illustrator,~/Clients/Birch/wheat.ai
  2027-01-05 10:35,idle,,
  2027-01-06 09:30,active,,
  2027-01-06 09:30,window,Figma,Birch packaging
  2027-01-06 11:05,idle,,
  """

test "--describe says what she worked on where a line has no files" with scenarios {
  expected = """
    date,time,amount,files,work
    2027-01-05,1:30,120.00,wheat.ai,
    2027-01-06,1:30,120.00,,Figma: Birch packaging
    Total,3:00,240.00,,

    """

  with_rows(two_days, () => {
    expect run_command("log Acme Birch --invoice Birch --rate 80 --describe")
      == CommandResult { stdout: expected }
  })
}

test "a day is described by the window with the most time in all" with scenarios {
  rows = """
    2027-01-05 09:00,window,Zoom,Acme review
    2027-01-05 09:40,window,Figma,Acme moodboard
    2027-01-05 10:05,window,Figma,Birch packaging
    2027-01-05 11:35,window,Spotify,Foals
    2027-01-05 12:35,idle,,
    2027-01-05 14:00,active,,
    2027-01-05 14:00,window,Figma,Acme moodboard
    2027-01-05 14:25,idle,,
    """

  expected = """
    date,time,amount,files,work
    2027-01-05,1:30,,,Figma: Acme moodboard
    Total,1:30,,,

    """

  with_rows(rows, () => {
    expect run_command("log Acme Birch --invoice acme --describe")
      == CommandResult { stdout: expected }
  })
}

test "a tie goes to the first window, and zoom levels don't split one" with scenarios {
  rows = """
    2027-01-05 09:00,window,Zoom,Acme review
    2027-01-05 09:30,window,Figma,Acme moodboard
    2027-01-05 10:00,idle,,
    2027-01-06 09:00,active,,
    2027-01-06 09:00,window,Zoom,Acme review
    2027-01-06 09:30,window,Figma,Acme moodboard @ 50%
    2027-01-06 09:50,window,Figma,Acme moodboard @ 200%
    2027-01-06 10:05,idle,,
    """

  expected = """
    date,time,amount,files,work
    2027-01-05,1:00,72.50,,Zoom: Acme review
    2027-01-06,1:00,72.50,,Figma: Acme moodboard
    Total,2:00,145.00,,

    """

  with_rows(rows, () => {
    expect run_command("log Acme Birch --invoice Acme --rate 72.50 --describe")
      == CommandResult { stdout: expected }
  })
}

test "a personal or untitled window describes no day" with scenarios {
  rows = """
    2027-01-05 09:00,window,Safari,My Bank - payments
    2027-01-05 10:00,window,Procreate,
    2027-01-05 10:45,window,Zoom,Acme review
    2027-01-05 11:00,idle,,
    2027-01-06 09:00,active,,
    2027-01-06 09:00,window,Procreate,
    2027-01-06 09:30,window,My Bank,Statements
    2027-01-06 10:00,idle,,
    """

  expected = """
    date,time,amount,files,work
    2027-01-05,2:00,,,Zoom: Acme review
    2027-01-06,1:00,,,
    Total,3:00,,,

    """

  with_rows(rows, () => {
    write_file("mine", "2027-01-05 09:00-10:45 Acme\n2027-01-06 09:00-10:00 Acme\n")
    expect run_command(
      "log Acme Birch --personal 'my bank' --decisions mine --invoice Acme --describe"
    ) == CommandResult { stdout: expected }
  })
}

test "a window's time adds up, whatever the reasons that it's the client's" with scenarios {
  rows = """
    2027-01-05 09:00,window,Zoom,Acme review
    2027-01-05 09:25,window,Safari,Slab serifs - MyFonts
    2027-01-05 09:40,window,Mail,Acme: round 2
    2027-01-05 09:45,idle,,
    2027-01-05 14:00,active,,
    2027-01-05 14:00,window,Safari,Slab serifs - MyFonts
    2027-01-05 15:00,idle,,
    2027-01-06 09:00,active,,
    2027-01-06 09:00,window,Zoom,Acme review
    2027-01-06 09:30,idle,,
    2027-01-06 14:00,active,,
    2027-01-06 14:00,window,Safari,Slab serifs - MyFonts
    2027-01-06 15:00,idle,,
    """

  expected = """
    date,time,amount,files,work
    2027-01-05,1:00,,,Safari: Slab serifs - MyFonts
    2027-01-06,0:30,,,Zoom: Acme review
    Total,1:30,,,

    """

  with_rows(rows, () => {
    write_file("mine", "2027-01-05 14:00-14:15 Acme\n")
    expect run_command("log Acme Birch --decisions mine --invoice Acme --describe")
      == CommandResult { stdout: expected, stderr: doubt_warning("1h 45m") }
  })
}

test "a description is quoted, and can't be run as a formula" with scenarios {
  rows = """
    2027-01-05 09:00,window,Mail,"Acme: the ""bold"" route, round 2"
    2027-01-05 09:30,idle,,
    2027-01-06 09:00,active,,
    2027-01-06 09:00,window,+Meet,Acme review
    2027-01-06 09:45,idle,,
    2027-01-07 09:00,active,,
    2027-01-07 09:00,window,@Call,"Acme, again"
    2027-01-07 10:00,idle,,
    """

  expected = """
    date,time,amount,files,work
    2027-01-05,0:30,30.00,,"Mail: Acme: the ""bold"" route, round 2"
    2027-01-06,0:45,45.00,,'+Meet: Acme review
    2027-01-07,1:00,60.00,,"'@Call: Acme, again"
    Total,2:15,135.00,,

    """

  with_rows(rows, () => {
    expect run_command("log Acme Birch --invoice Acme --rate 60 --describe")
      == CommandResult { stdout: expected }
  })
}

test "a described invoice with no day to bill has its header and its total" with scenarios {
  with_rows(two_days, () => {
    expect run_command("log Acme Birch --from 2027-01-07 --invoice Birch --rate 80 --describe")
      == CommandResult { stdout: "date,time,amount,files,work\nTotal,0:00,0.00,,\n" }
  })
}

test "--describe is in the help, and is refused without an invoice" with scenarios {
  with_rows(two_days, () => {
    expect run_command("--help").stdout.contains("--describe")
    expect_refusal("--describe", named: "--describe")
    expect_refusal("--describe --questions", named: "--describe")
  })
}

test "a description names only the client's files and no other client, in any period"
    with scenarios {
  rows = """
    2027-01-05 09:00,window,Illustrator,heron.ai
    2027-01-05 09:10,save,Illustrator,~/Clients/Acme/heron.ai
    2027-01-05 09:30,idle,,
    2027-01-06 09:00,active,,
    2027-01-06 09:00,window,Numbers,Acme and Birch
    2027-01-06 09:25,window,Illustrator,rough.ai
    2027-01-06 09:30,save,Illustrator,~/Desktop/rough.ai
    2027-01-06 09:45,window,Illustrator,heron.ai
    2027-01-06 10:00,idle,,
    """

  with_rows(rows, () => {
    write_file("mine", "2027-01-06 09:00-10:00 Acme\n")
    for period in ["", "--from 2027-01-06"] {
      printed = run_command("log Acme Birch --decisions mine --invoice Acme --describe {period}")
      expect printed.stdout.lines().has("2027-01-06,1:00,,,Illustrator: heron.ai")
    }
  })
}

test "a description names no unsaved file whose ending starts with a digit" with scenarios {
  rows = """
    2027-01-05 09:00,window,Zoom,Acme review
    2027-01-05 09:06,window,Rhino,rival-bottle.3dm
    2027-01-05 09:24,window,Zoom,Acme review
    2027-01-05 09:30,idle,,
    2027-01-06 09:00,active,,
    2027-01-06 09:00,window,Zoom,Acme review
    2027-01-06 09:06,window,7-Zip,payslips2.7z
    2027-01-06 09:24,window,Zoom,Acme review
    2027-01-06 09:30,idle,,
    2027-01-07 09:00,active,,
    2027-01-07 09:00,window,Zoom,Acme review
    2027-01-07 09:06,window,Figma,Acme v2.1 brand
    2027-01-07 09:24,window,Zoom,Acme review
    2027-01-07 09:30,idle,,
    2027-01-08 09:00,active,,
    2027-01-08 09:00,window,Zoom,Acme review
    2027-01-08 09:06,window,Rhino,flask.3dm
    2027-01-08 09:10,save,Rhino,~/Clients/Acme/flask.3dm
    2027-01-08 09:24,window,Zoom,Acme review
    2027-01-08 09:30,idle,,
    """

  expected = """
    date,time,amount,files,work
    2027-01-05,0:30,,,Zoom: Acme review
    2027-01-06,0:30,,,Zoom: Acme review
    2027-01-07,0:30,,,Figma: Acme v2.1 brand
    2027-01-08,0:30,,flask.3dm,
    Total,2:00,,,

    """

  with_rows(rows, () => {
    expect run_command("log Acme Birch --invoice Acme --describe")
      == CommandResult { stdout: expected }
  })
}

test "her save counts if the name has brackets, or the title is GIMP's" with scenarios {
  view = "(RGB color 8-bit gamma integer, GIMP built-in sRGB, 2 layers) 800x600"
  rows = """
    2027-01-05 09:00,window,Figma,Birch packaging
    2027-01-05 09:30,window,Illustrator,[WIP] heron.ai @ 100% (RGB/Preview)
    2027-01-05 09:40,save,Illustrator,~/Clients/Acme/[WIP] heron.ai
    2027-01-05 09:48,window,Figma,Birch packaging
    2027-01-05 10:00,idle,,
    2027-01-06 09:00,active,,
    2027-01-06 09:00,window,Figma,Birch packaging
    2027-01-06 09:30,window,GIMP,"*heron.xcf-1.0 {view} – GIMP"
    2027-01-06 09:40,save,GIMP,~/Clients/Acme/heron.xcf
    2027-01-06 09:48,window,Figma,Birch packaging
    2027-01-06 10:00,idle,,
    2027-01-07 09:00,active,,
    2027-01-07 09:00,window,Figma,Birch packaging
    2027-01-07 09:30,window,Illustrator,heron - logo.ai
    2027-01-07 09:40,save,Illustrator,~/Clients/Acme/logo.ai
    2027-01-07 09:48,window,Figma,Birch packaging
    2027-01-07 10:00,idle,,
    """

  expected = """
    date,time,amount,files
    2027-01-05,0:15,20.00,[WIP] heron.ai
    2027-01-06,0:15,20.00,heron.xcf
    Total,0:30,40.00,

    """

  with_rows(rows, () => {
    expect run_command("log Acme Birch --invoice Acme --rate 80")
      == CommandResult { stdout: expected, stderr: doubt_warning("18m") }
  })
}

test "a client's file whose name ends with a bracket stays off another's invoice" with scenarios {
  lines = [
    "09:00,window,Figma,Birch packaging",
    "09:06,window,Sketch,heron [v2]",
    "09:20,save,Sketch,~/Clients/Acme/heron [v2].sketch",
    "09:24,window,Figma,Birch packaging",
    "09:30,idle,,",
  ]

  expected = """
    date,time,amount,files,work
    2027-01-05,0:15,20.00,,Figma: Birch packaging
    Total,0:15,20.00,,

    """

  with_log(lines, () => {
    expect run_command("log Acme Birch --invoice Birch --rate 80 --describe")
      == CommandResult { stdout: expected }
  })
}

test "a browser's name shares no word with a client's file" with scenarios {
  lines = [
    "09:00,window,Illustrator,google-ads.ai",
    "09:10,save,Illustrator,~/Clients/Acme/google-ads.ai",
    "09:30,window,Google Chrome,Google Ads sizes - Google Chrome",
    "10:00,window,Google Chrome,Flats to rent - Google Chrome",
    "11:30,window,chrome.exe,Football scores - Google Chrome",
    "13:00,idle,,",
  ]

  expected = "date,time,amount,files\n2027-01-05,1:00,80.00,google-ads.ai\nTotal,1:00,80.00,\n"
  with_log(lines, () => {
    expect run_command("log Acme Birch --invoice Acme --rate 80")
      == CommandResult { stdout: expected, stderr: doubt_warning("3h 00m") }
  })
}

test "a browser's name names no client, and is still printed" with scenarios {
  rows = """
    2027-01-05 09:00,window,msedge.exe,Flats to rent - Microsoft Edge
    2027-01-05 10:00,idle,,
    2027-01-06 09:00,active,,
    2027-01-06 09:00,window,msedge.exe,Edge rebrand - Microsoft Edge
    2027-01-06 09:30,idle,,
    2027-01-07 09:00,active,,
    2027-01-07 09:00,window,Edge,Football scores — Edge
    2027-01-07 09:45,idle,,
    """

  expected = """
    date,time,amount,files,work
    2027-01-06,0:30,,,msedge.exe: Edge rebrand - Microsoft Edge
    Total,0:30,,,

    """

  with_rows(rows, () => {
    expect run_command("log Edge Birch --invoice Edge --describe")
      == CommandResult { stdout: expected, stderr: doubt_warning("1h 45m") }
  })
}

test "an invoice passes over a window whose browser has another client's name" with scenarios {
  with_log(["09:00,window,msedge.exe,Birch label - Microsoft Edge", "09:30,idle,,"], () => {
    expect run_command("log Edge Birch --invoice Birch --describe") == CommandResult {
      stdout: "date,time,amount,files,work\n2027-01-05,0:30,,,\nTotal,0:30,,,\n",
    }
  })
}

test "a download isn't the export of a page with a dot or a slash in its title" with scenarios {
  rows = """
    2027-01-05 09:00,window,Safari,St. Lucia holidays - Expedia
    2027-01-05 09:01,save,Safari,~/Clients/Birch/St Albans shopfront.pdf
    2027-01-05 10:00,idle,,
    2027-01-06 09:00,active,,
    2027-01-06 09:00,window,Safari,Is this kerning off? : r/design
    2027-01-06 09:01,save,Safari,~/Clients/Birch/design-brief.pdf
    2027-01-06 09:30,idle,,
    2027-01-07 09:00,active,,
    2027-01-07 09:00,window,Krita,heron.kra
    2027-01-07 09:20,save,Krita,~/Clients/Birch/heron-dark.png
    2027-01-07 09:30,idle,,
    2027-01-08 09:00,active,,
    2027-01-08 09:00,window,Inkscape,~/Desktop/my work/wheat.svg - Inkscape
    2027-01-08 09:20,save,Inkscape,~/Clients/Birch/wheat-small.png
    2027-01-08 09:45,idle,,
    """

  expected = """
    date,time,amount,files
    2027-01-07,0:30,,heron-dark.png
    2027-01-08,0:45,,wheat-small.png
    Total,1:15,,

    """

  with_rows(rows, () => {
    expect run_command("log Acme Birch --invoice Birch")
      == CommandResult { stdout: expected, stderr: doubt_warning("1h 30m") }
  })
}

test "going back to a client's file with a site's name is work, but not in a browser"
    with scenarios {
  lines = [
    "09:00,window,Sketch,heron - Facebook",
    "09:10,save,Sketch,~/Clients/Acme/heron - Facebook.sketch",
    "09:15,window,Zoom,Acme review",
    "09:30,window,Sketch,heron - Facebook",
    "11:00,window,Safari,heron - Facebook",
    "11:30,idle,,",
  ]

  expected = """
    date,time,amount,files
    2027-01-05,2:00,160.00,heron - Facebook.sketch
    Total,2:00,160.00,

    """

  with_log(lines, () => {
    expect run_command("log Acme Birch --invoice Acme --rate 80")
      == CommandResult { stdout: expected }
  })
}

test "going back to a client's file with a personal word is doubtful" with scenarios {
  lines = [
    "09:00,window,Illustrator,wedding-fair.ai",
    "09:10,save,Illustrator,~/Clients/Acme/wedding-fair.ai",
    "09:15,window,Zoom,Acme review",
    "09:30,window,Illustrator,wedding-fair.ai",
    "11:00,window,Illustrator,our-wedding.ai",
    "11:30,idle,,",
  ]

  expected = "date,time,amount,files\n2027-01-05,0:15,,\nTotal,0:15,,\n"
  with_log(lines, () => {
    expect run_command("log Acme Birch --personal wedding --invoice Acme")
      == CommandResult { stdout: expected, stderr: doubt_warning("1h 45m") }
  })
}
