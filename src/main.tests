// These tests run the real main on a simulated machine.
import server/scenarios { CommandResult, run_command, write_file }
import ./samples

// Runs a scene with the file `log`, which has these lines of one Tuesday.
pub fn with_log(lines: [Str], scene: fn()) { with_rows(samples.on_tuesday(lines), scene) }

// Runs a scene with the file `log`, which has these rows below its header.
pub fn with_rows(rows: Str, scene: fn()) {
  scenarios.run(main, autostart: false, () => {
    write_file("log", samples.log_of(rows))
    scene()
  })
}

pub const morning: [Str] = [
  "09:00,window,Figma,Acme logo",
  "09:50,window,Finder,Acme",
  "09:50:20,window,Figma,Acme logo",
  "09:58:30,window,Zoom,Jo Park",
  "10:20,window,Numbers,Acme and Birch",
  "10:30,idle,,",
  "12:00,active,,",
  "12:00:05,idle,,",
]

test "a mistake prints no timesheet" with scenarios {
  with_log(["09:00,lunch,,"], () => {
    message = "timesheet: log, line 2: expected window, save, idle or active\n"
    expect run_command("log Acme") == CommandResult { exit_code: 1, stderr: message }
    for arguments in ["log", "missing Acme", "log Acme --round 0", "log Acme --alias Jo=Birch"] {
      expect run_command(arguments) is CommandResult { exit_code: 2, stdout: "", .. }
    }
  })
}

test "her home folder isn't a client's because an alias has her name" with scenarios {
  lines = [
    "09:00,window,Illustrator,heron.ai",
    "09:30,save,Illustrator,/Users/jo/Clients/Acme/heron.ai",
    "10:00,window,Illustrator,/Users/jo/Desktop/tattoo.ai",
    "10:30,save,Illustrator,/Users/jo/Desktop/tattoo.ai",
    "11:00,window,Zoom,Call with Jo",
    "11:30,idle,,",
  ]

  expected = """
    Tuesday 2027-01-05
      Acme   1h 00m to bill  1h 00m worked
      Birch     30m to bill     30m worked
      Total  1h 30m to bill  1h 30m worked

      09:00-10:00  Acme  1h 00m
        09:00-10:00  1h 00m  Illustrator: heron.ai [saved in the client's folder]
                               saved /Users/jo/Clients/Acme/heron.ai

      11:00-11:30  Birch  30m
        11:00-11:30  30m  Zoom: Call with Jo [the title names the client]

    All days
      Acme   1h 00m to bill  1h 00m worked
      Birch     30m to bill     30m worked
      Total  1h 30m to bill  1h 30m worked

    Doubtful, and not billed  1h 00m

      2027-01-05 10:00-11:00  1h 00m  amid work for Acme and Birch
        10:00-11:00  1h 00m  Illustrator: /Users/jo/Desktop/tattoo.ai
                               saved /Users/jo/Desktop/tattoo.ai

    """

  with_log(lines, () => {
    expect run_command("log Acme Birch --alias Jo=Birch") == CommandResult { stdout: expected }
  })
}

test "two clients' folders with the same name are refused" with scenarios {
  lines = [
    "09:00,window,Illustrator,heron.ai",
    "09:30,save,Illustrator,~/Clients/Acme/Brand/heron.ai",
    "10:00,window,Illustrator,wheat.ai",
    "10:30,save,Illustrator,~/Clients/Birch/Brand/wheat.ai",
    "11:00,idle,,",
  ]

  message = `timesheet: "Clients/Acme/Brand" and "Clients/Birch/Brand" end with the same name, `
    + "so their work can't be told apart\n"
  with_log(lines, () => {
    expect run_command("log Clients/Acme/Brand Clients/Birch/Brand")
      == CommandResult { exit_code: 2, stderr: message }
  })
}

pub const four_days = """
  2027-01-04 09:00,window,Figma,Acme
  2027-01-04 10:00,idle,,
  2027-01-05 09:00,active,,
  2027-01-05 09:00,window,Illustrator,heron.ai @ 200%
  2027-01-05 09:30,save,Illustrator,~/Clients/Acme/heron.ai
  2027-01-05 10:00,save,Illustrator,~/Clients/Acme/Exports/heron-dark.png
  2027-01-05 10:10,window,Safari,Slab serifs - MyFonts
  2027-01-05 10:30,window,Figma,Birch packaging
  2027-01-05 11:06,idle,,
  2027-01-06 09:00,active,,
  2027-01-06 09:00,window,Zoom,Acme review
  2027-01-06 09:40,idle,,
  2027-01-07 09:00,active,,
  2027-01-07 09:00,window,Figma,Acme
  2027-01-07 10:00,window,Numbers,Acme and Birch
  2027-01-07 10:12,idle,,
  """

fn expect_refusal(options: Str, named: Str) {
  refusal = run_command("log Acme Birch {options}")
  expect refusal.exit_code == 2 and refusal.stdout == "" and refusal.stderr.contains(named)
}

test "a period has real dates, in order" with scenarios {
  with_rows(four_days, () => {
    expect_refusal("--from 2027-01-07 --to 2027-01-05", named: "--from")
    for option in ["--from", "--to"] {
      for date in ["2027-02-29", "2027-13-01", "2027-1-5", "'2027-01-05 09:00'", "today", "''"] {
        expect_refusal("{option} {date}", named: option)
      }
    }
  })
}

test "a wrong invoice or rate is refused, ahead of any mistake in her files" with scenarios {
  with_log(["09:00,lunch,,"], () => {
    write_file("mine", "soon\n")
    expect_refusal("--invoice Cedar --decisions mine", named: "--invoice")
    expect_refusal("--invoice ''", named: "--invoice")
    expect_refusal("--invoice Acme --questions", named: "--invoice")
    expect_refusal("--rate 80", named: "--rate")
    for rate in ["80.125", "-80", "eighty", "''"] {
      expect_refusal("--invoice Acme --rate {rate}", named: "--rate")
    }
  })
}

pub fn doubt_warning(length: Str) -> Text {
  "timesheet: {length} is still doubtful, and isn't on this invoice\n"
}

pub const two_days = """
  2027-01-05 09:00,window,Illustrator,wheat.ai @ 100%
  2027-01-05 09:40,save,Illustrator,~/Clients/Birch/wheat.ai
  2027-01-05 10:35,idle,,
  2027-01-06 09:30,active,,
  2027-01-06 09:30,window,Figma,Birch packaging
  2027-01-06 11:05,idle,,
  """

test "--describe is in the help, and is refused without an invoice" with scenarios {
  with_rows(two_days, () => {
    expect run_command("--help").stdout.contains("--describe")
    expect_refusal("--describe", named: "--describe")
    expect_refusal("--describe --questions", named: "--describe")
  })
}
