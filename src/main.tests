// Helpers that run the real main on a simulated machine, and the tests of its command line. A
// rule's own tests are beside its module, even if they use these helpers.
import server/scenarios { CommandResult, run_command, write_file }
import ./samples

// Runs a scene with the file `log`, which has these lines of one Tuesday.
pub fn with_log(lines: [Str], scene: fn()) { with_rows(samples.on_tuesday(lines), scene) }

// Runs a scene with the file `log`, which has these rows below its header.
pub fn with_rows(rows: Str, scene: fn()) {
  scenarios.run(main, autostart: false, () => {
    write_file("log", samples.log_of(rows))
    scene()
  })
}

pub fn doubt_warning(length: Str) -> Text {
  "timesheet: {length} is still doubtful, and isn't on this invoice\n"
}

pub const morning: [Str] = [
  "09:00,window,Figma,Acme logo",
  "09:50,window,Finder,Acme",
  "09:50:20,window,Figma,Acme logo",
  "09:58:30,window,Zoom,Jo Park",
  "10:20,window,Numbers,Acme and Birch",
  "10:30,idle,,",
  "12:00,active,,",
  "12:00:05,idle,,",
]

pub const four_days = """
  2027-01-04 09:00,window,Figma,Acme
  2027-01-04 10:00,idle,,
  2027-01-05 09:00,active,,
  2027-01-05 09:00,window,Illustrator,heron.ai @ 200%
  2027-01-05 09:30,save,Illustrator,~/Clients/Acme/heron.ai
  2027-01-05 10:00,save,Illustrator,~/Clients/Acme/Exports/heron-dark.png
  2027-01-05 10:10,window,Safari,Slab serifs - MyFonts
  2027-01-05 10:30,window,Figma,Birch packaging
  2027-01-05 11:06,idle,,
  2027-01-06 09:00,active,,
  2027-01-06 09:00,window,Zoom,Acme review
  2027-01-06 09:40,idle,,
  2027-01-07 09:00,active,,
  2027-01-07 09:00,window,Figma,Acme
  2027-01-07 10:00,window,Numbers,Acme and Birch
  2027-01-07 10:12,idle,,
  """

pub const two_days = """
  2027-01-05 09:00,window,Illustrator,wheat.ai @ 100%
  2027-01-05 09:40,save,Illustrator,~/Clients/Birch/wheat.ai
  2027-01-05 10:35,idle,,
  2027-01-06 09:30,active,,
  2027-01-06 09:30,window,Figma,Birch packaging
  2027-01-06 11:05,idle,,
  """

test "a mistake prints no timesheet" with scenarios {
  with_log(["09:00,lunch,,"], () => {
    message = "timesheet: log, line 2: expected window, save, idle or active\n"
    expect run_command("log Acme") == CommandResult { exit_code: 1, stderr: message }
    for arguments in ["log", "missing Acme", "log Acme --round 0", "log Acme --alias Jo=Birch"] {
      expect run_command(arguments) is CommandResult { exit_code: 2, stdout: "", .. }
    }
  })
}

fn expect_refusal(options: Str, named: Str) {
  refusal = run_command("log Acme Birch {options}")
  expect refusal.exit_code == 2 and refusal.stdout == "" and refusal.stderr.contains(named)
}

test "a period has real dates, in order" with scenarios {
  with_rows(four_days, () => {
    expect_refusal("--from 2027-01-07 --to 2027-01-05", named: "--from")
    for option in ["--from", "--to"] {
      for date in ["2027-02-29", "2027-13-01", "2027-1-5", "'2027-01-05 09:00'", "today", "''"] {
        expect_refusal("{option} {date}", named: option)
      }
    }
  })
}

test "a wrong invoice or rate is refused, ahead of any mistake in her files" with scenarios {
  with_log(["09:00,lunch,,"], () => {
    write_file("mine", "soon\n")
    expect_refusal("--invoice Cedar --decisions mine", named: "--invoice")
    expect_refusal("--invoice ''", named: "--invoice")
    expect_refusal("--invoice Acme --questions", named: "--invoice")
    expect_refusal("--rate 80", named: "--rate")
    for rate in ["80.125", "-80", "eighty", "''"] {
      expect_refusal("--invoice Acme --rate {rate}", named: "--rate")
    }
  })
}

test "--describe is in the help, and is refused without an invoice" with scenarios {
  with_rows(two_days, () => {
    expect run_command("--help").stdout.contains("--describe")
    expect_refusal("--describe", named: "--describe")
    expect_refusal("--describe --questions", named: "--describe")
  })
}
