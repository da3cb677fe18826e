// --from and --to, as the draft and the questions show them.
import server/scenarios { CommandResult, run_command, write_file }
import ./main { four_days, with_log, with_rows }

test "a period shows only its own days, which are still placed by the whole log" with scenarios {
  rows = """
    2027-01-04 23:00,window,Numbers,Acme and Birch
    2027-01-04 23:10,window,Safari,Dribbble
    2027-01-04 23:30,window,Illustrator,heron.ai
    2027-01-04 23:45,save,Illustrator,~/Clients/Acme/heron.ai
    2027-01-05 00:30,window,Safari,heron in flight - Google Images
    2027-01-05 00:45,idle,,
    2027-01-06 17:00,active,,
    2027-01-06 17:00,window,Figma,Birch packaging
    2027-01-08 11:00,idle,,
    """

  expected = """
    Tuesday 2027-01-05
      Acme   45m to bill  45m worked
      Total  45m to bill  45m worked

      00:00-00:45  Acme  45m
        00:00-00:30  30m  Illustrator: heron.ai [shows a file that you saved for the client]
        00:30-00:45  15m  Safari: heron in flight - Google Images [shares "heron" with the client's work]

    All days
      Acme   45m to bill  45m worked
      Total  45m to bill  45m worked

    """

  with_rows(rows, () => {
    command = "log Acme Birch --from 2027-01-05 --to 2027-01-05 --decisions mine"
    write_file("mine", "2027-01-04 23:00-23:10 -\n")
    expect run_command(command) == CommandResult { stdout: expected }

    write_file("mine", "2027-01-04 23:00-23:10 Brich\n")
    expect run_command(command) is CommandResult { exit_code: 1, stdout: "", .. }
  })
}

test "the questions are only about the period" with scenarios {
  expected = """

    # Replace each ? with a client's name, or with - to bill nobody.

    # 12m, it points to Acme and Birch
    #    10:00-10:12  12m  Numbers: Acme and Birch
    2027-01-07 10:00-10:12 ?

    """

  with_rows(four_days, () => {
    expect run_command("log Acme Birch --from 2027-01-06 --questions")
      == CommandResult { stdout: expected }
    expect run_command("log Acme Birch --to 2027-01-04 --questions") == CommandResult {}
  })
}

test "a period with no time says so, and keeps the note on a silence around it" with scenarios {
  rows = """
    2027-01-08 16:00,window,Figma,Acme
    2027-01-08 17:00,window,Finder,Downloads
    2027-01-11 11:00,window,Figma,Birch packaging
    2027-01-11 12:00,idle,,
    """

  expected = """
    The log shows no time at the computer in this period.

    Note: the log is silent from 2027-01-08 17:00 to 2027-01-11 11:00, and only the first day of that is listed.

    """

  with_rows(rows, () => {
    expect run_command("log Acme Birch --from 2027-01-09 --to 2027-01-10")
      == CommandResult { stdout: expected }
    for period in ["--to 2027-01-08", "--from 2027-01-11"] {
      expect run_command("log Acme Birch {period}").stdout.contains("silent from")
    }

    for period in ["--to 2027-01-07", "--from 2027-01-12"] {
      expect run_command("log Acme Birch {period}").stdout
        == "The log shows no time at the computer in this period.\n"
    }
  })
}

test "a silence's note goes by its own dates, even if the clocks turn them back" with scenarios {
  with_rows("2027-01-06 00:30+14:00,active,,\n2027-01-05 23:30-12:00,idle,,", () => {
    for day in 4..=7 {
      printed = run_command("log Acme --from 2027-01-0{day} --to 2027-01-0{day}").stdout
      expect printed.contains("from 2027-01-06 00:30 to 2027-01-05 23:30") == (day is 5 | 6)
    }
  })
}

test "the other notes cover the whole log, whatever the period" with scenarios {
  with_log(
    ["09:00,idle,,", "09:05,window,Figma,Acme", "09:30,save,Figma,Acme/acme.fig", "10:00,active,,"],
    () => {
      write_file("mine", "2027-01-04 09:00-10:00 Acme\n")
      whole = run_command("log Acme --decisions mine").stdout
      expect whole.count("Note: ") == 4
      expect run_command("log Acme --decisions mine --from 2027-02-01").stdout == whole.replace(
        "no time at the computer.\n\nNote",
        "no time at the computer in this period.\n\nNote",
      )
    },
  )
}
