// Silences, as the draft shows them. model.tests tries them in every length and place.
import server/scenarios { CommandResult, run_command, write_file }
import ./main { with_log, with_rows }

test "her save in a silence is shown, and puts the browsing before it in doubt" with scenarios {
  lines = [
    "09:00,window,Illustrator,heron.ai",
    "09:30,save,Illustrator,~/Clients/Acme/heron.ai",
    "10:00,window,Safari,heron and grain photos",
    "10:30,window,Illustrator,wheat.ai",
    "11:30,save,Illustrator,~/Clients/Birch/wheat.ai",
    "12:00,save,Illustrator,~/Clients/Acme/heron.ai",
    "13:00,idle,,",
  ]

  expected = """
    Tuesday 2027-01-05
      Acme   1h 00m to bill  1h 00m worked
      Total  1h 00m to bill  1h 00m worked

      09:00-10:00  Acme  1h 00m
        09:00-10:00  1h 00m  Illustrator: heron.ai [saved in the client's folder]
                               saved ~/Clients/Acme/heron.ai

    All days
      Acme   1h 00m to bill  1h 00m worked
      Total  1h 00m to bill  1h 00m worked

    Doubtful, and not billed  3h 00m

      2027-01-05 10:00-10:30  30m  amid work for Acme and Birch
        10:00-10:30  30m  Safari: heron and grain photos [shares "heron" with Acme]

      2027-01-05 10:30-13:00  2h 30m  the log is silent, so you may have been away
        10:30-13:00  2h 30m  Illustrator: wheat.ai
                               saved ~/Clients/Birch/wheat.ai

    Note: 1 background save was ignored.

    """

  with_log(lines, () => {
    expect run_command("log Acme Birch") == CommandResult { stdout: expected }
    expect run_command("log Acme Birch --questions").stdout
      .ends_with("saved ~/Clients/Birch/wheat.ai\n2027-01-05 10:30-13:00 ?\n")
  })
}

test "a background save in a silence is still ignored" with scenarios {
  lines = [
    "09:00,window,Illustrator,heron.ai",
    "09:30,save,Illustrator,~/Clients/Acme/heron.ai",
    "10:00,window,Safari,heron and grain photos",
    "10:30,window,Illustrator,wheat.ai",
    "11:30,save,Dropbox,~/Clients/Birch/wheat.ai",
    "12:00,save,Illustrator,~/Clients/Birch/loaf.ai",
    "13:00,idle,,",
  ]

  expected = """
    Tuesday 2027-01-05
      Acme   1h 30m to bill  1h 30m worked
      Total  1h 30m to bill  1h 30m worked

      09:00-10:30  Acme  1h 30m
        09:00-10:00  1h 00m  Illustrator: heron.ai [saved in the client's folder]
                               saved ~/Clients/Acme/heron.ai
        10:00-10:30     30m  Safari: heron and grain photos [shares "heron" with the client's work]

    All days
      Acme   1h 30m to bill  1h 30m worked
      Total  1h 30m to bill  1h 30m worked

    Doubtful, and not billed  2h 30m

      2027-01-05 10:30-13:00  2h 30m  the log is silent, so you may have been away
        10:30-13:00  2h 30m  Illustrator: wheat.ai

    Note: 2 background saves were ignored.

    """

  with_log(lines, () => {
    expect run_command("log Acme Birch") == CommandResult { stdout: expected }
  })
}

test "the time before an active that ends no idle period is a silence" with scenarios {
  lines = ["09:00,window,Figma,Acme deck", "09:15,active,,", "11:00,active,,", "11:30,idle,,"]

  expected = """
    Tuesday 2027-01-05
      Acme   45m to bill  45m worked
      Total  45m to bill  45m worked

      09:00-09:15  Acme  15m
        09:00-09:15  15m  Figma: Acme deck [the title names the client]

      11:00-11:30  Acme  30m
        11:00-11:30  30m  Figma: Acme deck [the title names the client]

    All days
      Acme   45m to bill  45m worked
      Total  45m to bill  45m worked

    Doubtful, and not billed  1h 45m

      2027-01-05 09:15-11:00  1h 45m  the log is silent, so you may have been away
        09:15-11:00  1h 45m  Figma: Acme deck

    """

  with_log(lines, () => {
    expect run_command("log Acme Birch") == CommandResult { stdout: expected }
  })
}

test "a silence of over a day gets a note, but not among the questions" with scenarios {
  rows = """
    2027-01-08 17:00,window,Figma,Acme
    2027-01-11 11:00,window,Figma,Birch
    2027-01-11 12:00,idle,,
    """

  expected = """
    Friday 2027-01-08
      Total  0m to bill  0m worked

    Monday 2027-01-11
      Birch  1h 00m to bill  1h 00m worked
      Total  1h 00m to bill  1h 00m worked

      11:00-12:00  Birch  1h 00m
        11:00-12:00  1h 00m  Figma: Birch [the title names the client]

    All days
      Birch  1h 00m to bill  1h 00m worked
      Total  1h 00m to bill  1h 00m worked

    Doubtful, and not billed  7h 00m

      2027-01-08 17:00-24:00  7h 00m  the log is silent, so you may have been away
        17:00-24:00  7h 00m  Figma: Acme

    Note: the log is silent from 2027-01-08 17:00 to 2027-01-11 11:00, and only the first day of that is listed.

    """

  with_rows(rows, () => {
    expect run_command("log Acme Birch") == CommandResult { stdout: expected }
    expect run_command("log Acme Birch --questions").stdout.ends_with("17:00-24:00 ?\n")
  })
}

test "her decision for the end of a silence counts against a guess just after it" with scenarios {
  lines = [
    "09:00,window,Illustrator,Untitled-1",
    "12:00,window,Safari,heron in flight",
    "12:30,window,Illustrator,heron.ai",
    "12:45,save,Illustrator,~/Clients/Acme/heron.ai",
    "13:00,idle,,",
  ]

  expected = """
    Tuesday 2027-01-05
      Birch  1h 00m to bill  1h 00m worked
      Acme      30m to bill     30m worked
      Total  1h 30m to bill  1h 30m worked

      11:00-12:00  Birch  1h 00m
        11:00-12:00  1h 00m  Illustrator: Untitled-1 [you decided]

      12:30-13:00  Acme  30m
        12:30-13:00  30m  Illustrator: heron.ai [saved in the client's folder]
                            saved ~/Clients/Acme/heron.ai

    All days
      Birch  1h 00m to bill  1h 00m worked
      Acme      30m to bill     30m worked
      Total  1h 30m to bill  1h 30m worked

    Doubtful, and not billed  2h 30m

      2027-01-05 09:00-11:00  2h 00m  the log is silent, so you may have been away
        09:00-11:00  2h 00m  Illustrator: Untitled-1

      2027-01-05 12:00-12:30  30m  amid work for Birch and Acme
        12:00-12:30  30m  Safari: heron in flight [shares "heron" with Acme]

    """

  with_log(lines, () => {
    write_file("mine", "2027-01-05 11:00-12:00 Birch\n")
    expect run_command("log Acme Birch --decisions mine") == CommandResult { stdout: expected }
  })
}
