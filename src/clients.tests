import server/scenarios { CommandResult, run_command }
import ./main { with_log }

pub fn known_clients() -> Clients {
  Clients(["~/Clients/Acme/", "Acme Labs", "Birch", "BIRCH"], [("Jo Park", "birch")])
}

test "a title names a client in whole words" {
  expect known_clients().named_in("acme_logo-v2.ai @ 200%") == ["Acme"]
  expect known_clients().named_in("Call with Jo Park") == ["Birch"]
  expect known_clients().named_in("Birchwood furniture").is_empty()
}

test "a title can name several clients, but not by part of a longer name" {
  expect known_clients().named_in("Acme/Birch invoices") == ["Acme", "Birch"]
  expect known_clients().named_in("acme-labs brief") == ["Acme Labs"]
  expect known_clients().named_in("Acme Labs and Acme") == ["Acme Labs", "Acme"]
}

test "a path belongs to the folders that it's in" {
  expect known_clients().holding(`D:\Work\acme\Acme\birch.ai`) == ["Acme"]
  expect known_clients().holding("Acme/references/Birch/logo.ai") == ["Acme", "Birch"]
  expect known_clients().holding("Old Acme/Birch").is_empty()
}

test "a name has to mean just one client" {
  expect Clients([each("", "/", "?", "-")]) fails BadName { .. }
  expect Clients(["Acme"], [("Jo", "Birch")]) fails BadName { .. }
  expect Clients(["Acme", "Birch"], [("acme", "Birch")]) fails BadName { .. }
}

// `place` says which folder it is, and is 0 for a bare name, which could be any of them.
table Argument  | typed: Str               | client: Str | place: Int {
  bare          | "Brand"                  | "Brand"     | 0
  bare_closed   | "brand/"                 | "Brand"     | 0
  acme          | "Clients/Acme/Brand"     | "Brand"     | 1
  acme_closed   | `clients\ACME\brand\`    | "Brand"     | 1
  birch         | "Clients/Birch/Brand"    | "Brand"     | 2
  archived      | "Old/Clients/Acme/Brand" | "Brand"     | 3
  rooted        | "/Clients/Acme/Brand"    | "Brand"     | 4
  rooted_closed | `\Clients\Acme\Brand/`   | "Brand"     | 4
  top           | "/Brand"                 | "Brand"     | 5
  cedar         | "Clients/Cedar"          | "Cedar"     | 6
}

fn are_confused(one: Argument, other: Argument) -> Bool {
  one.client == other.client and one.place != other.place and one.place > 0 and other.place > 0
}

test "folders are refused exactly if two different ones would be one client, in any order" {
  given = [each(Argument.all), each(Argument.all), each(Argument.all)]
  known = Clients(given.map(argument => "{argument.typed}")) catch e {
    named = given.filter(argument => e.message.contains("\"{argument.typed}\""))
    expect named.any(one => named.any(other => are_confused(one, other)))
    return
  }

  expect not given.any(one => given.any(other => are_confused(one, other)))
  expect known.all().size == Set.of(given.map(argument => argument.client)).size
}

test "two clients' folders with the same name are refused" with scenarios {
  lines = [
    "09:00,window,Illustrator,heron.ai",
    "09:30,save,Illustrator,~/Clients/Acme/Brand/heron.ai",
    "10:00,window,Illustrator,wheat.ai",
    "10:30,save,Illustrator,~/Clients/Birch/Brand/wheat.ai",
    "11:00,idle,,",
  ]

  message = `timesheet: "Clients/Acme/Brand" and "Clients/Birch/Brand" end with the same name, `
    + "so their work can't be told apart\n"
  with_log(lines, () => {
    expect run_command("log Clients/Acme/Brand Clients/Birch/Brand")
      == CommandResult { exit_code: 2, stderr: message }
  })
}
