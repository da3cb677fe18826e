fn studio() -> Clients {
  Clients(["~/Clients/Acme/", "Acme Labs", "Birch", "BIRCH"], [("Jo Park", "birch")])
}

test "a title names a client in whole words" {
  expect studio().named_in("acme_logo-v2.ai @ 200%") == ["Acme"]
  expect studio().named_in("Call with Jo Park") == ["Birch"]
  expect studio().named_in("Birchwood furniture").is_empty()
}

test "a title can name several clients, but not by part of a longer name" {
  expect studio().named_in("Acme/Birch invoices") == ["Acme", "Birch"]
  expect studio().named_in("acme-labs brief") == ["Acme Labs"]
  expect studio().named_in("Acme Labs and Acme") == ["Acme Labs", "Acme"]
}

test "a path belongs to the folders that it's in" {
  expect studio().holding(`D:\Work\acme\Acme\birch.ai`) == ["Acme"]
  expect studio().holding("Acme/references/Birch/logo.ai") == ["Acme", "Birch"]
  expect studio().holding("Old Acme/Birch").is_empty()
}

test "a name has to mean just one client" {
  expect Clients([each("", "/", "?", "-")]) fails BadName { .. }
  expect Clients(["Acme"], [("Jo", "Birch")]) fails BadName { .. }
  expect Clients(["Acme", "Birch"], [("acme", "Birch")]) fails BadName { .. }
}
