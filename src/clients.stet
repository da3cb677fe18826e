// The designer's clients, and how to recognize them in a path or a window's title.
import unicode
import ./homes
import ./paths
import ./phrases

// A name that a client goes by, which is its folder's or an alias.
data Name { client: Text, key: Text, words: List<Text> }

pub type Clients { names: List<Name> }

pub data BadName { message: Text }

// A folder may be given by its whole path. Each alias is another name, and the client it means.
pub fn Clients.new(folders: [Text], aliases: [(Text, Text)] = []) -> Clients {
  var clients = Clients { names: [] }
  for folder in folders {
    name = paths.last_name(folder)
    if clients.find(name) is none { clients.add(name, name) }
  }

  refuse_namesakes(folders)
  for (alias, meant) in aliases {
    client = clients.find(meant)
      else fail BadName { message: "\"{meant}\" has an alias, but isn't one of the clients" }
    if clients.find(alias) is some(other) and other != client {
      fail BadName { message: "\"{alias}\" can't mean both {other} and {client}" }
    }

    clients.add(alias, client)
  }

  clients
}

// A client is known by the last name in their path, so two different folders can't share one. A
// bare name may stand for any folder.
fn refuse_namesakes(folders: [Text]) {
  with_path = folders.filter(folder => not place_of(folder).is_empty())
  for _, namesakes in with_path.group_by(folder => paths.file_key(folder)) {
    first = namesakes[0]
    other = namesakes.first_where(folder => place_of(folder) != place_of(first)) else continue
    fail BadName {
      message: "\"{first}\" and \"{other}\" end with the same name, so their work can't be told apart",
    }
  }
}

fn place_of(folder: Str) -> List<Text> { paths.folder_keys(folder.replace("\\", "/")) }

fn Clients.add(edit self, name: Str, client: Str) {
  words = phrases.words(name)
  if words.is_empty() {
    fail BadName { message: "the name \"{name}\" has no letter or digit" }
  }

  @names.push(Name { client, key: unicode.name_key(name), words })
}

pub fn Clients.all(self) -> List<Text> { Set.of(@names.map(name => name.client)).keys() }

// Returns the client that has this name, whatever its case.
pub fn Clients.find(self, name: Str) -> Text? {
  key = unicode.name_key(name)
  @names.first_where(known => known.key == key)?.client
}

// Returns the clients whose folders a file is in, at any depth. Her home folder isn't one.
pub fn Clients.holding(self, path: Str) -> List<Text> {
  Set.of(paths.folders(homes.rest_of_path(path)).filter_map(folder => @find(folder))).keys()
}

// Returns the clients that a title names in whole words, outside the name of her home folder.
pub fn Clients.named_in(self, title: Str) -> List<Text> {
  Set.of(homes.rest_of_title(title).flat_map(piece => @named_by(phrases.words(piece)))).keys()
}

// A name that's only part of a longer one doesn't count, so "Acme Labs" doesn't also name Acme.
fn Clients.named_by(self, words: [Text]) -> List<Text> {
  var found = List<Text>(), named_until = 0
  for at in 0..words.size {
    here = @names.filter(name => phrases.begins_with(words[at..], name.words))
    longest = here.map(name => name.words.size).max() else continue
    if at + longest <= named_until { continue }

    named_until = at + longest
    for name in here {
      if name.words.size == longest { found.push(name.client) }
    }
  }

  found
}
