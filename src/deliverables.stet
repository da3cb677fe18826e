// Chooses the files that a client may see on their invoice.
import ./days { Day }
import ./paths
import ./phrases
import ./printable
import ./settings { Settings }

// Returns the names of the files that she saved for a client in their entries of one day. Each is
// given once, whatever its case, by its first save.
pub fn names_for(client: Text, day: Day, settings: Settings) -> List<Text> {
  claim every name in result { may_be_named(name, client, day, settings) }

  var found = List<Text>(), seen = Set<Text>()
  for path in Set.of(day.stretches_for(client).flat_map(stretch => stretch.saved)) {
    invariant every name in found { may_be_named(name, client, day, settings) }

    if may_see(client, path, settings) and seen.add(paths.file_key(path)) {
      prove any stretch in day.stretches {
        stretch.verdict is :assigned(owner, _) and owner == client and stretch.saved.has(path)
      }

      prove may_be_named(shown_name(path), client, day, settings)
      found.push(shown_name(path))
    }
  }

  found
}

// The name is that of a file which is listed under the client's time that day, and is in their
// folder alone. It names no other client.
pub spec fn may_be_named(name: Text, client: Text, day: Day, settings: Settings) -> Bool {
  (every named in settings.clients.named_in(name) { named == client })
    and any stretch in day.stretches {
      stretch.verdict is :assigned(owner, _) and owner == client and any path in stretch.saved {
        name == shown_name(path) and settings.clients.holding(path) == [client]
      }
    }
}

// Dropping an invisible mark can join two words, so the name is checked as it's shown too.
pub fn may_see(client: Text, path: Str, settings: Settings) -> Bool {
  claim if result {
    settings.clients.holding(path) == [client]
      and every named in settings.clients.named_in(shown_name(path)) { named == client }
  }

  settings.clients.holding(path) == [client]
    and is_discreet(paths.last_name(path), client, settings)
    and is_discreet(shown_name(path), client, settings)
}

pub fn is_discreet(name: Str, client: Text, settings: Settings) -> Bool {
  words = phrases.words(name)
  settings.clients.named_in(name).all(named => named == client)
    and not settings.personal.any(phrase => phrases.has_phrase(words, phrases.words(phrase)))
}

fn shown_name(path: Str) -> Text { printable.as_shown(paths.last_name(path)) }
