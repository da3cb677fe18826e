// Learns which words and file names go with which client, to recognize related browsing.
import ./activity { Window }
import ./clients { Clients }
import ./documents
import ./homes
import ./keywords
import ./paths
import ./stretches { Hint, Stretch }
import ./titles

pub type Vocabulary { by_term: Map<Text, Hint> }

// It starts with the words in each client's name, whether or not she has worked for them.
pub fn Vocabulary.new(known: Clients) -> Vocabulary {
  var by_term = Map<Text, Hint>()
  for client in known.all() {
    for term in keywords.of(client) {
      by_term.get_or_insert(term, Hint { term, clients: [] }).clients.push_unique(client)
    }
  }

  Vocabulary { by_term }
}

// Pass only stretches that haven't been placed, so that one guess never supports another.
pub fn Vocabulary.learn(edit self, stretch: Stretch) {
  for client in stretch.possible_owners() {
    terms = stretch.saved.flat_map(path => keywords.of_file(path))
      + stretch.saved.map(path => paths.file_key(path))
    for term in terms {
      edit hint = @by_term.get_or_insert(term, Hint { term, clients: [] })

      // An autosave can put a window in doubt, which mustn't free its terms for other clients.
      edit owners = if stretch.verdict is :assigned(_, _) { hint.clients } else { hint.possible }
      owners.push_unique(client)
    }
  }
}

pub fn Vocabulary.hints_in(self, window: Window) -> List<Hint> {
  pieces = homes.rest_of_title(window.subject())
  mentions = pieces.flat_map(piece => {
    shown = documents.shown_in(piece, window.app).map(document => document.name)
    (titles.mentions(piece) + shown).map(paths.file_key)
  })

  terms = Set.of(pieces.flat_map(piece => keywords.of(piece)) + mentions)
  terms.filter_map(term => copy @by_term.get(term))
}
