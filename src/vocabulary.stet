// Learns which words and file names go with which client, to recognize related browsing.
import ./keywords
import ./names
import ./stretches { Hint, Stretch }

pub type Vocabulary { by_term: Map<Text, Hint> }

pub fn Vocabulary.new() -> Vocabulary { Vocabulary { by_term: Map() } }

// Pass only stretches that haven't been placed, so that one guess never supports another.
pub fn Vocabulary.learn(edit self, stretch: Stretch) {
  for client in stretch.possible_owners() {
    terms = keywords.of(client)
      + stretch.saved.flat_map(path => keywords.of_file(path))
      + stretch.saved.map(path => names.file_key(path))
    for term in terms {
      edit hint = @by_term.get_or_insert(term, Hint { term, clients: [] })

      // An autosave can put a window in doubt, which mustn't free its terms for other clients.
      edit owners = if stretch.verdict is :assigned(_, _) { hint.clients } else { hint.possible }
      owners.push_unique(client)
    }
  }
}

pub fn Vocabulary.hints_in(self, title: Str) -> List<Hint> {
  terms = Set.of(keywords.of(title) + names.mentions(title).map(names.file_key))
  terms.filter_map(term => copy @by_term.get(term))
}
