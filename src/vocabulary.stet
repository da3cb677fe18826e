// Learns which words and file names go with which client, to recognize related browsing.
import ./keywords
import ./names
import ./stretches { Hint, Stretch }

pub type Vocabulary { clients_by_term: Map<Text, List<Text>> }

pub fn Vocabulary.new() -> Vocabulary { Vocabulary { clients_by_term: Map() } }

// Pass only stretches that haven't been placed, so that one guess never supports another.
pub fn Vocabulary.learn(edit self, stretch: Stretch) {
  :assigned(client, _) = stretch.verdict else return
  terms = keywords.of(client)
    + stretch.saved.flat_map(path => keywords.of_file(path))
    + stretch.saved.map(path => names.file_key(path))
  for term in terms { @clients_by_term.get_or_insert(term, []).push_unique(client) }
}

pub fn Vocabulary.hints_in(self, title: Str) -> List<Hint> {
  terms = Set.of(keywords.of(title) + names.documents(title).map(names.file_key))
  terms.filter_map(term => some(Hint { term, clients: try @clients_by_term.get(term) }))
}
