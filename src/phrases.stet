// Splits text into words, and finds a phrase among them, ignoring case and punctuation.
import unicode

// Returns the runs of letters and digits, in lower case, so "Acme_Co" and "acme co" are the same.
pub fn words(text: Str) -> List<Text> {
  key = unicode.name_key(text)
  var found = List<Text>()
  for word in unicode.split_where(key, c => not is_in_word(c)) {
    if not word.is_empty() { found.push(word) }
  }

  found
}

fn is_in_word(c: Char) -> Bool {
  unicode.is_letter(c)
    or unicode.is_digit(c)
    or unicode.category(c) is :nonspacing_mark | :spacing_mark
}

pub fn begins_with(text: [Text], phrase: [Text]) -> Bool {
  not phrase.is_empty() and text.first_items(phrase.size) == phrase
}

pub fn has_phrase(text: [Text], phrase: [Text]) -> Bool {
  any at in 0..text.size { begins_with(text[at..], phrase) }
}

expect words("Re: ACME_Cafe\u{301} logo@2x") == ["re", "acme", "café", "logo", "2x"]
expect not has_phrase(words("anything"), words("?"))
