// Picks out the words that could tell one client's job from another's.
import ./paths
import ./phrases

// Words that any client's files, or any web page, might have in their names.
const common: Set<Text> = Set.of(phrases.words("""
  logo logos logotype mark wordmark lockup icon icons favicon symbol monogram badge brand branding
  identity design designs concept concepts sketch sketches idea ideas mockup mockups moodboard
  board artboard asset assets image images photo photos font fonts type typeface color colors
  colour colours palette style guide guidelines card cards business letterhead menu label banner
  poster flyer social print cover header sign pattern template presentation deck brief invoice
  quote proposal contract notes document file files page project client clients work untitled
  draft final copy version round revised revision option options edit edited export test backup
  black white dark light mono cmyk blue green small large square horizontal vertical main primary
  studio company group limited with from this that your home free search download screenshot
  """))

pub fn of(text: Str) -> List<Text> {
  phrases.words(text).filter(word => {
    word.size >= 4 and not word.bytes.any(byte => byte.is_digit()) and not common.has(word)
  })
}

pub fn of_file(path: Str) -> List<Text> { of(paths.stem(paths.last_name(path))) }

expect of_file("Acme/The Heron-logo_FINAL-rev2.sketch") == ["heron"]
