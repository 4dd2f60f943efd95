// The words and phrases that the service knows. Any other word makes its sentence prose, so a gap
// here never folds the comment that has the word. But a gap in `doubt` can fold a later one.
// "Chrome behaves normally" has no known word of doubt, so it reports Chrome, and a "Same on
// Chrome" after it adds nothing.
import unicode

// - `agreement` says that the writer has the bug, and `courtesy` says nothing about it.
// - `persistence` is agreement that also says that the bug has lasted.
// - `thanks` is a courtesy too, but what someone is thanked "for" is in doubt.
// - `doubt` says that the facts near it may not be where the bug is.
// - `asking` marks a question, whose facts are in doubt too, though it may still be stock.
// - `filler` only joins other words.
// - `pause` ends a clause.
pub type Meaning =
  | agreement
  | persistence
  | courtesy
  | thanks
  | doubt
  | asking
  | filler
  | pause
  | platform(Text)

// Phrases are separated by commas. The longest one wins, so "not fixed" isn't read as "fixed".
const agreement = """
  +1, +2, +10, +100, +1000, plus one, 👍, ☝, 👆, ➕, 🙋, thumbsup, same, too, also, as well, ditto,
  likewise, me three, agreed, seconded, confirm, confirmed, confirming, can confirm, can reproduce,
  can repro, reproduced, reproducible, reproduces, affected, affects, affecting, experiencing,
  facing, having, seeing, getting, hitting, hit, encountering, encountered, ran into, running into,
  happens, happening, happened, occurs, occurring, broken, fails, failing, not working, doesnt work,
  does not work
  """

const persistence = "still, persists, not fixed, isnt fixed, not resolved"

const courtesy = """
  hi, hello, hey, please, pls, 👀, 😢, 😭, bump, bumping, following, subscribing, subscribed, watching,
  any update, any updates, any news, any progress, any fix, any workaround, any solution, any eta,
  eta, please fix, pls fix, waiting for a fix
  """

const thanks = "thanks, thank you, thx, thanks in advance, cheers, 🙏"

const doubt = """
  work, works, worked, working, fine, ok, okay, good, fix, fixes, fixed, resolved, solved, gone,
  went away, unaffected, not, no, never, cant, cannot, couldnt, unable, dont, doesnt, didnt, isnt,
  wasnt, arent, havent, except, unlike, try, you, anyone, does it, does this, maybe, might, should,
  will, released, downgrade, downgraded, downgrading, reverted, reverting, rolled back, workaround,
  upgrade to, update to, shipped, landed, published
  """

const asking = "?, is it, is this, please confirm, pls confirm"

// A sentence that begins with one of these is a question all the way to its mark.
pub const question_verbs: List<Text> = ["is", "are", "was", "has", "does", "did"]

const filler = """
  i, im, ive, we, were, weve, me, us, my, our, it, its, this, that, the, a, an, am, is, are, be, been,
  have, has, had, get, got, see, here, there, all, everyone, guys, team, on, in, at, for, with, of, to,
  under, and, &, both, using, running, since, exact, exactly, just, yes, yep, yeah, unfortunately,
  issue, problem, bug, error, thing, behavior, behaviour, version, versions, release, os, browser,
  platform, device, system, environment, stack trace, trace, uncaught
  """

// Each line has a platform's name, and then its other names.
const platforms = """
  Windows, win
  macOS, mac, mac os, mac os x, osx, os x, macbook
  Linux
  Ubuntu
  Debian
  Fedora
  ChromeOS, chrome os, chromebook
  Android
  iOS
  iPadOS
  iPhone
  iPad
  Chrome, google chrome
  Chromium
  Firefox, mozilla firefox, ff
  Safari
  Edge, microsoft edge
  Opera
  Brave
  Samsung Internet
  Internet Explorer
  Electron
  Node.js, nodejs, node
  Deno
  Bun
  React
  React Native
  Next.js, nextjs
  Vue, vue.js
  Angular
  Svelte
  """

// Phrases that have a platform's name in them, but aren't about it.
const false_platforms = """
  edge case, edge cases, the edge, left edge, right edge, top edge, bottom edge, a node, the node,
  dom node, text node, parent node, child node, root node, a win
  """

// No phrase has more words than this.
const longest_phrase = 4

// A phrase whose meaning is none is prose, though a word of it may be known.
const meanings: Map<Text, Meaning?> = all_meanings()

fn all_meanings() -> Map<Text, Meaning?> {
  var all = Map<Text, Meaning?>()
  define(edit all, agreement, :agreement)
  define(edit all, persistence, :persistence)
  define(edit all, courtesy, :courtesy)
  define(edit all, thanks, :thanks)
  define(edit all, doubt, :doubt)
  define(edit all, asking, :asking)
  define(edit all, filler, :filler)
  define(edit all, false_platforms, none)
  for names in platforms.lines() { define(edit all, names, :platform(names.cut(',').0)) }
  for pause in [",", ";", "but", "though", "however"] { all[pause] = :pause }

  all
}

fn define(edit all: Map<Text, Meaning?>, phrases: Str, meaning: Meaning?) {
  for phrase in phrases.split(',') { all[phrase.trim().lower_ascii()] = meaning }
}

// Returns the meaning of the longest phrase that `words` begins with, and how many words it has.
pub fn look_up(words: [Text]) -> (Meaning?, Size) {
  require not words.is_empty()
  claim 1 <= result.1 <= words.size

  for size in reverse 1..=min(words.size, longest_phrase) {
    if meanings.get(words[..size].join(" ")) is some(meaning) { return (meaning, size) }
  }

  (none, 1)
}

// The table's name for a platform, if the whole text is one of that platform's names.
pub fn platform_named(text: Str) -> Text? {
  some(some(:platform(name))) = meanings.get(words_of(text).join(" ")) else return none
  name
}

// Splits text into lower-case words, without Markdown's marks or apostrophes. A comma, a semicolon,
// an emoji and a question mark at the end of a word are each a word.
pub fn words_of(text: Str) -> List<Text> { fields_of(text).flat_map(field => copy field) }

// The same words, in runs that end at each bar, slash, parenthesis or dash. A phrase lies within
// one run, so "Chrome | OS: Linux" doesn't name ChromeOS.
pub fn fields_of(text: Str) -> List<List<Text>> {
  var spaced = ""
  for c in unicode.lower(text).chars {
    match c {
      // The last two are an emoji's style and skin tone.
      '\'' | '’' | '\u{fe0f}' | '\u{1f3fb}'..='\u{1f3ff}' => {}
      '*' | '_' | '`' | '"' | '[' | ']' | ':' | '…' => spaced.push(' ')
      '(' | ')' | '|' => spaced.add(" / ")
      '？' => spaced.add("? ")
      else => if stands_alone(c) { spaced.add(" {c} ") } else { spaced.push_char(c) }
    }
  }

  pieces = unicode.words(spaced).flat_map(split_word)
  pieces.split_where(piece => piece.is_empty()).map(field => copy field)
}

fn stands_alone(c: Char) -> Bool {
  c is ',' | ';' or (Int(c) > 127 and unicode.is_punctuation_or_symbol(c))
}

const joiners = ascii_set("/@")
const edge_marks = ascii_set(".!?-#")

// Splits "chrome/firefox" and "acme-ui@2.1.0". A link stays whole, so that its path names no facts.
// A slash, or a word that's all marks, leaves an empty piece.
fn split_word(word: Str) -> List<Text> {
  var pieces: List<Text> = if word.starts_with("//") {
    [word]
  } else {
    word.replace("/", "//").split_in(joiners).map(piece => copy piece.trim_chars(edge_marks))
  }

  if word.cut_last('?').1 is some(rest) and rest.trim_chars(edge_marks).is_empty() {
    pieces.push("?")
  }

  pieces
}
