// The player's own words, and the ways that the ogre says them back.
import printf
import unicode
import ./marks {
  is_double_quote, is_padding, is_punctuation, is_quotation_mark, visible, without_chars,
}

pub type Phrase {
  pub readonly words: Text,  // as they were typed, for quoting
  pub readonly key: Text,  // the same for "the Moon" and "moon", which the ogre can't tell apart
  pub readonly has_initial: Bool,  // The key has no dots, so it can't tell "A." from "a".
}

const articles: List<Text> = ["a", "an", "the", "some"]

// Splits a typed line into words that are safe to print.
pub fn split_words(line: Str) -> List<Text> {
  // Pasted text often has direction marks, which would become visible if they were replaced.
  unmarked = without_chars(line, c => c.is_unsafe_to_print() and unicode.is_default_ignorable(c))
  unicode.words(unmarked).map(word => printf.replace_control_chars(word))
}

// Returns a word in lower case, without any padding (see marks.stet).
pub fn bare(word: Str) -> Text {
  unicode.name_key(unicode.trim_where(visible(word), is_padding)).replace("’", "'")
}

// A quotation mark at either end stays if there's one inside that may be its partner, and so does
// the last dot of "D.C.".
fn unpadded(text: Str) -> Text {
  keeps_quotes = unicode.trim_where(text, is_padding).char_list().any(is_double_quote)
  (_, rest) = unicode.split_prefix_where(text, c => is_dropped(c, keeps_quotes))
  (words, tail) = unicode.split_suffix_where(rest, c => is_dropped(c, keeps_quotes))
  if tail.starts_with(".") and ends_in_initials("{words}.") { "{words}." } else { words }
}

fn is_dropped(c: Char, keeps_quotes: Bool) -> Bool {
  is_padding(c) and not (keeps_quotes and is_double_quote(c))
}

// Returns true if the text ends in two or more single letters, each followed by a dot.
fn ends_in_initials(text: Str) -> Bool {
  before_initial(text) is some(rest) and before_initial(rest.trim_end()) is not none
}

// Returns none unless the text ends in a single letter, with any accents, and a dot.
fn before_initial(text: Str) -> Str? {
  (rest, word) = unicode.split_suffix_where(try text.strip_suffix("."), c => {
    unicode.is_letter(c) or unicode.category(c).label.starts_with("M")
  })

  if word.char_list().count(unicode.is_letter) == 1 { rest } else { none }
}

// Ends a sentence with these words, which may be quoted. The last dot of "D.C." serves for both.
pub fn with_stop(words: Str) -> Text {
  has_stop = ends_in_initials(unicode.trim_where(visible(words), is_quotation_mark))
  if has_stop { words } else { "{words}." }
}

// Returns none if the words are nothing but punctuation.
pub fn Phrase.of(typed: [Text]) -> Phrase? {
  joined = typed.join(" ")
  shown = visible(joined)
  parts = unicode.words(shown).filter(word => not word.chars.all(is_punctuation))
  if parts.is_empty() { return none }

  start = parts.find_where(part => not is_article(part)) else parts.size - 1
  key = parts[start..].map(part => key_of(part)).join(" ")
  Phrase { words: unpadded(joined), key, has_initial: parts.any(is_initial) }
}

fn key_of(word: Str) -> Text { bare(unicode.trim_where(word, is_punctuation)) }

fn is_article(word: Str) -> Bool { articles.has(key_of(word)) and not is_initial(word) }

// Returns true for one letter with a single dot straight after it, in any other punctuation.
fn is_initial(word: Str) -> Bool {
  (rest, closing) = unicode.split_suffix_where(word, is_punctuation)
  unicode.split_prefix_where(closing, c => c is '.' | '…').0 == "."
    and unicode.trim_where(rest, is_punctuation).char_list() is [letter]
    and unicode.is_letter(letter)
}

pub fn Phrase.quoted(self) -> Text { "\"{@words}\"" }

// Returns the words from the ogre's side, so that "my house" becomes "your house".
pub fn Phrase.echo(self) -> Text { @with_each_word(word => from_other_side(word)) }

// Changes each word, and leaves the punctuation around it as it is.
fn Phrase.with_each_word(self, change: fn(Str) -> Text) -> Text {
  changed = unicode.words(@words).map(typed => {
    (opening, rest) = unicode.split_prefix_where(typed, is_punctuation)
    (word, closing) = unicode.split_suffix_where(rest, is_punctuation)
    "{opening}{change(word)}{closing}"
  })

  changed.join(" ")
}

fn from_other_side(word: Str) -> Text {
  match word.lower_ascii() {
    "my" | "our" => "your"
    "your" => "my"
    "me" => "you"
    "you" => "me"
    "myself" => "yourself"
    "yourself" => "myself"
    else => word
  }
}

// Returns the words as a form of address, such as "Fried Bananas".
pub fn Phrase.as_name(self) -> Text { @with_each_word(word => capitalized(word)) }

// Returns true if the words have one of these keys, as they're spelled or as they're said back.
// Even a capital can change the key, since that of the dotless ı is I.
pub fn Phrase.fits(self, keys: [Text]) -> Bool {
  echo = @echo()
  keys.has(@key) or [capitalized(echo), echo, @as_name()].any(said => {
    Phrase.of(split_words(said)) is some(heard) and keys.has(heard.key)
  })
}

pub fn capitalized(text: Str) -> Text {
  var rest = text
  first = rest.next_char() else return ""
  "{unicode.title_char(first)}{rest}"
}
