// Which marks are ignored where, when a line is read.
import unicode

// Each column is one set of marks.
// - is_padding: it's trimmed from a word that's being matched, and from the ends of an answer.
// - is_closing: it may follow a command, `hint`, a way to walk on or a sort in brackets.
// - may_trail: it may stand beside the question mark at the end of a question.
// - is_punctuation: at either end of a word, it makes no new words, though it may be quoted back.
table Mark          | is_padding: Bool | is_closing: Bool | may_trail: Bool | is_punctuation: Bool {
  plain_space       | true             | true             | true            | true
  other_blank       | false            | true             | true            | false
  stop              | true             | true             | false           | true
  wide_stop         | false            | true             | false           | true
  exclamation       | true             | true             | true            | true
  wide_exclamation  | false            | true             | true            | true
  question          | true             | true             | true            | true
  wide_question     | false            | true             | true            | true
  double_quote      | true             | true             | true            | true
  other_quote       | false            | false            | true            | true
  other_punctuation | false            | false            | false           | true
  no_mark           | false            | false            | false           | false
}

fn mark_of(c: Char) -> Mark {
  match c {
    'a'..='z' | 'A'..='Z' => :no_mark  // This only saves looking up the commonest characters.
    ' ' => :plain_space
    '.' | ',' | ';' | ':' | '=' => :stop
    '…' | '。' => :wide_stop
    '!' => :exclamation
    '！' => :wide_exclamation
    '?' => :question
    '？' => :wide_question
    _ if is_double_quote(c) => :double_quote
    '\'' | '‘' | '’' | '‚' | '«' | '»' | '‹' | '›' | '」' | '』' => :other_quote
    '`' | '´' | '<' | '>' | '~' | '^' | '|' => :other_punctuation  // Unicode calls these symbols.
    _ if unicode.category(c).label.starts_with("P") => :other_punctuation
    _ if c.is_space() or unicode.is_default_ignorable(c) => :other_blank
    else => :no_mark
  }
}

pub fn is_padding(c: Char) -> Bool { mark_of(c).is_padding }

pub fn is_punctuation(c: Char) -> Bool { mark_of(c).is_punctuation }

pub fn is_double_quote(c: Char) -> Bool { c is '"' | '“' | '”' | '„' }

pub fn is_quotation_mark(c: Char) -> Bool { mark_of(c) is :double_quote | :other_quote }

fn is_question_mark(c: Char) -> Bool { mark_of(c) is :question | :wide_question }

// Returns the text without the marks that close it, however they're spaced.
pub fn without_closing_marks(text: Str) -> Str {
  unicode.split_suffix_where(text, c => mark_of(c).is_closing).0
}

pub fn is_question(line: Str) -> Bool { before_question_mark(line) is not none }

// Returns none unless the line ends in a question mark, apart from any marks that may trail one.
pub fn before_question_mark(line: Str) -> Str? {
  (asked, ending) = unicode.split_suffix_where(line, c => mark_of(c).may_trail)
  if ending.chars.any(is_question_mark) { asked } else { none }
}

// Turns a question into a statement. It keeps any quotation marks, which may close a nickname.
pub fn without_question_mark(line: Str) -> Text {
  asked = before_question_mark(line) else return line
  (kept, rest) = unicode.split_prefix_where(line[asked.size..], c => not is_question_mark(c))
  "{asked}{kept}{without_chars(rest, c => not is_quotation_mark(c))}"
}

pub fn visible(text: Str) -> Text { without_chars(text, unicode.is_default_ignorable) }

pub fn without_chars(text: Str, is_unwanted: fn(Char) -> Bool) -> Text {
  unicode.split_where(text, is_unwanted).join("")
}
