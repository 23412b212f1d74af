import ./samples { phrase_of }

test "the words are kept as typed, without the space and punctuation around them" {
  expect phrase_of("  Fried \t bananas, HOT!! ").words == "Fried bananas, HOT"
  expect phrase_of("“Ni Luh”").words == "Ni Luh"
  expect phrase_of("🍌").words == "🍌"
}

test "marks around any part of an answer are said back in pairs" {
  (open, close) = each(("\"", "\""), ("“", "”"), ("„", "“"), ("'", "'"), ("«", "»"), ("(", ")"))
  var words = List<Text>()
  for word in ["fish", "and", "chips"] {
    words.push(each(word, "{open}{word}{close}", "{open}{word}!{close}"))
  }

  typed = words.join(" ")
  expect phrase_of(typed + each("", ".")).words == typed
}

test "words that end in two or more initials keep the last dot, and don't depend on it" {
  start = each("", "Washington ", "Washington,", "the \"real\" ", "5")
  undotted = start + each("D.C", "a.m", "U.S.S.R", "J. R. R", "É.U", "U.E\u{301}", "С.Ш.А")
  for tail in ["", " ", "!", "?", ",", ".", ".."] {
    expect phrase_of("{undotted}.{tail}").words == "{undotted}."
  }

  expect phrase_of(undotted + each("", "!", " .")).words == undotted
  expect phrase_of("{undotted}.").key == phrase_of(undotted).key
}

test "initials keep a dot that's inside the quotation marks around an answer" {
  expect phrase_of("“the U.K.”").words == "the U.K."
  expect phrase_of("“the U.K”.").words == "the U.K"
}

test "any other last dot only ends the sentence" {
  words = each("X", "Plan B", "A B", "Ph.D", "St. X", "1.2", "A.1", "A.BC", "A..B")
  expect phrase_of("{words}.").words == words
}

test "punctuation alone is no answer" {
  expect Phrase.of(split_words(each("", "   ", "?", "... !", "-", "…", ":)"))) is none
}

test "case and a leading article don't make new words" {
  expect phrase_of(each("the Moon", "MOON!", "a  moon")).key == "moon"
  expect phrase_of("The").key == "the"
  expect phrase_of("my house").key != phrase_of("your house").key
}

test "no sort of outer punctuation makes new words" {
  typed =
    each("'Susan'", "‘Susan’", "(Susan)", "«Susan»", "*Susan*", "Susan…", "¡Susan!", "Susan -")
  expect phrase_of(typed).key == "susan"
  expect phrase_of(each("the 'Moon'", "the \" Moon", "(the Moon)", "a The Moon")).key == "moon"
}

test "of all the marks on a keyboard, only + and $ make new words" {
  mark = Char(u8(each(0x21..=0x7e)))
  is_part_of_word = unicode.is_letter(mark) or mark.is_digit() or mark is '+' | '$'
  typed = each("{mark}Susan", "Susan{mark}", "{mark} Susan {mark}")
  expect (phrase_of(typed).key != "susan") == is_part_of_word
}

test "any words stay the same words in capitals, in punctuation or after an article" (line: Text) {
  plain = Phrase.of(split_words(line)) else return
  for dressed in [line.upper_ascii(), "({line})", "- '{line}'…", "The {line}", "some {line}?"] {
    expect phrase_of(dressed).key == plain.key
  }
}

fn invisible_chars() -> List<Char> {
  var found = List<Char>()
  for code in 0..=0x10ffff {
    if Char.of(u32(code)) is some(c) and unicode.is_default_ignorable(c) { found.push(c) }
  }

  found
}

test "no invisible character makes new words, or is an answer by itself" {
  for c in invisible_chars() {
    for typed in ["{c}the Moon", "the Mo{c}on", "the {c} Moon", "the Moon!{c}"] {
      expect phrase_of(typed).key == "moon"
    }

    expect Phrase.of(split_words("{c}")) is none
  }
}

test "words are said back with the joiners that shape them" {
  typed = each("👩\u{200d}🚀", "❤\u{fe0f}", "خانه\u{200c}ها")
  expect phrase_of(typed).words == typed
}

test "different words stay different" {
  lines = [
    "well", "we'll", "ice cream", "ice", "cream", "🍌", "🍎", "C", "C++", "Bob the cat", "Bob cat",
  ]
  expect Set.of(lines.map(line => phrase_of(line).key)).size == lines.size
  expect phrase_of("Susan (again)").words == "Susan (again)"
}

test "the ogre says the words from its own side" {
  expect phrase_of("My house").echo() == "your house"
  expect phrase_of("your mystery").echo() == "my mystery"
}

test "punctuation around a word doesn't change how it's said back" {
  word = each("my", "Our", "your", "me", "YOU", "myself", "yourself", "mystery", "élodie")
  (open, close) = each(("", ","), ("", "!"), ("", "…"), ("(", ")"), ("\"", "\""), ("*", "*"))
  dressed = phrase_of("X {open}{word}{close} X")
  expect dressed.echo() == "X {open}{phrase_of(word).echo()}{close} X"
  expect dressed.as_name() == "X {open}{phrase_of(word).as_name()}{close} X"
}

test "any words can be a name" {
  expect phrase_of("fried bananas").as_name() == "Fried Bananas"
  expect phrase_of("élodie McKay").as_name() == "Élodie McKay"
}

test "an escape code never reaches the terminal" {
  expect phrase_of("\u{1b}[2JSusan").words == "\u{fffd}[2JSusan"
}

test "whatever is typed, the words are safe to print" (line: Text) {
  if Phrase.of(split_words(line)) is some(said) {
    expect not said.words.char_list().any(c => c.is_unsafe_to_print())
    expect not said.echo().is_empty() and not said.as_name().is_empty()
  }
}
