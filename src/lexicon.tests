import ./samples { phrase_of }

fn kind_of(line: Str) -> Kind? { recognize(phrase_of(line)) }

pub fn entries(kind: Kind) -> List<Text> { vocabulary(kind).words().map(word => "{word}") }

test "it knows some everyday things, in any case and in the plural" {
  expect kind_of("my Uncle") == :someone
  expect kind_of(each("fried bananas", "sandwiches", "ice cream", "nasi goreng")) == :food
  expect kind_of(each("GEESE!", "taxes", "the dark")) == :fright
  expect kind_of(each("my house", "next door")) == :near
  expect kind_of(each("the Moon", "it's somewhere far", "far, far away")) == :far
}

test "the same words are the same sort of thing, whatever punctuation is around them" {
  expect kind_of(each("'the Moon'", "(Moon)", "Moon…", "- the Moon -")) == :far
}

test "every initial counts just as J. does, in telling words apart and in guessing their sort" {
  start = each("", "the ", "a ", "big ", "- ", "London ", "_. ")
  initial = each("_.", "(_.)", "\"_.\"", "_.,", "_\u{200b}.")
  line = start + initial + each("", " London", " a cake", " the Moon", " Zork", " the")
  with_j = phrase_of(line.replace("_", "J"))
  for letter in "abcdefghijklmnopqrstuvwxyz".chars {
    for typed in ["{letter}", "{letter}".upper_ascii()] {
      said = phrase_of(line.replace("_", typed))
      expect said.key == with_j.key.replace("j", "{letter}")
      expect recognize(said) is none
    }
  }
}

test "an a without a single dot straight after it is only an article" {
  article = each("_", "_..", "_...", "_…", "_.…", "_ .", "_,", "._", "(_).")
  line = "{article.replace("_", each("a", "A"))} London"
  expect phrase_of(line).key == "london" and kind_of(line) == :far
}

test "it doesn't guess when the words are unknown, mixed or negated" {
  expect kind_of(each("Gerald", "a house on the Moon", "moon cake", "not far")) is none
}

test "one known word among others isn't enough" {
  expect kind_of(each("sea bass", "a Mars bar", "a castle in the dark", "the big")) is none
  expect kind_of(each("my aunt's house", "a cave on the Moon")) is none
}

test "nothing that's been cooked is taken for anything but food" {
  cooked = each("fried", "spicy", "roast", "boiled", "grilled", "baked")
  for entry in entries(each(Kind.all)) { expect kind_of("{cooked} {entry}") is none | some(:food) }
}

test "part of a word isn't the word" {
  expect kind_of(each("a farm", "James", "rates", "a teapot")) is none
}

test "no entry belongs to two kinds" {
  for kind in Kind.all {
    for entry in vocabulary(kind).words() { expect kind_of(entry) == kind }
  }
}

test "each kind is known by its name and its label" (kind: Kind) {
  expect kind_of(kind.name) == kind and kind_of(kind.label) == kind
}
