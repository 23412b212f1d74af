// Compares typed words with the game's own, which are in lower case and have no marks around them.
import ../marks { without_closing_marks }
import ../phrase { bare, split_words }

// These serve for a move, and for a plan.
pub const ways_to_walk_on: List<Text> = [
  "walk", "walk on", "go", "go on", "next", "pass", "skip", "spin", "ok", "okay",
]

// Returns how many of the words are taken up by the first of the choices that they begin with.
// So a longer choice has to be listed before any that begins it.
pub fn match_length(words: [Text], choices: [Text]) -> Int? {
  for choice in choices {
    length = choice.words().count()
    if bare_words(words.first_items(length)) == choice { return length }
  }

  none
}

pub fn without_leading(words: [Text], choices: [Text]) -> [Text] {
  words[match_length(words, choices) else 0..]
}

// The next three prepare words to be compared as a whole. They differ in which marks they forgive.
//
//   Reads as "go on"            Go, on!   go on !   go on…   go , on
//   bare_words                  yes       no        no       no
//   bare_without_closing_marks  yes       yes       yes      no
//   bare_without_lone_padding   yes       yes       no       yes

pub fn bare_words(words: [Text]) -> Text { words.map(word => bare(word)).join(" ") }

// This is for commands, `hint` and the ways to walk on.
pub fn bare_without_closing_marks(words: [Text]) -> Text {
  bare_words(split_words(without_closing_marks(words.join(" "))))
}

// This is for talk.
pub fn bare_without_lone_padding(words: [Text]) -> Text {
  words.map(word => bare(word)).filter(word => not word.is_empty()).join(" ")
}

test "each way to prepare a line forgives its own marks" {
  lines = ["Go, on!", "go on !", "go on…", "go , on"].map(line => split_words(line))
  expect lines.map(words => bare_words(words) == "go on") == [true, false, false, false]
  expect lines.map(words => bare_without_closing_marks(words) == "go on")
    == [true, true, true, false]
  expect lines.map(words => bare_without_lone_padding(words) == "go on")
    == [true, true, false, true]
}
