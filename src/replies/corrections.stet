// Reads a correction: the hand that it names, its new words, and any sort in brackets.
import ../hands { Hand }
import ../marks { without_closing_marks }
import ../memory { Kind }
import ../phrase { Phrase, bare, split_words }
import ./answers { after_arrow, answer_in, joining_signs, openers, without_opener }
import ./wording { match_length, without_leading }

// What a correction puts in a hand, and the sort of thing that it is, if the player said.
pub data NewWords { phrase: Phrase, sort: Kind? }

// As much of a correction as the player typed.
pub type Correction = whole(Hand, NewWords) | only_a_hand(Hand) | only_a_sort

const ways_to_change: List<Text> = ["correct", "change"]
pub const interjections: List<Text> = ways_to_change + ["no", "actually", "well", "um", "oh"]

// Returns none unless the words begin by naming a hand.
pub fn correction_in(words: [Text]) -> Correction? {
  sentence = without_leading(words, interjections)
  is_change = match_length(words, ways_to_change) is not none
  for hand in Hand.all {
    length =
      match_length(sentence, [hand.name]) else match_length(sentence, openers(hand)) else continue
    rest = sentence[length..]
    (answer, sort) = split_sort(after_arrow(rest) else without_joiner(rest, is_change))
    if answer_in(hand, answer) is some(said) {
      return :whole(hand, NewWords { phrase: said, sort })
    }

    return if sort is none { :only_a_hand(hand) } else { :only_a_sort }
  }

  none
}

// Reads what follows "typo" or "what if". Returns none unless it has both a hand and some words.
pub fn whole_correction_in(rest: [Text]) -> (Hand, NewWords)? {
  words = split_words(with_space_after_label(rest.join(" ")))
  if correction_in(words) is :whole(hand, said) { (hand, said) } else { none }
}

// Reads the reply after a line that named only a hand. It's an answer, which may end with a sort.
pub fn read_correction(hand: Hand, line: Str) -> NewWords? {
  (words, sort) = split_sort(without_opener(hand, split_words(line)))
  NewWords { phrase: try answer_in(hand, words), sort }
}

// Turns "home:Mars" into "home Mars", and leaves any other colon alone.
pub fn with_space_after_label(line: Str) -> Text {
  (label, some(rest)) = line.cut(':') else return line
  if Hand.from_name(bare(label)) is none { line } else { "{label} {rest}" }
}

// Drops the sign in "home = Mars" or the "to" in "change home to Mars", but not in "name To Lam".
fn without_joiner(words: [Text], is_change: Bool) -> [Text] {
  if words is [first, ..] and joining_signs.has(first) { return words[1..] }
  if is_change { without_leading(words, ["to"]) } else { words }
}

// Takes a sort in round brackets, such as "(far)", off the end of the words.
pub fn split_sort(words: [Text]) -> (List<Text>, Kind?) {
  joined = words.join(" ")
  if joined.cut_last('(') is (before, some(rest))
      and rest.cut(')') is (inside, some(after))
      and without_closing_marks(after).is_empty()
      and sort_named(inside.trim().lower_ascii()) is some(sort) {
    return (split_words(before), sort)
  }

  (words, none)
}

fn sort_named(name: Str) -> Kind? {
  Kind.all.first_where(kind => kind.name == name or kind.label == name)
}
