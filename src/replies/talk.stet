// Reads the questions, plans and manners that cost the player nothing.
import unicode
import ../hands { Hand }
import ../marks { before_question_mark, is_question, without_question_mark }
import ../phrase { Phrase, split_words }
import ./answers { ways_to_be_afraid }
import ./corrections { NewWords, split_sort, whole_correction_in }
import ./wording {
  bare_without_closing_marks, bare_without_lone_padding, match_length, ways_to_walk_on,
  without_leading,
}

// What the player may say between two spins, at no cost.
pub type Talk =
  | about_hand(Hand)
  | about_words(Phrase)
  | why
  | what_if(Plan?)  // with no plan if the hand or the words are missing
  | look
  | courtesy(Courtesy)
  | about_tradition(Tradition)

// A whole move, which the player is only thinking of making.
pub type Plan = walk_on | correct(Hand, NewWords)

pub type Courtesy = greeting | thanks | apology

// What Kadek can explain.
pub type Tradition = nyepi | ogoh_ogoh

pub fn talk_in(line: Str) -> Talk? {
  words = split_words(without_question_mark(line))
  if match_length(words, ["what if"]) is some(length) { return :what_if(plan_in(words[length..])) }
  if match_length(words, ["what about"]) is some(length) {
    return :about_words(try Phrase.of(words[length..]))
  }

  asked = split_words(before_question_mark(line) else line)
  sentence = with_whats_spelled_out(bare_without_lone_padding(asked))
  if unicode.split_prefix_where(sentence, unicode.is_letter).0 == "why" { return :why }
  if is_question(line) and Hand.from_name(sentence) is some(hand) { return :about_hand(hand) }

  match sentence {
    "what is my name" | "who am i" => :about_hand(:name)
    "what is for supper" => :about_hand(:supper)
    "where do you live" => :about_hand(:home)
    "look" | "board" => :look
    "hello" | "hi" => :courtesy(:greeting)
    "thanks" | "thank you" => :courtesy(:thanks)
    "sorry" => :courtesy(:apology)
    "what is nyepi" => :about_tradition(:nyepi)
    "what is an ogoh-ogoh" | "what is an ogoh ogoh" => :about_tradition(:ogoh_ogoh)
    else => {
      afraid = try sentence.strip_prefix("what are you ")
      if ways_to_be_afraid.has(afraid) { :about_hand(:fear) } else { none }
    }
  }
}

fn with_whats_spelled_out(take sentence: Text) -> Text {
  if sentence.strip_prefix("what's ") is some(rest) { "what is {rest}" } else { sentence }
}

fn plan_in(words: [Text]) -> Plan? {
  whole = bare_without_closing_marks(without_leading(words, ["i"]))
  if ways_to_walk_on.has(whole) { return :walk_on }
  (hand, said) = try whole_correction_in(words)
  :correct(hand, said)
}

const prepositions: List<Text> = ["in", "on", "at", "of"]

// Returns the keys that "what about" these words may mean, with or without a sort and a first "in".
pub fn readings(asked: Phrase) -> List<Text> {
  whole = split_words(asked.words)
  (unsorted, _) = split_sort(whole)
  shorter = [
    without_leading(whole, prepositions),
    unsorted[..],
    without_leading(unsorted, prepositions),
  ]
  [asked.key] + shorter.filter_map(words => Phrase.of(words)?.key)
}
