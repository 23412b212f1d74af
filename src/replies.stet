// Works out what the player means by a line.
import unicode
import ./hands { Hand }
import ./marks { before_question_mark, is_question, without_question_mark }
import ./phrase { Phrase, split_words }
import ./replies/answers { ways_to_be_afraid }
import ./replies/corrections {
  NewWords, correction_in, split_sort, whole_correction_in, with_space_after_label,
}
import ./replies/wording {
  bare_without_closing_marks, bare_without_lone_padding, match_length, without_leading,
}

// A whole move, which the player is only thinking of making.
pub type Plan = walk_on | correct(Hand, NewWords)

pub type Courtesy = greeting | thanks | apology

// What Kadek can explain.
pub type Tradition = nyepi | ogoh_ogoh

// What the player may say between two spins, at no cost.
pub type Talk =
  | about_hand(Hand)
  | about_words(Phrase)
  | why
  | what_if(Plan?)  // with no plan if the hand or the words are missing
  | look
  | courtesy(Courtesy)
  | about_tradition(Tradition)

// What the player may do at any prompt.
pub type Command = help | quit

// What the player may do between two spins.
pub type Move =
  | walk_on
  | correct(Hand, NewWords?)  // with no words if only the hand was named
  | only_a_sort               // a hand and a sort, with no words between them
  | fix_typo(Hand, NewWords)  // the right spelling of what's in that hand
  | unfinished_typo           // `typo`, with the hand or the words missing
  | only_asking               // a question that would otherwise correct, fix a typo or walk on
  | talk(Talk)
  | hint
  | unclear

fn Move.acts(self) -> Bool { self is :walk_on | :correct(_, _) | :fix_typo(_, _) }

const ways_to_walk_on: List<Text> = [
  "walk", "walk on", "go", "go on", "next", "pass", "skip", "spin", "ok", "okay",
]

const prepositions: List<Text> = ["in", "on", "at", "of"]

// Returns none unless the line is a command and nothing more.
pub fn read_command(line: Str) -> Command? {
  match bare_without_closing_marks(split_words(before_question_mark(line) else line)) {
    "help" | "rules" => :help
    "quit" | "exit" | "bye" | "goodbye" => :quit
    else => none
  }
}

pub fn read_move(line: Str) -> Move {
  claim if is_question(line) {
    result is :only_asking | :only_a_sort | :unfinished_typo | :talk(_) | :hint | :unclear
  }

  if talk_in(line) is some(talk) { return :talk(talk) }

  asked = before_question_mark(line) else return move_in(line)
  if asked.is_empty() { return :unclear }  // "?" by itself isn't meant as an empty line.

  move = move_in(asked)
  if move.acts() { :only_asking } else { move }
}

fn move_in(line: Str) -> Move {
  words = split_words(with_space_after_label(line))
  whole = bare_without_closing_marks(words)
  if words.is_empty() or ways_to_walk_on.has(whole) { return :walk_on }
  if whole == "hint" { return :hint }
  if match_length(words, ["typo"]) is some(length) {
    (hand, spelling) = whole_correction_in(words[length..]) else return :unfinished_typo
    return :fix_typo(hand, spelling)
  }

  match correction_in(words) {
    some(:whole(hand, said)) => :correct(hand, said)
    some(:only_a_hand(hand)) => :correct(hand, none)
    some(:only_a_sort) => :only_a_sort
    none => :unclear
  }
}

fn talk_in(line: Str) -> Talk? {
  words = split_words(without_question_mark(line))
  if match_length(words, ["what if"]) is some(length) { return :what_if(plan_in(words[length..])) }
  if match_length(words, ["what about"]) is some(length) {
    return :about_words(try Phrase.of(words[length..]))
  }

  asked = split_words(before_question_mark(line) else line)
  sentence = with_whats_spelled_out(bare_without_lone_padding(asked))
  if unicode.split_prefix_where(sentence, unicode.is_letter).0 == "why" { return :why }
  if is_question(line) and Hand.from_name(sentence) is some(hand) { return :about_hand(hand) }

  match sentence {
    "what is my name" | "who am i" => :about_hand(:name)
    "what is for supper" => :about_hand(:supper)
    "where do you live" => :about_hand(:home)
    "look" | "board" => :look
    "hello" | "hi" => :courtesy(:greeting)
    "thanks" | "thank you" => :courtesy(:thanks)
    "sorry" => :courtesy(:apology)
    "what is nyepi" => :about_tradition(:nyepi)
    "what is an ogoh-ogoh" | "what is an ogoh ogoh" => :about_tradition(:ogoh_ogoh)
    else => {
      afraid = try sentence.strip_prefix("what are you ")
      if ways_to_be_afraid.has(afraid) { :about_hand(:fear) } else { none }
    }
  }
}

// Returns the keys that "what about" these words may mean, with or without a sort and a first "in".
pub fn readings(asked: Phrase) -> List<Text> {
  whole = split_words(asked.words)
  (unsorted, _) = split_sort(whole)
  shorter = [
    without_leading(whole, prepositions),
    unsorted[..],
    without_leading(unsorted, prepositions),
  ]
  [asked.key] + shorter.filter_map(words => Phrase.of(words)?.key)
}

fn plan_in(words: [Text]) -> Plan? {
  whole = bare_without_closing_marks(without_leading(words, ["i"]))
  if ways_to_walk_on.has(whole) { return :walk_on }
  (hand, said) = try whole_correction_in(words)
  :correct(hand, said)
}

fn with_whats_spelled_out(take sentence: Text) -> Text {
  if sentence.strip_prefix("what's ") is some(rest) { "what is {rest}" } else { sentence }
}

// Returns true if typing the hand and then these words would put just them in it. That fails for
// "home in a pickle", and for words that end like a sort or a question.
pub fn can_be_typed_plainly(hand: Hand, words: Phrase) -> Bool {
  read_move("{hand.name} {words.words}") is :correct(_, some(said)) and said.phrase.key == words.key
}
