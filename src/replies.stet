// Works out what the player means by a line. The modules in replies/ read its parts, and marks.stet
// says which marks they ignore.
import ./hands { Hand }
import ./marks { before_question_mark, is_question }
import ./phrase { Phrase, split_words }
import ./replies/corrections {
  NewWords, correction_in, whole_correction_in, with_space_after_label,
}
import ./replies/talk { Talk, talk_in }
import ./replies/wording { bare_without_closing_marks, match_length, ways_to_walk_on }

// What the player may do at any prompt.
pub type Command = help | quit

// What the player may do between two spins.
pub type Move =
  | walk_on
  | correct(Hand, NewWords?)  // with no words if only the hand was named
  | only_a_sort               // a hand and a sort, with no words between them
  | fix_typo(Hand, NewWords)  // the right spelling of what's in that hand
  | unfinished_typo           // `typo`, with the hand or the words missing
  | only_asking               // a question that would otherwise correct, fix a typo or walk on
  | talk(Talk)
  | hint
  | unclear

fn Move.acts(self) -> Bool { self is :walk_on | :correct(_, _) | :fix_typo(_, _) }

// Returns none unless the line is a command and nothing more.
pub fn read_command(line: Str) -> Command? {
  match bare_without_closing_marks(split_words(before_question_mark(line) else line)) {
    "help" | "rules" => :help
    "quit" | "exit" | "bye" | "goodbye" => :quit
    else => none
  }
}

pub fn read_move(line: Str) -> Move {
  claim if is_question(line) {
    result is :only_asking | :only_a_sort | :unfinished_typo | :talk(_) | :hint | :unclear
  }

  if talk_in(line) is some(talk) { return :talk(talk) }

  asked = before_question_mark(line) else return move_in(line)
  if asked.is_empty() { return :unclear }  // "?" by itself isn't meant as an empty line.

  move = move_in(asked)
  if move.acts() { :only_asking } else { move }
}

fn move_in(line: Str) -> Move {
  words = split_words(with_space_after_label(line))
  whole = bare_without_closing_marks(words)
  if words.is_empty() or ways_to_walk_on.has(whole) { return :walk_on }
  if whole == "hint" { return :hint }
  if match_length(words, ["typo"]) is some(length) {
    (hand, spelling) = whole_correction_in(words[length..]) else return :unfinished_typo
    return :fix_typo(hand, spelling)
  }

  match correction_in(words) {
    some(:whole(hand, said)) => :correct(hand, said)
    some(:only_a_hand(hand)) => :correct(hand, none)
    some(:only_a_sort) => :only_a_sort
    none => :unclear
  }
}

// Returns true if typing the hand and then these words would put just them in it. That fails for
// "home in a pickle", and for words that end like a sort or a question.
pub fn can_be_typed_plainly(hand: Hand, words: Phrase) -> Bool {
  read_move("{hand.name} {words.words}") is :correct(_, some(said)) and said.phrase.key == words.key
}
