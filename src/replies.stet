// Works out what the player means by a line.
import ./hands { Hand }
import ./phrase { Phrase, bare, split_words }

// What the player may do between two spins.
pub type Move =
  | walk_on
  | correct(Hand, Phrase?)  // with no words if only the hand was named
  | hint
  | unclear

// In these lists, the choices are parted by |, and a longer one comes before any that begins it.
const interjections = "no|actually|well|um|oh|correct|change"
const ways_to_walk_on = "walk|walk on|go|go on|next|pass|skip|spin|ok|okay"

// The beginnings of a sentence that say which hand it's about.
table openers(hand: Hand) -> Str {
  :name   => "my name|my name's|call me"
  :fear   => "your fear|you fear|you should fear|you are afraid of|you're afraid of|be afraid of"
  :supper => "your supper|you eat|you should eat|you are having|you're having"
  :home   => "your home|you live"
}

// What may come between those and the answer itself.
table links(hand: Hand) -> Str {
  :name            => "is|it is|it's|i am|i'm"
  :fear or :supper => "is|it is|it's"
  :home            => "is in|is on|is at|is|it is|it's|in|on|at"
}

// Returns how many of the words are taken up by the first of the choices that they begin with.
fn match_length(words: [Text], choices: Str) -> Int? {
  for choice in choices.split('|') {
    length = choice.words().count()
    if words.first_items(length).map(word => bare(word)).join(" ") == choice { return length }
  }

  none
}

fn without(words: [Text], choices: Str) -> [Text] { words[match_length(words, choices) else 0..] }

fn is_one_of(words: [Text], choices: Str) -> Bool {
  choices.split('|').has(words.map(word => bare(word)).join(" "))
}

// Returns true if the line is this command and nothing more.
pub fn is_command(line: Str, command: Str) -> Bool { is_one_of(split_words(line), command) }

// Picks out the answer to a hand's question, such as "the Moon" from "You live on the Moon."
pub fn read_answer(hand: Hand, line: Str) -> Phrase? {
  words = split_words(line)
  Phrase.of(without(without(words, openers(hand)), links(hand)))
}

pub fn read_move(line: Str) -> Move {
  words = split_words(with_space_after_label(line))
  if words.is_empty() or is_one_of(words, ways_to_walk_on) { return :walk_on }
  if is_one_of(words, "hint") { return :hint }

  sentence = without(words, interjections)
  for hand in Hand.all {
    length = match_length(sentence, "{hand.name}|{openers(hand)}") else continue
    return :correct(hand, Phrase.of(without(sentence[length..], "to|{links(hand)}")))
  }

  :unclear
}

// Turns "home:Mars" into "home Mars", and leaves any other colon alone.
fn with_space_after_label(line: Str) -> Text {
  (label, some(rest)) = line.cut(':') else return line
  if Hand.from_name(bare(label)) is none { line } else { "{label} {rest}" }
}
