// Asks the player things, and shows what's said. No other module reads or prints.
import io
import system
import ../hands { Hand }
import ../lexicon
import ../marks { is_question }
import ../memory { Kind }
import ../narration
import ../phrase { Phrase, split_words }
import ../replies
import ../replies/answers { read_answer }
import ../replies/corrections { NewWords, read_correction }
import ../screen
import ../voice { Remark }

// The player has quit, or the input has ended.
pub type PlayerLeft {}

// Reads a reply. Wherever it asks, the player may get help or quit.
pub fn ask(prompt: Str) -> Text {
  loop {
    show(prompt)
    bytes = io.read_stdin_line(system.no_limit) else fail PlayerLeft {}
    line = bytes.utf8_lossy()
    match replies.read_command(line) {
      none => return line
      some(:quit) => fail PlayerLeft {}
      some(:help) => {
        narrate(narration.rules)
        show(screen.moods())
      }
    }
  }
}

pub fn ask_about(hand: Hand) -> Phrase? {
  claim if succeeds { last narration.question(asked) returned _ and asked == hand }
  claim if succeeds { last read_answer returned answer and result == answer }

  read_answer(hand, ask(screen.speech(narration.question(hand))))
}

// Asks a hand's question again between spins, where a question in reply doesn't count.
pub fn ask_for_correction(hand: Hand) -> NewWords? {
  claim if succeeds { last narration.question(asked) returned _ and asked == hand }
  claim if succeeds { last read_correction returned answer and result == answer }

  loop {
    line = ask(screen.speech(narration.question(hand)))
    answer = try read_correction(hand, line)
    if not is_question(line) { return answer }

    narrate(narration.only_asking)
  }
}

// Asks what the words name. An empty reply takes the words back.
pub fn ask_for_sort(phrase: Phrase, is_between_spins: Bool) -> Kind? {
  speak(narration.never_heard_of(phrase))
  loop {
    line = ask(narration.kind_prompt)
    reply = try Phrase.of(split_words(line))
    kind = lexicon.recognize(reply) else continue
    if not (is_between_spins and is_question(line)) { return kind }

    narrate(narration.only_asking)
  }
}

pub fn narrate(text: Str) { show(screen.prose(text)) }

pub fn speak(remark: Remark) { show(screen.speech(remark)) }

pub fn show(block: Str) { Console.print("\n{block}") }
