// The conversation from start to finish. No other module reads or prints.
import io
import system
import ./hands { Hand }
import ./hints
import ./lexicon
import ./memory { Kind, Memory }
import ./ogre { Ogre }
import ./phrase { Phrase, split_words }
import ./replies
import ./route { Crossroads }
import ./screen
import ./story
import ./voice { Remark, Voice }
import ./walk { Walk }

// The player has quit, or the input has ended.
type PlayerLeft {}

pub fn play(seed: Int) {
  var voice = Voice(seed)
  {
    narrate(story.opening)
    var walk = Walk(interview(edit voice), route.draw(seed))
    narrate(story.briefing(screen.spins_ahead(walk)))
    show(screen.moods())
    _ = ask(story.set_off_prompt)
    while not walk.is_over() {
      if walk.may_correct { offer_correction(edit walk, edit voice) }
      cross(edit walk, edit voice)
    }

    speak(story.last_words(walk.ending(), walk.ogre))
    narrate(story.epilogue(walk.ending()))
    narrate("(To walk this route again, start with --parade {seed}.)")
  } catch PlayerLeft(_) {
    speak(story.farewell())
  }
}

fn interview(edit voice: Voice) -> Ogre {
  speak(story.greeting())
  var answers = List<Memory>()
  for hand in [Hand.name, :supper, :fear, :home] {
    answer = first_answer(hand, answers)
    speak(voice.react(hand, answer))
    answers.push(answer)
  }

  Ogre.hearing(name: answers[0], fear: answers[2], supper: answers[1], home: answers[3])
    else panic("a repeated answer was asked for again")
}

// Asks a hand's question until there's an answer that differs from the earlier ones.
fn first_answer(hand: Hand, earlier: [Memory]) -> Memory {
  loop {
    phrase = ask_about(hand) else continue
    if earlier.any(answer => answer.phrase.key == phrase.key) {
      speak(story.already_holding(phrase))
      continue
    }

    // The question shows what sort of thing the answer is, except how far off a home may be.
    kind: Kind? = match hand {
      :name => :someone
      :supper => lexicon.recognize(phrase) else :food
      :fear => lexicon.recognize(phrase) else :fright
      :home => identify(phrase)
    }

    if kind is some(known) { return Memory(phrase, known) }
  }
}

fn cross(edit walk: Walk, edit voice: Voice) {
  proved require not walk.is_over()

  narrate(story.arrival(Crossroads.all[walk.passed], walk.route[walk.passed]))
  walk.cross()
  for remark in voice.take_stock(walk.ogre) { speak(remark) }
  show(screen.board(walk))
}

// Talks until the player has made one correction or walks on.
fn offer_correction(edit walk: Walk, edit voice: Voice) {
  proved require walk.may_correct

  claim walk.passed == old walk.passed

  loop {
    match replies.read_move(ask(story.move_prompt)) {
      :walk_on => return
      :hint => narrate(story.advice(hints.find(walk)))
      :unclear => speak(voice.small_talk(walk.ogre))
      :correct(hand, typed) => {
        phrase = typed else ask_about(hand) else continue
        said = understand(walk.ogre, phrase) else continue
        speak(voice.protest(hand, walk.ogre.holding(hand)))
        walk.correct(hand, said)
        speak(voice.react(hand, walk.ogre.holding(hand)))
        return
      }
    }
  }
}

// Returns none if the ogre is already holding the words, or the player takes them back.
fn understand(ogre: Ogre, phrase: Phrase) -> Memory? {
  claim if succeeds and result is some(said) { ogre.hand_with(said.phrase.key) is none }

  if ogre.hand_with(phrase.key) is not none {
    speak(story.already_holding(phrase))
    return none
  }

  if ogre.recall(phrase.key) is some(known) {
    speak(story.heard_before(known))
    return known
  }

  Memory(phrase, try identify(phrase))
}

fn ask_about(hand: Hand) -> Phrase? {
  replies.read_answer(hand, ask(screen.speech(story.question(hand))))
}

// Finds out what the words name, by asking if need be. An empty reply takes the words back.
fn identify(phrase: Phrase) -> Kind? {
  if lexicon.recognize(phrase) is some(kind) { return kind }

  speak(story.never_heard_of(phrase))
  loop {
    reply = Phrase.of(split_words(ask(story.kind_prompt))) else return none
    if lexicon.recognize(reply) is some(kind) { return kind }
  }
}

// Reads a reply. Wherever it asks, the player may get help or quit.
fn ask(prompt: Str) -> Text {
  loop {
    show(prompt)
    bytes = io.read_stdin_line(system.no_limit) else fail PlayerLeft {}
    line = bytes.utf8_lossy()
    if replies.is_command(line, "quit|exit|bye|goodbye") { fail PlayerLeft {} }
    if not replies.is_command(line, "help|rules") { return line }

    narrate(story.rules)
    show(screen.moods())
  }
}

fn narrate(text: Str) { show(screen.prose(text)) }

fn speak(remark: Remark) { show(screen.speech(remark)) }

fn show(block: Str) { Console.print("\n{block}") }
