// Carries out a correction, with any follow-up questions.
import ../hands { Hand }
import ../last_board
import ../lexicon
import ../memory { Memory }
import ../narration
import ../ogre { Ogre }
import ../replies/corrections { NewWords }
import ../verdict
import ../voice { Voice }
import ../walk { Walk }
import ./prompts { ask_for_correction, ask_for_sort, speak }

// Puts words in a hand, and first asks for them if none were typed. Returns false if they're
// refused or taken back.
pub fn make_correction(edit walk: Walk, hand: Hand, typed: NewWords?, edit voice: Voice) -> Bool {
  proved require walk.may_correct

  claim walk.route == old walk.route and walk.passed == old walk.passed
  claim if succeeds { result == not walk.may_correct } else { walk.may_correct }
  claim if walk.may_correct { identical(walk, old walk) }

  // A correction goes into this hand, and no other hand changes.
  claim if not walk.may_correct {
    last understand returned some(said)
      and walk.ogre.holding(hand) == ((old walk).ogre.recall(said.phrase.key) else said).landed_in(
        hand,
        :correction_after(walk.passed),
      )
      and every other: Hand {
        other == hand or walk.ogre.holding(other) == (old walk).ogre.holding(other)
      }
  }

  // The words are those of the player's line, or of their reply if it named only a hand.
  claim before understand(_, words) {
    typed == words
      or (typed is none
        and last ask_for_correction(asked) returned some(reply)
        and asked == hand
        and reply == words)
  }

  // A correction leads to the last board that's forecast for the same words.
  claim if not walk.may_correct {
    last understand returned some(said) and last_board.ends_as_corrected(walk, old walk, hand, said)
  }

  // Words that it has understood always make a correction.
  claim if succeeds and understand returned some(_) { not walk.may_correct }

  // The ogre protests about what the hand held, and then reacts to what it holds now.
  claim before Voice.protest(_, about, memory) {
    about == hand and memory == (old walk).ogre.holding(hand)
  }

  claim before Voice.react(_, about, memory) {
    last Walk.correct(corrected, named, _) returned _
      and about == named
      and memory == corrected.ogre.holding(about)
  }

  words = typed else ask_for_correction(hand) else return false
  said = understand(walk.ogre, words) else return false
  speak(voice.protest(hand, walk.ogre.holding(hand)))
  prove (walk.ogre.recall(said.phrase.key) else said) == said
  walk.correct(hand, said)
  speak(voice.react(hand, walk.ogre.holding(hand)))
  true
}

// Returns none if the ogre is already holding the words, or knows them to be of another sort, or
// the player takes them back.
pub fn understand(ogre: Ogre, words: NewWords) -> Memory? {
  spec key = words.phrase.key
  claim if succeeds and result is some(said) { ogre.hand_with(said.phrase.key) is none }
  claim if succeeds and result is some(said) { said.phrase.key == key }

  // Words that it has held come back as they were, and no words go in as a sort that the player
  // said they weren't.
  claim if succeeds and result is some(said) {
    (ogre.recall(key) is none or ogre.recall(key) == said)
      and (words.sort is none or words.sort == said.kind)
  }

  // It takes or refuses words by the same verdict that Kadek goes by.
  spec weighed = verdict.weigh(ogre, words)
  claim if weighed is :new_words(said) { succeeds and result == said }
  claim if weighed is :old_words(said) { succeeds and result == said }
  claim if weighed is :refused(_) { succeeds and result is none }

  // It turns words down for no other reason.
  claim if succeeds and result is none {
    ogre.hand_with(key) is not none
      or (ogre.recall(key) is some(known) and words.sort is some(sort) and sort != known.kind)
      or last ask_for_sort returned none
  }

  // New words are kept as they were typed and identified, and start with no feelings.
  claim if succeeds and result is some(said) and ogre.recall(key) is none {
    said == Memory(words.phrase, said.kind)
      and (words.sort == said.kind
        or lexicon.recognize_for_sure(words.phrase) == said.kind
        or (last ask_for_sort(asked, _) returned some(kind)
          and asked == words.phrase
          and kind == said.kind))
  }

  // A refusal names the hand that really holds the words, or the sort that they really are.
  claim before narration.already_holding(_, hand) { ogre.holding(hand).phrase.key == key }
  claim before narration.knows_better(memory) { ogre.recall(key) == memory }

  // Once it's told the sort, it doesn't ask.
  claim if words.sort is not none { ask_for_sort never called }

  match verdict.weigh(ogre, words) {
    :new_words(said) => said
    :must_ask_sort => Memory(words.phrase, try ask_for_sort(words.phrase, is_between_spins: true))
    :old_words(known) => {
      speak(narration.heard_before(known))
      known
    }
    :refused(refusal) => {
      if refusal.holder is some(hand) { speak(narration.already_holding(words.phrase, hand)) }
      if refusal.is_disputed { speak(narration.knows_better(refusal.known)) }
      none
    }
  }
}
