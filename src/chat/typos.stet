// Carries out a typo fix.
import ../hands { Hand }
import ../narration
import ../replies/corrections { NewWords }
import ../verdict
import ../voice { Voice }
import ../walk { Walk }
import ./prompts { speak }

// Respells a hand's words, or gives each reason why it can't.
pub fn fix_typo(edit walk: Walk, hand: Hand, words: NewWords, edit voice: Voice) {
  proved require walk.may_correct

  // It never uses the turn, and asks nothing.
  claim walk.may_correct and walk.route == old walk.route and walk.passed == old walk.passed
  claim never uses prompts.ask

  // It turns a spelling down for no other reason than these, and then nothing changes.
  spec held = (old walk).ogre.holding(hand)
  spec is_refused = (words.sort is not none and words.sort != held.kind)
    or (words.phrase.key != held.phrase.key
      and (old walk).ogre.recall(words.phrase.key) is not none)
  claim if is_refused { identical(walk, old walk) }
  claim if not is_refused {
    walk.ogre.is_respelling_of((old walk).ogre, hand, words.phrase)
  }

  // What the ogre says is true of the words, and it always says something.
  claim before narration.already_holding(_, holder) {
    holder != hand and (old walk).ogre.holding(holder).phrase.key == words.phrase.key
  }

  claim before narration.already_put_down(known) {
    (old walk).ogre.hand_with(words.phrase.key) is none
      and (old walk).ogre.recall(words.phrase.key) == known
  }

  claim before narration.knows_better(known) { known == held and words.sort != held.kind }
  claim before Voice.insist(_, memory) { not is_refused and memory == held.respelled(words.phrase) }
  claim speak called

  if verdict.weigh_spelling(walk.ogre, hand, words) is some(refusal) {
    match refusal.clash {
      some(:held_in(holder)) => speak(narration.already_holding(words.phrase, holder))
      some(:put_down(known)) => speak(narration.already_put_down(known))
      none => {}
    }

    if refusal.is_disputed { speak(narration.knows_better(walk.ogre.holding(hand))) }
    return
  }

  walk.respell(hand, words.phrase)
  speak(voice.insist(walk.ogre.holding(hand)))
}
