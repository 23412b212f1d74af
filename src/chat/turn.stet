// The player's turn between two spins. Each line is read, and passed to the code for its move.
import ../hands { Hand }
import ../hints
import ../marks { is_question }
import ../narration
import ../replies
import ../voice { Voice }
import ../walk { Walk }
import ./correcting { make_correction, understand }
import ./prompts { ask, narrate, speak }
import ./talking { answer_talk }
import ./typos { fix_typo }

// Talks until the player has made one correction or walks on.
pub fn offer_correction(edit walk: Walk, edit voice: Voice) {
  proved require walk.may_correct

  claim walk.route == old walk.route and walk.passed == old walk.passed

  // Only walking on or a correction ends the turn, so no other line can cost the player anything.
  claim if succeeds {
    last replies.read_move returned :walk_on or not walk.may_correct
  }

  // Nothing but the player's moves changes an answer, and until the correction only spellings do.
  claim never uses Walk.correct except [hear_move]
  claim never uses Walk.respell except [hear_move]
  claim if walk.may_correct { is_spelled_over(walk, old walk) }

  // A question never ends the turn, either as the move or as the reply that finishes a correction.
  claim if succeeds {
    last replies.read_move(line) returned _ and not is_question(line)
  }

  claim if succeeds { last_line_was_no_question() }
  claim if not walk.may_correct { last_line_was_no_question() }

  loop {
    if hear_move(edit walk, edit voice) { return }
  }
}

spec fn last_line_was_no_question() -> Bool { last ask returned line and not is_question(line) }

spec fn is_spelled_over(walk: Walk, earlier: Walk) -> Bool {
  every hand: Hand {
    walk.ogre.holding(hand) == earlier.ogre.holding(hand).respelled(walk.ogre.holding(hand).phrase)
  }
}

// Prompts for one move, with any follow-up questions. Returns true if it ends the turn.
fn hear_move(edit walk: Walk, edit voice: Voice) -> Bool {
  proved require walk.may_correct

  claim walk.route == old walk.route and walk.passed == old walk.passed
  claim if succeeds and result {
    last replies.read_move returned :walk_on or not walk.may_correct
  }

  claim if succeeds and not result { walk.may_correct }

  // Short of a correction, only a typo fix changes anything, and only to the spelling that it gave.
  claim if walk.may_correct {
    identical(walk, old walk)
      or (last replies.read_move(line) returned :fix_typo(named, words)
        and not is_question(line)
        and walk.ogre.is_respelling_of((old walk).ogre, named, words.phrase))
  }

  // A typo fix goes to the hand and the words of the player's line, and never ends the turn.
  claim before fix_typo(_, hand, words) {
    last replies.read_move returned :fix_typo(named, typed) and hand == named and words == typed
  }

  claim if succeeds and last replies.read_move returned :fix_typo(_, _) { not result }

  // A correction gets the hand and the words of the player's line, and the walk as it stood.
  claim before make_correction(given, hand, words, _) {
    last replies.read_move returned :correct(named, typed)
      and hand == named
      and words == typed
      and identical(given, old walk)
  }

  // The walk is left as that made it, and nothing else does any of its job.
  claim if not walk.may_correct {
    last replies.read_move returned :correct(named, _)
      and last make_correction(corrected, hand, _, _) returned true
      and hand == named
      and identical(walk, corrected)
  }

  claim if succeeds and understand returned some(_) { not walk.may_correct }
  claim never uses understand except [make_correction]
  claim never uses Voice.protest except [make_correction]
  claim never uses Voice.react except [make_correction]

  match replies.read_move(ask(narration.move_prompt)) {
    :walk_on => return true
    :only_a_sort => narrate(narration.only_a_sort)
    :fix_typo(hand, words) => fix_typo(edit walk, hand, words, edit voice)
    :unfinished_typo => narrate(narration.typo_form)
    :only_asking => narrate(narration.only_asking)
    :hint => narrate(narration.advice(hints.find(walk)))
    :talk(talk) => answer_talk(walk, talk, edit voice)
    :unclear => speak(voice.small_talk(walk.ogre))
    :correct(hand, typed) => return make_correction(edit walk, hand, typed, edit voice)
  }

  false
}
