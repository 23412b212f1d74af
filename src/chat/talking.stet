// Answers the player's talk.
import ../forecast
import ../hands { Hand }
import ../memory { Memory }
import ../narration
import ../ogre { Ogre }
import ../phrase { Phrase }
import ../replies/talk { Plan, Talk, readings }
import ../screen
import ../voice { Voice }
import ../walk { Walk }
import ./prompts { narrate, show, speak }

// Talk is free, since this can only read the walk.
pub fn answer_talk(walk: Walk, talk: Talk, edit voice: Voice) {
  proved require walk.may_correct

  claim never uses prompts.ask

  // It answers for the hand that was asked about, from what's in it now.
  claim before Voice.tell(_, hand, memory) {
    memory == walk.ogre.holding(hand)
      and (talk == :about_hand(hand)
        or (talk is :about_words(phrase)
          and walk.ogre.recall(phrase.key) is none
          and Hand.from_name(phrase.key) == hand))
  }

  // Both stories are about the words that were asked about, and it bluffs only if none that it
  // remembers fit.
  claim before Voice.reminisce(_, memory, holder) {
    is_subject(memory, walk.ogre, talk) and holder == walk.ogre.hand_with(memory.phrase.key)
  }

  claim before screen.true_story(memory) { is_subject(memory, walk.ogre, talk) }
  claim before Voice.bluff(_, phrase) {
    talk == :about_words(phrase)
      and walk.ogre.recall(phrase.key) is none
      and walk.ogre.first_fit(readings(phrase)) is none
  }

  claim before Voice.boast(_) { talk == :why and walk.ogre.sorest_hand() is none }

  match talk {
    :about_hand(hand) => speak(voice.tell(hand, walk.ogre.holding(hand)))
    :about_words(phrase) => talk_about(walk.ogre, phrase, edit voice)
    :why => match walk.ogre.sorest_hand() {
      some(hand) => tell_both_stories(walk.ogre, walk.ogre.holding(hand), edit voice)
      none => speak(voice.boast())
    }
    :what_if(some(plan)) => suppose(walk, plan)
    :what_if(none) => narrate(narration.plan_form)
    :look => show(screen.board(walk))
    :courtesy(courtesy) => speak(voice.return_courtesy(walk.ogre, courtesy))
    :about_tradition(tradition) => narrate(narration.explanation(tradition))
  }
}

spec fn is_subject(memory: Memory, ogre: Ogre, talk: Talk) -> Bool {
  match talk {
    :about_words(phrase) => match ogre.recall(phrase.key) {
      some(same_words) => same_words == memory
      none => Hand.from_name(phrase.key) is none and ogre.first_fit(readings(phrase)) == memory
    }
    :why => ogre.sorest_hand() is some(hand) and ogre.holding(hand) == memory
    else => false
  }
}

fn talk_about(ogre: Ogre, phrase: Phrase, edit voice: Voice) {
  if ogre.recall(phrase.key) is some(memory) {
    tell_both_stories(ogre, memory, edit voice)
  } else if Hand.from_name(phrase.key) is some(hand) {
    speak(voice.tell(hand, ogre.holding(hand)))
  } else if ogre.first_fit(readings(phrase)) is some(memory) {
    tell_both_stories(ogre, memory, edit voice)
  } else {
    speak(voice.bluff(phrase))
    narrate(narration.calls_the_bluff)
  }
}

fn tell_both_stories(ogre: Ogre, memory: Memory, edit voice: Voice) {
  speak(voice.reminisce(memory, ogre.hand_with(memory.phrase.key)))
  narrate(narration.sets_it_straight(memory))
  show(screen.true_story(memory))
}

fn suppose(walk: Walk, plan: Plan) {
  proved require walk.may_correct

  // Kadek shows the board and the ending that this plan leads to.
  claim before screen.board(shown) {
    forecast.try_out(walk, plan) is :ends_as(finished) and identical(shown, finished)
  }

  claim before narration.supposed_ending(ending) {
    forecast.try_out(walk, plan) is :ends_as(finished) and ending == finished.ending()
  }

  match forecast.try_out(walk, plan) {
    :ends_as(finished) => {
      narrate(narration.supposing)
      show(screen.board(finished))
      narrate(narration.supposed_ending(finished.ending()))
    }
    :needs_sort => narrate(narration.plan_needs_sort)
    :refused(refusal) => narrate(narration.would_refuse(refusal))
  }
}
