// The four opening questions.
import ../hands { Hand }
import ../lexicon
import ../memory { Kind, Memory }
import ../narration
import ../ogre { Ogre }
import ../voice { Voice }
import ./prompts { ask_about, ask_for_sort, speak }

const question_order: [Hand; 4] = [:name, :supper, :fear, :home]

pub fn interview(edit voice: Voice) -> Ogre {
  // Each hand starts with the answer to its own question.
  claim if succeeds {
    every hand: Hand {
      any first_answer(asked, _) returned answer {
        asked == hand and result.holding(hand) == answer.landed_in(hand, :opening_question)
      }
    }
  }

  speak(narration.greeting())
  var answers = List<Memory>()
  for hand in question_order {
    answer = first_answer(hand, answers)
    speak(voice.react(hand, answer))
    answers.push(answer)
  }

  Ogre.hearing(name: answers[0], fear: answers[2], supper: answers[1], home: answers[3])
    else panic("a repeated answer was asked for again")
}

// Asks a hand's question until there's an answer that differs from the earlier ones.
fn first_answer(hand: Hand, earlier: [Memory]) -> Memory {
  claim if succeeds {
    earlier.all(answer => answer.phrase.key != result.phrase.key)
  }

  claim if succeeds {
    last ask_about(asked) returned some(phrase) and asked == hand and result.phrase == phrase
  }

  claim if succeeds {
    result.grudges == 0 and result.fondness == 0 and result.story.is_empty()
  }

  loop {
    phrase = ask_about(hand) else continue
    if earlier.find_where(answer => answer.phrase.key == phrase.key) is some(at) {
      speak(narration.already_holding(phrase, question_order[at]))
      continue
    }

    // The question shows what sort of thing the answer is, except how far off a home may be.
    kind: Kind? = match hand {
      :name => :someone
      :supper => lexicon.recognize(phrase) else :food
      :fear => lexicon.recognize(phrase) else :fright
      :home => lexicon.recognize_for_sure(phrase) else ask_for_sort(phrase, is_between_spins: false)
    }

    if kind is some(known) { return Memory(phrase, known) }
  }
}
