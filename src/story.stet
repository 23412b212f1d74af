// The narration, and the ogre's set speeches.
import ./hands { Hand }
import ./phrase { Phrase }
import ./voice { Remark }

pub const opening = """
  THE DIZZY OGRE REMEMBERS

  It's the eve of Nyepi, Bali's day of silence. Tomorrow the whole island will be still, so tonight
  there are torches, gongs and ogoh-ogoh: giant ogres of bamboo and paper, carried through the
  streets to gather up the year's mischief and see it off.

  The young people of the neighbourhood spent two months building this one. It has four hands and
  magnificent tusks. You've fallen into step beside it, and it has noticed.

  (Type a line and press Enter. You can type quit at any time.)
  """

pub fn greeting() -> Remark {
  Remark {
    manner: "booming",
    speech: "YOU THERE! Small person! I am brand new and know nothing, but I have a PERFECT "
      + "memory. I keep one fact in each hand. What could go wrong?",
  }
}

table question_text(hand: Hand) -> Str {
  :name   => "What is your name?"
  :supper => "What am I having for supper?"
  :fear   => "What should I be afraid of?"
  :home   => "And where do I live?"
}

pub fn question(hand: Hand) -> Remark {
  Remark { manner: "opening its {hand.label} hand", speech: question_text(hand) }
}

pub fn already_holding(phrase: Phrase) -> Remark {
  Remark {
    manner: "suspicious",
    speech: "I'm already holding \"{phrase.words}\". Are you trying to muddle me? Something else!",
  }
}

pub fn never_heard_of(phrase: Phrase) -> Remark {
  Remark {
    manner: "bluffing",
    speech: "Ah yes, \"{phrase.words}\". I know all about that. But remind me, for the bearers' "
      + "sake, what sort of thing it is.",
  }
}

pub const kind_prompt = "(Say someone, food, fright, near or far. An empty line takes it back.)"

pub fn farewell() -> Remark {
  Remark {
    manner: "waving all four hands",
    speech: "Going? I'll never forget you, whoever you were!",
  }
}
