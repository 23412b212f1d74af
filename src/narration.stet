// The narration, and the ogre's set speeches.
import ./hands { Hand, Spin }
import ./hints { Hint }
import ./memory { Kind, Memory }
import ./ogre { Ogre }
import ./phrase { Phrase, with_stop }
import ./replies
import ./replies/talk { Tradition }
import ./route { Crossroads, crossroads_count }
import ./verdict { Refusal }
import ./voice { Remark }
import ./walk { Ending }

pub const opening = """
  THE DIZZY OGRE REMEMBERS

  It's the eve of Nyepi, Bali's day of silence. Tomorrow the whole island will be still, so tonight
  there are torches, gongs and ogoh-ogoh: giant ogres of bamboo and paper, carried through the
  streets to gather up the year's mischief and see it off.

  The young people of the neighbourhood spent two months building this one. It has four hands and
  magnificent tusks. You've fallen into step beside it, and it has noticed.

  (Type a line and press Enter. You can type help or quit at any time.)
  """

pub fn greeting() -> Remark {
  Remark {
    manner: "booming",
    speech: "YOU THERE! Small person! I am brand new and know nothing, but I have a PERFECT "
      + "memory. I keep one fact in each hand. What could go wrong?",
  }
}

table question_text(hand: Hand) -> Str {
  :name   => "What is your name?"
  :supper => "What am I having for supper?"
  :fear   => "What should I be afraid of?"
  :home   => "And where do I live?"
}

pub fn question(hand: Hand) -> Remark {
  Remark { manner: "opening its {hand.label} hand", speech: question_text(hand) }
}

pub fn already_holding(phrase: Phrase, hand: Hand) -> Remark {
  Remark {
    manner: "suspicious",
    speech: "I'm already holding {phrase.quoted()} in my {hand.label} hand. Are you trying to "
      + "muddle me? Something else!",
  }
}

pub fn already_put_down(known: Memory) -> Remark {
  Remark {
    manner: "suspicious",
    speech: "I put down {known.phrase.quoted()} back there, and it's quite a different thing. If "
      + "you want it back, that's a correction, and no typo!",
  }
}

pub fn knows_better(known: Memory) -> Remark {
  Remark {
    manner: "firmly",
    speech: "I know {known.phrase.quoted()} to be {known.kind.label}, and no brackets will change "
      + "that. I have a PERFECT memory.",
  }
}

pub fn never_heard_of(phrase: Phrase) -> Remark {
  words = phrase.quoted()
  Remark {
    manner: "bluffing",
    speech: "Ah yes, {with_stop(words)} I know all about that. But remind me, for the bearers' "
      + "sake, what sort of thing it is.",
  }
}

pub const kind_prompt = "(Say someone, food, fright, near or far. An empty line takes it back.)"

pub fn heard_before(memory: Memory) -> Remark {
  feeling = match memory.cheer().sign() {
    -1 => "I put that down, but I kept the grudge."
    1 => "Oh, I've MISSED that."
    else => "That rings a gong."
  }

  Remark { manner: "remembering", speech: "{memory.phrase.quoted()} again? {feeling}" }
}

pub fn farewell() -> Remark {
  Remark {
    manner: "waving all four hands",
    speech: "Going? I'll never forget you, whoever you were!",
  }
}

pub fn briefing(spins: Str) -> Text {
  """
    Kadek, who carries the front left pole, leans over to you. "We spin him at every crossroads, so
    the mischief can't find its way back. It does shake his memory a bit. Everything slips along
    the hands, NAME to FEAR to SUPPER to HOME and round to NAME again. Tonight's spins will move it
    this many hands: {spins}.

    "Between spins he'll let you correct one answer. If he thinks he lives far away after the last
    crossroads, he'll go. And do send him off with more fondness than grudges. We're rather proud
    of him."
    """
}

pub const set_off_prompt = "(Press Enter to set off.)"

pub const move_prompt = """
  (Correct a hand, as in: supper ice cream. Or type hint, or Enter to walk on.)
  (You can ask things too, as in: what is my name? Type help for more.)
  """

pub const only_a_sort = "(Put your words before the sort, as in: fear the big apple (far).)"

pub const typo_form = "(Give the hand and the right spelling, as in: typo home fried bananas.)"

pub const only_asking = "(Asking costs nothing. If you mean it, say it without the question mark.)"

pub const rules = """
  TO WIN, have somewhere far away in the HOME hand after the last crossroads, with more fondness
  than grudges across the four hands.

  EACH SPIN moves every answer along by the announced number of hands, from NAME to FEAR to SUPPER
  to HOME and round to NAME again.

  BETWEEN SPINS you may correct one answer. Type the hand and the new words, as in "fear the Moon"
  or "you live in a cake". Think where they'll end up, and not where they start.

  THE OGRE GUESSES what sort of thing new words are, and may be wrong. To tell it, end a correction
  with (someone), (food), (fright), (near) or (far), as in "fear the big apple (far)". Words that it
  has held before keep their sort.

  FIX A TYPO with "typo" and then a correction, as in "typo home fried bananas". The words in that
  hand get the new spelling, and keep their sort and feelings. It doesn't use your turn.

  TALK IS FREE whenever you're offered a correction. Ask about a hand with "what is my name", "who
  am I", "what are you afraid of", "what is for supper" or "where do you live", or just "name?",
  "fear?", "supper?" or "home?". Get the story of your words with "what about Susan", or of the
  sorest ones with "why". See the board again with "look" or "board". You can also say "hello",
  "hi", "thanks", "thank you" or "sorry", and ask Kadek "what is Nyepi" or "what is an ogoh-ogoh".

  TRY A PLAN with "what if fear the Moon", or any other correction, or "what if I walk on". Kadek
  shows how the night would end, and the ogre doesn't overhear.

  FEELINGS stick to your words each time they arrive in a hand, by a spin or from you. Words that
  you replace stop counting, but if you say them again their feelings come back too.
  """

table suggestion(kind: Kind) -> Str {
  :someone => "somebody new"
  :food    => "some new food"
  :fright  => "a new fright"
  :near    => "somewhere new and nearby"
  :far     => "somewhere new and far away"
}

pub fn advice(hint: Hint) -> Text {
  outlook = if hint.ending == :leaves_happily {
    "We can send him off smiling."
  } else {
    "I doubt we can cheer him up in time, but he can still go."
  }

  move = match hint.correction {
    some((hand, :new_words(kind))) => "Put {suggestion(kind)} in his {hand.label} hand."
    some((hand, :old_words(phrase))) => bring_back(hand, phrase)
    none => "Just walk on for now."
  }

  "Kadek counts on his fingers, and whispers. \"{outlook} {move}\""
}

fn bring_back(hand: Hand, phrase: Phrase) -> Text {
  move = "Put {phrase.quoted()} in his {hand.label} hand."
  if replies.can_be_typed_plainly(hand, phrase) { return move }

  // Square brackets make no new words, and nothing inside them is taken for part of the sentence.
  "{move} So that he hears it all, type: {hand.name} [{phrase.words}]"
}

pub fn sets_it_straight(memory: Memory) -> Text {
  words = memory.phrase.quoted()
  "Kadek was watching, and tells you what really happened to {with_stop(words)}"
}

pub const calls_the_bluff =
  "Kadek shakes his head. \"He's bluffing. He has never held those words.\""

pub const supposing = """
  Kadek draws in the dust, where the ogre can't see. "Just supposing! If you did that, and made no
  more corrections, this would be the last board."
  """

table supposed(ending: Ending) -> Str {
  :leaves_happily   => "The ogre would leave happily."
  :leaves_in_a_huff => "The ogre would leave in a huff."
  :stays            => "The ogre would stay."
}

pub fn supposed_ending(ending: Ending) -> Text {
  "\"{supposed(ending)} But none of that has happened, and it's still your turn.\" He rubs it out."
}

const aside = "Kadek answers behind his hand."

pub fn would_refuse(refusal: Refusal) -> Text {
  words = refusal.known.phrase.quoted()
  var reasons = "He'd refuse that."
  if refusal.holder is some(hand) {
    reasons += " He's already holding {words} in his {hand.label} hand."
  }

  if refusal.is_disputed {
    reasons += " He knows {words} to be {refusal.known.kind.label}."
  }

  "{aside} \"{reasons}\""
}

pub const plan_needs_sort = "{aside} \"He'd have to ask what sort of thing that is. Add it in "
  + "brackets at the end: (someone), (food), (fright), (near) or (far).\""

pub const plan_form =
  "{aside} \"Give me a hand and the new words, as in: what if supper ice cream. "
    + "Or ask: what if I walk on.\""

pub fn explanation(tradition: Tradition) -> Str {
  match tradition {
    :nyepi => """
      Kadek is glad that you asked. "Nyepi is our day of silence, and begins the Balinese Hindu new
      year. From one dawn to the next we light no fires, do no work, go nowhere and put amusements
      aside. It's a time to reflect, and to start the year clean."
      """
    :ogoh_ogoh => """
      Kadek pats the pole. "An ogoh-ogoh is a figure that a neighbourhood builds together for the
      eve of Nyepi. It stands for the unruly forces around us and in us. We carry it through the
      streets and turn it at the crossroads, to restore the balance. Most of them are quieter than
      this one."
      """
  }
}

table scenery(crossroads: Crossroads) -> Str {
  :banyan => "The bearers step with care around the offerings of flowers and rice."
  :market => "The stalls are shut for tomorrow, and children bang pots along the kerb."
  :bridge => "Torchlight runs down the river, and the cymbals double their pace."
  :fields => "Somebody's grandmother inspects the tusks, and nods. The frogs join the gongs."
  :edge   => "The whole village has come this far, and the drummers give it all they have."
}

pub fn arrival(crossroads: Crossroads, spin: Spin) -> Text {
  heading = "=== Crossroads {Int(crossroads) + 1} of {crossroads_count}: {crossroads.place} ==="
  hands = spin.with_noun("hand", "hands")
  whirl = "The bearers shout, and ROUND goes the ogre! Everything slips along {hands}."
  "{heading}\n\n{scenery(crossroads)}\n\n{whirl}"
}

pub fn last_words(ending: Ending, ogre: Ogre) -> Remark {
  name = ogre.holding(:name).phrase.as_name()
  fear = ogre.holding(:fear).phrase.echo()
  supper = ogre.holding(:supper).phrase.echo()
  home = ogre.holding(:home).phrase.echo()
  match ending {
    :leaves_happily => Remark {
      manner: "beaming",
      speech: "Is that the time? It's a long way to {home}, and I've left {supper} on the stove. "
        + "Goodbye, dear {name}! Watch out for {with_stop(fear)} I shall remember tonight EXACTLY.",
    }
    :leaves_in_a_huff => Remark {
      manner: "nose in the air",
      speech: "I am going home to {home}, {name}, where I am appreciated. I shall take {supper} "
        + "with me. You may keep {with_stop(fear)} Do not wave.",
    }
    :stays => Remark {
      manner: "settling in",
      speech: "Leave? Whatever for? My home is {home}, and that's no distance at all. Wake me "
        + "when you've cooked {supper}, {with_stop(name)} And check under me for {with_stop(fear)}",
    }
  }
}

pub fn epilogue(ending: Ending) -> Str {
  match ending {
    :leaves_happily => """
      Something large and contented steps out of the bamboo and strides off over the fields,
      humming, with the year's mischief under its arms. The bearers cheer and rub their shoulders.

      Then comes Nyepi. No lamps, no engines, no voices, and more stars than you have ever seen.

      YOU WIN. The ogre left happily.
      """
    :leaves_in_a_huff => """
      Something large and offended stamps off over the fields, comes back for its dignity, and
      stamps off again. Nyepi dawns, still and clear. Next week you get a very stiff postcard.

      NEARLY. The ogre left in a huff. It needed more fondness than grudges.
      """
    :stays => """
      The parade has done its work, and the year's mischief is gone. Only the ogre is left. Kadek
      kindly explains about tomorrow: a whole day and night without one word. It keeps the silence
      beautifully, outside your window, saving everything up.

      NOT THIS YEAR. The ogre stayed. It needed somewhere far away in its HOME hand.
      """
  }
}
