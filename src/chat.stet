// The conversation from start to finish. The modules in chat/ have its parts.
import ./chat/interview { interview }
import ./chat/prompts { PlayerLeft, ask, ask_for_correction, ask_for_sort, narrate, show, speak }
import ./chat/spins { cross }
import ./forecast
import ./hands { Hand }
import ./hints
import ./last_board
import ./lexicon
import ./marks { is_question }
import ./memory { Memory }
import ./narration
import ./ogre { Ogre }
import ./phrase { Phrase }
import ./replies
import ./replies/corrections { NewWords }
import ./replies/talk { Plan, Talk, readings }
import ./route
import ./screen
import ./verdict
import ./voice { Voice }
import ./walk { Walk }

pub fn play(seed: Int) {
  // There's one walk, so the route and the feelings can't be lost by starting another.
  claim Walk.new.calls.size <= 1

  // It starts with the answers as the player gave them.
  claim before Walk.new(ogre, _) { last interview returned heard and identical(ogre, heard) }

  // No spin comes unannounced, since `cross` claims that of its own, and Kadek only spins a copy.
  claim never uses Walk.cross except [cross, forecast.try_out]

  // Each spin but the first follows a chance to correct.
  claim before cross(walk, _) {
    walk.passed == 0 or (last offer_correction(offered, _) returned _ and identical(offered, walk))
  }

  // The story ends as the walk did after its last spin.
  claim before narration.last_words(ending, ogre) {
    last Walk.cross(spun) returned _
      and spun.is_over()
      and ending == spun.ending()
      and identical(ogre, spun.ogre)
  }

  claim before narration.epilogue(ending) {
    last Walk.cross(spun) returned _ and spun.is_over() and ending == spun.ending()
  }

  var voice = Voice(seed)
  {
    narrate(narration.opening)
    var walk = Walk(interview(edit voice), route.draw(seed))
    narrate(narration.briefing(screen.spins_ahead(walk)))
    show(screen.moods())
    _ = ask(narration.set_off_prompt)
    while not walk.is_over() {
      if walk.may_correct { offer_correction(edit walk, edit voice) }
      cross(edit walk, edit voice)
    }

    speak(narration.last_words(walk.ending(), walk.ogre))
    narrate(narration.epilogue(walk.ending()))
    narrate("(To walk this route again, start with --parade {seed}.)")
  } catch PlayerLeft(_) {
    speak(narration.farewell())
  }
}

// Talks until the player has made one correction or walks on.
fn offer_correction(edit walk: Walk, edit voice: Voice) {
  proved require walk.may_correct

  claim walk.route == old walk.route and walk.passed == old walk.passed

  // Only walking on or a correction ends the turn, so no other line can cost the player anything.
  claim if succeeds {
    last replies.read_move returned :walk_on or not walk.may_correct
  }

  // Nothing but the player's moves changes an answer, and until the correction only spellings do.
  claim never uses Walk.correct except [hear_move]
  claim never uses Walk.respell except [hear_move]
  claim if walk.may_correct { is_spelled_over(walk, old walk) }

  // A question never ends the turn, either as the move or as the reply that finishes a correction.
  claim if succeeds {
    last replies.read_move(line) returned _ and not is_question(line)
  }

  claim if succeeds { last_line_was_no_question() }
  claim if not walk.may_correct { last_line_was_no_question() }

  loop {
    if hear_move(edit walk, edit voice) { return }
  }
}

spec fn is_spelled_over(walk: Walk, earlier: Walk) -> Bool {
  every hand: Hand {
    walk.ogre.holding(hand) == earlier.ogre.holding(hand).respelled(walk.ogre.holding(hand).phrase)
  }
}

// Prompts for one move, with any follow-up questions. Returns true if it ends the turn.
fn hear_move(edit walk: Walk, edit voice: Voice) -> Bool {
  proved require walk.may_correct

  claim walk.route == old walk.route and walk.passed == old walk.passed
  claim if succeeds and result {
    last replies.read_move returned :walk_on or not walk.may_correct
  }

  claim if succeeds and not result { walk.may_correct }

  // Short of a correction, only a typo fix changes anything, and only to the spelling that it gave.
  claim if walk.may_correct {
    identical(walk, old walk)
      or (last replies.read_move(line) returned :fix_typo(named, words)
        and not is_question(line)
        and walk.ogre.is_respelling_of((old walk).ogre, named, words.phrase))
  }

  // A typo fix goes to the hand and the words of the player's line, and never ends the turn.
  claim before fix_typo(_, hand, words) {
    last replies.read_move returned :fix_typo(named, typed) and hand == named and words == typed
  }

  claim if succeeds and last replies.read_move returned :fix_typo(_, _) { not result }

  // A correction gets the hand and the words of the player's line, and the walk as it stood.
  claim before make_correction(given, hand, words, _) {
    last replies.read_move returned :correct(named, typed)
      and hand == named
      and words == typed
      and identical(given, old walk)
  }

  // The walk is left as that made it, and nothing else does any of its job.
  claim if not walk.may_correct {
    last make_correction(corrected, _, _, _) returned true and identical(walk, corrected)
  }

  claim if succeeds and understand returned some(_) { not walk.may_correct }
  claim never uses understand except [make_correction]
  claim never uses Voice.protest except [make_correction]
  claim never uses Voice.react except [make_correction]
  claim replies.read_move.calls.size <= 1

  match replies.read_move(ask(narration.move_prompt)) {
    :walk_on => return true
    :only_a_sort => narrate(narration.only_a_sort)
    :fix_typo(hand, words) => fix_typo(edit walk, hand, words, edit voice)
    :unfinished_typo => narrate(narration.typo_form)
    :only_asking => narrate(narration.only_asking)
    :hint => narrate(narration.advice(hints.find(walk)))
    :talk(talk) => answer_talk(walk, talk, edit voice)
    :unclear => speak(voice.small_talk(walk.ogre))
    :correct(hand, typed) => return make_correction(edit walk, hand, typed, edit voice)
  }

  false
}

// Puts words in a hand, and first asks for them if none were typed. Returns false if they're
// refused or taken back.
fn make_correction(edit walk: Walk, hand: Hand, typed: NewWords?, edit voice: Voice) -> Bool {
  proved require walk.may_correct

  claim walk.route == old walk.route and walk.passed == old walk.passed
  claim if succeeds { result == not walk.may_correct }
  claim if walk.may_correct { identical(walk, old walk) }

  // A correction goes into this hand, and no other hand changes.
  claim if not walk.may_correct {
    last understand returned some(said)
      and walk.ogre.holding(hand) == ((old walk).ogre.recall(said.phrase.key) else said).landed_in(
        hand,
        :correction_after(walk.passed),
      )
      and every other: Hand {
        other == hand or walk.ogre.holding(other) == (old walk).ogre.holding(other)
      }
  }

  // The words are those of the player's line, or of their reply if it named only a hand.
  claim before understand(_, words) {
    typed == words
      or (typed is none
        and last ask_for_correction(asked) returned some(reply)
        and asked == hand
        and reply == words)
  }

  // A correction leads to the last board that's forecast for the same words.
  claim if not walk.may_correct {
    last understand returned some(said) and last_board.ends_as_corrected(walk, old walk, hand, said)
  }

  // Words that it has understood always make a correction.
  claim if succeeds and understand returned some(_) { not walk.may_correct }

  // The ogre protests about what the hand held, and then reacts to what it holds now.
  claim before Voice.protest(_, about, memory) {
    about == hand and memory == (old walk).ogre.holding(hand)
  }

  claim before Voice.react(_, about, memory) {
    last Walk.correct(corrected, named, _) returned _
      and about == named
      and memory == corrected.ogre.holding(about)
  }

  words = typed else ask_for_correction(hand) else return false
  said = understand(walk.ogre, words) else return false
  speak(voice.protest(hand, walk.ogre.holding(hand)))
  prove (walk.ogre.recall(said.phrase.key) else said) == said
  walk.correct(hand, said)
  speak(voice.react(hand, walk.ogre.holding(hand)))
  true
}

// Respells a hand's words, or gives each reason why it can't.
fn fix_typo(edit walk: Walk, hand: Hand, words: NewWords, edit voice: Voice) {
  proved require walk.may_correct

  // It never uses the turn, and asks nothing.
  claim walk.may_correct and walk.route == old walk.route and walk.passed == old walk.passed
  claim never uses ask

  // It turns a spelling down for no other reason than these, and then nothing changes.
  spec held = (old walk).ogre.holding(hand)
  spec is_refused = (words.sort is not none and words.sort != held.kind)
    or (words.phrase.key != held.phrase.key
      and (old walk).ogre.recall(words.phrase.key) is not none)
  claim if is_refused { identical(walk, old walk) }
  claim if not is_refused {
    walk.ogre.is_respelling_of((old walk).ogre, hand, words.phrase)
  }

  // What the ogre says is true of the words, and it always says something.
  claim before narration.already_holding(_, holder) {
    holder != hand and (old walk).ogre.holding(holder).phrase.key == words.phrase.key
  }

  claim before narration.already_put_down(known) {
    (old walk).ogre.hand_with(words.phrase.key) is none
      and (old walk).ogre.recall(words.phrase.key) == known
  }

  claim before narration.knows_better(known) { known == held and words.sort != held.kind }
  claim before Voice.insist(_, memory) { not is_refused and memory == held.respelled(words.phrase) }
  claim speak called

  if verdict.weigh_spelling(walk.ogre, hand, words) is some(refusal) {
    match refusal.clash {
      some(:held_in(holder)) => speak(narration.already_holding(words.phrase, holder))
      some(:put_down(known)) => speak(narration.already_put_down(known))
      none => {}
    }

    if refusal.is_disputed { speak(narration.knows_better(walk.ogre.holding(hand))) }
    return
  }

  walk.respell(hand, words.phrase)
  speak(voice.insist(walk.ogre.holding(hand)))
}

// Talk is free, since this can only read the walk.
fn answer_talk(walk: Walk, talk: Talk, edit voice: Voice) {
  proved require walk.may_correct

  claim never uses ask

  // It answers for the hand that was asked about, from what's in it now.
  claim before Voice.tell(_, hand, memory) {
    memory == walk.ogre.holding(hand)
      and (talk == :about_hand(hand)
        or (talk is :about_words(phrase)
          and walk.ogre.recall(phrase.key) is none
          and Hand.from_name(phrase.key) == hand))
  }

  // Both stories are about the words that were asked about, and it bluffs only if none that it
  // remembers fit.
  claim before Voice.reminisce(_, memory, holder) {
    is_subject(memory, walk.ogre, talk) and holder == walk.ogre.hand_with(memory.phrase.key)
  }

  claim before screen.true_story(memory) { is_subject(memory, walk.ogre, talk) }
  claim before Voice.bluff(_, phrase) {
    talk == :about_words(phrase)
      and walk.ogre.recall(phrase.key) is none
      and walk.ogre.first_fit(readings(phrase)) is none
  }

  claim before Voice.boast(_) { talk == :why and walk.ogre.sorest_hand() is none }

  match talk {
    :about_hand(hand) => speak(voice.tell(hand, walk.ogre.holding(hand)))
    :about_words(phrase) => talk_about(walk.ogre, phrase, edit voice)
    :why => match walk.ogre.sorest_hand() {
      some(hand) => tell_both_stories(walk.ogre, walk.ogre.holding(hand), edit voice)
      none => speak(voice.boast())
    }
    :what_if(some(plan)) => suppose(walk, plan)
    :what_if(none) => narrate(narration.plan_form)
    :look => show(screen.board(walk))
    :courtesy(courtesy) => speak(voice.return_courtesy(walk.ogre, courtesy))
    :about_tradition(tradition) => narrate(narration.explanation(tradition))
  }
}

spec fn is_subject(memory: Memory, ogre: Ogre, talk: Talk) -> Bool {
  match talk {
    :about_words(phrase) => match ogre.recall(phrase.key) {
      some(same_words) => same_words == memory
      none => Hand.from_name(phrase.key) is none and ogre.first_fit(readings(phrase)) == memory
    }
    :why => ogre.sorest_hand() is some(hand) and ogre.holding(hand) == memory
    else => false
  }
}

fn talk_about(ogre: Ogre, phrase: Phrase, edit voice: Voice) {
  if ogre.recall(phrase.key) is some(memory) {
    tell_both_stories(ogre, memory, edit voice)
  } else if Hand.from_name(phrase.key) is some(hand) {
    speak(voice.tell(hand, ogre.holding(hand)))
  } else if ogre.first_fit(readings(phrase)) is some(memory) {
    tell_both_stories(ogre, memory, edit voice)
  } else {
    speak(voice.bluff(phrase))
    narrate(narration.calls_the_bluff)
  }
}

fn tell_both_stories(ogre: Ogre, memory: Memory, edit voice: Voice) {
  speak(voice.reminisce(memory, ogre.hand_with(memory.phrase.key)))
  narrate(narration.sets_it_straight(memory))
  show(screen.true_story(memory))
}

fn suppose(walk: Walk, plan: Plan) {
  proved require walk.may_correct

  // Kadek shows the board and the ending that this plan leads to.
  claim before screen.board(shown) {
    forecast.try_out(walk, plan) is :ends_as(finished) and identical(shown, finished)
  }

  claim before narration.supposed_ending(ending) {
    forecast.try_out(walk, plan) is :ends_as(finished) and ending == finished.ending()
  }

  match forecast.try_out(walk, plan) {
    :ends_as(finished) => {
      narrate(narration.supposing)
      show(screen.board(finished))
      narrate(narration.supposed_ending(finished.ending()))
    }
    :needs_sort => narrate(narration.plan_needs_sort)
    :refused(refusal) => narrate(narration.would_refuse(refusal))
  }
}

spec fn last_line_was_no_question() -> Bool { last ask returned line and not is_question(line) }

// Returns none if the ogre is already holding the words, or knows them to be of another sort, or
// the player takes them back.
fn understand(ogre: Ogre, words: NewWords) -> Memory? {
  spec key = words.phrase.key
  claim if succeeds and result is some(said) { ogre.hand_with(said.phrase.key) is none }
  claim if succeeds and result is some(said) { said.phrase.key == key }

  // Words that it has held come back as they were, and no words go in as a sort that the player
  // said they weren't.
  claim if succeeds and result is some(said) {
    (ogre.recall(key) is none or ogre.recall(key) == said)
      and (words.sort is none or words.sort == said.kind)
  }

  // It takes or refuses words by the same verdict that Kadek goes by.
  spec weighed = verdict.weigh(ogre, words)
  claim if weighed is :new_words(said) { succeeds and result == said }
  claim if weighed is :old_words(said) { succeeds and result == said }
  claim if weighed is :refused(_) { succeeds and result is none }

  // It turns words down for no other reason.
  claim if succeeds and result is none {
    ogre.hand_with(key) is not none
      or (ogre.recall(key) is some(known) and words.sort is some(sort) and sort != known.kind)
      or last ask_for_sort returned none
  }

  // New words are kept as they were typed and identified, and start with no feelings.
  claim if succeeds and result is some(said) and ogre.recall(key) is none {
    said == Memory(words.phrase, said.kind)
      and (words.sort == said.kind
        or lexicon.recognize_for_sure(words.phrase) == said.kind
        or (last ask_for_sort(asked, _) returned some(kind)
          and asked == words.phrase
          and kind == said.kind))
  }

  // A refusal names the hand that really holds the words, or the sort that they really are.
  claim before narration.already_holding(_, hand) { ogre.holding(hand).phrase.key == key }
  claim before narration.knows_better(memory) { ogre.recall(key) == memory }

  // Once it's told the sort, it doesn't ask.
  claim if words.sort is not none { ask_for_sort never called }

  match verdict.weigh(ogre, words) {
    :new_words(said) => said
    :must_ask_sort => Memory(words.phrase, try ask_for_sort(words.phrase, is_between_spins: true))
    :old_words(known) => {
      speak(narration.heard_before(known))
      known
    }
    :refused(refusal) => {
      if refusal.holder is some(hand) { speak(narration.already_holding(words.phrase, hand)) }
      if refusal.is_disputed { speak(narration.knows_better(refusal.known)) }
      none
    }
  }
}
