import ./samples { carried, phrase_of, said, susans_ogre }

// Returns the hands that a text names after `lead`, up to the end of that sentence.
fn hands_named_after(text: Str, lead: Str) -> List<Hand> {
  (_, some(rest)) = text.cut_text(lead) else panic("the text doesn't say: {lead}")
  rest.cut('.').0.words().filter_map(word => Hand.all.first_where(hand => hand.label == word))
}

test "the briefing and the help give the ring that the spins follow" {
  (text, lead) = each((briefing("1"), "slips along"), ("{rules}", "EACH SPIN"))
  ring = hands_named_after(text, lead)
  expect ring.size == 5
  for at in 1..ring.size { expect ring[at] == ring[at - 1].after(1) }
}

test "the briefing and the help say what it takes to win" {
  told = briefing("1").replace("\n", " ")
  expect told.contains("Between spins he'll let you correct one answer.")
  expect told.contains("If he thinks he lives far away after the last crossroads, he'll go.")
  expect told.contains("send him off with more fondness than grudges")
  expect rules.replace("\n", " ").starts_with(
    "TO WIN, have somewhere far away in the HOME hand after the last crossroads, with more "
      + "fondness than grudges across the four hands."
  )
}

test "an arrival names its crossroads and its spin" {
  expect arrival(:market, 3).starts_with("=== Crossroads 2 of 5: the night market ===")
  expect arrival(:market, 3).ends_with("Everything slips along 3 hands.")
}

test "the help's examples are corrections that the ogre understands" {
  (text, example, hand) = each(
    ("{rules}", "fear the Moon", Hand.fear),
    ("{rules}", "you live in a cake", Hand.home),
    ("{rules}", "fear the big apple (far)", Hand.fear),
    ("{only_a_sort}", "fear the big apple (far)", Hand.fear),
    ("{plan_form}", "supper ice cream", Hand.supper),
    ("{move_prompt}", "supper ice cream", Hand.supper),
  )

  expect text.contains(example)
  expect replies.read_move(example) is :correct(named, some(_)) and named == hand
}

test "the help and the form give a typo fix that the ogre understands" {
  example = "typo home fried bananas"
  expect rules.contains(example) and typo_form.contains(example)
  expect replies.read_move(example) is :fix_typo(:home, _)
}

test "the help lists the talk, and the prompt mentions it" {
  help = rules.replace("\n", " ")
  (_, some(rest)) = help.cut_text("TALK IS FREE") else panic("there's no talk")
  quoted = rest.split('"').list()
  expect quoted.size == 2 * 22 + 1
  for at in 1..quoted.size by 2 {
    expect replies.read_move(quoted[at]) is :talk(talk) and talk != :what_if(none)
  }

  expect move_prompt.contains("You can ask things too, as in: what is my name?")
}

test "its last words take each answer for what its hand holds" {
  ogre = susans_ogre()
  expect last_words(:leaves_happily, ogre).speech
    == "Is that the time? It's a long way to your house, and I've left fried bananas on the stove. "
      + "Goodbye, dear Susan! Watch out for geese. I shall remember tonight EXACTLY."
  expect last_words(:leaves_in_a_huff, ogre).speech
    == "I am going home to your house, Susan, where I am appreciated. I shall take fried bananas "
      + "with me. You may keep geese. Do not wave."
  expect last_words(:stays, ogre).speech
    == "Leave? Whatever for? My home is your house, and that's no distance at all. Wake me when "
      + "you've cooked fried bananas, Susan. And check under me for geese."
}

test "it greets words that are said again with the feeling that it kept" {
  cake = said("my CAKE", :food)
  expect heard_before(carried(cake, [:fear])).speech
    == "\"my CAKE\" again? I put that down, but I kept the grudge."
  expect heard_before(carried(cake, [:name])).speech == "\"my CAKE\" again? Oh, I've MISSED that."
  expect heard_before(carried(cake, [:fear, :name])).speech
    == "\"my CAKE\" again? That rings a gong."
}

test "a hint names its own hand and sort of thing" {
  (hand, label) = each((Hand.name, "NAME"), (:fear, "FEAR"), (:supper, "SUPPER"), (:home, "HOME"))
  (kind, sort) = each(
    (Kind.someone, "somebody new"),
    (:food, "some new food"),
    (:fright, "a new fright"),
    (:near, "somewhere new and nearby"),
    (:far, "somewhere new and far away"),
  )

  hint = Hint { correction: (hand, :new_words(kind)), ending: :leaves_happily }
  expect advice(hint).ends_with("smiling. Put {sort} in his {label} hand.\"")
}

test "typing old words as a hint gives them brings back just those words" (middle: Text) {
  for start in ["", "in ", "of ", "I am ", "it's ", "- is ", "\"on\" ", "→ "] {
    for end in ["", " for supper", " (far)", " \"who?\"", " 'why?'", "？", " (far)…"] {
      words = phrase_of("{start}X {middle} X{end}")
      for hand in Hand.all {
        told = advice(Hint { correction: (hand, :old_words(words)), ending: :leaves_happily })
        (_, some(rest)) = told.cut_text("Put \"{words.words}\" in his {hand.label} hand.")
          else panic("it doesn't quote the words and name the hand")

        plainly = "{hand.name} {words.words}"
        line = rest.cut_text("hears it all, type: ").1 else plainly
        expect replies.read_move(line) is :correct(named, some(heard))
          and named == hand
          and heard.phrase.key == words.key
          and heard.sort is none
      }
    }
  }
}

test "a hint with no correction says to walk on" {
  hint = Hint { correction: none, ending: :leaves_in_a_huff }
  expect advice(hint).ends_with("he can still go. Just walk on for now.\"")
}
