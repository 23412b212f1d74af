// Lets tests run the real main. Those that do are in games/, with a file for each subject.
import random
import server/scenarios { run_command }
import ./hands { Hand }
import ./memory { Kind }
import ./phrase { Phrase }
import ./referee { Referee, Saying }
import ./retorts
import ./samples { phrase_of }
import ./story
import ./games/players {
  answer_at_random, explanations, fix_typos_at_random, parades, pick, referee_at_first_crossroads,
  talk_at_random,
}
import ./games/transcripts {
  all_sorts_of_talk, has_in_order, honest_answers, play, play_from_first_crossroads, replies_to,
  susan_was_put_down, ways_to_a_prompt,
}

// Runs the scene on a simulated machine, where each command that it starts is the real main.
pub fn with_game_installed(scene: fn()) { scenarios.run(main, autostart: false, scene) }

test "a hint names the hand that's bound for HOME, and costs nothing" with scenarios {
  expect has_in_order(play_from_first_crossroads("\n\nname rice\nhint\nfear Mars\n"), [
    "smiling. Put somewhere new and far away in his FEAR hand.",
    "YOU WIN",
  ])
}

test "a hint admits when it's too late to cheer the ogre up" with scenarios {
  expect play_from_first_crossroads("\n\n\nhint\n").contains("I doubt we can cheer him up")
}

test "a hint brings back an old favourite" with scenarios {
  (hand, totals) = each(("supper", "Fondness 7, grudges 6."), ("home", "Fondness 8, grudges 6."))
  expect has_in_order(play_from_first_crossroads("\n\nsupper Mars\nhint\n{hand} fried bananas\n"), [
    "smiling. Put \"fried bananas\" in his HOME hand.",
    totals,
    "YOU WIN",
  ])
}

test "a hint says how to type an old favourite that would be misread" with scenarios {
  supper = each("in a pickle", "rice (food)", "'rice?'")
  opening = honest_answers.replace("fried bananas", supper)
  printed = play("{opening}\n\n\nsupper Mars\nhint\nhome [{supper}]\n")
  expect has_in_order(printed, ["type: home [{supper}]", "MISSED", "YOU WIN"])
}

test "a hint still gives up when the words that were put down can't win either" with scenarios {
  expect play_from_first_crossroads("\n\nname my uncle\nhint\n").contains("I doubt we can cheer")
}

test "it answers for each hand, and I still have my correction" with scenarios {
  heard = replies_to([
    "Who am I?",
    "what are you scared of",
    "what's for supper?",
    "home?",
    "look",
    "name Mars",
  ])

  expect has_in_order(heard[0], ["OGRE (giggling)", "\"my house\""])
  expect has_in_order(heard[1], ["OGRE (sulking)", "\"Susan\""])
  expect has_in_order(heard[2], ["OGRE (giggling)", "\"geese\""])
  expect has_in_order(heard[3], ["OGRE (giggling)", "\"fried bananas\""])
  expect heard[4].contains("Fondness 3, grudges 1.")
  expect play_from_first_crossroads("").contains(heard[4])
  expect has_in_order(heard[5], ["Crossroads 2", "| FEAR + x far away Mars |"])
}

test "Kadek tells the true story of words that were put down" with scenarios {
  heard = replies_to(["fear rice", "", "what about susan?"])[2]
  expect has_in_order(heard, [
    "OGRE (muttering): \"Susan\"? I put that down.",
    "\"Susan\". {susan_was_put_down} In all: fondness 0, grudges 1.",
  ])
}

test "why is about the most grudges, and a tie goes to the first hand" with scenarios {
  heard = replies_to(["fear rice", "", "supper Susan", "why are you sulking?"])
  expect has_in_order(heard[2], ["| FEAR + xx someone Susan |", "xx nearby my house | HOME"])
  expect has_in_order(heard[3], [
    "\"Susan\"",
    "FEAR hand",
    "\"Susan\". {susan_was_put_down} "
      + "- By your correction after crossroads 3: into SUPPER, leaving fondness. "
      + "- At crossroads 4: into FEAR, leaving a grudge. In all: fondness 1, grudges 2.",
  ])
}

test "with no grudges in its hands it boasts, though it has put one down" with scenarios {
  with_game_installed(() => {
    printed =
      run_command("--parade 4", input: "{honest_answers}\nwhy\nfear wasps\nwhy\nwhy\n").stdout
    expect has_in_order(printed, ["grudges 1.", "Crossroads 2", "grudges 0.", "OGRE (boasting)"])
    expect printed.count("In all:") == 1 and printed.count("OGRE (boasting)") == 2
    expect Set.of(printed.lines().filter(line => line.starts_with("OGRE (boasting)"))).size == 2
  })
}

test "an opening answer can leave a feeling, and one that was taken back was never held"
    with scenarios {
  printed = play("Tom\nSusan\ngeese\nZork\n\nMars\n\nwhat about Susan\nwhat about Zork\n")
  expect has_in_order(printed, [
    "- At the opening question: into SUPPER, leaving fondness. - At crossroads 1: into HOME",
    "In all: fondness 1, grudges 1.",
    "never held those words",
  ])
}

test "what about a hand's name is about that hand, unless it has held those words" with scenarios {
  heard = replies_to(["what about supper?", "name supper (food)", "what about supper?"])
  expect has_in_order(heard[0], ["OGRE (giggling)", "\"geese\""]) and not heard[0].contains("Kadek")
  expect has_in_order(heard[2], ["\"supper\"", "FEAR hand", "In all: fondness 1, grudges 1."])
}

// Returns the last board that was printed.
fn last_board(printed: Str) -> Text {
  rows = printed.split_text("Really Holding ").last() else panic("there's always one part")
  rows.cut_text(". OGRE").0.cut_text(". \"The ogre would").0
}

test "Kadek tries my plans, and there's no spin" with scenarios {
  heard = replies_to([
    "what if I walk on",
    "what if you live on Mars?",
    "what if name Susan",
    "what if",
    "what if home",
  ])

  expect has_in_order(heard[0], [
    "Just supposing!",
    "my house | FEAR",
    "Susan | SUPPER",
    "geese | HOME",
    "fried bananas | Fondness 9, grudges 7.",
    "The ogre would stay. But none of that has happened",
  ])

  expect has_in_order(heard[1], ["| HOME", "Mars | Fondness 7, grudges 8.", "leave in a huff"])
  expect heard[2].contains("holding \"Susan\" in his FEAR hand")
  expect heard[3].contains("as in: what if supper ice cream") and heard[4] == heard[3]
  expect heard[..5].all(reply => not reply.contains("Crossroads") and not reply.contains("OGRE"))
}

test "the ogre doesn't overhear a plan, so new words have no sort yet" with scenarios {
  heard = replies_to([
    "what if supper Zork",
    "what if supper Zork (food)",
    "what about Zork",
    "supper Zork (far)",
  ])

  expect heard[0].contains("Add it in brackets")
  expect has_in_order(heard[1], ["Fondness 8, grudges 7.", "The ogre would stay."])
  expect has_in_order(heard[2], ["OGRE (bluffing)", "never held those words"])
  expect has_in_order(heard[3], ["Crossroads 2", "| HOME . x far away Zork |"])
}

test "a plan counts the ogre's guess or my brackets, and comes true" with scenarios {
  heard = replies_to([
    "",
    "",
    "name rice",
    "what if fear the big apple",
    "what if fear the big apple (far)",
    "fear the big apple (far)",
  ])

  expect has_in_order(heard[3], ["food the big apple | Fondness 8, grudges 5.", "would stay"])
  expect has_in_order(heard[4], ["the big apple | Fondness 7, grudges 5.", "would leave happily"])
  expect heard[5].contains("YOU WIN") and last_board(heard[5]) == last_board(heard[4])
}

test "a plan counts old feelings, and old words keep their sort" with scenarios {
  heard = replies_to([
    "",
    "",
    "supper Mars",
    "what if supper fried bananas",
    "what if supper fried bananas (far)",
  ])

  expect has_in_order(heard[3], [
    "| NAME +++ . food fried bananas |",
    "Fondness 7, grudges 6.",
    "would leave happily",
  ])

  expect heard[4].contains("He knows \"fried bananas\" to be food.")
}

test "the ogre has manners, and Kadek explains the ceremony" with scenarios {
  heard = replies_to(["sorry", "what is Nyepi", "What's an ogoh-ogoh?"])
  expect has_in_order(heard[0], ["OGRE", "forgive you, My House"])
  expect has_in_order(heard[1], ["Kadek", "Nyepi is our day of silence"])
  expect has_in_order(heard[2], ["Kadek", "An ogoh-ogoh is a figure"])
}

test "asked the same thing twice running, the ogre words it differently" with scenarios {
  line = each(
    "name?",
    "fear?",
    "supper?",
    "home?",
    "what about supper",
    "what about rice",
    "what about Susan",
    "what about Zork",
    "why",
    "hello",
    "thanks",
    "sorry",
    "nice tusks",
  )

  heard = replies_to(["fear rice", "{line}\n".repeat(6) + line])
  speeches = heard[1..=7].map(reply => reply.cut_text("Kadek").0)
  for at in 1..speeches.size { expect speeches[at] != speeches[at - 1] }
}

test "its follow-up prompts take no talk" with scenarios {
  printed = play_from_first_crossroads(each("name\n", "name Zork\n") + "home?\nlook\n")
  expect printed.count("(Correct a hand") == 1 and printed.count("Fondness 3, grudges 1.") == 1
  expect not has_in_order(printed, ["(Correct a hand", "fried bananas"])
}

const mistyped_answers = "susan\nfired bananas\ngeese\nmy house\n"

fn replies_after_typos(lines: [Text]) -> List<Text> { replies_to(lines, mistyped_answers) }

test "a typo is fixed with no spin, and the board changes only in those words" with scenarios {
  line = each("typo home fried bananas", "typo you live in fried bananas")
  heard = replies_after_typos(["look", line, "look"])
  expect has_in_order(heard[1], ["OGRE (loftily)", "\"fried bananas\"", "always spelled"])
  expect not heard[1].contains("Crossroads") and not heard[1].contains("fired")
  expect heard[2] == heard[0].replace("fired", "fried")
  expect heard[2].contains(
    "| HOME + . food fried bananas | Fondness 3, grudges 1. Spins ahead: 1, 2, 3, 2."
  )
}

test "fixed words keep their story, and everyone uses the new spelling" with scenarios {
  heard = replies_after_typos(["typo home fried bananas", "what about fried bananas", ""])
  expect heard[1].contains(
    "\"fried bananas\". - At the opening question: into SUPPER, leaving no feeling. "
      + "- At crossroads 1: into HOME, leaving fondness. In all: fondness 1, grudges 0."
  )

  expect has_in_order(heard[2], ["Crossroads 2", "Fried Bananas", "NAME ++ . food fried bananas |"])
  expect heard.all(reply => not reply.lower_ascii().contains("fired"))
}

test "I can fix many typos in a turn, and still make my correction" with scenarios {
  heard = replies_after_typos([
    "typo fear Susan",
    "look",
    "typo you're afraid of Suzanne",
    "look",
    "supper rice",
  ])

  expect heard[1].contains("| FEAR . x someone Susan |")
  expect heard[3].contains("| FEAR . x someone Suzanne |")
  expect has_in_order(heard[4], ["Crossroads 2", "| SUPPER + x someone Suzanne |", "food rice |"])
}

test "a new spelling keeps the old sort, whatever it looks like" with scenarios {
  words = each("Mars", "Zork")
  heard = replies_after_typos(["typo name {words}", "look", "what if I walk on"])
  expect heard[1].contains("| NAME + . nearby {words} |")
  expect has_in_order(heard[2], ["| NAME ++ xx nearby {words} |", "Fondness 9, grudges 7."])
}

test "an unfinished typo fix shows the form, and the wrong sort is refused" with scenarios {
  heard = replies_after_typos([
    "typo",
    "typo home",
    "typo Mars",
    "typo name my home (far)",
    "look",
    "typo name my home (near)",
    "look",
  ])

  expect heard[..3].all(reply => reply.trim() == story.typo_form)
  expect heard[3].contains("I know \"my house\" to be nearby")
  expect play("{mistyped_answers}\n").contains(heard[4])
  expect heard[6] == heard[4].replace("my house", "my home")
}

test "a typo in a correction can be fixed a turn later, and I still win" with scenarios {
  heard = replies_after_typos(["", "", "name rcie (food)", "typo home rice", "fear the Moon"])
  expect has_in_order(heard[4], ["| FEAR ++ x food rice |", "Fondness 7, grudges 5.", "YOU WIN"])
}

test "a change of punctuation alone is taken" with scenarios {
  heard = replies_to(["typo supper 'geese'", "look"])
  expect heard[1].contains("a fright 'geese' |")
}

test "a spelling that belongs to other words is refused, and nothing changes" with scenarios {
  (words, reasons) = each<(Text, List<Str>)>(
    ("GEESE", ["already holding \"GEESE\" in my HOME hand."]),
    ("the susan", ["I put down \"Susan\""]),
    ("Susan (someone)", ["I put down \"Susan\"", "I know \"fried bananas\" to be food"]),
  )

  asked: List<Text> = ["look", "what about Susan"]
  heard = replies_to(["fear rice", "typo name {words}"] + asked)
  expect has_in_order(heard[1], reasons) and heard[1].count("OGRE") == reasons.size
  expect heard[2..] == replies_to(["fear rice"] + asked)[1..]
}

test "the old spelling is forgotten, even if it was once put down" with scenarios {
  heard = replies_to([
    "fear rice",
    "name Susan",
    "typo supper Suzanne",
    "what about Susan",
    "what about Suzanne",
    "home Susan (far)",
  ])

  expect heard[3].contains("never held those words")
  expect heard[4].contains("\"Suzanne\". {susan_was_put_down}")
  expect has_in_order(heard[5], ["| FEAR + xx someone Suzanne |", ". x far away Susan |"])
}

test "a typo fix that's a question or a plan changes nothing" with scenarios {
  heard = replies_to(["look", "typo home rice?", "what if typo home rice", "what if", "look"])
  expect heard[1].contains("without the question mark")
  expect heard[2] == heard[3] and heard[4] == heard[0]
}

test "at every other prompt, typo is an ordinary word" with scenarios {
  typed = each(ways_to_a_prompt.filter(way => way != "{honest_answers}\n"))
  rest = "far\nrice\ngeese\nmy house\n\n\n"
  expect play("{typed}typo home Mars\n{rest}").replace("typo", "tyre").replace("Typo", "Tyre")
    == play("{typed}tyre home Mars\n{rest}")
}

// Returns true if the ogre says where the words are, and Kadek then tells their story.
fn tells_story(reply: Str, words: Str, place: Str, totals: Str) -> Bool {
  has_in_order(reply, [place, "what really happened to \"{words}\"", "In all: {totals}."])
}

test "what about finds words as I typed them, or as the ogre said them" with scenarios {
  heard = replies_to([
    "you live in a cake",
    "what about your house",
    "what about at your house (near)?",
    "what about in a cake",
    "what about Susan (far)",
    "what about your castle",
  ])

  for reply in heard[1..=2] {
    expect tells_story(reply, "my house", "FEAR hand", "fondness 1, grudges 1")
  }

  expect tells_story(heard[3], "a cake", "NAME hand", "fondness 2, grudges 0")
  expect tells_story(heard[4], "Susan", "SUPPER hand", "fondness 1, grudges 1")
  expect has_in_order(heard[5], ["OGRE (bluffing)", "\"your castle\"", "never held those words"])
}

test "my very words come first, and then the first hand that fits" with scenarios {
  heard = replies_to([
    "home our house",
    "what about your house",
    "what about my house",
    "supper your house",
    "what about your house",
  ])

  expect tells_story(heard[1], "our house", "NAME hand", "fondness 1, grudges 0")
  expect tells_story(heard[2], "my house", "FEAR hand", "fondness 1, grudges 1")
  expect heard[3].contains("Crossroads 3") and not heard[3].contains("remembering")
  expect tells_story(heard[4], "your house", "NAME hand", "fondness 1, grudges 1")
}

test "words that were put down are found as the ogre said them" with scenarios {
  heard = replies_to(["name rice", "what about your house"])
  expect tells_story(heard[1], "my house", "I put that down", "fondness 1, grudges 0")
}

// Returns the words as they're spelled, and as they stand in each of the ogre's retorts.
fn ways_it_says(words: Phrase) -> Set<Text> {
  var ways = Set.of([words.words])
  for hand in Hand.all {
    for kind in Kind.all {
      patterns = retorts.about(hand, kind, phrase_of("Xyzzy"))
      for at, retort in retorts.about(hand, kind, words) {
        // A retort may have the words more than once.
        around = patterns[at].split_text("Xyzzy").list()
        size = (retort.size - around.sum(part => part.size)) / (around.size - 1)
        ways.add(retort[around[0].size..][..size])
      }
    }
  }

  ways
}

test "Kadek knows any words, held or put down, however they're said" (middle: Text, seed: Int)
    with scenarios {
  var rng = random.new(seed), questions = List<Text>()
  start = pick(edit rng, ["my", "Our", "in your", "the", "A. (me)", "ılık"])
  end = pick(edit rng, ["you", "myself", "(far)", "'who?'", "ışık"])
  supper = phrase_of("{start} {middle} {end}")
  for way in ways_it_says(supper) {
    for lead in ["", pick(edit rng, ["in ", "On ", "at ", "OF "])] {
      for sort in ["", " ({pick(edit rng, Kind.all).label})"] {
        questions.push("what about {lead}{way}{sort}{pick(edit rng, ["", "?", "？", "…"])}\n")
      }
    }
  }

  asked = questions.join("")
  printed = play("Susan\n{supper.words}\ngeese\nMars\n\n{asked}home rice\n{asked}")
  expect printed.count("what really happened to \"{supper.words}\"") == 2 * questions.size
}

test "on every route, the rules hold for a player who keeps fixing typos" with scenarios {
  parade = each(parades)
  sayings = Saying.all[..8]  // With so few, words are often put down and said again.
  with_game_installed(() => {
    var referee = Referee(parade), rng = random.new(parade)
    answer_at_random(edit referee, edit rng, sayings)
    while not referee.is_over() {
      fix_typos_at_random(edit referee, edit rng, sayings)
      talk_at_random(edit referee, edit rng)
      if rng.below(8) == 0 {
        referee.walk_on()
      } else {
        referee.correct(pick(edit rng, Hand.all), pick(edit rng, sayings))
      }
    }

    _ = referee.finish()
  })
}

test "on every route, the printed hints still win if I fix typos between them" with scenarios {
  parade = each(parades)
  sayings = Saying.all.filter(saying => saying.kind is not none)
  with_game_installed(() => {
    var referee = referee_at_first_crossroads(parade), rng = random.new(parade)
    for unknown in [Saying.zork, :quux, :plugh, :xyzzy] {
      fix_typos_at_random(edit referee, edit rng, sayings)
      expect referee.follow_hint(unknown)
    }

    expect referee.finish() == :leaves_happily
  })
}

// Makes some corrections at random, and then tries plans until there's one that it can follow.
fn follow_a_plan(parade: Int, seed: Int) {
  var referee = Referee(parade), rng = random.new(seed)
  answer_at_random(edit referee, edit rng, Saying.all)
  for _ in 0..rng.below(4) {
    referee.correct(pick(edit rng, Hand.all), pick(edit rng, Saying.all), told: :far)
  }

  while rng.below(8) > 0 {
    hand = pick(edit rng, [pick(edit rng, Hand.all), referee.bound_for(:home)])
    saying = pick(edit rng, Saying.all)
    sort = if rng.below(2) == 0 { none } else { pick(edit rng, explanations) }
    promise = referee.try_correction(hand, saying, sort) else continue
    referee.correct(hand, saying, sort: sort)
    referee.finish_as(promise)
    return
  }

  promise = referee.try_walking_on()
  referee.finish_as(promise)
}

test "on every route, a plan that I follow ends just as Kadek showed" with scenarios {
  parade = each(parades)
  with_game_installed(() => {
    for game in 0..3 { follow_a_plan(parade, seed: 3 * parade + game) }
  })
}

test "on every route, talk changes nothing else that's printed" with scenarios {
  parade = each(parades)
  var rng = random.new(parade), moves = List<Text>()
  for words in ["E.Z.", "F.Z.", "A.Z.", "G.Z."] {
    moves += ["hint", "{pick(edit rng, Hand.all).name} {words} ({pick(edit rng, Kind.all).name})"]
  }

  // If a correction was refused, these get to the end.
  moves += ["", "", "", ""]
  opening = "A.Z.\nB.Z.\nC.Z.\nD.Z.\nfar\n\n"
  with_game_installed(() => {
    games = ["", "{all_sorts_of_talk}\n"].map(talk => {
      input = opening + moves.map(move => "{talk}{move}\n").join("")
      run_command("--parade {parade}", input: input).stdout
        .split_text(story.move_prompt)
        .list()
        .map(part => "{part}")
    })

    // Each part is the reply to one line.
    lines_per_move = all_sorts_of_talk.lines().size + 1
    expect games[1].size == (games[0].size - 1) * lines_per_move + 1
    for at, reply in games[0] { expect games[1][at * lines_per_move] == reply }
  })
}

test "on every route, doing as the printed hints say wins after any answers" with scenarios {
  parade = each(parades)
  with_game_installed(() => {
    var referee = Referee(parade), rng = random.new(parade)
    answer_at_random(edit referee, edit rng, Saying.all.filter(saying => saying.kind is not none))
    for unknown in [Saying.zork, :quux, :plugh, :xyzzy] { expect referee.follow_hint(unknown) }
    expect referee.finish() == :leaves_happily
  })
}

test "on every route, the printed hints foretell the ending after careless talk" with scenarios {
  parade = each(parades)
  with_game_installed(() => {
    var referee = referee_at_first_crossroads(parade), rng = random.new(parade)
    for saying in [Saying.moon, :wasps] { referee.correct(pick(edit rng, Hand.all), saying) }
    promises = [referee.follow_hint(:zork), referee.follow_hint(:quux)]
    has_won = referee.finish() == :leaves_happily
    expect promises == [has_won, has_won]
  })
}
