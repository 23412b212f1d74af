// Kadek's hints, as they're printed.
import random
import server/scenarios
import ../hands { Hand }
import ../main { with_game_installed }
import ../referee { Referee, Saying }
import ./players {
  answer_at_random, fix_typos_at_random, parades, pick, referee_at_first_crossroads,
}
import ./transcripts { has_in_order, honest_answers, play, play_from_first_crossroads }

test "a hint names the hand that's bound for HOME, and costs nothing" with scenarios {
  expect has_in_order(play_from_first_crossroads("\n\nname rice\nhint\nfear Mars\n"), [
    "smiling. Put somewhere new and far away in his FEAR hand.",
    "YOU WIN",
  ])
}

test "a hint admits when it's too late to cheer the ogre up" with scenarios {
  expect play_from_first_crossroads("\n\n\nhint\n").contains("I doubt we can cheer him up")
}

test "a hint brings back an old favourite" with scenarios {
  (hand, totals) = each(("supper", "Fondness 7, grudges 6."), ("home", "Fondness 8, grudges 6."))
  expect has_in_order(play_from_first_crossroads("\n\nsupper Mars\nhint\n{hand} fried bananas\n"), [
    "smiling. Put \"fried bananas\" in his HOME hand.",
    totals,
    "YOU WIN",
  ])
}

test "of old words that are just as good, a hint takes the first put down, unless they were fixed"
    with scenarios {
  (fix, words) = each(("", "fried bananas"), ("typo supper fried bananas\n", "soup"))
  expect play_from_first_crossroads("home soup\nname fried bananas\n{fix}supper Spain\nhint\n")
    .contains("Put \"{words}\" in his HOME hand.")
}

test "a hint says how to type an old favourite that would be misread" with scenarios {
  supper = each("in a pickle", "rice (food)", "'rice?'")
  opening = honest_answers.replace("fried bananas", supper)
  printed = play("{opening}\n\n\nsupper Mars\nhint\nhome [{supper}]\n")
  expect has_in_order(printed, ["type: home [{supper}]", "MISSED", "YOU WIN"])
}

test "a hint still gives up when the words that were put down can't win either" with scenarios {
  expect play_from_first_crossroads("\n\nname my uncle\nhint\n").contains("I doubt we can cheer")
}

test "on every route, doing as the printed hints say wins after any answers" with scenarios {
  parade = each(parades)
  with_game_installed(() => {
    var referee = Referee(parade), rng = random.new(parade)
    answer_at_random(edit referee, edit rng, Saying.all.filter(saying => saying.kind is not none))
    for unknown in [Saying.zork, :quux, :plugh, :xyzzy] { expect referee.follow_hint(unknown) }
    expect referee.finish() == :leaves_happily
  })
}

test "on every route, the printed hints foretell the ending after careless talk" with scenarios {
  parade = each(parades)
  with_game_installed(() => {
    var referee = referee_at_first_crossroads(parade), rng = random.new(parade)
    for saying in [Saying.moon, :wasps] { referee.correct(pick(edit rng, Hand.all), saying) }
    promises = [referee.follow_hint(:zork), referee.follow_hint(:quux)]
    has_won = referee.finish() == :leaves_happily
    expect promises == [has_won, has_won]
  })
}

test "on every route, the printed hints still win if I fix typos between them" with scenarios {
  parade = each(parades)
  sayings = Saying.all.filter(saying => saying.kind is not none)
  with_game_installed(() => {
    var referee = referee_at_first_crossroads(parade), rng = random.new(parade)
    for unknown in [Saying.zork, :quux, :plugh, :xyzzy] {
      fix_typos_at_random(edit referee, edit rng, sayings)
      expect referee.follow_hint(unknown)
    }

    expect referee.finish() == :leaves_happily
  })
}
