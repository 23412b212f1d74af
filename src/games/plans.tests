// `what if`, which has Kadek try a plan.
import random
import server/scenarios
import ../hands { Hand }
import ../main { with_game_installed }
import ../referee { Referee, Saying }
import ./players { answer_at_random, explanations, parades, pick }
import ./transcripts { has_in_order, replies_to }

// Returns the last board that was printed.
fn last_board(printed: Str) -> Text {
  rows = printed.split_text("Really Holding ").last() else panic("there's always one part")
  rows.cut_text(". OGRE").0.cut_text(". \"The ogre would").0
}

// Makes some corrections at random, and then tries plans until there's one that it can follow.
fn follow_a_plan(parade: Int, seed: Int) {
  var referee = Referee(parade), rng = random.new(seed)
  answer_at_random(edit referee, edit rng, Saying.all)
  for _ in 0..rng.below(4) {
    referee.correct(pick(edit rng, Hand.all), pick(edit rng, Saying.all), told: :far)
  }

  while rng.below(8) > 0 {
    hand = pick(edit rng, [pick(edit rng, Hand.all), referee.bound_for(:home)])
    saying = pick(edit rng, Saying.all)
    sort = if rng.below(2) == 0 { none } else { pick(edit rng, explanations) }
    promise = referee.try_correction(hand, saying, sort) else continue
    referee.correct(hand, saying, sort: sort)
    referee.finish_as(promise)
    return
  }

  promise = referee.try_walking_on()
  referee.finish_as(promise)
}

test "Kadek tries my plans, and there's no spin" with scenarios {
  heard = replies_to([
    "what if I walk on",
    "what if you live on Mars?",
    "what if name Susan",
    "what if",
    "what if home",
  ])

  expect has_in_order(heard[0], [
    "Just supposing!",
    "my house | FEAR",
    "Susan | SUPPER",
    "geese | HOME",
    "fried bananas | Fondness 9, grudges 7.",
    "The ogre would stay. But none of that has happened",
  ])

  expect has_in_order(heard[1], ["| HOME", "Mars | Fondness 7, grudges 8.", "leave in a huff"])
  expect heard[2].contains("holding \"Susan\" in his FEAR hand")
  expect heard[3].contains("as in: what if supper ice cream") and heard[4] == heard[3]
  expect heard[..5].all(reply => not reply.contains("Crossroads") and not reply.contains("OGRE"))
}

test "a plan that's a correction can't begin with I" with scenarios {
  heard = replies_to([
    "what if I fear Mars",
    "what if I change home to Mars",
    "what if change home to Mars",
  ])

  expect heard[..2].all(reply => reply.contains("as in: what if supper ice cream"))
  expect has_in_order(heard[2], ["| HOME", "far away Mars | Fondness 7, grudges 8.", "in a huff"])
  expect heard.all(reply => not reply.contains("Crossroads"))
}

test "the ogre doesn't overhear a plan, so new words have no sort yet" with scenarios {
  heard = replies_to([
    "what if supper Zork",
    "what if supper Zork (food)",
    "what about Zork",
    "supper Zork (far)",
  ])

  expect heard[0].contains("Add it in brackets")
  expect has_in_order(heard[1], ["Fondness 8, grudges 7.", "The ogre would stay."])
  expect has_in_order(heard[2], ["OGRE (bluffing)", "never held those words"])
  expect has_in_order(heard[3], ["Crossroads 2", "| HOME . x far away Zork |"])
}

test "a plan counts the ogre's guess or my brackets, and comes true" with scenarios {
  heard = replies_to([
    "",
    "",
    "name rice",
    "what if fear the big apple",
    "what if fear the big apple (far)",
    "fear the big apple (far)",
  ])

  expect has_in_order(heard[3], ["food the big apple | Fondness 8, grudges 5.", "would stay"])
  expect has_in_order(heard[4], ["the big apple | Fondness 7, grudges 5.", "would leave happily"])
  expect heard[5].contains("YOU WIN") and last_board(heard[5]) == last_board(heard[4])
}

test "a plan counts old feelings, and old words keep their sort" with scenarios {
  heard = replies_to([
    "",
    "",
    "supper Mars",
    "what if supper fried bananas",
    "what if supper fried bananas (far)",
  ])

  expect has_in_order(heard[3], [
    "| NAME +++ . food fried bananas |",
    "Fondness 7, grudges 6.",
    "would leave happily",
  ])

  expect heard[4].contains("He knows \"fried bananas\" to be food.")
}

test "on every route, a plan that I follow ends just as Kadek showed" with scenarios {
  parade = each(parades)
  with_game_installed(() => {
    for game in 0..3 { follow_a_plan(parade, seed: 3 * parade + game) }
  })
}
