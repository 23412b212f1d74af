// Whole walks: the spins that are announced, and the ending that they lead to.
import random
import server/scenarios
import ../hands { Hand }
import ../main { with_game_installed }
import ../memory { Kind }
import ../referee { Detour, Referee, Saying }
import ../walk { Ending }
import ./players {
  answer_at_random, explanations, parades, pick, referee_at_first_crossroads, talk_at_random,
}
import ./transcripts { has_in_order, honest_answers, play, play_from_first_crossroads }

// There are few sayings, so this often repeats words that the ogre is holding or has put down.
fn play_at_random(parade: Int, seed: Int) -> Ending {
  var referee = Referee(parade), rng = random.new(seed), chatter = random.stream(seed, 1)
  answer_at_random(edit referee, edit rng, Saying.all)
  while not referee.is_over() {
    talk_at_random(edit referee, edit chatter)
    hand = pick(edit rng, Hand.all)
    match rng.below(8) {
      0 => referee.walk_on()
      1 => referee.take_detour(pick<Detour>(edit rng, [
        :small_talk,
        :help,
        :hint,
        :no_answer(hand),
      ]))
      2 => referee.correct(referee.bound_for(:home), pick(edit rng, Saying.all), told: :far)
      3 | 4 => referee.correct(hand, pick(edit rng, Saying.all), sort: pick(edit rng, Kind.all))
      else => referee.correct(hand, pick(edit rng, Saying.all), pick(edit rng, explanations))
    }
  }

  referee.finish()
}

test "the spins that are announced are the ones that happen" with scenarios {
  expect has_in_order(play(honest_answers + "\n".repeat(5)), [
    "this many hands: 1, 1, 2, 3, 2.",
    "along 1 hand.",
    "| FEAR . x someone Susan |",
    "Spins ahead: 1, 2, 3, 2.",
    "along 1 hand.",
    "| SUPPER + x someone Susan |",
    "Spins ahead: 2, 3, 2.",
    "along 2 hands.",
    "| NAME + x someone Susan |",
    "Spins ahead: 3, 2.",
    "along 3 hands.",
    "| HOME + xx someone Susan |",
    "Spins ahead: 2.",
    "along 2 hands.",
    "| FEAR + xxx someone Susan |",
    "My home is fried bananas",
    "The ogre stayed.",
    "--parade 1.",
  ])
}

test "a far home in the right hand at the last moment wins" with scenarios {
  expect has_in_order(play_from_first_crossroads("\n\nname rice\nfear the Moon\n"), [
    "\"Susan\"",
    "| HOME ++ . food rice |",
    "| HOME . x far away the Moon |",
    "YOU WIN",
  ])
}

test "a far home without enough fondness ends in a huff" with scenarios {
  expect has_in_order(play_from_first_crossroads("supper Bob\nsomeone\n\n\nfear Mars\n"), [
    "Fondness 5, grudges 8.",
    "going home to Mars",
    "NEARLY",
  ])
}

// Without this, the tests below could be walking the same few routes again and again.
test "these parades announce all 183 routes" with scenarios {
  with_game_installed(() => {
    announced = parades.map(parade => referee_at_first_crossroads(parade).announced)
    expect Set.of(announced).size == 183
  })
}

test "on every route, a player who only walks on sees it stay" with scenarios {
  parade = each(parades)
  with_game_installed(() => {
    var referee = referee_at_first_crossroads(parade)
    expect referee.finish() == :stays
  })
}

test "on every route, a far home at the last moment gets it to leave" with scenarios {
  parade = each(parades)
  with_game_installed(() => {
    var referee = referee_at_first_crossroads(parade)
    for _ in 0..3 { referee.walk_on() }
    referee.correct(referee.bound_for(:home), :moon)
    expect referee.finish() != :stays
  })
}

test "on every route, a careful talker who trusts the announcement wins" with scenarios {
  parade = each(parades)
  with_game_installed(() => {
    var referee = referee_at_first_crossroads(parade)
    recipe = [(Hand.fear, Saying.wasps), (:supper, :taxes), (:name, :thunder), (:home, :moon)]
    for (goal, saying) in recipe { referee.correct(referee.bound_for(goal), saying) }
    expect referee.finish() == :leaves_happily
  })
}

test "on every route, the rules hold for a player who says anything" with scenarios {
  parade = each(parades)
  with_game_installed(() => { _ = play_at_random(parade, seed: parade) })
}

test "the rules hold in any game" (parade: u32, seed: Int) with scenarios {
  with_game_installed(() => { _ = play_at_random(parade, seed) })
}

test "random play reaches all three endings" with scenarios {
  with_game_installed(() => {
    var endings = Set<Ending>()
    for seed in 0..40 { endings.add(play_at_random(parade: seed, seed)) }
    expect endings.size == 3
  })
}
