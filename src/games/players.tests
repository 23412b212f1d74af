// Helpers that play a game through the referee, on any route and often at random.
import random
import ../hands { Hand }
import ../memory { Kind }
import ../referee { Detour, Referee, Saying }
import ../route { Route }

fn first_parade_on_each_route() -> List<Int> {
  var first = Map<Route, Int>()
  for parade in 0..3000 { _ = first.get_or_insert(route.draw(parade), parade) }
  first.values()
}

pub const parades: List<Int> = first_parade_on_each_route()

pub fn referee_at_first_crossroads(parade: Int) -> Referee {
  var referee = Referee(parade)
  expect referee.introduce(:name, :susan) and referee.introduce(:supper, :bananas)
  expect referee.introduce(:fear, :geese) and referee.introduce(:home, :house)
  referee.set_off()
  referee
}

pub fn pick<T: Copy>(edit rng: random.Rng, choices: [T]) -> T { choices[rng.below(choices.size)] }

// What to say if the ogre asks what the words are. None takes them back.
pub const explanations: List<Kind?> = [:someone, :food, :fright, :near, :far, none]

pub fn answer_at_random(edit referee: Referee, edit rng: random.Rng, sayings: [Saying]) {
  for hand in [Hand.name, :supper, :fear, :home] {
    while not referee.introduce(hand, pick(edit rng, sayings), pick(edit rng, explanations)) {}
  }

  referee.set_off()
}

pub fn talk_at_random(edit referee: Referee, edit rng: random.Rng) {
  hand = pick(edit rng, Hand.all)
  referee.take_detour(pick<Detour>(edit rng, [:ask_about_hand(hand), :why, :look]))
  referee.take_detour(:ask_about_words(pick(edit rng, Saying.all)))
  _ = referee.try_correction(hand, pick(edit rng, Saying.all), pick(edit rng, explanations))
}

// The spellings are often those of other words, or ones that an earlier fix has done away with.
pub fn fix_typos_at_random(edit referee: Referee, edit rng: random.Rng, sayings: [Saying]) {
  for _ in 0..3 {
    sort = if rng.below(4) == 0 { pick(edit rng, Kind.all) } else { none }
    referee.fix_typo(pick(edit rng, Hand.all), pick(edit rng, sayings), sort)
  }
}
