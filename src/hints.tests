import random
import ./route { Route }
import ./samples { phrase_of, said, susans_ogre }

// Follows the hints to the end, checks that each one foretold the ending, and returns that.
fn follow_hints(take walk: Walk) -> Ending {
  var foretold = List<Ending>()
  while not walk.is_over() {
    hint = find(walk)
    foretold.push(hint.ending)
    match hint.correction {
      some((hand, :new_words(kind))) => walk.correct(hand, said("hint {walk.passed}", kind))
      some((hand, :old_words(words))) => {
        if walk.ogre.hand_with(words.key) is not none { panic("it's holding those words") }
        walk.correct(hand, walk.ogre.recall(words.key) else panic("it never held those words"))
      }
      none => {}
    }

    walk.cross()
  }

  expect foretold.all(ending => ending == walk.ending())
  walk.ending()
}

fn at_first_crossroads(route: Route) -> Walk {
  var walk = Walk(susans_ogre(), route)
  walk.cross()
  walk
}

test "following the hints wins on every route" {
  route: Route = [each(1..=3), each(1..=3), each(1..=3), each(1..=3), each(1..=3)]
  expect follow_hints(at_first_crossroads(route)) == :leaves_happily
}

test "after careless play, the hints are honest and still get it to leave" (
  route: Route,
  first: (Hand, Kind),
  later: [(Hand, Kind); 2],
  last_is_careless: Bool,
) {
  var walk = at_first_crossroads(route)
  careless = [first, later[0], later[1]]
  for (hand, kind) in careless[..if last_is_careless { 3 } else { 2 }] {
    walk.correct(hand, said("whim {walk.passed}", kind))
    walk.cross()
  }

  expect follow_hints(walk) != :stays
}

// All that's ever said in these games. The last four are the new words of each turn.
const sayings: List<Text> = [
  "Susan", "geese", "fried bananas", "my house", "move 1", "move 2", "move 3", "move 4",
]

// Returns where each move leads on the real walk, which the search only imitates. That's walking
// on, or saying new words of any sort, or any earlier words that aren't in a hand.
fn after_each_move(walk: Walk) -> List<Walk> {
  earlier = sayings[..3 + walk.passed].filter_map(words => walk.ogre.recall(phrase_of(words).key))
  choices = Kind.all.map(kind => said(sayings[3 + walk.passed], kind))
    + earlier.filter(memory => walk.ogre.hand_with(memory.phrase.key) is none)

  var walks: List<Walk> = [walk]
  for hand in Hand.all {
    for choice in choices {
      var corrected = walk
      corrected.correct(hand, choice)
      walks.push(corrected)
    }
  }

  for edit next in walks { next.cross() }
  walks
}

fn can_win(walk: Walk) -> Bool {
  if walk.is_over() { return walk.ending() == :leaves_happily }
  after_each_move(walk).any(next => can_win(next))
}

// Plays at random, and at each turn sees where the hints would lead from there.
fn check_hints_in_random_game(route: Route, seed: Int) {
  var walk = at_first_crossroads(route), rng = random.new(seed)
  for _ in 0..3 {
    walk = rng.choice(after_each_move(walk)) else panic("it can always walk on")
    expect follow_hints(walk) == :leaves_happily or not can_win(walk)
  }
}

test "if a game can still be won, following the hints wins it" (route: Route, seed: Int) {
  check_hints_in_random_game(route, seed)
}

// Only about one game in a hundred needs words that were put down, so it takes this many.
test "the hints miss no win in a thousand games" {
  seed = each(0..1000)
  check_hints_in_random_game(route.draw(seed), seed)
}

test "it leaves a winning walk alone" {
  var walk = at_first_crossroads([2, 1, 3, 2, 1])
  walk.cross()
  walk.correct(:supper, said("cake", :food))
  walk.cross()
  walk.correct(:name, said("the Moon", :far))
  walk.cross()
  expect find(walk) == Hint { correction: none, ending: :leaves_happily }
}
