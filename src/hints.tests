import ./route { Route }
import ./samples { said, susans_ogre }

// Follows the hints to the end, checks that each one foretold the ending, and returns that.
fn follow_hints(take walk: Walk) -> Ending {
  var foretold = List<Ending>()
  while not walk.is_over() {
    hint = find(walk)
    foretold.push(hint.ending)
    if hint.correction is some((hand, kind)) {
      walk.correct(hand, said("hint {walk.passed}", kind))
    }

    walk.cross()
  }

  expect foretold.all(ending => ending == walk.ending())
  walk.ending()
}

fn at_first_crossroads(route: Route) -> Walk {
  var walk = Walk(susans_ogre(), route)
  walk.cross()
  walk
}

test "following the hints wins on every route" {
  route: Route = [each(1..=3), each(1..=3), each(1..=3), each(1..=3), each(1..=3)]
  expect follow_hints(at_first_crossroads(route)) == :leaves_happily
}

test "after careless play, the hints are honest and still get it to leave" (
  route: Route,
  first: (Hand, Kind),
  later: [(Hand, Kind); 2],
  last_is_careless: Bool,
) {
  var walk = at_first_crossroads(route)
  careless = [first, later[0], later[1]]
  for (hand, kind) in careless[..if last_is_careless { 3 } else { 2 }] {
    walk.correct(hand, said("whim {walk.passed}", kind))
    walk.cross()
  }

  expect follow_hints(walk) != :stays
}

// Tries every correction with new words on the real walk, which the search only imitates.
fn can_win(walk: Walk) -> Bool {
  if walk.is_over() { return walk.ending() == :leaves_happily }

  can_win(after_move(walk, none))
    or Hand.all.any(hand => Kind.all.any(kind => can_win(after_move(walk, (hand, kind)))))
}

fn after_move(take walk: Walk, correction: (Hand, Kind)?) -> Walk {
  if correction is some((hand, kind)) { walk.correct(hand, said("move {walk.passed}", kind)) }
  walk.cross()
  walk
}

test "a hint gives up on a happy ending only when no new words can reach one" (
  route: Route,
  careless: [(Hand, Kind)?; 3],
) {
  var walk = after_move(at_first_crossroads(route), careless[0])
  for correction in careless[1..] {
    walk = after_move(walk, correction)
    expect (find(walk).ending == :leaves_happily) == can_win(walk)
  }
}

test "it leaves a winning walk alone" {
  var walk = at_first_crossroads([2, 1, 3, 2, 1])
  walk.cross()
  walk.correct(:supper, said("cake", :food))
  walk.cross()
  walk.correct(:name, said("the Moon", :far))
  walk.cross()
  expect find(walk) == Hint { correction: none, ending: :leaves_happily }
}
