// Says where a walk will end up if there are no more corrections. Only claims use this, to show
// that Kadek's forecast and the real walk agree, and that the recipe in fair_play.stet wins.
import ./hands { Hand }
import ./memory { Kind, Memory, Mood, reaction }
import ./phrase { Phrase }
import ./route { Route, crossroads_count }
import ./walk { Walk }

// All that the board shows of a hand. The ending depends on nothing else.
pub spec data Row { phrase: Phrase, kind: Kind, fondness: Int, grudges: Int }

pub spec fn Row.cheer(self) -> Int { @fondness - @grudges }

// With no more corrections, these two walks come to the same last board.
pub spec fn ends_alike(a: Walk, b: Walk) -> Bool {
  every goal: Hand { last_row(a, goal) == last_row(b, goal) }
}

// With no more corrections, `later` comes to the last board that `earlier` would after this one.
pub spec fn ends_as_corrected(later: Walk, earlier: Walk, hand: Hand, said: Memory) -> Bool {
  every goal: Hand {
    if bound_for(goal, earlier.route, earlier.passed) == hand {
      // The words stir the same feeling as if the latest spin had brought them.
      last_row(later, goal) == fate(said, goal, earlier.route, earlier.passed - 1)
    } else {
      last_row(later, goal) == last_row(earlier, goal)
    }
  }
}

// What the last board will show of `goal`. Once the walk is over, that's just what it holds.
pub spec fn last_row(walk: Walk, goal: Hand) -> Row {
  fate(walk.ogre.holding(bound_for(goal, walk.route, walk.passed)), goal, walk.route, walk.passed)
}

spec fn fate(memory: Memory, goal: Hand, route: Route, passed: Int) -> Row {
  Row {
    phrase: memory.phrase,
    kind: memory.kind,
    fondness: memory.fondness + still_to_feel(:giggle, memory.kind, goal, route, passed),
    grudges: memory.grudges + still_to_feel(:sulk, memory.kind, goal, route, passed),
  }
}

// The hand whose answer will finish in `goal`, when `passed` crossroads are behind us.
pub spec fn bound_for(goal: Hand, route: Route, passed: Int) -> Hand {
  if not 0 <= passed < crossroads_count { return goal }
  bound_for(goal, route, passed + 1).before(route[passed])
}

// How many of the remaining spins will stir this mood in an answer on its way to `goal`.
pub spec fn still_to_feel(mood: Mood, kind: Kind, goal: Hand, route: Route, passed: Int) -> Int {
  if not 0 <= passed < crossroads_count { return 0 }
  next = if reaction(bound_for(goal, route, passed + 1), kind) == mood { 1 } else { 0 }
  next + still_to_feel(mood, kind, goal, route, passed + 1)
}
