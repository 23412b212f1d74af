// Proves that a careful talker can always win, by playing one recipe on the real rules. The game
// doesn't run this. Spoiler: the recipe is three new frights, and then somewhere far away.
import ./hands { Hand }
import ./memory { Kind, Memory, reaction }
import ./ogre { Ogre }
import ./phrase { Phrase }
import ./route { Route, crossroads_count }
import ./walk { Walk }

// Returns true if the recipe wins, given four different phrases that the ogre hasn't heard.
pub fn recipe_wins(ogre: Ogre, route: Route, words: [Phrase; 4]) -> Bool {
  require every i in 0..4 { ogre.recall(words[i].key) is none }
  require every i in 0..4, j in 0..i { words[i].key != words[j].key }

  claim result

  var walk = Walk(ogre, route)
  cross(edit walk)
  aim(edit walk, words[0], :fright, goal: :fear)
  cross(edit walk)
  aim(edit walk, words[1], :fright, goal: :supper)
  cross(edit walk)
  aim(edit walk, words[2], :fright, goal: :name)
  cross(edit walk)
  aim(edit walk, words[3], :far, goal: :home)
  cross(edit walk)

  proof recipe_adds_up(route)
  has_won(walk)
}

fn has_won(walk: Walk) -> Bool {
  proved require walk.is_over()

  claim result
    == (final_kind(walk, :home) == :far
      and final_cheer(walk, :name)
          + final_cheer(walk, :fear)
          + final_cheer(walk, :supper)
          + final_cheer(walk, :home)
        > 0)

  walk.ending() == :leaves_happily
}

// Returns the hand whose answer will finish in `goal`, when `passed` crossroads are behind us.
fn bound_for(goal: Hand, route: Route, passed: Int) -> Hand {
  var hand = goal
  for at in reverse 0..crossroads_count {
    if at >= passed { hand = hand.before(route[at]) }
  }

  hand
}

spec fn stir(hand: Hand, kind: Kind) -> Int {
  match reaction(hand, kind) {
    :sulk => -1
    :swagger => 0
    :giggle => 1
  }
}

// The cheer that the remaining spins will add to an answer on its way to `goal`.
spec fn still_to_gain(kind: Kind, goal: Hand, route: Route, passed: Int) -> Int {
  if passed >= crossroads_count { return 0 }
  stir(bound_for(goal, route, passed + 1), kind) + still_to_gain(kind, goal, route, passed + 1)
}

// The final cheer of new words that are aimed at `goal`.
spec fn worth(kind: Kind, goal: Hand, route: Route, passed: Int) -> Int {
  stir(bound_for(goal, route, passed), kind) + still_to_gain(kind, goal, route, passed)
}

// The kind and the cheer of what `goal` will finally hold, if there are no more corrections.
spec fn final_kind(walk: Walk, goal: Hand) -> Kind {
  walk.ogre.holding(bound_for(goal, walk.route, walk.passed)).kind
}

spec fn final_cheer(walk: Walk, goal: Hand) -> Int {
  memory = walk.ogre.holding(bound_for(goal, walk.route, walk.passed))
  memory.fondness - memory.grudges + still_to_gain(memory.kind, goal, walk.route, walk.passed)
}

fn cross(edit walk: Walk) {
  proved require not walk.is_over()

  claim walk.route == old walk.route and walk.passed == old walk.passed + 1
  claim walk.may_correct == not walk.is_over()
  claim every key: Text {
    if (old walk).ogre.recall(key) is none { walk.ogre.recall(key) is none }
  }

  claim every goal: Hand { final_kind(walk, goal) == final_kind(old walk, goal) }
  claim every goal: Hand { final_cheer(walk, goal) == final_cheer(old walk, goal) }

  walk.cross()
}

// Says new words into the hand from which they'll finish in `goal`.
fn aim(edit walk: Walk, words: Phrase, kind: Kind, goal: Hand) {
  proved require walk.may_correct and walk.ogre.recall(words.key) is none

  claim walk.route == old walk.route and walk.passed == old walk.passed
  claim every key: Text {
    if key != words.key and (old walk).ogre.recall(key) is none { walk.ogre.recall(key) is none }
  }

  claim final_kind(walk, goal) == kind
  claim final_cheer(walk, goal) == worth(kind, goal, walk.route, walk.passed)
  claim every other: Hand {
    other == goal or final_cheer(walk, other) == final_cheer(old walk, other)
  }

  walk.correct(bound_for(goal, walk.route, walk.passed), Memory(words, kind))
}

proof fn recipe_adds_up(route: Route) {
  claim worth(:fright, :fear, route, 1)
      + worth(:fright, :supper, route, 2)
      + worth(:fright, :name, route, 3)
      + worth(:far, :home, route, 4)
    > 0
}
