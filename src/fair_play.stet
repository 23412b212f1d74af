// Proves that a careful talker can always win, by playing one recipe on the real rules. The game
// doesn't run this. Spoiler: the recipe is three new frights, and then somewhere far away.
import ./hands { Hand }
import ./last_board { bound_for, ends_alike, last_row, still_to_feel }
import ./memory { Kind, Memory }
import ./ogre { Ogre }
import ./phrase { Phrase }
import ./route { Route, crossroads_count }
import ./walk { Walk }

// Returns true if the recipe wins, given four different phrases that the ogre hasn't heard.
pub fn recipe_wins(ogre: Ogre, route: Route, words: [Phrase; 4]) -> Bool {
  require every i in 0..4 { ogre.recall(words[i].key) is none }
  require every i in 0..4, j in 0..i { words[i].key != words[j].key }

  claim result

  var walk = Walk(ogre, route)
  cross(edit walk)
  aim(edit walk, words[0], :fright, goal: :fear)
  cross(edit walk)
  aim(edit walk, words[1], :fright, goal: :supper)
  cross(edit walk)
  aim(edit walk, words[2], :fright, goal: :name)
  cross(edit walk)
  aim(edit walk, words[3], :far, goal: :home)
  cross(edit walk)

  proof recipe_adds_up(route)
  has_won(walk)
}

fn has_won(walk: Walk) -> Bool {
  proved require walk.is_over()

  claim result
    == (last_row(walk, :home).kind == :far
      and last_row(walk, :name).cheer()
          + last_row(walk, :fear).cheer()
          + last_row(walk, :supper).cheer()
          + last_row(walk, :home).cheer()
        > 0)

  walk.ending() == :leaves_happily
}

// The final cheer of new words that are aimed at `goal`. As they go into their hand, they stir the
// same feeling as if the latest spin had brought them.
spec fn worth(kind: Kind, goal: Hand, route: Route, passed: Int) -> Int {
  still_to_feel(:giggle, kind, goal, route, passed - 1)
    - still_to_feel(:sulk, kind, goal, route, passed - 1)
}

fn cross(edit walk: Walk) {
  proved require not walk.is_over()

  claim walk.route == old walk.route and walk.passed == old walk.passed + 1
  claim walk.may_correct == not walk.is_over()
  claim every key: Text {
    if (old walk).ogre.recall(key) is none { walk.ogre.recall(key) is none }
  }

  claim ends_alike(walk, old walk)

  walk.cross()
}

// Says new words into the hand from which they'll finish in `goal`.
fn aim(edit walk: Walk, words: Phrase, kind: Kind, goal: Hand) {
  proved require walk.may_correct and walk.ogre.recall(words.key) is none

  claim walk.route == old walk.route and walk.passed == old walk.passed
  claim every key: Text {
    if key != words.key and (old walk).ogre.recall(key) is none { walk.ogre.recall(key) is none }
  }

  claim last_row(walk, goal).kind == kind
  claim last_row(walk, goal).cheer() == worth(kind, goal, walk.route, walk.passed)
  claim every other: Hand {
    other == goal or last_row(walk, other).cheer() == last_row(old walk, other).cheer()
  }

  proof no_two_goals_share_a_hand(walk.route, walk.passed)
  walk.correct(hand_to_correct(walk, goal), Memory(words, kind))
}

// The recipe has to run, so it can't call `bound_for`, which is only for claims.
fn hand_to_correct(walk: Walk, goal: Hand) -> Hand {
  claim result == bound_for(goal, walk.route, walk.passed)

  var hand = goal
  for at in reverse walk.passed..crossroads_count { hand = hand.before(walk.route[at]) }

  hand
}

proof fn no_two_goals_share_a_hand(route: Route, passed: Int) {
  claim every a: Hand, b: Hand {
    a == b or bound_for(a, route, passed) != bound_for(b, route, passed)
  }
}

proof fn recipe_adds_up(route: Route) {
  claim worth(:fright, :fear, route, 1)
      + worth(:fright, :supper, route, 2)
      + worth(:fright, :name, route, 3)
      + worth(:far, :home, route, 4)
    > 0
}
