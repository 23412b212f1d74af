// Tries a plan on a copy of the walk, by the real rules. The ogre hears none of it.
import ./last_board { ends_alike, ends_as_corrected }
import ./replies/talk { Plan }
import ./verdict { Refusal }
import ./walk { Walk }

pub type Forecast = ends_as(Walk) | needs_sort | refused(Refusal)

// Supposes that the player makes this move, and no more corrections.
pub fn try_out(walk: Walk, plan: Plan) -> Forecast {
  proved require walk.may_correct

  claim if result is :ends_as(finished) { finished.is_over() }
  claim if plan is :walk_on { result is :ends_as(finished) and ends_alike(finished, walk) }

  // A correction fares as the ogre would weigh it.
  claim if plan is :correct(hand, words) {
    match verdict.weigh(walk.ogre, words) {
      :new_words(said) | :old_words(said) =>
        result is :ends_as(finished) and ends_as_corrected(finished, walk, hand, said)
      :must_ask_sort => result is :needs_sort
      :refused(refusal) => result is :refused(given) and given == refusal
    }
  }

  var supposed = walk
  if plan is :correct(hand, words) {
    match verdict.weigh(walk.ogre, words) {
      :new_words(said) | :old_words(said) => supposed.correct(hand, said)
      :must_ask_sort => return :needs_sort
      :refused(refusal) => return :refused(refusal)
    }
  }

  :ends_as(played_out(supposed))
}

fn played_out(start: Walk) -> Walk {
  claim result.is_over() and ends_alike(result, start)

  var walk = start
  while not walk.is_over() {
    // No spin changes where the walk will end up.
    invariant ends_alike(walk, start)

    walk.cross()
  }

  walk
}
