// Tries a plan on a copy of the walk, by the real rules. The ogre hears none of it.
import ./replies { Plan }
import ./verdict { Refusal }
import ./walk { Walk }

pub type Forecast = ends_as(Walk) | needs_sort | refused(Refusal)

// Supposes that the player makes this move, and no more corrections.
pub fn try_out(take walk: Walk, plan: Plan) -> Forecast {
  proved require walk.may_correct

  claim if result is :ends_as(finished) { finished.is_over() }

  if plan is :correct(hand, words) {
    match verdict.weigh(walk.ogre, words) {
      :new_words(said) | :old_words(said) => walk.correct(hand, said)
      :must_ask_sort => return :needs_sort
      :refused(refusal) => return :refused(refusal)
    }
  }

  while not walk.is_over() { walk.cross() }
  :ends_as(walk)
}
