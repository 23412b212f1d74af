// The conversation from start to finish. The modules in chat/ have its parts.
import ./chat/interview { interview }
import ./chat/prompts { PlayerLeft, ask, narrate, show, speak }
import ./chat/spins { cross }
import ./chat/turn { offer_correction }
import ./forecast
import ./narration
import ./route
import ./screen
import ./voice { Voice }
import ./walk { Walk }

pub fn play(seed: Int) {
  // There's one walk, so the route and the feelings can't be lost by starting another.
  claim Walk.new.calls.size <= 1

  // It starts with the answers as the player gave them.
  claim before Walk.new(ogre, _) { last interview returned heard and identical(ogre, heard) }

  // No spin comes unannounced, since `cross` claims that of its own, and Kadek only spins a copy.
  claim never uses Walk.cross except [cross, forecast.try_out]

  // Each spin but the first follows a chance to correct.
  claim before cross(walk, _) {
    walk.passed == 0 or (last offer_correction(offered, _) returned _ and identical(offered, walk))
  }

  // The story ends as the walk did after its last spin.
  claim before narration.last_words(ending, ogre) {
    last Walk.cross(spun) returned _
      and spun.is_over()
      and ending == spun.ending()
      and identical(ogre, spun.ogre)
  }

  claim before narration.epilogue(ending) {
    last Walk.cross(spun) returned _ and spun.is_over() and ending == spun.ending()
  }

  var voice = Voice(seed)
  {
    narrate(narration.opening)
    var walk = Walk(interview(edit voice), route.draw(seed))
    narrate(narration.briefing(screen.spins_ahead(walk)))
    show(screen.moods())
    _ = ask(narration.set_off_prompt)
    while not walk.is_over() {
      if walk.may_correct { offer_correction(edit walk, edit voice) }
      cross(edit walk, edit voice)
    }

    speak(narration.last_words(walk.ending(), walk.ogre))
    narrate(narration.epilogue(walk.ending()))
    narrate("(To walk this route again, start with --parade {seed}.)")
  } catch PlayerLeft(_) {
    speak(narration.farewell())
  }
}
