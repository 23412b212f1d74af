// A crossroads: the announcement, the spin, and what the ogre makes of it.
import ../hands { Hand }
import ../last_board
import ../narration
import ../route { Crossroads }
import ../screen
import ../voice { Voice }
import ../walk { Walk }
import ./prompts { narrate, show, speak }

pub fn cross(edit walk: Walk, edit voice: Voice) {
  proved require not walk.is_over()

  // The bearers call out the very spin that moves the answers.
  claim before narration.arrival(crossroads, spin) {
    Int(crossroads) == (old walk).passed and spin == (old walk).spins_ahead()[0]
  }

  claim before Walk.cross(spun) { is_announced(spun) }

  spec announced = (old walk).spins_ahead()[0]
  claim walk.route == old walk.route and walk.passed == old walk.passed + 1
  claim walk.may_correct == not walk.is_over()
  claim every hand: Hand {
    walk.ogre.holding(hand.after(announced))
      == (old walk).ogre.holding(hand).landed_in(hand.after(announced), :crossroads(walk.passed))
  }

  // Walking on leads to the last board that was forecast.
  claim last_board.ends_alike(walk, old walk)

  // The ogre talks about its hands as the spin left them, and the board shows the same.
  claim before Voice.take_stock(_, ogre) {
    last Walk.cross(spun) returned _ and identical(ogre, spun.ogre)
  }

  claim before screen.board(shown) { last Walk.cross(spun) returned _ and identical(shown, spun) }

  narrate(narration.arrival(Crossroads.all[walk.passed], walk.route[walk.passed]))
  walk.cross()
  for remark in voice.take_stock(walk.ogre) { speak(remark) }
  show(screen.board(walk))
}

// The latest announcement was of the crossroads and the spin that this walk comes to next.
spec fn is_announced(walk: Walk) -> Bool {
  last narration.arrival(crossroads, spin) returned _
    and Int(crossroads) == walk.passed
    and spin == walk.route[walk.passed]
}
