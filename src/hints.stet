// Searches for the best correction, by trying every way to play out the walk with new words.
import ./hands { Hand, Spin, for_each_hand }
import ./memory { Kind, reaction }
import ./walk { Ending, Walk }

// `ending` is where the advice leads, if all later advice is followed too.
pub data Hint { correction: (Hand, Kind)?, ending: Ending }

// All that matters about an answer. The search copies these, and not the player's words.
data Token { kind: Kind, cheer: Int }

type Tokens = [Token; 4]

// A far home matters most, and then the total cheer.
type Outcome = (Bool, Int)

pub fn find(walk: Walk) -> Hint {
  proved require walk.may_correct

  tokens = for_each_hand(hand => {
    Token { kind: walk.ogre.holding(hand).kind, cheer: walk.ogre.holding(hand).cheer() }
  })

  if ending_of(left_alone(tokens, walk.spins_ahead())) == :leaves_happily {
    return Hint { correction: none, ending: :leaves_happily }
  }

  (correction, outcome) = best_move(tokens, walk.spins_ahead())
  Hint { correction, ending: ending_of(outcome) }
}

fn best_move(tokens: Tokens, spins: [Spin]) -> ((Hand, Kind)?, Outcome) {
  if spins.is_empty() { return (none, outcome_of(tokens)) }

  var correction: (Hand, Kind)? = none
  var best = best_move(spun(tokens, spins[0]), spins[1..]).1
  for hand in Hand.all {
    for kind in Kind.all {
      var corrected = tokens
      corrected[Int(hand)] = landed(Token { kind, cheer: 0 }, hand)
      outcome = best_move(spun(corrected, spins[0]), spins[1..]).1
      if outcome > best {
        best = outcome
        correction = (hand, kind)
      }
    }
  }

  (correction, best)
}

fn left_alone(tokens: Tokens, spins: [Spin]) -> Outcome {
  var now = tokens
  for spin in spins { now = spun(now, spin) }
  outcome_of(now)
}

fn spun(tokens: Tokens, spin: Spin) -> Tokens {
  for_each_hand(hand => landed(tokens[Int(hand.before(spin))], hand))
}

fn landed(token: Token, hand: Hand) -> Token {
  match reaction(hand, token.kind) {
    :sulk => Token { ..token, cheer: token.cheer - 1 }
    :swagger => token
    :giggle => Token { ..token, cheer: token.cheer + 1 }
  }
}

fn outcome_of(tokens: Tokens) -> Outcome {
  (tokens[Int(Hand.home)].kind == :far, tokens.sum(token => token.cheer))
}

fn ending_of(outcome: Outcome) -> Ending {
  (lives_far_away, cheer) = outcome
  if not lives_far_away { :stays } else if cheer > 0 { :leaves_happily } else { :leaves_in_a_huff }
}
