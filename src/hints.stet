// Searches for the best correction, by trying every way to play out the walk.
import ./hands { Hand, Spin, for_each_hand }
import ./memory { Kind, Memory, reaction }
import ./phrase { Phrase }
import ./walk { Ending, Walk }

pub type Suggestion = new_words(Kind) | old_words(Phrase)

// `ending` is where the advice leads, if all later advice is followed too.
pub data Hint { correction: (Hand, Suggestion)?, ending: Ending }

// All that matters about an answer. The search copies these, and not the player's words.
data Token { kind: Kind, cheer: Int }

fn Token.of(memory: Memory) -> Token { Token { kind: memory.kind, cheer: memory.cheer() } }

type Tokens = [Token; 4]

// What the search puts in a hand: new words, or the spare answer at this position.
type Choice = fresh(Kind) | spare(Int)

// A far home matters most, and then the total cheer.
type Outcome = (Bool, Int)

pub fn find(walk: Walk) -> Hint {
  proved require walk.may_correct

  tokens = for_each_hand(hand => Token.of(walk.ogre.holding(hand)))
  if ending_of(left_alone(tokens, walk.spins_ahead())) == :leaves_happily {
    return Hint { correction: none, ending: :leaves_happily }
  }

  spares = walk.ogre.spare_answers()
  (move, outcome) = best_move(tokens, spares.map(memory => Token.of(memory)), walk.spins_ahead())
  correction: (Hand, Suggestion)? = match move {
    none => none
    some((hand, :fresh(kind))) => (hand, :new_words(kind))
    some((hand, :spare(at))) => (hand, :old_words(spares[at].phrase))
  }

  Hint { correction, ending: ending_of(outcome) }
}

// What a correction replaces joins the spares, so a plan may put words down and bring them back.
fn best_move(tokens: Tokens, spares: [Token], spins: [Spin]) -> ((Hand, Choice)?, Outcome) {
  if spins.is_empty() { return (none, outcome_of(tokens)) }

  var choices = Kind.all.map(kind => Choice.fresh(kind))
  for at in 0..spares.size { choices.push(:spare(at)) }

  var correction: (Hand, Choice)? = none
  var best = best_move(spun(tokens, spins[0]), spares, spins[1..]).1
  var left_over = List<Token>()  // Reused, since there are half a million plans.
  for hand in Hand.all {
    for choice in choices {
      left_over.clear()
      left_over.extend(spares)
      left_over.push(tokens[Int(hand)])
      incoming = match choice {
        :fresh(kind) => Token { kind, cheer: 0 }
        :spare(at) => left_over.swap_remove(at)
      }

      var corrected = tokens
      corrected[Int(hand)] = landed(incoming, hand)
      outcome = best_move(spun(corrected, spins[0]), left_over, spins[1..]).1
      if outcome > best {
        best = outcome
        correction = (hand, choice)
      }
    }
  }

  (correction, best)
}

fn left_alone(tokens: Tokens, spins: [Spin]) -> Outcome {
  var now = tokens
  for spin in spins { now = spun(now, spin) }
  outcome_of(now)
}

fn spun(tokens: Tokens, spin: Spin) -> Tokens {
  for_each_hand(hand => landed(tokens[Int(hand.before(spin))], hand))
}

fn landed(token: Token, hand: Hand) -> Token {
  match reaction(hand, token.kind) {
    :sulk => Token { ..token, cheer: token.cheer - 1 }
    :swagger => token
    :giggle => Token { ..token, cheer: token.cheer + 1 }
  }
}

fn outcome_of(tokens: Tokens) -> Outcome {
  (tokens[Int(Hand.home)].kind == :far, tokens.sum(token => token.cheer))
}

fn ending_of(outcome: Outcome) -> Ending {
  (lives_far_away, cheer) = outcome
  if not lives_far_away { :stays } else if cheer > 0 { :leaves_happily } else { :leaves_in_a_huff }
}
