// `typo`, which fixes a spelling.
import random
import server/scenarios
import ../hands { Hand }
import ../main { with_game_installed }
import ../narration
import ../referee { Referee, Saying }
import ./players { answer_at_random, fix_typos_at_random, parades, pick, talk_at_random }
import ./transcripts {
  has_in_order, honest_answers, play, replies_to, susan_was_put_down, ways_to_a_prompt,
}

const mistyped_answers = "susan\nfired bananas\ngeese\nmy house\n"

fn replies_after_typos(lines: [Text]) -> List<Text> { replies_to(lines, mistyped_answers) }

test "a typo is fixed with no spin, and the board changes only in those words" with scenarios {
  line = each("typo home fried bananas", "typo you live in fried bananas")
  heard = replies_after_typos(["look", line, "look"])
  expect has_in_order(heard[1], ["OGRE (loftily)", "\"fried bananas\"", "always spelled"])
  expect not heard[1].contains("Crossroads") and not heard[1].contains("fired")
  expect heard[2] == heard[0].replace("fired", "fried")
  expect heard[2].contains(
    "| HOME + . food fried bananas | Fondness 3, grudges 1. Spins ahead: 1, 2, 3, 2."
  )
}

test "fixed words keep their story, and everyone uses the new spelling" with scenarios {
  heard = replies_after_typos(["typo home fried bananas", "what about fried bananas", ""])
  expect heard[1].contains(
    "\"fried bananas\". - At the opening question: into SUPPER, leaving no feeling. "
      + "- At crossroads 1: into HOME, leaving fondness. In all: fondness 1, grudges 0."
  )

  expect has_in_order(heard[2], ["Crossroads 2", "Fried Bananas", "NAME ++ . food fried bananas |"])
  expect heard.all(reply => not reply.lower_ascii().contains("fired"))
}

test "I can fix many typos in a turn, and still make my correction" with scenarios {
  heard = replies_after_typos([
    "typo fear Susan",
    "look",
    "typo you're afraid of Suzanne",
    "look",
    "supper rice",
  ])

  expect heard[1].contains("| FEAR . x someone Susan |")
  expect heard[3].contains("| FEAR . x someone Suzanne |")
  expect has_in_order(heard[4], ["Crossroads 2", "| SUPPER + x someone Suzanne |", "food rice |"])
}

test "a new spelling keeps the old sort, whatever it looks like" with scenarios {
  words = each("Mars", "Zork")
  heard = replies_after_typos(["typo name {words}", "look", "what if I walk on"])
  expect heard[1].contains("| NAME + . nearby {words} |")
  expect has_in_order(heard[2], ["| NAME ++ xx nearby {words} |", "Fondness 9, grudges 7."])
}

test "a typo in a correction can be fixed a turn later, and I still win" with scenarios {
  heard = replies_after_typos(["", "", "name rcie (food)", "typo home rice", "fear the Moon"])
  expect has_in_order(heard[4], ["| FEAR ++ x food rice |", "Fondness 7, grudges 5.", "YOU WIN"])
}

test "a change of punctuation alone is taken" with scenarios {
  heard = replies_to(["typo supper 'geese'", "look"])
  expect heard[1].contains("a fright 'geese' |")
}

test "the old spelling is forgotten, even if it was once put down" with scenarios {
  heard = replies_to([
    "fear rice",
    "name Susan",
    "typo supper Suzanne",
    "what about Susan",
    "what about Suzanne",
    "home Susan (far)",
  ])

  expect heard[3].contains("never held those words")
  expect heard[4].contains("\"Suzanne\". {susan_was_put_down}")
  expect has_in_order(heard[5], ["| FEAR + xx someone Suzanne |", ". x far away Susan |"])
}

test "an unfinished typo fix shows the form, and the wrong sort is refused" with scenarios {
  heard = replies_after_typos([
    "typo",
    "typo home",
    "typo Mars",
    "typo name my home (far)",
    "look",
    "typo name my home (near)",
    "look",
  ])

  expect heard[..3].all(reply => reply.trim() == narration.typo_form)
  expect heard[3].contains("I know \"my house\" to be nearby")
  expect play("{mistyped_answers}\n").contains(heard[4])
  expect heard[6] == heard[4].replace("my house", "my home")
}

test "a spelling that belongs to other words is refused, and nothing changes" with scenarios {
  (words, reasons) = each<(Text, List<Str>)>(
    ("GEESE", ["already holding \"GEESE\" in my HOME hand."]),
    ("the susan", ["I put down \"Susan\""]),
    ("Susan (someone)", ["I put down \"Susan\"", "I know \"fried bananas\" to be food"]),
  )

  asked: List<Text> = ["look", "what about Susan"]
  heard = replies_to(["fear rice", "typo name {words}"] + asked)
  expect has_in_order(heard[1], reasons) and heard[1].count("OGRE") == reasons.size
  expect heard[2..] == replies_to(["fear rice"] + asked)[1..]
}

test "a typo fix that's a question or a plan changes nothing" with scenarios {
  heard = replies_to(["look", "typo home rice?", "what if typo home rice", "what if", "look"])
  expect heard[1].contains("without the question mark")
  expect heard[2] == heard[3] and heard[4] == heard[0]
}

test "at every other prompt, typo is an ordinary word" with scenarios {
  typed = each(ways_to_a_prompt.filter(way => way != "{honest_answers}\n"))
  rest = "far\nrice\ngeese\nmy house\n\n\n"
  expect play("{typed}typo home Mars\n{rest}").replace("typo", "tyre").replace("Typo", "Tyre")
    == play("{typed}tyre home Mars\n{rest}")
}

test "on every route, the rules hold for a player who keeps fixing typos" with scenarios {
  parade = each(parades)
  sayings = Saying.all[..8]  // With so few, words are often put down and said again.
  with_game_installed(() => {
    var referee = Referee(parade), rng = random.new(parade)
    answer_at_random(edit referee, edit rng, sayings)
    while not referee.is_over() {
      fix_typos_at_random(edit referee, edit rng, sayings)
      talk_at_random(edit referee, edit rng)
      if rng.below(8) == 0 {
        referee.walk_on()
      } else {
        referee.correct(pick(edit rng, Hand.all), pick(edit rng, sayings))
      }
    }

    _ = referee.finish()
  })
}
