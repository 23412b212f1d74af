// Making a correction, and the lines that don't cost one.
import server/scenarios
import ../hands { Hand }
import ../main { with_game_installed }
import ../referee { Referee, Saying }
import ./transcripts { has_in_order, play, play_from_first_crossroads, replies_to }

test "one correction is followed at once by the next spin" with scenarios {
  expect has_in_order(play_from_first_crossroads("name Mars\nname Pluto\n"), [
    "Crossroads 2",
    "| FEAR + x far away Mars |",
    "Crossroads 3",
    "| SUPPER + x far away Pluto |",
  ])
}

test "naming only a hand gets its question again" with scenarios {
  expect has_in_order(play_from_first_crossroads("home\non Mars\n"), [
    "Crossroads 1",
    "where do I live?",
    "| NAME + . far away Mars |",
  ])
}

test "it can be scared or frightened of things" with scenarios {
  opening = "Susan\nrice\nyou should be scared of geese\nmy house\n\n"
  expect has_in_order(play("{opening}you're frightened of spiders\n"), [
    "a fright geese |",
    "Crossroads 2",
    "| SUPPER + . a fright spiders |",
  ])
}

test "an arrow after a hand's name is dropped whole" with scenarios {
  line = each("home => Mars", "home ->Mars", "home --> Mars", "home → Mars")
  expect has_in_order(replies_to([line])[0], ["Crossroads 2", "| NAME + . far away Mars |"])
}

test "a plan or a typo fix loses its arrow too, but <3 keeps its point" with scenarios {
  heard = replies_to(["what if home => Mars", "typo home =>baked bananas", "name <3 (someone)"])
  expect has_in_order(heard[0], ["| HOME", "far away Mars | Fondness 7, grudges 8.", "in a huff"])
  expect heard[1].contains("\"baked bananas\"")
  expect heard[2].contains("someone <3 |")
}

test "words that are said again bring their grudge back" with scenarios {
  expect has_in_order(play_from_first_crossroads("fear wasps\nname SUSAN\n"), [
    "I kept the grudge",
    "Crossroads 3",
    "| SUPPER + x someone Susan |",
  ])
}

test "a line that the ogre can't use doesn't cost the correction" with scenarios {
  wasted = each("nice tusks\n", "I'm here\n", "help\n", "name susan\n", "name\n\n", "name Zork\n\n")
  printed = play_from_first_crossroads("{wasted}name Mars\n")
  expect has_in_order(printed, ["Crossroads 2", "| FEAR + x far away Mars |"])
  expect not printed.contains("Crossroads 3")
}

test "saying no to the ogre doesn't cost the correction" with scenarios {
  printed = play_from_first_crossroads("No!\nname Mars\n")
  expect has_in_order(printed, ["Mars", "Crossroads 2"])
}

test "a refusal says which hand holds the words, and I still have my correction" with scenarios {
  expect has_in_order(play_from_first_crossroads("my name is Susan\nname Mars\n"), [
    "already holding \"Susan\" in my FEAR hand.",
    "Crossroads 2",
    "| FEAR + x far away Mars |",
  ])
}

test "a fear of geese is the geese that it's already holding" with scenarios {
  expect play_from_first_crossroads("fear of geese\n").contains("already holding \"geese\"")
}

test "every refusal names the hand that holds the words, before the walk and on it" with scenarios {
  answers = [(Hand.name, Saying.susan), (:supper, :bananas), (:fear, :geese), (:home, :house)]
  with_game_installed(() => {
    var referee = Referee(1)
    for at, (hand, saying) in answers {
      for (_, earlier) in answers[..at] { expect not referee.introduce(hand, earlier) }
      expect referee.introduce(hand, saying)
    }

    referee.set_off()
    while not referee.is_over() {
      for hand in Hand.all {
        for (_, held) in answers { referee.correct(hand, held) }
      }

      referee.walk_on()
    }
  })
}
