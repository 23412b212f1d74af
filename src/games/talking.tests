// Free talk. stories.tests has `what about` and `why`, and plans.tests has `what if`.
import random
import server/scenarios { run_command }
import ../hands { Hand }
import ../main { with_game_installed }
import ../memory { Kind }
import ../narration
import ./players { parades, pick }
import ./transcripts { all_sorts_of_talk, has_in_order, play_from_first_crossroads, replies_to }

test "it answers for each hand, and I still have my correction" with scenarios {
  heard = replies_to([
    "Who am I?",
    "what are you scared of",
    "what's for supper?",
    "home?",
    "look",
    "name Mars",
  ])

  expect has_in_order(heard[0], ["OGRE (giggling)", "\"my house\""])
  expect has_in_order(heard[1], ["OGRE (sulking)", "\"Susan\""])
  expect has_in_order(heard[2], ["OGRE (giggling)", "\"geese\""])
  expect has_in_order(heard[3], ["OGRE (giggling)", "\"fried bananas\""])
  expect heard[4].contains("Fondness 3, grudges 1.")
  expect play_from_first_crossroads("").contains(heard[4])
  expect has_in_order(heard[5], ["Crossroads 2", "| FEAR + x far away Mars |"])
}

test "the ogre has manners, and Kadek explains the ceremony" with scenarios {
  heard = replies_to(["sorry", "what is Nyepi", "What's an ogoh-ogoh?"])
  expect has_in_order(heard[0], ["OGRE", "forgive you, My House"])
  expect has_in_order(heard[1], ["Kadek", "Nyepi is our day of silence"])
  expect has_in_order(heard[2], ["Kadek", "An ogoh-ogoh is a figure"])
}

test "asked the same thing twice running, the ogre words it differently" with scenarios {
  line = each(
    "name?",
    "fear?",
    "supper?",
    "home?",
    "what about supper",
    "what about rice",
    "what about Susan",
    "what about Zork",
    "why",
    "hello",
    "thanks",
    "sorry",
    "nice tusks",
  )

  heard = replies_to(["fear rice", "{line}\n".repeat(6) + line])
  speeches = heard[1..=7].map(reply => reply.cut_text("Kadek").0)
  for at in 1..speeches.size { expect speeches[at] != speeches[at - 1] }
}

test "its follow-up prompts take no talk" with scenarios {
  printed = play_from_first_crossroads(each("name\n", "name Zork\n") + "home?\nlook\n")
  expect printed.count("(Correct a hand") == 1 and printed.count("Fondness 3, grudges 1.") == 1
  expect not has_in_order(printed, ["(Correct a hand", "fried bananas"])
}

test "after I've named only a hand, why? is a question and look is my new words" with scenarios {
  expect has_in_order(replies_to(["name", "why?", "look", "food"])[0], [
    "What is your name?",
    "without the question mark",
    "What is your name?",
    "Ah yes, \"look\"",
    "(Say someone, food",
    "Crossroads 2",
    "| FEAR + x food look |",
    "Fondness 5, grudges 3.",
  ])
}

test "on every route, talk changes nothing else that's printed" with scenarios {
  parade = each(parades)
  var rng = random.new(parade), moves = List<Text>()
  for words in ["E.Z.", "F.Z.", "A.Z.", "G.Z."] {
    moves += ["hint", "{pick(edit rng, Hand.all).name} {words} ({pick(edit rng, Kind.all).name})"]
  }

  // If a correction was refused, these get to the end.
  moves += ["", "", "", ""]
  opening = "A.Z.\nB.Z.\nC.Z.\nD.Z.\nfar\n\n"
  with_game_installed(() => {
    games = ["", "{all_sorts_of_talk}\n"].map(talk => {
      input = opening + moves.map(move => "{talk}{move}\n").join("")
      run_command("--parade {parade}", input: input).stdout
        .split_text(narration.move_prompt)
        .list()
        .map(part => "{part}")
    })

    // Each part is the reply to one line.
    lines_per_move = all_sorts_of_talk.lines().size + 1
    expect games[1].size == (games[0].size - 1) * lines_per_move + 1
    for at, reply in games[0] { expect games[1][at * lines_per_move] == reply }
  })
}
