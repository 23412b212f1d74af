// Which answers are the same words, and how the ogre says them back.
import random
import server/scenarios { run_command }
import ../hands { Hand }
import ../main { with_game_installed }
import ../memory { Kind }
import ./players { parades, pick }
import ./transcripts {
  all_sorts_of_talk, has_in_order, honest_answers, play, play_from_first_crossroads, replies_to,
}

test "a zero-width space doesn't shed a grudge" with scenarios {
  expect play_from_first_crossroads("fear wasps\nname Susan\u{200b}\n").contains("kept the grudge")
}

test "backticks don't get the same words into a second hand" with scenarios {
  expect play_from_first_crossroads("name `Susan`\n").contains("already holding")
}

test "Mars… keeps its dots, and is the same words as Mars" with scenarios {
  heard = replies_to(["home Mars…", "supper Mars"])
  expect not heard[0].contains("(Say someone, food")
  expect has_in_order(heard[0], ["Crossroads 2", "| NAME + . far away Mars… |"])
  expect heard[1].contains("already holding \"Mars\" in my NAME hand.")
}

test "‼️ is only punctuation, and IŞIK isn't Işık" with scenarios {
  printed = play("‼️\n{honest_answers.replace("Susan", "Işık")}\nhome IŞIK (someone)\n")
  expect printed.count("What is your name?") == 2
  expect has_in_order(printed, [
    "Crossroads 2",
    "| NAME . x someone IŞIK |",
    "| SUPPER + x someone Işık |",
    "Fondness 3, grudges 4.",
  ])
}

test "A. London isn't London, so I can still win with that" with scenarios {
  answers = honest_answers.replace("Susan", "A. London")
  heard = replies_to(["", "", "name rice", "fear London"], answers)
  expect has_in_order(heard[3], ["| HOME . x far away London | Fondness 7, grudges 5.", "YOU WIN"])
}

test "A. A. Milne is the same in any case, but isn't Milne" with scenarios {
  answers = honest_answers.replace("Susan", "A. A. Milne")
  heard = replies_to(["home a. a. milne", "home Milne (someone)"], answers)
  expect heard[0].contains("already holding \"a. a. milne\" in my FEAR hand.")
  expect has_in_order(heard[1], ["Crossroads 2", "| NAME . x someone Milne |"])
}

test "any other a is an article, and the ogre doesn't guess past an initial" with scenarios {
  heard = replies_to(["home a Susan", "home a... Susan", "home A. London"])
  expect heard[..2].all(reply => has_in_order(reply, ["already holding", "in my FEAR hand."]))
  expect has_in_order(heard[2], ["Ah yes, \"A. London\"", "(Say someone, food"])
}

test "Washington D.C. keeps its last dot, and is the same words without it" with scenarios {
  printed = play_from_first_crossroads("home Washington D.C. (far)\nsupper washington d.c\n")
  expect not printed.contains("D.C..")
  expect has_in_order(printed, [
    "Crossroads 2",
    "| NAME + . far away Washington D.C. |",
    "already holding \"washington d.c\" in my NAME hand.",
  ])
}

test "on every route, initials have just one last dot wherever they're said" with scenarios {
  parade = each(parades)
  var rng = random.new(parade), input = "A.Z.\nA.Z.\nB.Z.\nC.Z.\nD.Z.\nfar\n\n\n"
  for words in ["E.Z.", "F.Z.", "A.Z.", "G.Z."] {
    input += "{all_sorts_of_talk}\n"
    input += "hint\n?\n{pick(edit rng, Hand.all).name} {words} ({pick(edit rng, Kind.all).name})\n"
  }

  with_game_installed(() => {
    games = [input, input.replace(".Z.", ".Z")].map(typed => {
      run_command("--parade {parade}", input: typed).stdout.words().list().join(" ")
    })

    // It's the same game without the last dots, except that each stands in for any full stop.
    unstopped = games[1].replace(".Z.", ".Z").replace(".Z\".", ".Z\"")
    expect games[0] == unstopped.replace(".Z", ".Z.")
  })
}

test "a nickname keeps both of its quotation marks" with scenarios {
  expect play("Dwayne \"The Rock\"\n").contains("Dwayne \"The Rock\"")
}

test "the ogre tells you from me in a list" with scenarios {
  printed = play("Susan\nrice\ngeese\nwith you, me and my cat\nnear\n")
  expect printed.contains("with me, you and your cat")
}
