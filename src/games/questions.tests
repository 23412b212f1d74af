// A line that ends in a question mark.
import server/scenarios
import ../narration
import ./transcripts { has_in_order, honest_answers, play, play_from_first_crossroads, replies_to }

// Each way to end a turn: what's typed first, and then the line that does it.
const turn_endings: List<(Text, Text)> = [
  ("", "ok"),
  ("", "walk on"),
  ("", "name Mars"),
  ("", "fear:wasps"),
  ("", "change supper to rice"),
  ("", "No, you live on the Moon"),
  ("home\n", "on Mars"),
  ("name Zork\n", "far"),
  ("name\nZork\n", "far"),
]

test "a question doesn't use up my turn" with scenarios {
  printed = play_from_first_crossroads("you live in a cake?\nsupper rice?!\ngo on?\nsupper rice\n")
  (turn, some(rest)) = printed.cut_text("Crossroads 2") else panic("there was no spin")
  expect turn.count("without the question mark") == 3 and not rest.contains("Crossroads 3")
  expect has_in_order(rest, [
    "fried bananas | FEAR",
    "my house | SUPPER",
    "Susan | HOME",
    "rice | Fondness 5, grudges 2.",
  ])
}

test "whatever would end my turn, as a question it only gets me asked again" with scenarios {
  (typed, line) = each(turn_endings)
  so_far = play_from_first_crossroads(typed).cut_text(" OGRE (waving").0
  unasked = play_from_first_crossroads("{typed}{line}\n")
  for mark in ["?", " ? ", "?!", "!?", "?\"", "?” !", "?\u{200b}", "？", " ？ ", "？！"] {
    printed = play_from_first_crossroads("{typed}{line}{mark}\n{line}\n")
    (before, some(resumed)) =
      printed.cut_text("without the question mark.)") else panic("it wasn't taken for a question")

    expect before == "{so_far} (Asking costs nothing. If you mean it, say it "
    expect unasked.ends_with(resumed) and so_far.size + resumed.size > unasked.size
  }
}

test "a question mark changes nothing before the walk, or in a command" with scenarios {
  input = each(
    "Susan?\nrice?\ngeese?\nZork?\nfar?\nready?\n",
    "{honest_answers}\nhint?\nhelp?\nnice tusks?\nquit?\n\n",
  )

  expect play(input) == play(input.replace("?", ""))
}

test "a closing mark doesn't hide a sort or a question, and so spend my correction" with scenarios {
  heard = replies_to([
    "home Susan (someone)…",
    "fear the Moon？",
    "fear the Moon (far)？",
    "home？",
    "fear the big apple (far)。",
  ])

  expect heard[0].contains("already holding \"Susan\" in my FEAR hand.")
  expect heard[1..3].all(reply => reply.trim() == narration.only_asking)
  expect heard[3].contains("\"fried bananas\"")
  expect heard[..4].all(reply => not reply.contains("Crossroads"))
  expect has_in_order(heard[4], [
    "Crossroads 2",
    "| SUPPER . xx far away the big apple |",
    "Fondness 4, grudges 4.",
  ])
}
