// `help`, `quit`, the end of the input, and the option `--parade`.
import server/scenarios { run_command }
import ../main { with_game_installed }
import ../narration
import ./transcripts { has_in_order, honest_answers, play, replies_to, ways_to_a_prompt }

test "quitting, or the end of the input, gets a goodbye" with scenarios {
  printed = play(each("Susan\n", "Susan\nquit\nrice\n"))
  expect printed.ends_with("whoever you were!") and not printed.contains("afraid of?")
}

test "every way of quitting works at every prompt" with scenarios {
  typed = each(ways_to_a_prompt)
  command = each("quit", "exit", "bye", "Goodbye!")
  printed = play("{typed}{command}\nfar\n\n\n")
  expect printed == play(typed) and printed.ends_with("whoever you were!")
}

test "help works at every prompt, and the game goes on as it would have" with scenarios {
  typed = each(ways_to_a_prompt)
  rest = "far\n" + honest_answers + "\n".repeat(6)
  (before, some(after)) = play("{typed}{each("help", "Rules?")}\n{rest}").cut_text("TO WIN")
    else panic("no help was given")

  // After the help, it repeats the prompt.
  (_, some(resumed)) = after.cut_text("a sulk a grudge (x). ") else panic("no moods were shown")
  unhelped = play("{typed}{rest}")
  expect unhelped.starts_with(before) and unhelped.ends_with(resumed)
  expect before.size + resumed.size > unhelped.size
}

test "help ? isn't my name, and quit ? doesn't set off" with scenarios {
  printed = play("help ?\nHelp Me !\n")
  expect has_in_order(printed, ["your name?", "TO WIN", "your name?", "Help Me! A fine"])
  expect play("{honest_answers}quit ?\n\n") == play(honest_answers)
}

test "between spins, I can leave a space before my closing mark" with scenarios {
  heard = replies_to(["hint ?", "go on ?", "go on !", "quit !", ""])
  expect heard[0].contains("Kadek counts on his fingers")
  expect heard[1].trim() == narration.only_asking
  expect heard[2].contains("Crossroads 2")
  expect heard.size == 4 and heard[3].trim().starts_with("OGRE (waving all four hands)")
}

test "lines may end in CR LF, and the last in nothing" with scenarios {
  with_game_installed(() => {
    typed = "{honest_answers}\n\n\nname rice\nfear the Moon"
    result = run_command("--parade 1", input: typed.replace("\n", "\r\n"))
    expect result == run_command("--parade 1", input: "{typed}\n")
    expect result.stdout.contains("YOU WIN")
  })
}

test "the number that a random parade ends with replays it" (_run: u8) with scenarios {
  with_game_installed(() => {
    input = honest_answers + "\n".repeat(5)
    first = run_command("", input: input)
    (_, some(parade)) = first.stdout.cut_text("start with ") else panic("no number was given")
    expect run_command(parade.trim().trim_suffix(".)"), input: input) == first
  })
}

test "without a number, games don't all take the same parade" with scenarios {
  with_game_installed(() => {
    games = List.filled_by(5, _ => run_command("", input: honest_answers).stdout)
    expect Set.of(games).size > 1
  })
}

test "a parade that isn't a number is refused before the game starts" with scenarios {
  with_game_installed(() => {
    result = run_command(each("--parade x", "--parade -1"))
    expect result.exit_code == 2 and result.stdout == "" and result.stderr.contains("--parade")
  })
}

test "a parade's number goes from 0 to 4294967295" with scenarios {
  with_game_installed(() => {
    for option in ["--parade 0", "--parade 4294967295"] {
      played = run_command(option, input: honest_answers + "\n".repeat(5))
      expect played.exit_code == 0 and played.stdout.ends_with("start with {option}.)\n")
    }

    refused = run_command("--parade 4294967296", input: honest_answers)
    expect refused.exit_code == 2 and refused.stdout == "" and refused.stderr.contains("--parade")
  })
}
