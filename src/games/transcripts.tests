// Helpers that type a whole game at once, and look through what it printed.
import server/scenarios { run_command }
import ../main { with_game_installed }

pub const honest_answers = "Susan\nfried bananas\ngeese\nmy house\n"

// What to type to reach each sort of prompt.
pub const ways_to_a_prompt: List<Text> = [
  "",
  "Susan\nrice\ngeese\nZork\n",
  honest_answers,
  "{honest_answers}\n",
  "{honest_answers}\nname\n",
  "{honest_answers}\nname Zork\n",
]

// Returns what a game prints, with its line breaks made into spaces.
pub fn play(input: Str) -> Text {
  var printed = ""
  with_game_installed(() => {
    result = run_command("--parade 1", input: input)
    expect result.exit_code == 0 and result.stderr == ""
    printed = result.stdout.words().list().join(" ")
  })

  printed
}

// Answers honestly and sets off. Susan is then in FEAR, with spins of 1, 2, 3 and 2 to come.
pub fn play_from_first_crossroads(input: Str) -> Text { play("{honest_answers}\n{input}") }

// Plays these lines from the first crossroads, and returns what's printed in reply to each.
pub fn replies_to(lines: [Text], answers: Str = honest_answers) -> List<Text> {
  turns = play("{answers}\n" + lines.join("\n") + "\n").split_text("(Correct a hand").list()
  turns[1..].map(turn => turn.cut_text("help for more.)").1 else panic("the prompt has no end"))
}

pub fn has_in_order(text: Str, parts: [Str]) -> Bool {
  var rest = text
  for part in parts {
    (_, some(after)) = rest.cut_text(part) else return false
    rest = after
  }

  true
}

pub const susan_was_put_down = "- At the opening question: into NAME, leaving no feeling. "
  + "- At crossroads 1: into FEAR, leaving a grudge. "
  + "- By your correction after crossroads 1: put down from FEAR."

pub const all_sorts_of_talk = """
  who am I
  fear?
  what's for supper
  where do you live?
  what about A.Z.
  what about E.Z.?
  what about home
  why
  what if I walk on
  what if name E.Z. (far)
  what if fear F.Z.?
  what if home A.Z. (food)
  what if
  look
  hello
  thanks
  sorry
  what is Nyepi
  nice tusks
  """
