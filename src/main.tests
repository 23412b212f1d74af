// These tests run the real main on a simulated machine.
import random
import server/scenarios { run_command }
import ./hands { Hand }
import ./lexicon
import ./memory { Kind }
import ./phrase { Phrase, capitalized }
import ./referee { Detour, Referee, Saying }
import ./retorts
import ./route { Route }
import ./samples { phrase_of }
import ./story
import ./walk { Ending }

const honest_answers = "Susan\nfried bananas\ngeese\nmy house\n"

// Runs the scene on a simulated machine, where each command that it starts is the real main.
fn with_game_installed(scene: fn()) { scenarios.run(main, autostart: false, scene) }

// Returns what a game prints, with its line breaks made into spaces.
fn play(input: Str) -> Text {
  var printed = ""
  with_game_installed(() => {
    result = run_command("--parade 1", input: input)
    expect result.exit_code == 0 and result.stderr == ""
    printed = result.stdout.words().list().join(" ")
  })

  printed
}

fn has_in_order(text: Str, parts: [Str]) -> Bool {
  var rest = text
  for part in parts {
    (_, some(after)) = rest.cut_text(part) else return false
    rest = after
  }

  true
}

test "it asks the four questions in the spec's order" with scenarios {
  expect has_in_order(play(honest_answers), [
    "What is your name?", "Susan", "for supper?", "ried bananas", "afraid of?", "eese",
    "where do I live?", "your house",
  ])
}

test "an unknown name, supper and fear are taken for what was asked, with no questions"
    with scenarios {
  printed = play("Zork\nQuux\nPlugh\nmy house\n\n")
  expect not printed.contains("(Say someone, food")
  expect has_in_order(printed, ["someone Zork |", "a fright Plugh |", "food Quux |"])
}

test "a name is always someone, but a known supper or fear is what it is" with scenarios {
  printed = play("Mars\nSusan\nrice\ngeese\n\n")
  expect has_in_order(printed, [
    "fright geese |", "someone Mars |", "food rice |", "someone Susan |",
  ])
}

test "I can say hello before my name" with scenarios {
  (line, name) =
    each(("Hi, I'm Tom", "Tom"), ("Hello! My name is Tom", "Tom"), ("Hello Kitty", "Hello Kitty"))
  expect play("{line}\nrice\ngeese\nmy house\n\n").contains("| FEAR . x someone {name} |")
}

test "a nickname keeps both of its quotation marks" with scenarios {
  expect play("Dwayne \"The Rock\"\n").contains("Dwayne \"The Rock\"")
}

test "the ogre tells you from me in a list" with scenarios {
  printed = play("Susan\nrice\ngeese\nwith you, me and my cat\nnear\n")
  expect printed.contains("with me, you and your cat")
}

test "an empty or repeated answer is asked for again" with scenarios {
  printed = play("\nSusan\nSUSAN\nrice\n")
  expect printed.count("What is your name?") == 2 and printed.count("for supper?") == 2
  expect has_in_order(printed, ["already holding \"SUSAN\"", "afraid of?"])
}

test "it asks about a home that it doesn't know, until it's told or the words are taken back"
    with scenarios {
  printed = play("Susan\nrice\ngeese\nZork\n\nXanadu\nhmm\nit's far away\n")
  expect printed.count("where do I live?") == 2 and printed.count("(Say someone, food") == 3
  expect has_in_order(printed, ["Ah yes, \"Xanadu\"", "(swaggering)", "Xanadu"])
}

test "quitting, or the end of the input, gets a goodbye" with scenarios {
  printed = play(each("Susan\n", "Susan\nquit\nrice\n"))
  expect printed.ends_with("whoever you were!") and not printed.contains("afraid of?")
}

// What to type to reach each sort of prompt.
const ways_to_a_prompt: List<Text> = [
  "",
  "Susan\nrice\ngeese\nZork\n",
  honest_answers,
  "{honest_answers}\n",
  "{honest_answers}\nname\n",
  "{honest_answers}\nname Zork\n",
]

test "every way of quitting works at every prompt" with scenarios {
  typed = each(ways_to_a_prompt)
  command = each("quit", "exit", "bye", "Goodbye!")
  printed = play("{typed}{command}\nfar\n\n\n")
  expect printed == play(typed) and printed.ends_with("whoever you were!")
}

test "help works at every prompt, and the game goes on as it would have" with scenarios {
  typed = each(ways_to_a_prompt)
  rest = "far\n" + honest_answers + "\n".repeat(6)
  (before, some(after)) = play("{typed}{each("help", "Rules?")}\n{rest}").cut_text("TO WIN")
    else panic("no help was given")

  // After the help, it repeats the prompt.
  (_, some(resumed)) = after.cut_text("a sulk a grudge (x). ") else panic("no moods were shown")
  unhelped = play("{typed}{rest}")
  expect unhelped.starts_with(before) and unhelped.ends_with(resumed)
  expect before.size + resumed.size > unhelped.size
}

test "the number that a random parade ends with replays it" (_run: u8) with scenarios {
  with_game_installed(() => {
    input = honest_answers + "\n".repeat(5)
    first = run_command("", input: input)
    (_, some(parade)) = first.stdout.cut_text("start with ") else panic("no number was given")
    expect run_command(parade.trim().trim_suffix(".)"), input: input) == first
  })
}

test "without a number, games don't all take the same parade" with scenarios {
  with_game_installed(() => {
    games = List.filled_by(5, _ => run_command("", input: honest_answers).stdout)
    expect Set.of(games).size > 1
  })
}

test "a parade that isn't a number is refused before the game starts" with scenarios {
  with_game_installed(() => {
    result = run_command(each("--parade x", "--parade -1"))
    expect result.exit_code == 2 and result.stdout == "" and result.stderr.contains("--parade")
  })
}

test "the spins that are announced are the ones that happen" with scenarios {
  expect has_in_order(play(honest_answers + "\n".repeat(5)), [
    "this many hands: 1, 1, 2, 3, 2.",
    "along 1 hand.",
    "| FEAR . x someone Susan |",
    "Spins ahead: 1, 2, 3, 2.",
    "along 1 hand.",
    "| SUPPER + x someone Susan |",
    "Spins ahead: 2, 3, 2.",
    "along 2 hands.",
    "| NAME + x someone Susan |",
    "Spins ahead: 3, 2.",
    "along 3 hands.",
    "| HOME + xx someone Susan |",
    "Spins ahead: 2.",
    "along 2 hands.",
    "| FEAR + xxx someone Susan |",
    "My home is fried bananas",
    "The ogre stayed.",
    "--parade 1.",
  ])
}

// Answers honestly and sets off. Susan is then in FEAR, with spins of 1, 2, 3 and 2 to come.
fn play_from_first_crossroads(input: Str) -> Text { play("{honest_answers}\n{input}") }

test "a far home in the right hand at the last moment wins" with scenarios {
  expect has_in_order(play_from_first_crossroads("\n\nname rice\nfear the Moon\n"), [
    "\"Susan\"",
    "| HOME ++ . food rice |",
    "| HOME . x far away the Moon |",
    "YOU WIN",
  ])
}

test "a far place that's named like a food or a fright can be its home" with scenarios {
  place = each("the Big Apple", "Bath")
  expect play_from_first_crossroads("\n\nname rice\nfear {place}\nfar\n").contains("YOU WIN")
}

test "I can say that the big apple is far away" with scenarios {
  sort = each("(far)", "(Far Away)")
  printed = play_from_first_crossroads("\n\nname rice\nfear the big apple {sort}\n")
  expect not printed.contains("(Say someone, food")
  expect has_in_order(printed, [
    "| HOME . x far away the big apple | Fondness 7, grudges 5.",
    "YOU WIN",
  ])
}

test "a sort that disagrees, or has no words, costs nothing" with scenarios {
  printed =
    play_from_first_crossroads("\n\nname rice\nfear Susan (far)\nfear (far)\nfear the Moon\n")
  expect has_in_order(printed, [
    "I know \"Susan\" to be someone",
    "far away the Moon | Fondness 7, grudges 5.",
    "YOU WIN",
  ])
}

test "a sort may follow the words when it asks for them, but not before the walk" with scenarios {
  expect play_from_first_crossroads("home\n(far)\nhome\nin the big apple (far)\n")
    .contains("| NAME + . far away the big apple |")
  expect play("Susan\nrice (far)\ngeese\nmy house\n\n").contains("food rice (far) |")
}

test "any food or fright that's written as a name is asked about" with scenarios {
  with_game_installed(() => {
    for word in lexicon.entries(each(Kind.food, :fright)) {
      input = "Zork\nQuux\nPlugh\nLittle {capitalized(word)}\n"
      expect run_command("", input: input).stdout.contains("(Say someone, food")
    }
  })
}

test "fried goose for supper is food" with scenarios {
  expect play("Susan\nfried goose\nwasps\nmy house\n\n").contains("food fried goose |")
}

test "a far home without enough fondness ends in a huff" with scenarios {
  expect has_in_order(play_from_first_crossroads("supper Bob\nsomeone\n\n\nfear Mars\n"), [
    "Fondness 5, grudges 8.",
    "going home to Mars",
    "NEARLY",
  ])
}

test "one correction is followed at once by the next spin" with scenarios {
  expect has_in_order(play_from_first_crossroads("name Mars\nname Pluto\n"), [
    "Crossroads 2",
    "| FEAR + x far away Mars |",
    "Crossroads 3",
    "| SUPPER + x far away Pluto |",
  ])
}

test "a line that the ogre can't use doesn't cost the correction" with scenarios {
  wasted = each("nice tusks\n", "I'm here\n", "help\n", "name susan\n", "name\n\n", "name Zork\n\n")
  printed = play_from_first_crossroads("{wasted}name Mars\n")
  expect has_in_order(printed, ["Crossroads 2", "| FEAR + x far away Mars |"])
  expect not printed.contains("Crossroads 3")
}

test "saying no to the ogre doesn't cost the correction" with scenarios {
  printed = play_from_first_crossroads("No!\nname Mars\n")
  expect has_in_order(printed, ["Mars", "Crossroads 2"])
}

test "a question doesn't use up my turn" with scenarios {
  printed = play_from_first_crossroads("you live in a cake?\nsupper rice?!\ngo on?\nsupper rice\n")
  (turn, some(rest)) = printed.cut_text("Crossroads 2") else panic("there was no spin")
  expect turn.count("without the question mark") == 3 and not rest.contains("Crossroads 3")
  expect has_in_order(rest, [
    "fried bananas | FEAR",
    "my house | SUPPER",
    "Susan | HOME",
    "rice | Fondness 5, grudges 2.",
  ])
}

// Each way to end a turn: what's typed first, and then the line that does it.
const turn_endings: List<(Text, Text)> = [
  ("", "ok"),
  ("", "walk on"),
  ("", "name Mars"),
  ("", "fear:wasps"),
  ("", "change supper to rice"),
  ("", "No, you live on the Moon"),
  ("home\n", "on Mars"),
  ("name Zork\n", "far"),
  ("name\nZork\n", "far"),
]

test "whatever would end my turn, as a question it only gets me asked again" with scenarios {
  (typed, line) = each(turn_endings)
  so_far = play_from_first_crossroads(typed).cut_text(" OGRE (waving").0
  unasked = play_from_first_crossroads("{typed}{line}\n")
  for mark in ["?", " ? ", "?!", "!?", "?\"", "?” !", "?\u{200b}", "？", " ？ ", "？！"] {
    printed = play_from_first_crossroads("{typed}{line}{mark}\n{line}\n")
    (before, some(resumed)) =
      printed.cut_text("without the question mark.)") else panic("it wasn't taken for a question")

    expect before == "{so_far} (Asking costs nothing. If you mean it, say it "
    expect unasked.ends_with(resumed) and so_far.size + resumed.size > unasked.size
  }
}

test "a question mark changes nothing before the walk, or in a command" with scenarios {
  input = each(
    "Susan?\nrice?\ngeese?\nZork?\nfar?\nready?\n",
    "{honest_answers}\nhint?\nhelp?\nnice tusks?\nquit?\n\n",
  )

  expect play(input) == play(input.replace("?", ""))
}

test "naming only a hand gets its question again" with scenarios {
  expect has_in_order(play_from_first_crossroads("home\non Mars\n"), [
    "Crossroads 1",
    "where do I live?",
    "| NAME + . far away Mars |",
  ])
}

test "words that are said again bring their grudge back" with scenarios {
  expect has_in_order(play_from_first_crossroads("fear wasps\nname SUSAN\n"), [
    "I kept the grudge",
    "Crossroads 3",
    "| SUPPER + x someone Susan |",
  ])
}

test "a zero-width space doesn't shed a grudge" with scenarios {
  expect play_from_first_crossroads("fear wasps\nname Susan\u{200b}\n").contains("kept the grudge")
}

test "a refusal says which hand holds the words, and I still have my correction" with scenarios {
  expect has_in_order(play_from_first_crossroads("my name is Susan\nname Mars\n"), [
    "already holding \"Susan\" in my FEAR hand.",
    "Crossroads 2",
    "| FEAR + x far away Mars |",
  ])
}

test "Washington D.C. keeps its last dot, and is the same words without it" with scenarios {
  printed = play_from_first_crossroads("home Washington D.C. (far)\nsupper washington d.c\n")
  expect not printed.contains("D.C..")
  expect has_in_order(printed, [
    "Crossroads 2",
    "| NAME + . far away Washington D.C. |",
    "already holding \"washington d.c\" in my NAME hand.",
  ])
}

test "backticks don't get the same words into a second hand" with scenarios {
  expect play_from_first_crossroads("name `Susan`\n").contains("already holding")
}

test "a fear of geese is the geese that it's already holding" with scenarios {
  expect play_from_first_crossroads("fear of geese\n").contains("already holding \"geese\"")
}

test "a fear may be given in the question's own words" with scenarios {
  printed = play("Susan\nrice\nYou should be afraid of geese\nmy house\n\n")
  expect printed.contains("a fright geese |")
}

test "it can be scared or frightened of things" with scenarios {
  opening = "Susan\nrice\nyou should be scared of geese\nmy house\n\n"
  expect has_in_order(play("{opening}you're frightened of spiders\n"), [
    "a fright geese |",
    "Crossroads 2",
    "| SUPPER + . a fright spiders |",
  ])
}

test "a hint names the hand that's bound for HOME, and costs nothing" with scenarios {
  expect has_in_order(play_from_first_crossroads("\n\nname rice\nhint\nfear Mars\n"), [
    "smiling. Put somewhere new and far away in his FEAR hand.",
    "YOU WIN",
  ])
}

test "a hint admits when it's too late to cheer the ogre up" with scenarios {
  expect play_from_first_crossroads("\n\n\nhint\n").contains("I doubt we can cheer him up")
}

test "a hint brings back an old favourite" with scenarios {
  (hand, totals) = each(("supper", "Fondness 7, grudges 6."), ("home", "Fondness 8, grudges 6."))
  expect has_in_order(play_from_first_crossroads("\n\nsupper Mars\nhint\n{hand} fried bananas\n"), [
    "smiling. Put \"fried bananas\" in his HOME hand.",
    totals,
    "YOU WIN",
  ])
}

test "a hint says how to type an old favourite that would be misread" with scenarios {
  supper = each("in a pickle", "rice (food)", "'rice?'")
  opening = honest_answers.replace("fried bananas", supper)
  printed = play("{opening}\n\n\nsupper Mars\nhint\nhome [{supper}]\n")
  expect has_in_order(printed, ["type: home [{supper}]", "MISSED", "YOU WIN"])
}

test "a hint still gives up when the words that were put down can't win either" with scenarios {
  expect play_from_first_crossroads("\n\nname my uncle\nhint\n").contains("I doubt we can cheer")
}

// Plays these lines from the first crossroads, and returns what's printed in reply to each.
fn replies_to(lines: [Text], answers: Str = honest_answers) -> List<Text> {
  turns = play("{answers}\n" + lines.join("\n") + "\n").split_text("(Correct a hand").list()
  turns[1..].map(turn => turn.cut_text("help for more.)").1 else panic("the prompt has no end"))
}

test "it answers for each hand, and I still have my correction" with scenarios {
  heard = replies_to([
    "Who am I?",
    "what are you scared of",
    "what's for supper?",
    "home?",
    "look",
    "name Mars",
  ])

  expect has_in_order(heard[0], ["OGRE (giggling)", "\"my house\""])
  expect has_in_order(heard[1], ["OGRE (sulking)", "\"Susan\""])
  expect has_in_order(heard[2], ["OGRE (giggling)", "\"geese\""])
  expect has_in_order(heard[3], ["OGRE (giggling)", "\"fried bananas\""])
  expect heard[4].contains("Fondness 3, grudges 1.")
  expect play_from_first_crossroads("").contains(heard[4])
  expect has_in_order(heard[5], ["Crossroads 2", "| FEAR + x far away Mars |"])
}

const susan_was_put_down = "- At the opening question: into NAME, leaving no feeling. "
  + "- At crossroads 1: into FEAR, leaving a grudge. "
  + "- By your correction after crossroads 1: put down from FEAR."

test "Kadek tells the true story of words that were put down" with scenarios {
  heard = replies_to(["fear rice", "", "what about susan?"])[2]
  expect has_in_order(heard, [
    "OGRE (muttering): \"Susan\"? I put that down.",
    "\"Susan\". {susan_was_put_down} In all: fondness 0, grudges 1.",
  ])
}

test "why is about the most grudges, and a tie goes to the first hand" with scenarios {
  heard = replies_to(["fear rice", "", "supper Susan", "why are you sulking?"])
  expect has_in_order(heard[2], ["| FEAR + xx someone Susan |", "xx nearby my house | HOME"])
  expect has_in_order(heard[3], [
    "\"Susan\"",
    "FEAR hand",
    "\"Susan\". {susan_was_put_down} "
      + "- By your correction after crossroads 3: into SUPPER, leaving fondness. "
      + "- At crossroads 4: into FEAR, leaving a grudge. In all: fondness 1, grudges 2.",
  ])
}

test "with no grudges in its hands it boasts, though it has put one down" with scenarios {
  with_game_installed(() => {
    printed =
      run_command("--parade 4", input: "{honest_answers}\nwhy\nfear wasps\nwhy\nwhy\n").stdout
    expect has_in_order(printed, ["grudges 1.", "Crossroads 2", "grudges 0.", "OGRE (boasting)"])
    expect printed.count("In all:") == 1 and printed.count("OGRE (boasting)") == 2
    expect Set.of(printed.lines().filter(line => line.starts_with("OGRE (boasting)"))).size == 2
  })
}

test "an opening answer can leave a feeling, and one that was taken back was never held"
    with scenarios {
  printed = play("Tom\nSusan\ngeese\nZork\n\nMars\n\nwhat about Susan\nwhat about Zork\n")
  expect has_in_order(printed, [
    "- At the opening question: into SUPPER, leaving fondness. - At crossroads 1: into HOME",
    "In all: fondness 1, grudges 1.",
    "never held those words",
  ])
}

test "what about a hand's name is about that hand, unless it has held those words" with scenarios {
  heard = replies_to(["what about supper?", "name supper (food)", "what about supper?"])
  expect has_in_order(heard[0], ["OGRE (giggling)", "\"geese\""]) and not heard[0].contains("Kadek")
  expect has_in_order(heard[2], ["\"supper\"", "FEAR hand", "In all: fondness 1, grudges 1."])
}

// Returns the last board that was printed.
fn last_board(printed: Str) -> Text {
  rows = printed.split_text("Really Holding ").last() else panic("there's always one part")
  rows.cut_text(". OGRE").0.cut_text(". \"The ogre would").0
}

test "Kadek tries my plans, and there's no spin" with scenarios {
  heard = replies_to([
    "what if I walk on",
    "what if you live on Mars?",
    "what if name Susan",
    "what if",
    "what if home",
  ])

  expect has_in_order(heard[0], [
    "Just supposing!",
    "my house | FEAR",
    "Susan | SUPPER",
    "geese | HOME",
    "fried bananas | Fondness 9, grudges 7.",
    "The ogre would stay. But none of that has happened",
  ])

  expect has_in_order(heard[1], ["| HOME", "Mars | Fondness 7, grudges 8.", "leave in a huff"])
  expect heard[2].contains("holding \"Susan\" in his FEAR hand")
  expect heard[3].contains("as in: what if supper ice cream") and heard[4] == heard[3]
  expect heard[..5].all(reply => not reply.contains("Crossroads") and not reply.contains("OGRE"))
}

test "the ogre doesn't overhear a plan, so new words have no sort yet" with scenarios {
  heard = replies_to([
    "what if supper Zork",
    "what if supper Zork (food)",
    "what about Zork",
    "supper Zork (far)",
  ])

  expect heard[0].contains("Add it in brackets")
  expect has_in_order(heard[1], ["Fondness 8, grudges 7.", "The ogre would stay."])
  expect has_in_order(heard[2], ["OGRE (bluffing)", "never held those words"])
  expect has_in_order(heard[3], ["Crossroads 2", "| HOME . x far away Zork |"])
}

test "a plan counts the ogre's guess or my brackets, and comes true" with scenarios {
  heard = replies_to([
    "",
    "",
    "name rice",
    "what if fear the big apple",
    "what if fear the big apple (far)",
    "fear the big apple (far)",
  ])

  expect has_in_order(heard[3], ["food the big apple | Fondness 8, grudges 5.", "would stay"])
  expect has_in_order(heard[4], ["the big apple | Fondness 7, grudges 5.", "would leave happily"])
  expect heard[5].contains("YOU WIN") and last_board(heard[5]) == last_board(heard[4])
}

test "a plan counts old feelings, and old words keep their sort" with scenarios {
  heard = replies_to([
    "",
    "",
    "supper Mars",
    "what if supper fried bananas",
    "what if supper fried bananas (far)",
  ])

  expect has_in_order(heard[3], [
    "| NAME +++ . food fried bananas |",
    "Fondness 7, grudges 6.",
    "would leave happily",
  ])

  expect heard[4].contains("He knows \"fried bananas\" to be food.")
}

test "the ogre has manners, and Kadek explains the ceremony" with scenarios {
  heard = replies_to(["sorry", "what is Nyepi", "What's an ogoh-ogoh?"])
  expect has_in_order(heard[0], ["OGRE", "forgive you, My House"])
  expect has_in_order(heard[1], ["Kadek", "Nyepi is our day of silence"])
  expect has_in_order(heard[2], ["Kadek", "An ogoh-ogoh is a figure"])
}

test "asked the same thing twice running, the ogre words it differently" with scenarios {
  line = each(
    "name?",
    "fear?",
    "supper?",
    "home?",
    "what about supper",
    "what about rice",
    "what about Susan",
    "what about Zork",
    "why",
    "hello",
    "thanks",
    "sorry",
    "nice tusks",
  )

  heard = replies_to(["fear rice", "{line}\n".repeat(6) + line])
  speeches = heard[1..=7].map(reply => reply.cut_text("Kadek").0)
  for at in 1..speeches.size { expect speeches[at] != speeches[at - 1] }
}

test "its follow-up prompts take no talk" with scenarios {
  printed = play_from_first_crossroads(each("name\n", "name Zork\n") + "home?\nlook\n")
  expect printed.count("(Correct a hand") == 1 and printed.count("Fondness 3, grudges 1.") == 1
  expect not has_in_order(printed, ["(Correct a hand", "fried bananas"])
}

const mistyped_answers = "susan\nfired bananas\ngeese\nmy house\n"

fn replies_after_typos(lines: [Text]) -> List<Text> { replies_to(lines, mistyped_answers) }

test "a typo is fixed with no spin, and the board changes only in those words" with scenarios {
  line = each("typo home fried bananas", "typo you live in fried bananas")
  heard = replies_after_typos(["look", line, "look"])
  expect has_in_order(heard[1], ["OGRE (loftily)", "\"fried bananas\"", "always spelled"])
  expect not heard[1].contains("Crossroads") and not heard[1].contains("fired")
  expect heard[2] == heard[0].replace("fired", "fried")
  expect heard[2].contains(
    "| HOME + . food fried bananas | Fondness 3, grudges 1. Spins ahead: 1, 2, 3, 2."
  )
}

test "fixed words keep their story, and everyone uses the new spelling" with scenarios {
  heard = replies_after_typos(["typo home fried bananas", "what about fried bananas", ""])
  expect heard[1].contains(
    "\"fried bananas\". - At the opening question: into SUPPER, leaving no feeling. "
      + "- At crossroads 1: into HOME, leaving fondness. In all: fondness 1, grudges 0."
  )

  expect has_in_order(heard[2], ["Crossroads 2", "Fried Bananas", "NAME ++ . food fried bananas |"])
  expect heard.all(reply => not reply.lower_ascii().contains("fired"))
}

test "I can fix many typos in a turn, and still make my correction" with scenarios {
  heard = replies_after_typos([
    "typo fear Susan",
    "look",
    "typo you're afraid of Suzanne",
    "look",
    "supper rice",
  ])

  expect heard[1].contains("| FEAR . x someone Susan |")
  expect heard[3].contains("| FEAR . x someone Suzanne |")
  expect has_in_order(heard[4], ["Crossroads 2", "| SUPPER + x someone Suzanne |", "food rice |"])
}

test "a new spelling keeps the old sort, whatever it looks like" with scenarios {
  words = each("Mars", "Zork")
  heard = replies_after_typos(["typo name {words}", "look", "what if I walk on"])
  expect heard[1].contains("| NAME + . nearby {words} |")
  expect has_in_order(heard[2], ["| NAME ++ xx nearby {words} |", "Fondness 9, grudges 7."])
}

test "an unfinished typo fix shows the form, and the wrong sort is refused" with scenarios {
  heard = replies_after_typos([
    "typo",
    "typo home",
    "typo Mars",
    "typo name my home (far)",
    "look",
    "typo name my home (near)",
    "look",
  ])

  expect heard[..3].all(reply => reply.trim() == story.typo_form)
  expect heard[3].contains("I know \"my house\" to be nearby")
  expect play("{mistyped_answers}\n").contains(heard[4])
  expect heard[6] == heard[4].replace("my house", "my home")
}

test "a typo in a correction can be fixed a turn later, and I still win" with scenarios {
  heard = replies_after_typos(["", "", "name rcie (food)", "typo home rice", "fear the Moon"])
  expect has_in_order(heard[4], ["| FEAR ++ x food rice |", "Fondness 7, grudges 5.", "YOU WIN"])
}

test "a change of punctuation alone is taken" with scenarios {
  heard = replies_to(["typo supper 'geese'", "look"])
  expect heard[1].contains("a fright 'geese' |")
}

test "a spelling that belongs to other words is refused, and nothing changes" with scenarios {
  (words, reasons) = each<(Text, List<Str>)>(
    ("GEESE", ["already holding \"GEESE\" in my HOME hand."]),
    ("the susan", ["I put down \"Susan\""]),
    ("Susan (someone)", ["I put down \"Susan\"", "I know \"fried bananas\" to be food"]),
  )

  asked: List<Text> = ["look", "what about Susan"]
  heard = replies_to(["fear rice", "typo name {words}"] + asked)
  expect has_in_order(heard[1], reasons) and heard[1].count("OGRE") == reasons.size
  expect heard[2..] == replies_to(["fear rice"] + asked)[1..]
}

test "the old spelling is forgotten, even if it was once put down" with scenarios {
  heard = replies_to([
    "fear rice",
    "name Susan",
    "typo supper Suzanne",
    "what about Susan",
    "what about Suzanne",
    "home Susan (far)",
  ])

  expect heard[3].contains("never held those words")
  expect heard[4].contains("\"Suzanne\". {susan_was_put_down}")
  expect has_in_order(heard[5], ["| FEAR + xx someone Suzanne |", ". x far away Susan |"])
}

test "a typo fix that's a question or a plan changes nothing" with scenarios {
  heard = replies_to(["look", "typo home rice?", "what if typo home rice", "what if", "look"])
  expect heard[1].contains("without the question mark")
  expect heard[2] == heard[3] and heard[4] == heard[0]
}

test "at every other prompt, typo is an ordinary word" with scenarios {
  typed = each(ways_to_a_prompt.filter(way => way != "{honest_answers}\n"))
  rest = "far\nrice\ngeese\nmy house\n\n\n"
  expect play("{typed}typo home Mars\n{rest}").replace("typo", "tyre").replace("Typo", "Tyre")
    == play("{typed}tyre home Mars\n{rest}")
}

test "A. London isn't London, so I can still win with that" with scenarios {
  answers = honest_answers.replace("Susan", "A. London")
  heard = replies_to(["", "", "name rice", "fear London"], answers)
  expect has_in_order(heard[3], ["| HOME . x far away London | Fondness 7, grudges 5.", "YOU WIN"])
}

test "A. A. Milne is the same in any case, but isn't Milne" with scenarios {
  answers = honest_answers.replace("Susan", "A. A. Milne")
  heard = replies_to(["home a. a. milne", "home Milne (someone)"], answers)
  expect heard[0].contains("already holding \"a. a. milne\" in my FEAR hand.")
  expect has_in_order(heard[1], ["Crossroads 2", "| NAME . x someone Milne |"])
}

test "any other a is an article, and the ogre doesn't guess past an initial" with scenarios {
  heard = replies_to(["home a Susan", "home a... Susan", "home A. London"])
  expect heard[..2].all(reply => has_in_order(reply, ["already holding", "in my FEAR hand."]))
  expect has_in_order(heard[2], ["Ah yes, \"A. London\"", "(Say someone, food"])
}

test "a closing mark doesn't hide a sort or a question, and so spend my correction" with scenarios {
  heard = replies_to([
    "home Susan (someone)…",
    "fear the Moon？",
    "fear the Moon (far)？",
    "home？",
    "fear the big apple (far)。",
  ])

  expect heard[0].contains("already holding \"Susan\" in my FEAR hand.")
  expect heard[1..3].all(reply => reply.trim() == story.only_asking)
  expect heard[3].contains("\"fried bananas\"")
  expect heard[..4].all(reply => not reply.contains("Crossroads"))
  expect has_in_order(heard[4], [
    "Crossroads 2",
    "| SUPPER . xx far away the big apple |",
    "Fondness 4, grudges 4.",
  ])
}

// Returns true if the ogre says where the words are, and Kadek then tells their story.
fn tells_story(reply: Str, words: Str, place: Str, totals: Str) -> Bool {
  has_in_order(reply, [place, "what really happened to \"{words}\"", "In all: {totals}."])
}

test "what about finds words as I typed them, or as the ogre said them" with scenarios {
  heard = replies_to([
    "you live in a cake",
    "what about your house",
    "what about at your house (near)?",
    "what about in a cake",
    "what about Susan (far)",
    "what about your castle",
  ])

  for reply in heard[1..=2] {
    expect tells_story(reply, "my house", "FEAR hand", "fondness 1, grudges 1")
  }

  expect tells_story(heard[3], "a cake", "NAME hand", "fondness 2, grudges 0")
  expect tells_story(heard[4], "Susan", "SUPPER hand", "fondness 1, grudges 1")
  expect has_in_order(heard[5], ["OGRE (bluffing)", "\"your castle\"", "never held those words"])
}

test "my very words come first, and then the first hand that fits" with scenarios {
  heard = replies_to([
    "home our house",
    "what about your house",
    "what about my house",
    "supper your house",
    "what about your house",
  ])

  expect tells_story(heard[1], "our house", "NAME hand", "fondness 1, grudges 0")
  expect tells_story(heard[2], "my house", "FEAR hand", "fondness 1, grudges 1")
  expect heard[3].contains("Crossroads 3") and not heard[3].contains("remembering")
  expect tells_story(heard[4], "your house", "NAME hand", "fondness 1, grudges 1")
}

test "words that were put down are found as the ogre said them" with scenarios {
  heard = replies_to(["name rice", "what about your house"])
  expect tells_story(heard[1], "my house", "I put that down", "fondness 1, grudges 0")
}

// Returns the words as they're spelled, and as they stand in each of the ogre's retorts.
fn ways_it_says(words: Phrase) -> Set<Text> {
  var ways = Set.of([words.words])
  for hand in Hand.all {
    for kind in Kind.all {
      patterns = retorts.about(hand, kind, phrase_of("Xyzzy"))
      for at, retort in retorts.about(hand, kind, words) {
        // A retort may have the words more than once.
        around = patterns[at].split_text("Xyzzy").list()
        size = (retort.size - around.sum(part => part.size)) / (around.size - 1)
        ways.add(retort[around[0].size..][..size])
      }
    }
  }

  ways
}

test "Kadek knows any words, held or put down, however they're said" (middle: Text, seed: Int)
    with scenarios {
  var rng = random.new(seed), questions = List<Text>()
  start = pick(edit rng, ["my", "Our", "in your", "the", "A. (me)", "ılık"])
  end = pick(edit rng, ["you", "myself", "(far)", "'who?'", "ışık"])
  supper = phrase_of("{start} {middle} {end}")
  for way in ways_it_says(supper) {
    for lead in ["", pick(edit rng, ["in ", "On ", "at ", "OF "])] {
      for sort in ["", " ({pick(edit rng, Kind.all).label})"] {
        questions.push("what about {lead}{way}{sort}{pick(edit rng, ["", "?", "？", "…"])}\n")
      }
    }
  }

  asked = questions.join("")
  printed = play("Susan\n{supper.words}\ngeese\nMars\n\n{asked}home rice\n{asked}")
  expect printed.count("what really happened to \"{supper.words}\"") == 2 * questions.size
}

test "help ? isn't my name, and quit ? doesn't set off" with scenarios {
  printed = play("help ?\nHelp Me !\n")
  expect has_in_order(printed, ["your name?", "TO WIN", "your name?", "Help Me! A fine"])
  expect play("{honest_answers}quit ?\n\n") == play(honest_answers)
}

test "between spins, I can leave a space before my closing mark" with scenarios {
  heard = replies_to(["hint ?", "go on ?", "go on !", "quit !", ""])
  expect heard[0].contains("Kadek counts on his fingers")
  expect heard[1].trim() == story.only_asking
  expect heard[2].contains("Crossroads 2")
  expect heard.size == 4 and heard[3].trim().starts_with("OGRE (waving all four hands)")
}

test "an arrow after a hand's name is dropped whole" with scenarios {
  line = each("home => Mars", "home ->Mars", "home --> Mars", "home → Mars")
  expect has_in_order(replies_to([line])[0], ["Crossroads 2", "| NAME + . far away Mars |"])
}

test "a plan or a typo fix loses its arrow too, but <3 keeps its point" with scenarios {
  heard = replies_to(["what if home => Mars", "typo home =>baked bananas", "name <3 (someone)"])
  expect has_in_order(heard[0], ["| HOME", "far away Mars | Fondness 7, grudges 8.", "in a huff"])
  expect heard[1].contains("\"baked bananas\"")
  expect heard[2].contains("someone <3 |")
}

fn first_parade_on_each_route() -> List<Int> {
  var first = Map<Route, Int>()
  for parade in 0..3000 { _ = first.get_or_insert(route.draw(parade), parade) }
  first.values()
}

const parades: List<Int> = first_parade_on_each_route()

// Without this, the tests below could be walking the same few routes again and again.
test "these parades announce all 183 routes" with scenarios {
  with_game_installed(() => {
    announced = parades.map(parade => referee_at_first_crossroads(parade).announced)
    expect Set.of(announced).size == 183
  })
}

test "on every route, initials have just one last dot wherever they're said" with scenarios {
  parade = each(parades)
  var rng = random.new(parade), input = "A.Z.\nA.Z.\nB.Z.\nC.Z.\nD.Z.\nfar\n\n\n"
  for words in ["E.Z.", "F.Z.", "A.Z.", "G.Z."] {
    input += "{all_sorts_of_talk}\n"
    input += "hint\n?\n{pick(edit rng, Hand.all).name} {words} ({pick(edit rng, Kind.all).name})\n"
  }

  with_game_installed(() => {
    games = [input, input.replace(".Z.", ".Z")].map(typed => {
      run_command("--parade {parade}", input: typed).stdout.words().list().join(" ")
    })

    // It's the same game without the last dots, except that each stands in for any full stop.
    unstopped = games[1].replace(".Z.", ".Z").replace(".Z\".", ".Z\"")
    expect games[0] == unstopped.replace(".Z", ".Z.")
  })
}

fn referee_at_first_crossroads(parade: Int) -> Referee {
  var referee = Referee(parade)
  expect referee.introduce(:name, :susan) and referee.introduce(:supper, :bananas)
  expect referee.introduce(:fear, :geese) and referee.introduce(:home, :house)
  referee.set_off()
  referee
}

test "on every route, a player who only walks on sees it stay" with scenarios {
  parade = each(parades)
  with_game_installed(() => {
    var referee = referee_at_first_crossroads(parade)
    expect referee.finish() == :stays
  })
}

test "on every route, a far home at the last moment gets it to leave" with scenarios {
  parade = each(parades)
  with_game_installed(() => {
    var referee = referee_at_first_crossroads(parade)
    for _ in 0..3 { referee.walk_on() }
    referee.correct(referee.bound_for(:home), :moon)
    expect referee.finish() != :stays
  })
}

test "on every route, a careful talker who trusts the announcement wins" with scenarios {
  parade = each(parades)
  with_game_installed(() => {
    var referee = referee_at_first_crossroads(parade)
    recipe = [(Hand.fear, Saying.wasps), (:supper, :taxes), (:name, :thunder), (:home, :moon)]
    for (goal, saying) in recipe { referee.correct(referee.bound_for(goal), saying) }
    expect referee.finish() == :leaves_happily
  })
}

test "new words are the sort that I say, and words that it has held keep theirs" with scenarios {
  sort = each(Kind.all)
  saying = each(Saying.all)
  with_game_installed(() => {
    var referee = referee_at_first_crossroads(1)
    referee.correct(:fear, :taxes, sort: :near)  // This puts Susan down.
    referee.correct(:name, saying, sort: sort)
    _ = referee.finish()
  })
}

test "every refusal names the hand that holds the words, before the walk and on it" with scenarios {
  answers = [(Hand.name, Saying.susan), (:supper, :bananas), (:fear, :geese), (:home, :house)]
  with_game_installed(() => {
    var referee = Referee(1)
    for at, (hand, saying) in answers {
      for (_, earlier) in answers[..at] { expect not referee.introduce(hand, earlier) }
      expect referee.introduce(hand, saying)
    }

    referee.set_off()
    while not referee.is_over() {
      for hand in Hand.all {
        for (_, held) in answers { referee.correct(hand, held) }
      }

      referee.walk_on()
    }
  })
}

fn pick<T: Copy>(edit rng: random.Rng, choices: [T]) -> T { choices[rng.below(choices.size)] }

// What to say if the ogre asks what the words are. None takes them back.
const explanations: List<Kind?> = [:someone, :food, :fright, :near, :far, none]

fn answer_at_random(edit referee: Referee, edit rng: random.Rng, sayings: [Saying]) {
  for hand in [Hand.name, :supper, :fear, :home] {
    while not referee.introduce(hand, pick(edit rng, sayings), pick(edit rng, explanations)) {}
  }

  referee.set_off()
}

fn talk_at_random(edit referee: Referee, edit rng: random.Rng) {
  hand = pick(edit rng, Hand.all)
  referee.take_detour(pick<Detour>(edit rng, [:ask_about_hand(hand), :why, :look]))
  referee.take_detour(:ask_about_words(pick(edit rng, Saying.all)))
  _ = referee.try_correction(hand, pick(edit rng, Saying.all), pick(edit rng, explanations))
}

// There are few sayings, so this often repeats words that the ogre is holding or has put down.
fn play_at_random(parade: Int, seed: Int) -> Ending {
  var referee = Referee(parade), rng = random.new(seed), chatter = random.stream(seed, 1)
  answer_at_random(edit referee, edit rng, Saying.all)
  while not referee.is_over() {
    talk_at_random(edit referee, edit chatter)
    hand = pick(edit rng, Hand.all)
    match rng.below(8) {
      0 => referee.walk_on()
      1 => referee.take_detour(pick<Detour>(edit rng, [
        :small_talk,
        :help,
        :hint,
        :no_answer(hand),
      ]))
      2 => referee.correct(referee.bound_for(:home), pick(edit rng, Saying.all), told: :far)
      3 | 4 => referee.correct(hand, pick(edit rng, Saying.all), sort: pick(edit rng, Kind.all))
      else => referee.correct(hand, pick(edit rng, Saying.all), pick(edit rng, explanations))
    }
  }

  referee.finish()
}

test "on every route, the rules hold for a player who says anything" with scenarios {
  parade = each(parades)
  with_game_installed(() => { _ = play_at_random(parade, seed: parade) })
}

test "the rules hold in any game" (parade: u32, seed: Int) with scenarios {
  with_game_installed(() => { _ = play_at_random(parade, seed) })
}

// The spellings are often those of other words, or ones that an earlier fix has done away with.
fn fix_typos_at_random(edit referee: Referee, edit rng: random.Rng, sayings: [Saying]) {
  for _ in 0..3 {
    sort = if rng.below(4) == 0 { pick(edit rng, Kind.all) } else { none }
    referee.fix_typo(pick(edit rng, Hand.all), pick(edit rng, sayings), sort)
  }
}

test "on every route, the rules hold for a player who keeps fixing typos" with scenarios {
  parade = each(parades)
  sayings = Saying.all[..8]  // With so few, words are often put down and said again.
  with_game_installed(() => {
    var referee = Referee(parade), rng = random.new(parade)
    answer_at_random(edit referee, edit rng, sayings)
    while not referee.is_over() {
      fix_typos_at_random(edit referee, edit rng, sayings)
      talk_at_random(edit referee, edit rng)
      if rng.below(8) == 0 {
        referee.walk_on()
      } else {
        referee.correct(pick(edit rng, Hand.all), pick(edit rng, sayings))
      }
    }

    _ = referee.finish()
  })
}

test "on every route, the printed hints still win if I fix typos between them" with scenarios {
  parade = each(parades)
  sayings = Saying.all.filter(saying => saying.kind is not none)
  with_game_installed(() => {
    var referee = referee_at_first_crossroads(parade), rng = random.new(parade)
    for unknown in [Saying.zork, :quux, :plugh, :xyzzy] {
      fix_typos_at_random(edit referee, edit rng, sayings)
      expect referee.follow_hint(unknown)
    }

    expect referee.finish() == :leaves_happily
  })
}

// Makes some corrections at random, and then tries plans until there's one that it can follow.
fn follow_a_plan(parade: Int, seed: Int) {
  var referee = Referee(parade), rng = random.new(seed)
  answer_at_random(edit referee, edit rng, Saying.all)
  for _ in 0..rng.below(4) {
    referee.correct(pick(edit rng, Hand.all), pick(edit rng, Saying.all), told: :far)
  }

  while rng.below(8) > 0 {
    hand = pick(edit rng, [pick(edit rng, Hand.all), referee.bound_for(:home)])
    saying = pick(edit rng, Saying.all)
    sort = if rng.below(2) == 0 { none } else { pick(edit rng, explanations) }
    promise = referee.try_correction(hand, saying, sort) else continue
    referee.correct(hand, saying, sort: sort)
    referee.finish_as(promise)
    return
  }

  promise = referee.try_walking_on()
  referee.finish_as(promise)
}

test "on every route, a plan that I follow ends just as Kadek showed" with scenarios {
  parade = each(parades)
  with_game_installed(() => {
    for game in 0..3 { follow_a_plan(parade, seed: 3 * parade + game) }
  })
}

const all_sorts_of_talk = """
  who am I
  fear?
  what's for supper
  where do you live?
  what about A.Z.
  what about E.Z.?
  what about home
  why
  what if I walk on
  what if name E.Z. (far)
  what if fear F.Z.?
  what if home A.Z. (food)
  what if
  look
  hello
  thanks
  sorry
  what is Nyepi
  nice tusks
  """

test "on every route, talk changes nothing else that's printed" with scenarios {
  parade = each(parades)
  var rng = random.new(parade), moves = List<Text>()
  for words in ["E.Z.", "F.Z.", "A.Z.", "G.Z."] {
    moves += ["hint", "{pick(edit rng, Hand.all).name} {words} ({pick(edit rng, Kind.all).name})"]
  }

  // If a correction was refused, these get to the end.
  moves += ["", "", "", ""]
  opening = "A.Z.\nB.Z.\nC.Z.\nD.Z.\nfar\n\n"
  with_game_installed(() => {
    games = ["", "{all_sorts_of_talk}\n"].map(talk => {
      input = opening + moves.map(move => "{talk}{move}\n").join("")
      run_command("--parade {parade}", input: input).stdout
        .split_text(story.move_prompt)
        .list()
        .map(part => "{part}")
    })

    // Each part is the reply to one line.
    lines_per_move = all_sorts_of_talk.lines().size + 1
    expect games[1].size == (games[0].size - 1) * lines_per_move + 1
    for at, reply in games[0] { expect games[1][at * lines_per_move] == reply }
  })
}

test "random play reaches all three endings" with scenarios {
  with_game_installed(() => {
    var endings = Set<Ending>()
    for seed in 0..40 { endings.add(play_at_random(parade: seed, seed)) }
    expect endings.size == 3
  })
}

test "on every route, doing as the printed hints say wins after any answers" with scenarios {
  parade = each(parades)
  with_game_installed(() => {
    var referee = Referee(parade), rng = random.new(parade)
    answer_at_random(edit referee, edit rng, Saying.all.filter(saying => saying.kind is not none))
    for unknown in [Saying.zork, :quux, :plugh, :xyzzy] { expect referee.follow_hint(unknown) }
    expect referee.finish() == :leaves_happily
  })
}

test "on every route, the printed hints foretell the ending after careless talk" with scenarios {
  parade = each(parades)
  with_game_installed(() => {
    var referee = referee_at_first_crossroads(parade), rng = random.new(parade)
    for saying in [Saying.moon, :wasps] { referee.correct(pick(edit rng, Hand.all), saying) }
    promises = [referee.follow_hint(:zork), referee.follow_hint(:quux)]
    has_won = referee.finish() == :leaves_happily
    expect promises == [has_won, has_won]
  })
}
