// The four opening questions, and setting off.
import server/scenarios
import ./transcripts { has_in_order, honest_answers, play }

test "it asks the four questions in the spec's order" with scenarios {
  expect has_in_order(play(honest_answers), [
    "What is your name?", "Susan", "for supper?", "ried bananas", "afraid of?", "eese",
    "where do I live?", "your house",
  ])
}

test "an unknown name, supper and fear are taken for what was asked, with no questions"
    with scenarios {
  printed = play("Zork\nQuux\nPlugh\nmy house\n\n")
  expect not printed.contains("(Say someone, food")
  expect has_in_order(printed, ["someone Zork |", "a fright Plugh |", "food Quux |"])
}

test "a name is always someone, but a known supper or fear is what it is" with scenarios {
  printed = play("Mars\nSusan\nrice\ngeese\n\n")
  expect has_in_order(printed, [
    "fright geese |", "someone Mars |", "food rice |", "someone Susan |",
  ])
}

test "fried goose for supper is food" with scenarios {
  expect play("Susan\nfried goose\nwasps\nmy house\n\n").contains("food fried goose |")
}

test "I can say hello before my name" with scenarios {
  (line, name) =
    each(("Hi, I'm Tom", "Tom"), ("Hello! My name is Tom", "Tom"), ("Hello Kitty", "Hello Kitty"))
  expect play("{line}\nrice\ngeese\nmy house\n\n").contains("| FEAR . x someone {name} |")
}

test "a fear may be given in the question's own words" with scenarios {
  printed = play("Susan\nrice\nYou should be afraid of geese\nmy house\n\n")
  expect printed.contains("a fright geese |")
}

test "an empty or repeated answer is asked for again" with scenarios {
  printed = play("\nSusan\nSUSAN\nrice\n")
  expect printed.count("What is your name?") == 2 and printed.count("for supper?") == 2
  expect has_in_order(printed, ["already holding \"SUSAN\"", "afraid of?"])
}

test "it asks about a home that it doesn't know, until it's told or the words are taken back"
    with scenarios {
  printed = play("Susan\nrice\ngeese\nZork\n\nXanadu\nhmm\nit's far away\n")
  expect printed.count("where do I live?") == 2 and printed.count("(Say someone, food") == 3
  expect has_in_order(printed, ["Ah yes, \"Xanadu\"", "(swaggering)", "Xanadu"])
}

test "a correction or a hint only sets off, as an empty line does" with scenarios {
  printed = play("{honest_answers}{each("home Mars", "hint")}\n")
  expect printed == play("{honest_answers}\n")
  expect has_in_order(printed, ["Crossroads 1", "| HOME + . food fried bananas |"])
}
