import ./replies/answers { openers, read_answer }
import ./replies/corrections { interjections, spellings }
import ./samples { correction }

test "an empty line walks on" {
  expect read_move(each("", "  ", "Walk on!")) == :walk_on
  expect read_move(each("walk", "go", "go on", "next", "pass", "skip", "spin", "ok", "okay"))
    == :walk_on
}

test "small talk isn't taken for a move" {
  expect read_move(each("I'm confused", "homework", "go away", "?", "the Moon")) == :unclear
}

test "talking back, or starting a correction and breaking off, never ends the turn" {
  var lines: List<Text> = ["yes", "no", "nope", "never", "wrong", "wait", "what", "I never said so"]
  for start in interjections { lines.push(start) }
  for hand in Hand.all {
    for start in openers(hand) { lines.push(start) }
  }

  line = each(lines)
  typed = each(line, line.upper_ascii())
  expect read_move(typed + each("", "!", ",", "...")) is :unclear | :correct(_, none)
  expect read_move("{typed}?") == if read_move(typed) == :unclear { :unclear } else { :only_asking }
}

// Returns lines that make a correction in various ways, each with what's read from it.
fn corrections_around(middle: Str) -> List<(Text, Hand, NewWords)> {
  var found = List<(Text, Hand, NewWords)>()
  for start in ["name ", "home:on ", "No, you're scared of ", "change supper to "] {
    for end in ["", " D.C.", " \"The Rock\"", " 'Yahoo!'", " for supper", " (far)", " (Food)."] {
      line = "{start}X {middle} X{end}"
      :correct(hand, some(words)) = read_move(line) else panic("it's a correction")
      found.push((line, hand, words))
    }
  }

  found
}

test "a plan is read just as the correction would be" (middle: Text) {
  for (line, hand, words) in corrections_around(middle) {
    for asked in ["what if {line}", "WHAT IF {line}?", "What if, {line}?!"] {
      expect read_move(asked) == :talk(:what_if(:correct(hand, words)))
    }
  }
}

test "a typo fix is read just as the correction would be" (middle: Text) {
  for (line, hand, words) in corrections_around(middle) {
    for typo in ["typo", "TYPO:", "Typo!"] {
      expect read_move("{typo} {line}") == :fix_typo(hand, words)
    }

    expect read_move("typo {line}?") == :only_asking
    expect read_move("what if typo {line}") == :talk(:what_if(none))
  }
}

test "there's no typo fix without a hand and some words" {
  rest = each("", " home", " home (far)", " Mars", " you live on", " go", " why", " typo name X")
  expect read_move("typo{rest}{each("", "?")}") == :unfinished_typo
}

test "typo is an ordinary word unless it begins the move" {
  expect read_move("name typo") == correction(:name, "typo")
  expect read_move(each("typos home Mars", "a typo home Mars")) == :unclear
}

test "any line is read the same with either question mark" (words: Text) {
  lines: List<Text> = [
    "",
    "home",
    "go on",
    "hint",
    "help",
    "who am I",
    "typo",
    "home (far)",
    "what if I walk on",
    "home {words}",
    "home {words} (far)",
    "typo home {words}",
    "what about {words}",
    "what if home {words}",
    "what if home {words} (far)",
  ]

  for line in lines {
    for marks in ["?", " ? ", "??", "?!", "!?", "?\"", "'?'"] {
      wide = line + marks.replace("?", "？")
      expect read_move(wide) == read_move(line + marks)
      expect read_command(wide) == read_command(line + marks)
    }
  }
}

test "a hint can be asked for" { expect read_move("Hint?") == :hint }

test "a command has to be the whole line" {
  expect read_command(" Quit! ") == :quit
  expect read_command("quit sulking") is none
}

const commands: List<(Text, Command)> = [
  ("help", :help),
  ("rules", :help),
  ("quit", :quit),
  ("exit", :quit),
  ("bye", :quit),
  ("goodbye", :quit),
]

const closing_marks: List<Text> = [
  ".", ",", "!", "?", ";", ":", "=", "\"", "”", "…", "。", "！", "？",
]

test "however its closing marks are spaced, a command, hint or way to walk on is just that" {
  marks = [each(closing_marks), each(closing_marks + [""])]
  for gap in ["", " ", "  \t", "\u{a0}", "\u{202f}", "\u{3000}"] {
    closing = gap + marks.join(gap)
    for (word, command) in commands {
      expect read_command(word + closing) == command
      expect read_command("{word}{closing} me{closing}") is none
    }

    expect read_move("hint{closing}") == :hint
    for way in ways_to_walk_on {
      expect read_move(way + closing) == if is_question(closing) { :only_asking } else { :walk_on }
      expect read_move("what if I {way}{closing}") == :talk(:what_if(:walk_on))
    }

    expect read_move(closing) == :unclear
  }
}

test "any line can be read" (line: Text, hand: Hand) {
  if read_answer(hand, line) is some(said) { expect not said.words.is_empty() }
  typed = "{hand.name} {line}" + each("", "?", " (far)")
  move = read_move(typed)
  if move == :only_a_sort {
    expect spellings.any(((name, _)) => typed.lower_ascii().contains(name))
  } else if move == :talk(:about_hand(hand)) {
    expect is_question(typed) and Phrase.of(split_words(line)) is none
  } else if is_question(typed) {
    expect move == :only_asking
  } else {
    expect move is :correct(named, _) and named == hand
  }
}
