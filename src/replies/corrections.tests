import ../replies { read_move }
import ../samples { awkward_answers, correction }
import ./answers { read_answer }

test "a correction names a hand, and then the new words" {
  expect read_move(each("supper cake", "SUPPER: cake", "supper = cake", "No, you eat cake!"))
    == correction(:supper, "cake")
  expect read_move(
    each("home Mars", "home:Mars", "change home to Mars", "actually your home is on Mars")
  ) == correction(:home, "Mars")
  expect read_move("name my home") == correction(:name, "my home")
  expect read_move("fear 5:30 alarms") == correction(:fear, "5:30 alarms")
  expect read_move("fear") == :correct(:fear, none)
}

test "every way to begin a correction goes to the hand that it's about" {
  name = ["my name is", "my name's", "call me"]
  fear = [
    "your fear is", "you fear", "you should fear", "you are afraid of", "you're afraid of",
    "be afraid of",
  ]
  supper = ["your supper is", "you eat", "you should eat", "you are having", "you're having"]
  home = ["your home is", "your home is at", "you live in", "you live on", "you live at"]
  for start in name {
    expect read_move("{start} Zork") == correction(:name, "Zork")
  }

  for start in fear {
    expect read_move("{start} Zork") == correction(:fear, "Zork")
  }

  for start in supper {
    expect read_move("{start} Zork") == correction(:supper, "Zork")
  }

  for start in home {
    expect read_move("{start} Zork") == correction(:home, "Zork")
  }
}

test "whatever joins a hand to its new words, the correction has just those words" {
  hand = each(Hand.all)
  words = each(awkward_answers)
  start = each("_ ", "_: ", "_:", "_ = ", "_ - ", "_ — ", "_ -> ", "change _ to ", "correct _ to ")
  link = match hand {
    :fear => each("", "of ")
    :home => each("", "on ")
    else => ""
  }

  expect read_move(start.replace("_", hand.name) + link + words) == correction(hand, words)
}

test "wherever I name a hand, an arrow after it makes no difference" {
  hand = each(Hand.all)
  arrow = each("=>", "->", "-->", "→") + each("", " ")
  for rest in awkward_answers + ["", "(far)", "on Mars (far)", "<3", ">_<", "-1", "X → Y", "X?"] {
    for start in ["_ ", "_: ", "No, _ ", "what if _ ", "typo _ "] {
      named = start.replace("_", hand.name)
      expect read_move(named + arrow + rest) == read_move(named + rest)
    }

    for opener in openers(hand) {
      (pointed, plain) = ("{opener} {arrow}{rest}", "{opener} {rest}")
      expect read_move(pointed) == read_move(plain)
      expect read_correction(hand, pointed) == read_correction(hand, plain)
      expect read_answer(hand, pointed) == read_answer(hand, plain)
    }
  }
}

pub const spellings: List<(Text, Kind)> = [
  ("someone", :someone),
  ("food", :food),
  ("fright", :fright),
  ("a fright", :fright),
  ("near", :near),
  ("nearby", :near),
  ("far", :far),
  ("far away", :far),
]

test "any correction may end with a sort, which isn't part of its words" {
  (name, sort) = each(spellings)
  brackets =
    each(" (_)", "(_)", " ( _ ) ", ", (_).", " (_)!").replace("_", each(name, name.upper_ascii()))
  (line, hand, words) = each(
    ("name Bob (food)", Hand.name, "Bob (food)"),
    ("change fear to Zork", Hand.fear, "Zork"),
    ("you're having rice for supper", Hand.supper, "rice"),
    ("home:on Mars", Hand.home, "Mars"),
  )

  expect read_move(line + brackets) == correction(hand, words, sort)
}

test "after a sort, any closing mark works as a full stop does" {
  words = "Zork ({each(spellings).0})"
  closing = each("_", " _", "__", "_ ", "._", "_\"").replace("_", each("!", "…", "。", "！"))
  for start in ["home ", "you live in ", "what if home ", "typo home "] {
    expect read_move(start + words + closing) == read_move("{start}{words}.")
  }

  expect read_correction(:home, words + closing) == read_correction(:home, "{words}.")
}

test "any other brackets are part of the words" {
  words = each(
    "X (again)",
    "X (very far)",
    "X [far]",
    "X (far) Y",
    "(far) X",
    "X ((far))",
    "X (far",
    "X ()",
  )
  expect read_move("name {words}") == correction(:name, words)
}

test "a sort with no words before it is no answer" {
  expect read_move(each("fear (far)", "you live in (Near)", "name ... (someone)")) == :only_a_sort
  expect read_move(each("(far)", "go on (far)")) == :unclear
  expect read_correction(each(Hand.all), "(far)") is none
}
