// `what about` and `why`, which tell the story of some words.
import random
import server/scenarios { run_command }
import ../hands { Hand }
import ../main { with_game_installed }
import ../memory { Kind }
import ../phrase { Phrase }
import ../retorts
import ../samples { phrase_of }
import ./players { pick }
import ./transcripts { has_in_order, honest_answers, play, replies_to, susan_was_put_down }

// Returns true if the ogre says where the words are, and Kadek then tells their story.
fn tells_story(reply: Str, words: Str, place: Str, totals: Str) -> Bool {
  has_in_order(reply, [place, "what really happened to \"{words}\"", "In all: {totals}."])
}

// Returns the words as they're spelled, and as they stand in each of the ogre's retorts.
fn ways_it_says(words: Phrase) -> Set<Text> {
  var ways = Set.of([words.words])
  for hand in Hand.all {
    for kind in Kind.all {
      patterns = retorts.about(hand, kind, phrase_of("Xyzzy"))
      for at, retort in retorts.about(hand, kind, words) {
        // A retort may have the words more than once.
        around = patterns[at].split_text("Xyzzy").list()
        size = (retort.size - around.sum(part => part.size)) / (around.size - 1)
        ways.add(retort[around[0].size..][..size])
      }
    }
  }

  ways
}

test "Kadek tells the true story of words that were put down" with scenarios {
  heard = replies_to(["fear rice", "", "what about susan?"])[2]
  expect has_in_order(heard, [
    "OGRE (muttering): \"Susan\"? I put that down.",
    "\"Susan\". {susan_was_put_down} In all: fondness 0, grudges 1.",
  ])
}

test "an opening answer can leave a feeling, and one that was taken back was never held"
    with scenarios {
  printed = play("Tom\nSusan\ngeese\nZork\n\nMars\n\nwhat about Susan\nwhat about Zork\n")
  expect has_in_order(printed, [
    "- At the opening question: into SUPPER, leaving fondness. - At crossroads 1: into HOME",
    "In all: fondness 1, grudges 1.",
    "never held those words",
  ])
}

test "what about a hand's name is about that hand, unless it has held those words" with scenarios {
  heard = replies_to(["what about supper?", "name supper (food)", "what about supper?"])
  expect has_in_order(heard[0], ["OGRE (giggling)", "\"geese\""]) and not heard[0].contains("Kadek")
  expect has_in_order(heard[2], ["\"supper\"", "FEAR hand", "In all: fondness 1, grudges 1."])
}

test "a hand's name may follow an article, but not a word such as at" with scenarios {
  heard = replies_to(["what about the home", "what about at home"])
  expect heard[0].contains("My home is \"fried bananas\".")
  expect has_in_order(heard[1], ["OGRE (bluffing)", "never held those words"])
  expect heard.all(reply => not reply.contains("Crossroads"))
}

test "what about finds words as I typed them, or as the ogre said them" with scenarios {
  heard = replies_to([
    "you live in a cake",
    "what about your house",
    "what about at your house (near)?",
    "what about in a cake",
    "what about Susan (far)",
    "what about your castle",
  ])

  for reply in heard[1..=2] {
    expect tells_story(reply, "my house", "FEAR hand", "fondness 1, grudges 1")
  }

  expect tells_story(heard[3], "a cake", "NAME hand", "fondness 2, grudges 0")
  expect tells_story(heard[4], "Susan", "SUPPER hand", "fondness 1, grudges 1")
  expect has_in_order(heard[5], ["OGRE (bluffing)", "\"your castle\"", "never held those words"])
}

test "my very words come first, and then the first hand that fits" with scenarios {
  heard = replies_to([
    "home our house",
    "what about your house",
    "what about my house",
    "supper your house",
    "what about your house",
  ])

  expect tells_story(heard[1], "our house", "NAME hand", "fondness 1, grudges 0")
  expect tells_story(heard[2], "my house", "FEAR hand", "fondness 1, grudges 1")
  expect heard[3].contains("Crossroads 3") and not heard[3].contains("remembering")
  expect tells_story(heard[4], "your house", "NAME hand", "fondness 1, grudges 1")
}

test "words that were put down are found as the ogre said them" with scenarios {
  heard = replies_to(["name rice", "what about your house"])
  expect tells_story(heard[1], "my house", "I put that down", "fondness 1, grudges 0")
}

test "of words that were put down, the first to go down are found, even if they came back"
    with scenarios {
  heard = replies_to(
    ["name rice", "supper my house", "name Mars", "what about your house"],
    honest_answers.replace("Susan", "our house"),
  )

  expect heard[2].contains("Crossroads 4")
  expect tells_story(heard[3], "my house", "I put that down", "fondness 2, grudges 1")
  expect heard[3].count(" - ") == 6 and heard[3].count("put down from") == 2
}

test "words that came back lose that place by a typo fix, even to the same spelling"
    with scenarios {
  heard = replies_to(
    ["name rice", "supper my house", "typo name my house", "name Mars", "what about your house"],
    honest_answers.replace("Susan", "our house"),
  )

  expect tells_story(heard[4], "our house", "I put that down", "fondness 1, grudges 1")
}

test "Kadek knows any words, held or put down, however they're said" (middle: Text, seed: Int)
    with scenarios {
  var rng = random.new(seed), questions = List<Text>()
  start = pick(edit rng, ["my", "Our", "in your", "the", "A. (me)", "ılık"])
  end = pick(edit rng, ["you", "myself", "(far)", "'who?'", "ışık"])
  supper = phrase_of("{start} {middle} {end}")
  for way in ways_it_says(supper) {
    for lead in ["", pick(edit rng, ["in ", "On ", "at ", "OF "])] {
      for sort in ["", " ({pick(edit rng, Kind.all).label})"] {
        questions.push("what about {lead}{way}{sort}{pick(edit rng, ["", "?", "？", "…"])}\n")
      }
    }
  }

  asked = questions.join("")
  printed = play("Susan\n{supper.words}\ngeese\nMars\n\n{asked}home rice\n{asked}")
  expect printed.count("what really happened to \"{supper.words}\"") == 2 * questions.size
}

test "why is about the most grudges, and a tie goes to the first hand" with scenarios {
  heard = replies_to(["fear rice", "", "supper Susan", "why are you sulking?"])
  expect has_in_order(heard[2], ["| FEAR + xx someone Susan |", "xx nearby my house | HOME"])
  expect has_in_order(heard[3], [
    "\"Susan\"",
    "FEAR hand",
    "\"Susan\". {susan_was_put_down} "
      + "- By your correction after crossroads 3: into SUPPER, leaving fondness. "
      + "- At crossroads 4: into FEAR, leaving a grudge. In all: fondness 1, grudges 2.",
  ])
}

test "with no grudges in its hands it boasts, though it has put one down" with scenarios {
  with_game_installed(() => {
    printed =
      run_command("--parade 4", input: "{honest_answers}\nwhy\nfear wasps\nwhy\nwhy\n").stdout
    expect has_in_order(printed, ["grudges 1.", "Crossroads 2", "grudges 0.", "OGRE (boasting)"])
    expect printed.count("In all:") == 1 and printed.count("OGRE (boasting)") == 2
    expect Set.of(printed.lines().filter(line => line.starts_with("OGRE (boasting)"))).size == 2
  })
}
