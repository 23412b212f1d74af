import ./samples { said, susans_ogre }

test "the board shows each hand, the totals and the spins to come" {
  var walk = Walk(susans_ogre(), [2, 1, 3, 2, 1])
  walk.cross()
  walk.cross()
  expect board(walk).lines() == [
    "  | Hand    Fondness  Grudges  Really    Holding",
    "  | NAME    +         x        a fright  geese",
    "  | FEAR    +         x        food      fried bananas",
    "  | SUPPER  .         xx       nearby    my house",
    "  | HOME    +         x        someone   Susan",
    "  | Fondness 3, grudges 5. Spins ahead: 3, 2, 1.",
  ]
}

test "prose is refilled, and keeps its paragraphs" {
  expect prose("one\ntwo\n\nthree") == "one two\n\nthree"
  expect prose("gong ".repeat(20)).lines().map(line => line.size) == [74, 24]
}

test "a long speech hangs under its speaker, and fits the screen" {
  lines = speech(Remark { manner: "giggling", speech: "hee ".repeat(60) }).lines()
  expect lines[0].starts_with("OGRE (giggling): hee") and lines[1].starts_with("    hee")
  expect lines.all(line => line.size <= width)
}

test "the table of moods" {
  expect moods().lines()[..6] == [
    "  | If it finds  in NAME   in FEAR  in SUPPER  in HOME",
    "  | someone      swagger   sulk x   giggle +   sulk x",
    "  | food         giggle +  sulk x   swagger    giggle +",
    "  | a fright     giggle +  swagger  giggle +   sulk x",
    "  | nearby       giggle +  sulk x   sulk x     swagger",
    "  | far away     giggle +  sulk x   sulk x     swagger",
  ]
}

test "each event of a story has one line, which fits the screen" {
  memory = said("cake", :food)
    .landed_in(:supper, :correction_after(1))
    .landed_in(:home, :crossroads(2))
    .put_down_from(:home, :correction_after(2))
  expect true_story(memory).lines() == [
    "  - By your correction after crossroads 1: into SUPPER, leaving no feeling.",
    "  - At crossroads 2: into HOME, leaving fondness.",
    "  - By your correction after crossroads 2: put down from HOME.",
    "  In all: fondness 1, grudges 0.",
  ]

  expect true_story(memory).lines().all(line => line.size <= width)
}
