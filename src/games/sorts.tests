// What sort of thing the ogre takes my words for.
import server/scenarios { run_command }
import ../lexicon
import ../main { with_game_installed }
import ../memory { Kind }
import ../phrase { capitalized }
import ../referee { Saying }
import ./players { referee_at_first_crossroads }
import ./transcripts { has_in_order, play, play_from_first_crossroads }

test "a far place that's named like a food or a fright can be its home" with scenarios {
  place = each("the Big Apple", "Bath")
  expect play_from_first_crossroads("\n\nname rice\nfear {place}\nfar\n").contains("YOU WIN")
}

test "any food or fright that's written as a name is asked about" with scenarios {
  with_game_installed(() => {
    for word in lexicon.entries(each(Kind.food, :fright)) {
      input = "Zork\nQuux\nPlugh\nLittle {capitalized(word)}\n"
      expect run_command("", input: input).stdout.contains("(Say someone, food")
    }
  })
}

test "I can say that the big apple is far away" with scenarios {
  sort = each("(far)", "(Far Away)")
  printed = play_from_first_crossroads("\n\nname rice\nfear the big apple {sort}\n")
  expect not printed.contains("(Say someone, food")
  expect has_in_order(printed, [
    "| HOME . x far away the big apple | Fondness 7, grudges 5.",
    "YOU WIN",
  ])
}

test "a sort may follow the words when it asks for them, but not before the walk" with scenarios {
  expect play_from_first_crossroads("home\n(far)\nhome\nin the big apple (far)\n")
    .contains("| NAME + . far away the big apple |")
  expect play("Susan\nrice (far)\ngeese\nmy house\n\n").contains("food rice (far) |")
}

test "a sort that disagrees, or has no words, costs nothing" with scenarios {
  printed =
    play_from_first_crossroads("\n\nname rice\nfear Susan (far)\nfear (far)\nfear the Moon\n")
  expect has_in_order(printed, [
    "I know \"Susan\" to be someone",
    "far away the Moon | Fondness 7, grudges 5.",
    "YOU WIN",
  ])
}

test "new words are the sort that I say, and words that it has held keep theirs" with scenarios {
  sort = each(Kind.all)
  saying = each(Saying.all)
  with_game_installed(() => {
    var referee = referee_at_first_crossroads(1)
    referee.correct(:fear, :taxes, sort: :near)  // This puts Susan down.
    referee.correct(:name, saying, sort: sort)
    _ = referee.finish()
  })
}
