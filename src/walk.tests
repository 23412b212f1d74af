import ./samples { phrase_of, said, susans_ogre }

// Walks a route that ends with a spin of one, and makes these corrections between the spins.
fn ending_after(corrections: [(Hand, Memory)?; 4]) -> Ending {
  var walk = Walk(susans_ogre(), [2, 1, 3, 2, 1])
  for correction in corrections {
    walk.cross()
    if correction is some((hand, memory)) { walk.correct(hand, memory) }
  }

  walk.cross()
  walk.ending()
}

test "left alone, it stays" { expect ending_after([none, none, none, none]) == :stays }

test "a far home given too early slips out of the HOME hand" {
  expect ending_after([none, none, none, (:home, said("the Moon", :far))]) == :stays
}

test "a nearby home doesn't send it away" {
  expect ending_after([none, none, none, (:supper, said("my shed", :near))]) == :stays
}

test "with a far home and more grudges than fondness, it leaves in a huff" {
  expect ending_after([none, none, none, (:supper, said("the Moon", :far))]) == :leaves_in_a_huff
}

test "a tie between grudges and fondness is still a huff" {
  cake = (Hand.fear, said("cake", :food))
  moon = (Hand.supper, said("the Moon", :far))
  expect ending_after([none, none, cake, moon]) == :leaves_in_a_huff
}

test "the same words, better timed, send it off happily" {
  cake = (Hand.supper, said("cake", :food))
  moon = (Hand.name, said("the Moon", :far))
  expect ending_after([none, cake, moon, none]) == :leaves_happily
}

test "each spin but the last allows one correction" {
  var walk = Walk(susans_ogre(), [1, 1, 1, 1, 1])
  for correction in ["one", "two", "three", "four"] {
    expect not walk.may_correct
    walk.cross()
    expect walk.may_correct
    walk.correct(:name, said(correction, :someone))
  }

  walk.cross()
  expect walk.is_over() and not walk.may_correct
}

test "words keep a story of each arrival, and of being put down" {
  var walk = Walk(susans_ogre(), [1, 1, 2, 3, 2])
  walk.cross()
  walk.correct(:fear, said("rice", :food))
  walk.cross()
  walk.cross()
  walk.correct(:supper, said("SUSAN", :far))
  walk.cross()
  expect walk.ogre.holding(:fear).story == [
    :arrived(:opening_question, :name, :swagger),
    :arrived(:crossroads(1), :fear, :sulk),
    :put_down(:correction_after(1), :fear),
    :arrived(:correction_after(3), :supper, :giggle),
    :arrived(:crossroads(4), :fear, :sulk),
  ]
}

test "fixing typos leaves me my correction" {
  var walk = Walk(susans_ogre(), [1, 1, 2, 3, 2])
  walk.cross()
  for spelling in ["Suzanne", "Susan", "SUSAN"] {
    walk.respell(:fear, phrase_of(spelling))
    expect walk.ogre.holding(:fear).phrase.words == spelling
    expect walk.may_correct and walk.passed == 1
  }
}
