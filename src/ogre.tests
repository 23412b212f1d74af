import ./samples { phrase_of, said, susans_ogre }

// Lists each hand's words, then its fondness and its grudges.
fn Ogre.summary(self) -> Text {
  @held.map(memory => "{memory.phrase.words} +{memory.fondness} -{memory.grudges}").join(", ")
}

test "answers that fit their hands stir no feelings" {
  expect susans_ogre().summary() == "Susan +0 -0, geese +0 -0, fried bananas +0 -0, my house +0 -0"
}

test "feelings travel with the words" {
  var ogre = susans_ogre()
  ogre.spin(2, :crossroads(1))
  expect ogre.summary() == "fried bananas +1 -0, my house +0 -1, Susan +1 -0, geese +0 -1"
  ogre.spin(1, :crossroads(2))
  expect ogre.summary() == "geese +1 -1, fried bananas +1 -1, my house +0 -2, Susan +1 -1"
  expect ogre.cheer() == -2
}

test "a grudge can't be washed off by taking the words back and saying them again" {
  var ogre = susans_ogre()
  ogre.spin(2, :crossroads(1))
  ogre.correct(:fear, said("wasps", :fright), :correction_after(1))
  expect ogre.cheer() == 1

  ogre.correct(:name, said("MY HOUSE", :far), :correction_after(1))
  expect ogre.summary() == "my house +1 -1, wasps +0 -0, Susan +1 -0, geese +0 -1"
  expect ogre.holding(:name).kind == :near
}

test "words that are said again are no longer put down, but keep their place among the spares" {
  var ogre = susans_ogre()
  ogre.correct(:fear, said("wasps", :fright), :correction_after(1))
  ogre.correct(:name, said("geese", :fright), :correction_after(2))
  expect ogre.put_down.keys() == ["susan"]

  ogre.correct(:name, said("Bob", :someone), :correction_after(3))
  expect ogre.spare_answers().map(memory => memory.phrase.words) == ["geese", "Susan"]
}

test "the same words can't start in two hands" {
  susan = said("Susan", :someone)
  expect Ogre.hearing(susan, said("geese", :fright), said("rice", :food), susan) is none
}

test "respelled words keep their hand, sort, feelings and story, and go by the new spelling" {
  var ogre = susans_ogre()
  ogre.spin(1, :crossroads(1))
  susan = copy ogre.holding(:fear)
  ogre.respell(:fear, phrase_of("Mars"))
  expect ogre.summary() == "my house +1 -0, Mars +0 -1, geese +1 -0, fried bananas +1 -0"
  expect ogre.recall("mars") is some(mars) and mars.kind == :someone and mars.story == susan.story
  expect ogre.recall("susan") is none
}

test "a spelling is taken if other words have it, in a hand or put down" {
  var ogre = susans_ogre()
  ogre.correct(:fear, said("wasps", :fright), :correction_after(1))
  expect ["susan", "wasps", "geese", "zork"].map(key => ogre.is_taken(key, :name))
    == [false, true, true, false]
}

test "words that were put down and said again leave nothing behind under their old spelling" {
  var ogre = susans_ogre()
  ogre.correct(:fear, said("wasps", :fright), :correction_after(1))
  ogre.correct(:name, said("geese", :fright), :correction_after(2))
  ogre.respell(:name, phrase_of(each("goose", "GEESE")))
  expect ogre.spare_answers().map(memory => memory.phrase.words) == ["Susan"]
  expect not ogre.is_taken("geese", :name)
}
