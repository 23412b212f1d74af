import ./samples { phrase_of, susans_ogre }

test "the recipe wins with real words" (route: Route) {
  words = [phrase_of("wasps"), phrase_of("taxes"), phrase_of("thunder"), phrase_of("the Moon")]
  expect recipe_wins(susans_ogre(), route, words)
}
