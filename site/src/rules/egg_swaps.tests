test "a flax egg is a tablespoon of flax and three of water, for each 50 ml of egg" {
  expect in_batter()[0].portions == [per_cup(:flaxseed, 72_000), per_cup(:water, 216_000)]
}

test "a swap is ruled out by any one of its portions" {
  names = as_coating().filter(dip => dip.is_allowed([:dairy, :gluten])).map(dip => dip.name)
  expect names == ["cornstarch paste", "liquid from canned chickpeas"]
}
