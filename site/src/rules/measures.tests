fn in_cups(volume: Volume) -> Text { nearest(volume, :water, :cups).words() }

test "small amounts come in spoons, and never round down to nothing" {
  expect in_cups(1) == "⅛ tsp"
  expect in_cups(1_300) == "¼ tsp"
  expect in_cups(7_400) == "1½ tsp"
  expect in_cups(14_500) == "1 tbsp"
  expect in_cups(41_000) == "2 tbsp + 2 tsp"
}

test "larger amounts come in cups, with a spoon or two to spare" {
  expect in_cups(58_000) == "¼ cup"
  expect in_cups(82_000) == "⅓ cup"
  expect in_cups(150_000) == "½ cup + 2 tbsp"
  expect in_cups(226_000) == "1 cup minus 1 tbsp"
  expect in_cups(240_000) == "1 cup"
  expect in_cups(400_000) == "1⅔ cups"
  expect in_cups(540_000) == "2¼ cups"
}

test "a metric cook pours liquids, weighs the rest, and spoons a little of either" {
  expect nearest(123_000, :oat_milk, :metric).words() == "125 ml"
  expect nearest(cup, :plant_butter, :metric).words() == "225 g"
  expect nearest(45_000, :water, :metric).words() == "3 tbsp"
  expect nearest(30_000, :flaxseed, :metric).words() == "2 tbsp"
}
