import ./line_reader { read_line }

fn unknown(text: Str) -> List<Text> {
  line = read_line(text, "")
  line.unknown_words + line.unknown_in_remarks
}

test "twelve things are ready-made" {
  expect Ingredient.all.filter(is_ready_made).map(one => "{one.label}").sorted() == [
    "Worcestershire sauce", "bread", "canned cream soup", "caramel or toffee",
    "chocolate hazelnut spread", "cookies, cake or brioche", "custard", "filled pasta", "ice cream",
    "lemon curd", "pesto", "ready-made pastry",
  ]
}

test "a size and four words are known on a ready-made line, and on no other" {
  words = each("9-inch", "23 cm", "9 in.", "unbaked", "puff", "filo", "condensed")
  for ingredient in Ingredient.all.filter(one => one != :checked) {
    line = "1 {words} {ingredient.label}"
    is_known = is_ready_made(ingredient) or (words == "condensed" and ingredient == :milk)
    if words == "condensed" and ingredient == :milk_powder { continue }
    expect (line, unknown(line).is_empty()) == (line, is_known)
  }
}

test "four more names are ready-made things, with nothing unknown and nothing in passing" {
  (text, ingredient) = each(
    ("300 g shortcrust", Ingredient.pastry),
    ("300 g Shortcrust, for the cake tin", :pastry),
    ("320 g all-butter puff pastry", :pastry),
    ("1 sheet All Butter puff pastry, thawed", :pastry),
    ("1 can condensed cream of potato soup", :cream_soup),
    ("120 g hazelnut spread", :hazelnut_spread),
  )

  line = read_line(text, "")
  expect line.ingredient == ingredient and unknown(text) == []
  expect line.others == if text.contains("cake") { [Ingredient.rich_baking] } else { [] }
}

test "shortcrust only describes a ready-made thing, and is pastry in passing on any other line" {
  for ingredient in Ingredient.all.filter(one => one != :checked and not one.label.has(',')) {
    for text in ["1 Shortcrust {ingredient.label}", "1 {ingredient.label} (shortcrust)"] {
      line = read_line(text, "")
      var named: List<Ingredient> = [ingredient]
      if not is_ready_made(ingredient) { named.push(:pastry) }

      // A spice never takes over from the name before it, as in "garlic cloves".
      if ingredient == :seasoning and text.contains("Shortcrust") { named.reverse() }
      expect (text, line.ingredient, line.others, unknown(text))
        == (text, some(named[0]), named[1..].list(), [])
    }
  }
}

test "they're known wherever they stand" {
  line = each(
    "9-inch pie crust",
    "2-9 inch pie shells",
    "1 (9 inch) unbaked pie crust",
    "1 8- or 9-inch pie shell",
    "1 9 by 13 in pastry",
    "1 pie crust (9 inches), unbaked",
  )

  expect unknown(line) == []
}

test "other words on such a line are still unknown" {
  expect unknown("1 9-inch Oreo pie crust, unbaked and glazed") == ["Oreo", "glazed"]
  expect unknown("2 slices bread in gravy") == ["in", "gravy"]
}

test "a size isn't a further amount" {
  expect read_line("1 pie crust, {each("9 inches", "9 in.", "9\"")}", "").further_amount is none
  expect read_line("1 9-inch pie crust plus 100 g", "").further_amount == "100 g"
}
