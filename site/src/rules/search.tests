fn plural(name: Str) -> Text {
  if name.ends_with("s") or name.ends_with("checked") { return name }
  if name.ends_with("rry") { return "{name.trim_suffix("y")}ies" }
  if name.ends_with("ato") or name.ends_with("ch") { "{name}es" } else { "{name}s" }
}

fn ways_to_type(name: Str) -> List<Text> {
  [
    name.upper_ascii(),
    " {name} ",
    name.replace("a", "â"),
    name.replace("-", " "),
    name.replace(" ", "-"),
    plural(name),
  ]
}

test "any name that the page knows finds its own ingredient first, however it's typed" {
  for ingredient in Ingredient.all {
    for name in names_of(ingredient) {
      found = matches_for(name)
      expect (name, found.first()) == (name, some(ingredient))
      for typed in ways_to_type(name) { expect (typed, matches_for(typed)) == (typed, found) }
    }
  }
}

const plain_names =
  Ingredient.all.map(one => names_of(one).map(name => text_search.fold(name).replace("-", " ")))

// The three groups of matches, going by the letters alone. It's 3 if no name has the text.
fn group(ingredient: Ingredient, typed: Str) -> Int {
  names = plain_names[Int(ingredient)]
  if names.has(typed) or names.has("{typed}s") { return 0 }
  if names.any(name => name.starts_with(typed)) { return 1 }
  if names.any(name => name.contains(typed)) { 2 } else { 3 }
}

test "each start of a name finds its ingredient, among the groups in their order" {
  ingredient = each(Ingredient.all)
  for name in plain_names[Int(ingredient)] {
    for size in 1..=name.size {
      typed = name[..size].trim()
      found = matches_for(typed)
      expect (typed, found.has(ingredient)) == (typed, true)

      // A plural finds all that its singular does, which its letters don't show.
      if typed.ends_with("s") { continue }
      wanted = Ingredient.all.filter(one => one != :checked and group(one, typed) < 3)
      expect (typed, found.filter(one => one != :checked))
        == (typed, wanted.sorted_by(one => group(one, typed)))
    }
  }
}

test "a name with a slip, a brand or a remark matches nothing, and only the checked label is offered" {
  for name in Ingredient.all.flat_map(names_of) {
    for typed in ["{name}qq", "Stork {name}", "{name}, checked"] {
      expect (typed, matches_for(typed), choices_for(typed)) == (typed, [], [:checked])
    }
  }
}

test "a half-typed word isn't taken for another word's plural" {
  cases: List<(Text, Ingredient)> = [
    ("pie", :pastry),
    ("pis", :nuts),
    ("nute", :hazelnut_spread),
    ("cherri", :fruit),
    ("cream of T", :cream_of_tartar),
  ]

  for (typed, first) in cases {
    expect (typed, matches_for(typed).first()) == (typed, some(first))
  }
}

test "a stray key matches nothing" { expect matches_for(each("", " ", "-", "'")).is_empty() }

test "any text can be searched for" (typed: Text) { _ = choices_for(typed) }

test "a name with describing words finds its ingredient, unless there's more to it" {
  ingredient = each(Ingredient.all.filter(one => one != :checked))
  for name in names_of(ingredient) {
    for typed in ["organic {name}", "2 cups Cold {name}, chopped"] {
      expect (typed, matches_for(typed)) == (typed, [ingredient])
    }

    other = if ingredient == :salt { "sugar" } else { "salt" }
    for typed in ["Jersey {name}", "cold {name}, from Jersey", "cold {name} and {other}"] {
      expect (typed, matches_for(typed)) == (typed, [])
    }
  }
}

test "the box reads her words just as the list would, and two names for one food are one" {
  cases: List<(Text, List<Ingredient>)> = [
    ("fresh spaghetti", [:egg_pasta]),
    ("eggs, yolks only", [:egg_yolk]),
    ("cheddar cheese", [:cheese]),
    ("cheddar or feta", []),
    ("chicken stock", []),
    ("fish sticks", []),
    ("large", []),
  ]

  for (typed, found) in cases { expect (typed, matches_for(typed)) == (typed, found) }
}
