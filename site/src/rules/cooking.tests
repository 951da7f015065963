import ./recipe { read_recipe }

fn asked(text: Str, avoided: [Food], answers: Answers) -> Text {
  match next_question(read_recipe(text), avoided, answers) {
    some(:dish(heading)) => "dish {heading}"
    some(:handling(line, _)) => "handling {line.text}"
    none => "nothing"
  }
}

test "the dish comes first, then each avoided line, and parts with none are skipped" {
  text = "Filling:\n3 apples\nCrust:\n1 cup milk\n1 egg"
  var answers = Answers {}
  expect asked(text, [:egg], answers) == "dish Crust"
  answers.dishes["Crust"] = :pastry
  expect asked(text, [:egg], answers) == "handling 1 egg"
  answers.handlings["Crust/1 egg/1"] = :brushed
  expect asked(text, [:egg], answers) == "nothing"
  expect asked(text, [:egg, :dairy], answers) == "handling 1 cup milk"
}

test "an answer that no longer fits the dish is dropped" {
  var answers = Answers {}
  answers.handlings["/1 cup milk/1"] = :brushed
  answers.dishes[""] = :patties
  expect asked("1 cup milk", [:dairy], answers) == "handling 1 cup milk"
  answers.dishes[""] = :cake
  expect answers.handling(read_recipe("1 cup milk").lines()[0], :cake) == :stirred
}
