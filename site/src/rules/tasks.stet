// Works out what an ingredient does, from how the dish is cooked and what else is in it.

import ./cooking { Answers, Dish, Handling }
import ./ingredients { Ingredient }
import ./jobs { Job, Role, Task }
import ./lines { Line }
import ./recipe { Part }

// This is none until the cook has answered the questions about the line.
pub fn task_of(line: Line, part: Part, answers: Answers) -> Task? {
  claim (result is not none) == answers.settle(line, part)

  // With no jobs, a line could be left out and nothing be listed as lost.
  claim if result is some(found) { not found.jobs.is_empty() }

  claim if result is some(found) and line.is_ready_made() { found.batch == line.need?.batch }

  dish = try answers.dish(part)
  (ingredient, handling) = (try line.ingredient, try answers.handling(line, dish))
  found = if line.is_ready_made() {
    ready_made_task(line)
  } else {
    work_out(ingredient, handling, dish, part)
  }

  Task {
    ..found,
    suits_fruit: dish is :cake | :cookies | :griddle and part.has_kind(:sweetener),
    is_for_serving: line.is_for_serving,
  }
}

pub fn unknown_task() -> Task {
  claim not result.jobs.is_empty()

  task(
    :unknown,
    [:body],
    "It's an ingredient in its own right, and the table has no stand-in for it.",
  )
}

fn ready_made_task(line: Line) -> Task {
  batch = line.need?.batch
  or_else = if batch is some(kind) { ", and so may a {kind.label}" } else { "" }
  reason = "It's ready-made, so one with the right label will do{or_else}."
  Task { role: :unknown, jobs: [:body], reason, batch }
}

fn work_out(ingredient: Ingredient, handling: Handling, dish: Dish, part: Part) -> Task {
  if handling == :brushed {
    return task(:glaze, [:brown], "Brushed on top, it only has to color the crust.")
  }

  if handling == :dipped {
    return task(:coating, [:bind], "As a dip, it's the glue that holds the coating on.")
  }

  match ingredient.kind {
    :egg => egg_task(ingredient, handling, dish, part)
    :butter | :solid_fat => fat_task(ingredient, handling, dish)
    :milk =>
      task(:milk, [:moisten] + enrich_if(ingredient.fat >= 3), "It's mostly there as the liquid.")
    :buttermilk => soured_task(:sour_milk, ingredient, part)
    :yogurt if handling == :stirred and dish != :uncooked =>
      soured_task(:yogurt_in_mixture, ingredient, part)
    :yogurt | :mayonnaise =>
      task(:creamy_topping, [:body, :sour], "It's there to be thick, creamy and sharp.")
    :cream if handling == :whipped =>
      task(:whipped_cream, [:foam, :enrich], "Its fat holds the air that's whipped in.")
    :cream => task(:pouring_cream, [:moisten, :enrich], "It's a liquid that brings plenty of fat.")
    :soft_cheese =>
      task(:soft_cheese, [:body, :enrich, :sour], "It's the thick, rich base of the mixture.")
    :cheese if handling == :heated =>
      task(:cheese, [:melt, :flavor], "It melts, and it's deeply savory.")
    :cheese | :hard_cheese => task(:cheese, [:flavor], "It's there for its salty, savory taste.")
    :condensed_milk =>
      task(:condensed_milk, [:body, :sweeten], "It's a thick milk and a sugar at once.")
    :chocolate => task(:chocolate, [:flavor, :body], "It's there to be chocolate.")
    :pasta => task(:pasta, [:body], "It's the bulk of the dish.")
    :flour if ingredient == :self_rising_flour =>
      task(:flour, [:body, :lift], "It's flour with baking powder in it.")
    :flour => task(:flour, [:body], "It's the bulk of the mixture.")
    :crumbs => task(:crumbs, [:body], "It soaks up juices, or makes a crust.")
    :leavening =>
      task(:unknown, [:lift], "It's there to make it rise, and the table has no stand-in for it.")
    :oil | :liquid | :sweetener | :other => unknown_task()
  }
}

fn egg_task(egg: Ingredient, handling: Handling, dish: Dish, part: Part) -> Task {
  if handling == :whole {
    return task(:egg_pieces, [:body, :flavor], "Cooked by itself, it's there to be eaten as egg.")
  }

  if handling == :whipped {
    if dish is :cake | :cookies | :griddle {
      return task(
        :egg_in_batter,
        [:foam, :bind, :lift, :moisten],
        "The air that's whipped in raises the batter, and the egg then sets around it.",
      )
    }

    return task(:egg_foam, [:foam], "It's whipped to hold air, and that's all that it does.")
  }

  has_yolk = egg != :egg_white
  match dish {
    :cake | :cookies | :pastry | :bread | :griddle => batter_egg_task(egg, dish, part)
    :patties => task(
      :egg_in_patties,
      [:bind, :moisten],
      "It sets as it cooks, which keeps the mixture in one piece.",
    )
    :simmered | :custard => task(
      :egg_in_custard,
      [:set] + enrich_if(has_yolk),
      "Gentle heat makes it thicken the liquid around it.",
    )
    :eggs => task(:egg_dish, [:set, :flavor], "Here the egg is the dish itself.")
    :airy | :uncooked => task(
      :egg_in_dressing,
      [:blend] + enrich_if(has_yolk),
      "Left raw, it keeps fat and water from separating.",
    )
  }
}

fn batter_egg_task(egg: Ingredient, dish: Dish, part: Part) -> Task {
  is_leavened = part.has_kind(:leavening) or part.has(:self_rising_flour)
  (jobs, reason): (List<Job>, Str) = match dish {
    _ if egg == :egg_yolk =>
      ([:bind, :moisten, :enrich], "A yolk brings fat and holds things together, but doesn't lift.")
    :bread => (
      [:moisten] + enrich_if(egg != :egg_white),
      "The yeast lifts and the kneading binds, so the egg only softens the crumb.",
    )
    :cookies | :pastry =>
      ([:bind, :moisten], "This doesn't need to rise much, so the egg is mostly glue.")
    :griddle if not is_leavened => (
      [:bind, :moisten],
      "With nothing in it to make it rise, this is a thin batter that the egg holds together.",
    )
    _ if not is_leavened => (
      [:bind, :lift, :moisten],
      "Nothing else in the list makes it rise, so the egg does all the lifting.",
    )
    else => (
      [:bind, :lift, :moisten],
      "It sets around the bubbles as the batter cooks, and holds them up.",
    )
  }

  task(:egg_in_batter, jobs, reason)
}

fn fat_task(fat: Ingredient, handling: Handling, dish: Dish) -> Task {
  flavor: List<Job> = if fat.kind == :butter { [:flavor] } else { [] }
  is_cold = dish is :uncooked | :airy
  match handling {
    :creamed if is_cold => task(
      :frosting_fat,
      [:body] + flavor,
      "Beaten with sugar and never cooked, it is the frosting.",
    )
    :creamed => task(
      :baking_fat,
      [:enrich, :lift] + flavor,
      "Beating it with sugar traps air, which expands in the oven.",
    )
    :rubbed => task(
      :baking_fat,
      [:flake, :enrich] + flavor,
      "Cold lumps of it melt in the oven, and leave layers behind.",
    )
    :frying => task(:pan_fat, [:grease] + flavor, "It carries the pan's heat to the food.")
    :greasing => task(:pan_fat, [:grease], "It only keeps the food off the pan.")
    :topping =>
      task(:finishing_fat, [:enrich] + flavor, "Added at the end, it's there to be tasted.")
    _ if is_cold => task(
      :melted_fat,
      [:bind, :enrich] + flavor,
      "It hardens as it cools, which holds everything together.",
    )
    else => task(
      :melted_fat,
      [:enrich] + flavor,
      "Once it's melted it holds no air, so it's simply the fat.",
    )
  }
}

fn soured_task(role: Role, ingredient: Ingredient, part: Part) -> Task {
  jobs: List<Job> = [:moisten, :sour] + enrich_if(ingredient.fat >= 10)
  if part.has(:baking_soda) {
    return task(
      role,
      jobs + [:lift],
      "Its acid sets off the baking soda, so it helps with the rise too.",
    )
  }

  task(role, jobs, "It's a sour liquid, and there's no baking soda for it to set off.")
}

fn enrich_if(is_rich: Bool) -> List<Job> {
  if is_rich { [:enrich] } else { [] }
}

fn task(role: Role, jobs: List<Job>, reason: Str) -> Task { Task { role, jobs, reason } }
