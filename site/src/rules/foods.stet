// The foods that someone can be told to avoid.

import json { Json }

pub table Food | label: Str     | noun: Str {
  egg          | "Eggs"         | "egg"
  dairy        | "Dairy"        | "dairy"
  soy          | "Soy"          | "soy"
  gluten       | "Gluten"       | "gluten"
  tree_nuts    | "Tree nuts"    | "tree nuts"
  peanuts      | "Peanuts"      | "peanuts"
  coconut      | "Coconut"      | "coconut"
  pulses       | "Peas & beans" | "peas or beans"
}

pub Food is Json
