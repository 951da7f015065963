// Reads which batch could stand in for a line, and how much of it the line needs.

import ./amounts { Amount, containers, largest, past, read_amount }
import ./batches { Batch }
import ./ingredients { Ingredient }
import ./line_amounts { PlacedAmount, find_amount }
import ./measures { Positive, Volume, cup, volume_of }
import ./mentions { stem }
import ./name_ends { end_for_batch }
import ./numbers { read_number }
import ./ready_made { without_sizes }
import ./tokens { Token, text_at }

// A swap's portions are for each cup of the original, so in `size` a whole batch counts as a cup.
// It's none if the line has no usable amount.
pub data Need { batch: Batch, size: Positive? }

pub fn need_of(ingredient: Ingredient, tokens: [Token]) -> Need? {
  batch = try Batch.all.first_where(one => one.original == ingredient)
  if not is_said(batch, tokens) { return none }
  Need { batch, size: Positive.of(size_of(batch, without_sizes(tokens)) else 0) }
}

// These are filed with a batch's original, but can't be made.
pub fn is_other_kind(word: Str) -> Bool {
  word.trim_suffix("s") is "puff" | "filo" | "phyllo" | "choux" | "pudding" | "eggnog"
}

// "Puff pastry for the pie crust" doesn't ask for the crust, but "puff or shortcrust pastry" does.
pub fn is_said(batch: Batch, tokens: [Token]) -> Bool {
  if batch == :cream_soup { return true }
  var is_of_other = false, before = ""
  for token in tokens.filter(one => one.text != "-") {
    word = token.text.trim_suffix("s")
    if is_other_kind(word) { is_of_other = true }
    if word == "or" { is_of_other = false }
    if not is_of_other and is_name_of(batch, before, word) { return true }
    before = word
  }

  false
}

table is_name_of(batch: Batch, before: Str, word: Str) -> Bool {
  :pie_crust | "pie" | "crust" or "shell" or "dough" => true
  :pie_crust | _     | "shortcrust"                  => true
  :custard   | _     | "custard"                     => true
  _          | _     | _                             => false
}

const other_packs: List<Text> = [
  "box", "envelope", "pack", "packet", "piece", "roll", "sachet", "sheet", "slice", "square",
  "strip",
]

fn size_of(batch: Batch, tokens: [Token]) -> Volume? {
  found = try find_amount(tokens)
  name = tokens[..end_for_batch(tokens)].map(token => stem(token.text))
  is_packed = (containers + other_packs).any(pack => name.has(stem(pack)))
  is_of_crusts = batch == :pie_crust and not is_packed

  // A crust is one batch whatever it weighs.
  if is_of_crusts and (name.has("crust") or name.has("shell")) {
    if count_before_size(tokens, found.start) is some(count) { return count * cup / 1000 }
  }

  amount = if is_packed { with_later_size(tokens, found) else found.amount } else { found.amount }
  if amount.dimension == :count {
    is_of_cans = batch == :cream_soup and (name.has("can") or name.has("tin"))
    return if is_of_crusts or is_of_cans { amount.size * cup / 1000 } else { none }
  }

  whole = if batch == :custard { cup } else { volume_of(300_000, batch.original) }
  ((try amount.volume(batch.original)) * cup + whole / 2) / whole
}

// This is the 2 of "2 (6 oz)", "2 x 200 g" or "2 6-oz", in thousandths.
fn count_before_size(tokens: [Token], start: Size) -> Size? {
  count = try read_number(tokens, start)
  next = text_at(tokens, past(tokens, count.end, ["(", "x"]))
  if next.get(0) is some('0'..='9') { count.value } else { none }
}

// Takes in the bracket of "2 cans soup (10 oz each)", but not that of "2 cans soup (20 oz in all)".
fn with_later_size(tokens: [Token], found: PlacedAmount) -> Amount? {
  if found.amount.dimension != :count { return none }
  for at in found.end..tokens.size {
    if tokens[at].text != "(" { continue }
    each_one = read_amount(tokens, past(tokens, at + 1, ["about", "approx", "."])) else continue
    is_alone = text_at(tokens, past(tokens, each_one.end, ["each"])) == ")"
    size = each_one.value.size * found.amount.size / 1000
    if is_alone and each_one.value.dimension != :count and size <= largest {
      return Amount { ..each_one.value, size }
    }
  }

  none
}
