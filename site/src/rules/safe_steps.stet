// What method.stet claims of a step that it has rewritten. None of this runs.

import ./edits { Edit, Piece, is_edited }
import ./foods { Food }
import ./ingredients { Ingredient }
import ./mentions { Mention, find_mentions }
import ./mixtures { is_allowed }
import ./sources { Source }
import ./tokens { Token, tokenize }

// Each avoided food that's found in the step is renamed or struck out, unless it may be the dish.
pub spec fn is_made_safe(pieces: [Piece], step: Str, sources: [Source], avoided: [Food]) -> Bool {
  tokens = tokenize(step)
  any edits: List<Edit> {
    is_edited(pieces, step, edits) and every name in find_mentions(tokens) {
      may_stay(name.ingredient, sources, avoided)
        or is_dealt_with(name, edits, step, tokens, sources)
    }
  }
}

pub spec fn may_stay(named: Ingredient, sources: [Source], avoided: [Food]) -> Bool {
  is_replaced = sources.any(source => source.listed == named and source.plan is not none)
  may_be_the_dish = named is :rich_baking | :bread | :pastry | :custard and not is_replaced
  may_be_the_dish or is_allowed(named, avoided)
}

pub spec fn is_dealt_with(
  name: Mention,
  edits: [Edit],
  step: Str,
  tokens: [Token],
  sources: [Source],
) -> Bool {
  name.first <= name.last < tokens.size and any change in edits {
    deals_with(change, step, tokens[name.first].start, tokens[name.last].end, sources)
  }
}

// The edit takes out the words from `start` to `end`. If they come back, they're marked as old.
pub spec fn deals_with(change: Edit, step: Str, start: Int, end: Int, sources: [Source]) -> Bool {
  if not (change.start <= start <= end <= change.end) { return false }
  old_words = step.bytes[min(change.start, step.size)..min(change.end, step.size)]
  match change.pieces {
    [:forbidden(words)] => words == old_words
    [:reworded(new)] => is_new_name(new, sources)
    [:reworded(_), :plain(between), :reworded(new)] =>
      is_new_name(new, sources) and comes_before(between, start, step)
    [:plain(article), :reworded(new), :plain(aside)] => is_new_name(new, sources)
      and article is "The " | "the " | ""
      and aside == " (in place of ".bytes + old_words + ")".bytes
    else => false
  }
}

spec fn comes_before(words: Str, place: Int, step: Str) -> Bool {
  any to in words.size..=min(place, step.size) { words == step.bytes[to - words.size..to] }
}

// It's the name of a swap that's in the list, or a verb, or it ends as "the butter replacement"
// does.
pub spec fn is_new_name(words: Str, sources: [Source]) -> Bool {
  is_swap = any source in sources {
    source.plan is some(plan) and plan.swaps.any(swap => is_spelled(words, swap.name))
  }

  is_swap
    or is_spelled(words, "beat")
    or is_spelled(words, "grease")
    or is_spelled(words, "greased")
    or words.ends_with(" replacement")
}

// They're the same, but for a capital at the start.
pub spec fn is_spelled(words: Str, model: Str) -> Bool {
  words == model
    or (model.size > 0 and words.bytes == model.bytes[..1].upper_ascii() + model.bytes[1..])
}

pub spec fn takes_in(name: Mention, mention: Mention) -> Bool {
  name.ingredient == mention.ingredient
    and name.first <= mention.first
    and mention.last <= name.last
}
