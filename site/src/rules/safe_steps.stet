// What method.stet claims of a step that it has rewritten. None of this runs.

import ./cooking { Answers }
import ./edits { Edit, Piece, is_edited }
import ./foods { Food }
import ./kept_lines { own_kept_lines }
import ./meanings { fuller_lines }
import ./mentions { Mention, find_mentions, is_in_tools_name, takes_in, whole_names }
import ./mixtures { is_allowed }
import ./rewritten_parts { RewrittenPart }
import ./sources { Source, sources_of }
import ./tokens { Token, tokenize }

// Each name that's found in the step is within a whole name, and that has the edit that it needs.
pub spec fn is_made_safe(pieces: [Piece], step: Str, sources: [Source], avoided: [Food]) -> Bool {
  tokens = tokenize(step)
  names = whole_names(tokens)
  has_all = every mention in find_mentions(tokens) { names.any(name => takes_in(name, mention)) }
  has_all and any edits: List<Edit> {
    is_edited(pieces, step, edits) and every name in names {
      needs_no_edit(name, tokens, sources, avoided)
        or edits.any(change => suits(change, name, step, tokens, sources))
    }
  }
}

// She doesn't avoid it, or it's part of a tool's name, or it has no line and may be the dish.
pub spec fn needs_no_edit(
  name: Mention,
  tokens: [Token],
  sources: [Source],
  avoided: [Food],
) -> Bool {
  named = name.ingredient
  is_replaced = sources.any(
    source => source.listed == named and source.plan is not none and source.answers_to(tokens, name)
  )
  may_be_the_dish = named is :rich_baking | :bread | :pastry | :custard
    and not is_replaced
    and own_kept_lines(tokens, name, sources).is_empty()
  may_be_the_dish or is_in_tools_name(tokens, name) or is_allowed(named, avoided)
}

// An avoided food is renamed or struck out, unless it's matched to lines that the list keeps. It's
// never struck out if it's short for a line that has a replacement.
pub spec fn suits(
  change: Edit,
  name: Mention,
  step: Str,
  tokens: [Token],
  sources: [Source],
) -> Bool {
  if not (name.first <= name.last < tokens.size) { return false }
  (start, end) = (tokens[name.first].start, tokens[name.last].end)
  fuller = fuller_lines(tokens, name, sources)
  if fuller.is_empty() {
    kept = own_kept_lines(tokens, name, sources)
    if kept.is_empty() { return deals_with(change, step, start, end, sources) }
    return keeps(change, step, start, end, kept, false)
  }

  if fuller.all(source => source.plan is none) {
    return keeps(change, step, start, end, fuller, true)
  }

  has_swap = fuller.any(source => source.has_swap())
  deals_with(change, step, start, end, sources)
    and not (has_swap and change.pieces is [:forbidden(_)])
}

// Nothing is struck out, and no swap is named. The words take a kept line's name, or stay with a
// mark, which says that she has checked it just when she has, and the name isn't only short for it.
pub spec fn keeps(
  change: Edit,
  step: Str,
  start: Int,
  end: Int,
  kept: [Source],
  is_short: Bool,
) -> Bool {
  if not (change.start <= start <= end <= change.end) { return false }
  old_words = step.bytes[min(change.start, step.size)..min(change.end, step.size)]
  is_checked = kept.all(source => source.listed == :checked) and not is_short
  match change.pieces {
    [:reworded(new)] => is_kept_name(new, kept) or is_verb(new)
    [:reworded(first), :plain(between), :reworded(last)] => (is_kept_name(last, kept)
        and comes_before(between, start, step))
      or (is_kept_name(first, kept) and comes_after(between, end, step))
      or (is_kept_name(first, kept) and between == " " and last == "(check the list)")
    [:reworded(new), :plain(bracket), :plain(gap), :reworded(mark)] => is_kept_name(new, kept)
      and comes_after(bracket, end, step)
      and gap == " "
      and mark == "(check the list)"
    [:plain(words), :plain(gap), :reworded(mark)] => words == old_words
      and gap == " "
      and if is_checked { mark == "(the one you checked)" } else { mark == "(check the list)" }
    else => false
  }
}

spec fn is_kept_name(words: Str, kept: [Source]) -> Bool {
  kept.any(source => source.listed != :checked and is_spelled(words, source.name()))
}

// Given what `rewrite` claims, a kept line's name is never that of something that she avoids.
pub proof fn kept_names_are_allowed(parts: [RewrittenPart], answers: Answers, avoided: [Food]) {
  require every done in parts { done.accounts_for_jobs(answers, avoided) }
  claim every source in sources_of(parts, avoided) {
    if source.plan is none {
      is_allowed(source.listed, avoided)
        and (source.name() == source.listed.label
          or (source.name() == source.naming.name and source.naming.read_as == source.listed))
    }
  }
}

// The edit takes out the words from `start` to `end`. If they come back, they're marked as old.
pub spec fn deals_with(change: Edit, step: Str, start: Int, end: Int, sources: [Source]) -> Bool {
  if not (change.start <= start <= end <= change.end) { return false }
  old_words = step.bytes[min(change.start, step.size)..min(change.end, step.size)]
  match change.pieces {
    [:forbidden(words)] => words == old_words
    [:reworded(new)] => is_new_name(new, sources)
    [:reworded(first), :plain(between), :reworded(last)] => (is_new_name(last, sources)
        and comes_before(between, start, step))
      or (is_new_name(first, sources) and comes_after(between, end, step))
    [:reworded(new), :plain(aside)] =>
      is_new_name(new, sources) and aside.starts_with(" (in place of ") and aside.ends_with(")")
    [:plain(article), :reworded(new), :plain(aside)] => is_new_name(new, sources)
      and article is "The " | "the " | ""
      and aside == " (in place of ".bytes + old_words + ")".bytes
    else => false
  }
}

spec fn comes_before(words: Str, place: Int, step: Str) -> Bool {
  any to in words.size..=min(place, step.size) { words == step.bytes[to - words.size..to] }
}

spec fn comes_after(words: Str, place: Int, step: Str) -> Bool {
  0 <= place <= step.size - words.size and words == step.bytes[place..place + words.size]
}

// It's the name of a swap that's in the list, or a verb, or it ends as "the butter replacement"
// does.
pub spec fn is_new_name(words: Str, sources: [Source]) -> Bool {
  is_swap = any source in sources {
    source.plan is some(plan) and plan.swaps.any(swap => is_spelled(words, swap.name))
  }

  is_swap or is_verb(words) or words.ends_with(" replacement")
}

spec fn is_verb(words: Str) -> Bool {
  is_spelled(words, "beat") or is_spelled(words, "grease") or is_spelled(words, "greased")
}

// They're the same, but for a capital at the start.
pub spec fn is_spelled(words: Str, model: Str) -> Bool {
  words == model
    or (model.size > 0 and words.bytes == model.bytes[..1].upper_ascii() + model.bytes[1..])
}
