// Rewrites a recipe's method, so that it names the replacements and agrees with their amounts.

import ./batches { Batch }
import ./edits { Edit, Piece, edited }
import ./foods { Food }
import ./kept_lines { last_own_word, with_own_words }
import ./meanings { meaning_of }
import ./measures { Measure }
import ./mentions { Mention, spelling, whole_names }
import ./mixtures { contains }
import ./recipe { without_bullet }
import ./rewritten_parts { RewrittenPart }
import ./safe_steps { is_made_safe, is_new_name, is_spelled, keeps, needs_no_edit, suits }
import ./sources { Source, sources_of }
import ./step_amounts { StepAmount, amount_for }
import ./tokens { Token, are_in_order, starts_sentence, text_at, tokenize }
import ./verbs { opens_sentence }
import ./wording { avoided_words }

// Every method ends with this, since an unknown word in a step gets no warning of its own.
pub const note_on_steps = "Only foods that this page knows were checked in these steps."

pub fn rewrite_method(method: Str, parts: [RewrittenPart], avoided: [Food]) -> List<List<Piece>> {
  claim result.size == steps_of(method).size
  claim every at, step in steps_of(method) {
    is_made_safe(result[at], step, sources_of(parts, avoided), avoided)
  }

  sources = sources_of(parts, avoided)
  steps_of(method).map(step => rewrite_step(step, sources, avoided))
}

fn steps_of(method: Str) -> List<Str> {
  method.lines().map(line => without_bullet(line)).filter(step => not step.is_blank())
}

fn rewrite_step(step: Str, sources: [Source], avoided: [Food]) -> List<Piece> {
  claim is_made_safe(result, step, sources, avoided)

  tokens = tokenize(step)
  names = whole_names(tokens)
  var edits = List<Edit>(), unread = 0
  for at, name in names {
    invariant every earlier in names[..at] {
      needs_no_edit(earlier, tokens, sources, avoided)
        or edits.any(made => suits(made, earlier, step, tokens, sources))
    }

    change = edit_for(step, tokens, unread, name, sources, avoided) else continue
    unread = tokens.partition_point(token => token.start < change.end)
    edits.push(change)
  }

  marks = marks_for_her_words(step, tokens, sources, avoided)
    .filter(mark => not edits.any(made => made.start < mark.start <= made.end))
  edited(step, (edits + marks).sorted_by(change => (change.start, change.end)))
}

// Only she knows that Stork is margarine, so once that's replaced, her word for it gets a mark. It
// isn't renamed, since a word such as "spread" may mean something else.
fn marks_for_her_words(
  step: Str,
  tokens: [Token],
  sources: [Source],
  avoided: [Food],
) -> List<Edit> {
  words = sources.filter_map(source => source.her_word(avoided))
  var marks = List<Edit>()
  for at, token in tokens {
    word = words.first_where(one => spelling(tokenize(one)) == spelling([token])) else continue
    may_be_verb = word[0] is not 'A'..='Z' and opens_sentence(step, tokens, at)
    if not may_be_verb {
      marks.push(marked(token.end, token.end, :plain(""), "(check the list)"))
    }
  }

  marks
}

// This is none where the words can stay as they are. The tokens before `unread` are dealt with.
fn edit_for(
  step: Str,
  tokens: [Token],
  unread: Size,
  name: Mention,
  sources: [Source],
  avoided: [Food],
) -> Edit? {
  proved require are_in_order(tokens) and name.first <= name.last < tokens.size
  claim needs_no_edit(name, tokens, sources, avoided)
    or (result is some(change) and suits(change, name, step, tokens, sources))

  (start, end) = (tokens[name.first].start, tokens[name.last].end)
  words = step[start..end]
  match meaning_of(step, tokens, name, sources, avoided) {
    :as_written => none
    :verb(verb) => Edit { start, end, pieces: [:reworded(cased_like(words, verb))] }
    :changed(lines) => edit_for_changed(step, tokens, unread, name, none, lines)
    :kept(lines, is_short) => edit_for_kept(step, tokens, unread, name, lines, is_short)
    :replaced(lines, renaming) => {
      new_name = new_name_for(words, renaming)
      is_batch = Batch.all.any(batch => new_name == batch.label)
      whole = if is_batch { with_kind(tokens, unread, name) } else { name }
      edit_for_changed(step, tokens, unread, whole, new_name, lines)
    }
    :left_out => Edit { start, end, pieces: [:forbidden(words)] }
    // It isn't struck out, since it may be another part of this recipe.
    :served_with => {
      foods = avoided_words(avoided.filter(food => contains(name.ingredient, food)))
      marked(start, end, :plain(words), "(check for {foods})")
    }
  }
}

// A batch's name takes the place of all of "homemade custard".
fn with_kind(tokens: [Token], unread: Size, name: Mention) -> Mention {
  claim result.first <= name.first and result.last == name.last

  var first = name.first
  while first > unread and kind_words.has(tokens[first - 1].text) { first -= 1 }
  Mention { ..name, first }
}

const kind_words: List<Text> = ["puff", "filo", "condensed", "homemade"]

// The name is that of lines that were replaced or adjusted. It has a new one if she avoids it.
fn edit_for_changed(
  step: Str,
  tokens: [Token],
  unread: Size,
  name: Mention,
  new_name: Text?,
  meant: [Source],
) -> Edit {
  proved require are_in_order(tokens) and name.first <= name.last < tokens.size

  (start, end) = (tokens[name.first].start, tokens[name.last].end)
  words = step[start..end]
  named: Piece = if new_name is some(new) {
    :reworded(cased_like(words, new))
  } else {
    :plain(words)
  }

  given = amount_for(step, tokens, unread, name, meant.flat_map(source => source.own_words))
    else return Edit { start, end, pieces: [named] }

  // A line's new amount is no use beside the name of what was replaced.
  if meant is [source]
      and (new_name is not none) == (source.plan is not none)
      and source.share(given.amount, name.ingredient) is some(measure) {
    return with_new_amount(step, given, measure, start, end, named)
  }

  new = new_name else return with_old_amount(step, given, start, end, named)
  if not given.is_after_name { return in_place_of(step, tokens, given, new) }

  // The bracket stays, and says what the replacement stands for.
  amount = step[tokens[name.last + 2].start..given.end]
  old_name = if opens_sentence(step, tokens, name.first) { words.lower_ascii() } else { "{words}" }
  aside = " (in place of {amount} {old_name})"
  Edit { start, end: given.phrase_end, pieces: [named, :plain(aside)] }
}

// The step has an avoided food's name, but it means one of these kept lines.
fn edit_for_kept(
  step: Str,
  tokens: [Token],
  unread: Size,
  name: Mention,
  kept: [Source],
  is_short: Bool,
) -> Edit {
  proved require are_in_order(tokens) and name.first <= name.last < tokens.size
  claim keeps(result, step, tokens[name.first].start, tokens[name.last].end, kept, is_short)

  names = Set.of(kept.map(source => spelling(tokenize(source.name()))))
  if names.size == 1 and kept[0].listed != :checked {
    return renamed(step, tokens, unread, with_own_words(tokens, unread, name, kept[0]), kept)
  }

  (start, end) = (tokens[name.first].start, tokens[last_own_word(tokens, name, kept[0])].end)
  is_checked = kept.all(source => source.listed == :checked) and not is_short
  mark = if is_checked { "(the one you checked)" } else { "(check the list)" }
  marked(start, end, :plain(step[start..end]), mark)
}

// The kept lines all have one name, which the step takes.
fn renamed(step: Str, tokens: [Token], unread: Size, name: Mention, kept: [Source]) -> Edit {
  proved require are_in_order(tokens) and name.first <= name.last < tokens.size

  (start, end) = (tokens[name.first].start, tokens[name.last].end)
  named = Piece.reworded(cased_like(step[start..end], kept[0].name()))
  plainly = Edit { start, end, pieces: [named] }
  if not kept.any(source => source.is_changed()) { return plainly }
  given = amount_for(step, tokens, unread, name, kept.flat_map(source => source.own_words))
    else return plainly
  if kept is [source] and source.share(given.amount, name.ingredient) is some(measure) {
    return with_new_amount(step, given, measure, start, end, named)
  }

  with_old_amount(step, given, start, end, named)
}

fn marked(start: Size, end: Size, named: Piece, mark: Str) -> Edit {
  Edit { start, end, pieces: [named, :plain(" "), :reworded(mark)] }
}

// `start` and `end` are the name's, and the words between the amount and the name stay.
fn with_new_amount(
  step: Str,
  given: StepAmount,
  measure: Measure,
  start: Size,
  end: Size,
  named: Piece,
) -> Edit {
  amount = Piece.reworded(measure.words())
  if given.is_after_name {
    return Edit { start, end: given.end, pieces: [named, :plain(step[end..given.start]), amount] }
  }

  pieces: List<Piece> = [amount, :plain(step[given.end..start]), named]
  Edit { start: given.start, end: given.phrase_end, pieces }
}

// The mark follows both the name and the amount.
fn with_old_amount(step: Str, given: StepAmount, start: Size, end: Size, named: Piece) -> Edit {
  mark = "(check the list)"
  if not given.is_after_name { return marked(start, end, named, mark) }
  bracket = Piece.plain(step[end..given.phrase_end])
  Edit { start, end: given.phrase_end, pieces: [named, bracket, :plain(" "), :reworded(mark)] }
}

// Lines with different replacements, or with one that's left out, have no one name.
fn new_name_for(words: Str, renaming: [Source]) -> Text {
  claim is_new_name(result, renaming)

  names = renaming.filter(source => source.plan is not none).map(source => source.new_name())
  if names.first() is some(some(name)) and names.all(other => other == name) { return name }
  "{words} replacement"
}

// Gives a replacement no amount, and says what it stands for.
fn in_place_of(step: Str, tokens: [Token], given: StepAmount, new_name: Str) -> Edit {
  var at = tokens.partition_point(token => token.start < given.start)
  if text_at(tokens, at - 1) == "about" { at -= 1 }
  article = if starts_sentence(step, tokens, at) {
    "The "
  } else if determiners.has(text_at(tokens, at - 1)) {
    ""
  } else {
    "the "
  }

  (start, end) = (tokens[at].start, given.phrase_end)
  old_words = " (in place of {step[start..end]})"
  Edit { start, end, pieces: [:plain(article), :reworded(new_name), :plain(old_words)] }
}

const determiners: List<Text> = [
  "the", "your", "another", "other", "first", "next", "last", "remaining", "reserved", "extra",
  "additional", "further",
]

fn cased_like(model: Str, words: Str) -> Text {
  claim is_spelled(result, words)

  if model.get(0) is not some('A'..='Z') or words.get(0) is not some('a'..='z') { return words }
  "{words[..1].upper_ascii()}{words[1..]}"
}

// A step as plain text, for copying.
pub fn step_words(pieces: [Piece]) -> Text {
  pieces
    .map(piece => match piece {
      :plain(words) | :reworded(words) => "{words}"
      :forbidden(words) => "{words} (leave this out)"
    })
    .join("")
}
