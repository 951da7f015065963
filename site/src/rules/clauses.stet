// Cuts what she wrote on one line into the lines that the page reads, and gives each its key.
//
// It's cut twice. First it's cut into clauses, wherever another amount and food begin, as in "2
// eggs plus 1 yolk". Then uses.stet cuts each clause's second uses from it, as in "1 cup milk, plus
// more for brushing". The first cut takes a second use too if that has both an amount and a food,
// as "plus 2 tbsp for the pastry" has, and a clause's tie says so. Saved answers are filed under
// the keys that each cut gives, so neither can take over from the other.

import ./amounts { read_amount }
import ./line_reader { read_line }
import ./lines { Line }
import ./mentions { find_mentions }
import ./tokens { text_at, tokenize }
import ./uses { as_use_of, is_plus, opens_use, second_uses, uses_in }

// It has a line for its first use, and then one for each second use that was cut from it.
pub data Clause { tie: Tie, uses: List<Line> }

// How a clause follows the one before it.
pub type Tie =
  // It starts its line, or is another food, as in "2 eggs plus 1 yolk".
  | apart
  // It goes into the one before, as in "1 egg beaten with 1 tbsp water".
  | mixed_with
  // It's a second use that's read by its own words, as in "plus 2 tbsp pesto to serve".
  | named_use
  // It's a second use that takes the name of the one before, as in "plus 2 tbsp for the pastry".
  | unnamed_use

// A key doesn't depend on a line's position, so answers survive most edits to other lines.
pub type Keys { times_seen: Map<Text, Int> }

pub fn Keys.new() -> Keys { Keys { times_seen: Map() } }

fn Keys.next(edit self, place: Str) -> Text {
  @times_seen.get_or_insert(place, 0) += 1
  "{place}/{@times_seen[place]}"
}

pub fn read_clauses(line: Str, heading: Str, edit keys: Keys) -> List<Clause> {
  var clauses = List<Clause>()
  for (written, joint) in split_line(line) {
    key = keys.next("{heading}/{written}")
    (tie, words) = tie_and_words(written, joint, clauses)
    var uses = read_uses(words, key, tie == :unnamed_use, heading, edit keys)
    if tie == :mixed_with and edit clauses.last() is some(before) {
      mix(edit before.uses, edit uses)
    }

    clauses.push(Clause { tie, uses })
  }

  clauses
}

// The words are hers, with any name that the clause takes from the one before it.
fn tie_and_words(written: Str, joint: Str, earlier: [Clause]) -> (Tie, Text) {
  if joint == "with" { return (:mixed_with, written) }
  if not (is_plus(joint) and opens_use(written)) { return (:apart, written) }
  if earlier.last()?.uses.last() is some(before) and as_use_of(written, before) is some(words) {
    return (:unnamed_use, words)
  }

  (:named_use, written)
}

// Each use has a key of its own, since an answer about the whole clause could be about any of them.
fn read_uses(
  words: Str,
  key: Str,
  is_second_use: Bool,
  heading: Str,
  edit keys: Keys,
) -> List<Line> {
  uses = uses_in(words)
  if uses.size == 1 { return [read_line(words, key, is_second_use: is_second_use)] }
  var lines = List<Line>()
  for at, use in uses {
    own_key = keys.next("{heading}/{use}/use")
    lines.push(read_line(use, own_key, is_second_use: is_second_use or at > 0))
  }

  lines[0].correction_key = key
  lines
}

fn mix(edit before: [Line], edit added: [Line]) {
  // The water in "1 egg beaten with 1 tbsp water" goes wherever the egg does.
  for edit line in added { line.is_on_the_side = true }

  // The milk has been cut off from its purpose in "milk with 1 tsp sugar, for brushing".
  if added[0].is_for_brushing { before[before.size - 1].is_for_brushing = true }
}

// "2 eggs plus 1 yolk" is two clauses, but "1 cup buttermilk, or 1 cup milk plus 1 tbsp vinegar" is
// one. Each comes with the word before it, such as "with".
fn split_line(line: Str) -> List<(Str, Text)> {
  if line.is_blank() { return [] }
  tokens = tokenize(line)
  mentions = find_mentions(tokens)
  pluses = second_uses(tokens, mentions)
  var clauses = List<(Str, Text)>(), first = 0
  for at, token in tokens {
    if token.text is "(" | "or" { break }
    if token.text is not "and" | "plus" | "with" | "+" | "&" | "," | ";" { continue }
    if read_amount(tokens, at + 1) is none { continue }
    is_after_name = mentions.any(mention => first <= mention.first < at)
    is_after_use =
      pluses.any(plus => plus + 1 == first) and (read_amount(tokens, first)?.end else first) <= at
    if not (is_after_name or is_after_use) { continue }

    // In "Butter, 100 g, plus more for the cake tin", the 100 g isn't of cake.
    end = pluses.first_where(plus => token.text == "," and plus > at) else tokens.size
    if not mentions.any(mention => at < mention.first < end) { continue }

    clause = line[tokens[first].start..token.start].trim().trim_suffix(",")
    clauses.push((clause, text_at(tokens, first - 1)))
    first = at + 1
  }

  last = tokens.get(first) else return clauses
  clauses.push((line[last.start..], text_at(tokens, first - 1)))
  clauses
}
