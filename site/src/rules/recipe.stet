// Reads a whole ingredient list, which may be in parts such as a cake and its frosting.

import ./amounts { read_amount }
import ./ingredients { Ingredient, Kind }
import ./labels { Label }
import ./line_reader { read_line }
import ./lines { Line }
import ./measures { Units }
import ./mentions { find_mentions }
import ./naming { is_more_of }
import ./numbers { read_fraction }
import ./purposes { says_brushing }
import ./separated_eggs { yolks_and_whites }
import ./tokens { Token, text_at, tokenize }
import ./uses { as_use_of, is_plus, opens_use, second_uses, uses_in }

// Each part is cooked in its own way and balanced by itself. The first may have no heading.
pub data Part { heading: Text, lines: List<Line> }
pub data Recipe { parts: List<Part>, units: Units }

// `corrections` has what the cook has said that a line is, by its correction key, and `labels`
// what she has said of its label, by its label key.
pub fn read_recipe(
  text: Str,
  corrections: Map<Text, Ingredient> = Map(),
  labels: Map<Text, Label> = Map(),
) -> Recipe {
  var parts: List<Part> = [Part { heading: "", lines: [] }]
  var times_seen = Map<Text, Int>()
  for written in text.lines() {
    (heading, rest) = cut_heading(without_bullet(written))
    if heading is some(words) { parts.push(Part { heading: words, lines: [] }) }
    edit part = parts[parts.size - 1]

    // A second use of a food is whatever she has said the first is, unless it's corrected itself.
    var correction: Ingredient? = none
    var first_use: Line? = none
    for (piece, joint) in split_line(rest) {
      key = next_key("{part.heading}/{piece}", edit times_seen)

      // "2 tbsp for brushing the pastry" has been cut off already, since it names a food.
      first = if is_plus(joint) { part.lines.last() } else { none }
      words = if first is some(line) { as_use_of(piece, line) } else { "{piece}" }
      if words == piece { correction = none }
      if not (is_plus(joint) and opens_use(piece)) { first_use = none }
      correction = corrections.get(key) else correction
      uses = read_uses(words, key, words != piece, part.heading, edit times_seen)
      for use in uses {
        // What she says of her margarine doesn't go for "plus extra butter for the pan".
        if correction is not none and not is_more_of(use, uses[0]) { correction = none }
        is_really = corrections.get(use.correction_key) else correction
        var line = if is_really is some(ingredient) { use.corrected_to(ingredient) } else { use }

        // The water in "1 egg beaten with 1 tbsp water" goes wherever the egg does.
        if joint == "with" { line.is_on_the_side = true }

        // The milk has been cut off from its purpose in "For brushing: milk", and in "milk with
        // 1 tsp sugar, for brushing".
        if heading is some(label) and says_brushing(tokenize(label)) { line.is_for_brushing = true }
        is_mixed_with = joint == "with" and use.correction_key == key
        if is_mixed_with and line.is_for_brushing and edit part.lines.last() is some(before) {
          before.is_for_brushing = true
        }

        line.label_key = label_key(line, first_use)
        line.label = labels.get(line.label_key)
        if first_use is none { first_use = line }
        part.lines.push(line)
      }
    }
  }

  parts.retain(part => not part.lines.is_empty())
  units = usual_units(parts)

  // This comes last, so that a second use is of the whole eggs.
  for edit part in parts {
    part.lines = part.lines.flat_map(line => separated(line, corrections))
  }

  Recipe { units, parts }
}

// The yolks and the whites are each corrected by themselves.
fn separated(line: Line, corrections: Map<Text, Ingredient>) -> List<Line> {
  parts = yolks_and_whites(line)
  if parts.size == 1 { return parts }
  parts.map(part => if corrections.get(part.correction_key) is some(meant) {
    part.corrected_to(meant)
  } else {
    part
  })
}

// More of the same thing comes out of the same packet.
fn label_key(line: Line, first_use: Line?) -> Text {
  if first_use is some(first) and first.is_ready_made() and is_more_of(line, first) {
    return first.label_key
  }

  line.correction_key
}

// A key doesn't depend on a line's position, so answers survive edits to other lines.
fn next_key(place: Str, edit times_seen: Map<Text, Int>) -> Text {
  times_seen.get_or_insert(place, 0) += 1
  "{place}/{times_seen[place]}"
}

// Each use has a key of its own, since an answer about the whole line could be about any of them.
fn read_uses(
  words: Str,
  key: Str,
  is_second_use: Bool,
  heading: Str,
  edit times_seen: Map<Text, Int>,
) -> List<Line> {
  uses = uses_in(words)
  if uses.size == 1 { return [read_line(words, key, is_second_use: is_second_use)] }
  var lines = List<Line>()
  for at, use in uses {
    own_key = next_key("{heading}/{use}/use", edit times_seen)
    lines.push(read_line(use, own_key, is_second_use: is_second_use or at > 0))
  }

  lines[0].correction_key = key
  lines
}

pub fn Recipe.lines(self) -> List<Line> { @parts.flat_map(part => part.lines) }

pub fn Part.has(self, ingredient: Ingredient) -> Bool {
  @lines.any(line => line.ingredient == ingredient)
}

pub fn Part.has_kind(self, kind: Kind) -> Bool { @lines.any(line => line.ingredient?.kind == kind) }

fn usual_units(parts: [Part]) -> Units {
  units = parts.flat_map(part => part.lines.filter_map(line => line.amount?.units))
  if units.count(each_one => each_one == :metric) * 2 > units.size { :metric } else { :cups }
}

pub fn without_bullet(written: Str) -> Str {
  line = written.trim()
  for bullet in ["-", "*", "•", "–", "·", "▢", "☐"] {
    if line.strip_prefix(bullet) is some(rest) { return rest.trim() }
  }

  (number, some(rest)) = line.cut_text(". ") else return line
  if number.parse_digits(10) is none { line } else { rest.trim() }
}

// "Frosting:" and "For the frosting" are headings, and "For the glaze: 1 egg" starts with one.
fn cut_heading(line: Str) -> (Str?, Str) {
  lower = line.lower_ascii()
  if lower is "ingredients" | "ingredients:" { return (none, "") }
  tokens = tokenize(line)
  starts_with_figure = line.bytes.first() is some('0'..='9') or read_fraction(tokens, 0)?.end == 1
  if starts_with_figure { return (none, line) }
  (before, after) = line.cut(':')
  is_heading = match after {
    some(rest) => rest.is_blank() or lower.starts_with("for ")
    none => lower.starts_with("for the ")
      and not line.bytes.any(byte => byte is '0'..='9' | ',')
      and not lists_food(line, tokens)
  }

  if is_heading { (before.trim(), (after else "").trim()) } else { (none, line) }
}

// As "For the top a little butter" and "For the pan - butter" do.
fn lists_food(line: Str, tokens: [Token]) -> Bool {
  food = find_mentions(tokens).last() else return false
  for at, token in tokens[..food.first] {
    is_dash = token.text == "-" and line[..token.start].ends_with(" ")
    if is_dash or token.text is "a" | "some" or read_amount(tokens, at) is not none { return true }
  }

  false
}

// "2 eggs plus 1 yolk" is two lines, but "1 cup buttermilk, or 1 cup milk plus 1 tbsp vinegar" is
// one.
// Each piece comes with the word before it, such as "with".
fn split_line(line: Str) -> List<(Str, Text)> {
  if line.is_blank() { return [] }
  tokens = tokenize(line)
  mentions = find_mentions(tokens)
  pluses = second_uses(tokens, mentions)
  var pieces = List<(Str, Text)>(), first = 0
  for at, token in tokens {
    if token.text is "(" | "or" { break }
    if token.text is not "and" | "plus" | "with" | "+" | "&" | "," | ";" { continue }
    if read_amount(tokens, at + 1) is none { continue }
    is_after_name = mentions.any(mention => first <= mention.first < at)
    is_after_use =
      pluses.any(plus => plus + 1 == first) and (read_amount(tokens, first)?.end else first) <= at
    if not (is_after_name or is_after_use) { continue }

    // In "Butter, 100 g, plus more for the cake tin", the 100 g isn't of cake.
    end = pluses.first_where(plus => token.text == "," and plus > at) else tokens.size
    if not mentions.any(mention => at < mention.first < end) { continue }

    piece = line[tokens[first].start..token.start].trim().trim_suffix(",")
    pieces.push((piece, text_at(tokens, first - 1)))
    first = at + 1
  }

  last = tokens.get(first) else return pieces
  pieces.push((line[last.start..], text_at(tokens, first - 1)))
  pieces
}
