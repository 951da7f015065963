// Reads a whole ingredient list, which may be in parts such as a cake and its frosting.

import ./amounts { read_amount }
import ./clauses { Clause, Keys, read_clauses }
import ./corrections { as_she_has_said }
import ./ingredients { Ingredient, Kind }
import ./labels { Label }
import ./lines { Line }
import ./measures { Units }
import ./mentions { find_mentions }
import ./numbers { read_fraction }
import ./purposes { says_brushing }
import ./tokens { Token, tokenize }

// Each part is cooked in its own way and balanced by itself. The first may have no heading.
pub data Part { heading: Text, lines: List<Line> }
pub data Recipe { parts: List<Part>, units: Units }

// `corrections` has what the cook has said that a line is, by its correction key, and `labels`
// what she has said of its label, by its label key.
pub fn read_recipe(
  text: Str,
  corrections: Map<Text, Ingredient> = Map(),
  labels: Map<Text, Label> = Map(),
) -> Recipe {
  written = read_parts(text)
  units = usual_units(written)
  var parts = List<Part>()
  for part in take written {
    WrittenPart { heading, clauses } = take part
    parts.push(Part { heading, lines: as_she_has_said(clauses, corrections, labels) })
  }

  Recipe { parts, units }
}

pub fn Recipe.lines(self) -> List<Line> { @parts.flat_map(part => part.lines) }

pub fn Part.has(self, ingredient: Ingredient) -> Bool {
  @lines.any(line => line.ingredient == ingredient)
}

pub fn Part.has_kind(self, kind: Kind) -> Bool { @lines.any(line => line.ingredient?.kind == kind) }

// A part as her words alone give it, before anything that she has said of them.
data WrittenPart { heading: Text, clauses: List<Clause> }

fn read_parts(text: Str) -> List<WrittenPart> {
  var parts: List<WrittenPart> = [WrittenPart { heading: "", clauses: [] }], keys = Keys()
  for written in text.lines() {
    (heading, rest) = cut_heading(without_bullet(written))
    if heading is some(words) { parts.push(WrittenPart { heading: words, clauses: [] }) }
    edit part = parts[parts.size - 1]
    var clauses = read_clauses(rest, part.heading, edit keys)
    if heading is some(words) { take_purpose_from(words, edit clauses) }
    part.clauses.append(clauses)
  }

  parts.retain(part => not part.clauses.is_empty())
  parts
}

// The milk has been cut off from its purpose in "For brushing: milk".
fn take_purpose_from(heading: Str, edit clauses: [Clause]) {
  if clauses.is_empty() or not says_brushing(tokenize(heading)) { return }
  for edit clause in clauses {
    for edit use in clause.uses { use.is_for_brushing = true }
  }
}

fn usual_units(parts: [WrittenPart]) -> Units {
  units = parts.flat_map(
    part => part.clauses.flat_map(clause => clause.uses.filter_map(use => use.amount?.units))
  )
  if units.count(each_one => each_one == :metric) * 2 > units.size { :metric } else { :cups }
}

pub fn without_bullet(written: Str) -> Str {
  line = written.trim()
  for bullet in ["-", "*", "•", "–", "·", "▢", "☐"] {
    if line.strip_prefix(bullet) is some(rest) { return rest.trim() }
  }

  (number, some(rest)) = line.cut_text(". ") else return line
  if number.parse_digits(10) is none { line } else { rest.trim() }
}

// "Frosting:" and "For the frosting" are headings, and "For the glaze: 1 egg" starts with one.
fn cut_heading(line: Str) -> (Str?, Str) {
  lower = line.lower_ascii()
  if lower is "ingredients" | "ingredients:" { return (none, "") }
  tokens = tokenize(line)
  starts_with_figure = line.bytes.first() is some('0'..='9') or read_fraction(tokens, 0)?.end == 1
  if starts_with_figure { return (none, line) }
  (before, after) = line.cut(':')
  is_heading = match after {
    some(rest) => rest.is_blank() or lower.starts_with("for ")
    none => lower.starts_with("for the ")
      and not line.bytes.any(byte => byte is '0'..='9' | ',')
      and not lists_food(line, tokens)
  }

  if is_heading { (before.trim(), (after else "").trim()) } else { (none, line) }
}

// As "For the top a little butter" and "For the pan - butter" do.
fn lists_food(line: Str, tokens: [Token]) -> Bool {
  food = find_mentions(tokens).last() else return false
  for at, token in tokens[..food.first] {
    is_dash = token.text == "-" and line[..token.start].ends_with(" ")
    if is_dash or token.text is "a" | "some" or read_amount(tokens, at) is not none { return true }
  }

  false
}
