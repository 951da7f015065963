// Rewrites a recipe's method, so that it names the replacements.

import ./foods { Food }
import ./ingredients { Ingredient }
import ./mentions { Mention, find_mentions }
import ./mixtures { is_allowed }
import ./plans { Plan }
import ./recipe { without_bullet }
import ./rewrite { RewrittenPart }
import ./tokens { Token, text_at, tokenize }

// A forbidden piece names something avoided that has no replacement in the ingredient list.
pub type Piece = plain(Text) | reworded(Text) | forbidden(Text)

pub fn rewrite_method(method: Str, parts: [RewrittenPart], avoided: [Food]) -> List<List<Piece>> {
  steps = method.lines().map(line => without_bullet(line)).filter(step => not step.is_blank())
  steps.map(step => rewrite_step(step, parts, avoided))
}

fn rewrite_step(step: Str, parts: [RewrittenPart], avoided: [Food]) -> List<Piece> {
  tokens = tokenize(step)
  var pieces = List<Piece>(), done = 0
  for mention in find_mentions(tokens) {
    if is_allowed(mention.ingredient, avoided) { continue }
    (start, end) = (tokens[mention.first].start, tokens[mention.last].end)
    piece = reworded(step[start..end], mention, tokens, parts) else continue
    pieces.extend([:plain(step[done..start]), piece])
    done = end
  }

  pieces + [:plain(step[done..])]
}

// This is none where the words can stay as they are.
fn reworded(words: Str, mention: Mention, tokens: [Token], parts: [RewrittenPart]) -> Piece? {
  if as_verb(mention, tokens) is some(verb) { return :reworded(cased_like(words, verb)) }
  plans = plans_for(mention.ingredient, parts)

  // In "bake the cookies", those are the dish itself.
  is_dish = mention.ingredient is :rich_baking | :bread | :pastry | :custard
  if plans.is_empty() and is_dish { return none }
  names = Set.of(plans.filter_map(plan => plan.swaps.first()?.name))
  if names.is_empty() { return :forbidden(words) }
  if names.size > 1 or plans.any(plan => plan.swaps.is_empty()) {
    return :reworded("{words} replacement")
  }

  :reworded(cased_like(words, plans[0].swaps[0].name))
}

// Nobody needs dairy to cream the sugar, and a pan can be greased with something else.
fn as_verb(mention: Mention, tokens: [Token]) -> Str? {
  word = text_at(tokens, mention.first)
  if word == "buttered" { return "greased" }
  before = text_at(tokens, mention.first - 1)
  after = text_at(tokens, mention.last + 1)
  is_clause_start = before is "" | "." | "," | ";" | ":" | "and" | "then" | "lightly" | "generously"
  has_object = after is "the" | "a" | "an" | "together" | "two" | "your" | "butter" | "sugar"
  if mention.first != mention.last or not is_clause_start or not has_object { return none }
  match word {
    "cream" => "beat"
    "butter" => "grease"
    else => none
  }
}

// A method is loose with names, and says "the eggs" for yolks or "the cheese" for parmesan.
fn plans_for(named: Ingredient, parts: [RewrittenPart]) -> List<Plan> {
  var exact = List<Plan>(), similar = List<Plan>()
  for done in parts {
    for at, line in done.part.lines {
      replacement = done.replacements[at] else continue
      listed = line.ingredient else continue
      is_a_cheese = named == :cheese and listed.kind is :hard_cheese | :soft_cheese
      if listed == named { exact.push(replacement.plan) }
      if is_a_cheese or (listed.kind == named.kind and named.kind != :other) {
        similar.push(replacement.plan)
      }
    }
  }

  if exact.is_empty() { similar } else { exact }
}

fn cased_like(model: Str, words: Str) -> Text {
  if model.get(0) is some('A'..='Z') { "{words[..1].upper_ascii()}{words[1..]}" } else { "{words}" }
}

// A step as plain text, for copying.
pub fn step_words(pieces: [Piece]) -> Text {
  pieces
    .map(piece => match piece {
      :plain(words) | :reworded(words) => "{words}"
      :forbidden(words) => "{words} (leave this out)"
    })
    .join("")
}
