// The lines of the ingredient list as the method sees them, each with what became of it.

import ./amounts { Amount }
import ./avoided_lines { is_kept_by_label }
import ./balance { Item }
import ./foods { Food }
import ./ingredients { Ingredient }
import ./lines { Line }
import ./measures { Measure, Units, Volume }
import ./mentions { Mention, find_mentions, stem }
import ./mixtures { is_allowed }
import ./naming { Naming, naming_of }
import ./oils { is_oil }
import ./plans { Plan }
import ./rewritten_parts { RewrittenPart }
import ./tokens { Token, tokenize }

// A line of the old list, and what became of it.
pub data Source {
  line: Line,
  // This is :checked for a line that's kept because of its label.
  listed: Ingredient,
  // These come before the name on the line, as "chicken" does in "chicken stock".
  own_words: List<Text>,
  naming: Naming,
  // This is none if the line is kept.
  plan: Plan?,
  // This is the first thing that the new list has for the line, which the method names.
  item: Item?,
  units: Units,
}

pub fn sources_of(parts: [RewrittenPart], avoided: [Food]) -> List<Source> {
  // So the method can only name a swap that the list has.
  claim every source in result {
    any done in parts {
      any at, line in done.part.lines {
        line == source.line
          and if is_kept_by_label(line, avoided) {
            source.listed == :checked
          } else {
            line.ingredient == source.listed
          }
          and at < done.replacements.size
          and source.plan == done.replacements[at]?.plan
      }
    }
  }

  var sources = List<Source>()
  for done in parts {
    for at, line in done.part.lines {
      ingredient = line.ingredient else continue
      sources.push(Source {
        line,
        listed: if is_kept_by_label(line, avoided) { :checked } else { ingredient },
        own_words: words_before_name(line),
        naming: naming_of(line),
        plan: done.replacements[at]?.plan,
        item: done.items.first_where(item => item.line == some(at)),
        units: done.units,
      })
    }
  }

  sources
}

fn words_before_name(line: Line) -> List<Text> {
  tokens = tokenize(line.name)
  is_an_oil = line.ingredient is some(listed) and is_oil(listed)
  name = find_mentions(tokens).first_where(
    one => one.ingredient == line.ingredient or (is_an_oil and is_oil(one.ingredient))
  ) else return []
  tokens[..name.first].map(token => token.text).filter(word => word is not "," | "and" | "or")
}

// What a step calls the line if it's kept.
pub fn Source.name(self) -> Text {
  if @line.is_corrected or @naming.read_as != @listed { @listed.label } else { @naming.name }
}

// What she calls a line that isn't kept, where only her correction says that it's an avoided food.
pub fn Source.her_word(self, avoided: [Food]) -> Text? {
  names_avoided = @naming.read_as is some(named) and not is_allowed(named, avoided)
  if @line.is_corrected and @plan is not none and not names_avoided {
    @naming.last_word
  } else {
    none
  }
}

// "Chill the cake" doesn't mean her graham crackers, though the table has the two as one.
pub fn Source.answers_to(self, tokens: [Token], name: Mention) -> Bool {
  word = tokens[name.first].text
  if name.first != name.last or word is not "cake" | "cakes" | "cookie" | "cookies" { return true }
  tokenize(@line.text).any(token => stem(token.text) == stem(word))
}

// It was replaced, and not left out.
pub spec fn Source.has_swap(self) -> Bool { @plan is some(plan) and not plan.swaps.is_empty() }

// What a step calls its replacement. It's none if the line is kept or left out.
pub fn Source.new_name(self) -> Text? {
  claim (result is not none) == @has_swap()

  @plan?.swaps.first()?.name
}

// It was replaced by a batch.
pub fn Source.is_made(self) -> Bool { @plan?.swaps.first()?.is_batch == true }

// It was replaced, or adjusted for balance.
pub fn Source.is_changed(self) -> Bool {
  @plan is not none or @item?.quantity is some(:measured(_))
}

// What the new list has for an amount of the old line. It's none if that can't be worked out.
pub fn Source.share(self, amount: Amount?, named: Ingredient) -> Measure? {
  item = try @item
  :measured(measure) = item.quantity else return none
  if @plan is some(plan) and plan.swaps[0].portions.size > 1 { return none }
  (part, whole) = (try @volume_asked(try amount, named), try @line.volume())

  // Thirds are read to three places, so "5 tbsp + 1 tsp" has to pass for all of "1/3 cup".
  is_all = (part - whole).abs() * 500 <= whole
  if part > whole and not is_all { return none }
  units = @line.units_for(item.ingredient, @units)
  measure.share(if is_all { whole } else { part }, whole, item.ingredient, units)
}

// A yolk is a part of a whole egg, and no part of a white.
fn Source.volume_asked(self, amount: Amount, named: Ingredient) -> Volume? {
  if named is not :egg_yolk | :egg_white { return amount.volume(@listed) }
  if @listed == :egg or @listed == named { amount.volume(named) } else { none }
}
