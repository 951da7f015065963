// Reads one line of an ingredient list.

import ./amounts { is_temperature, read_amount }
import ./batch_lines { need_of }
import ./ingredients { Ingredient }
import ./line_amounts {
  find_amount, further_amount, is_more, without_amount, without_bracket, without_number,
}
import ./lines { Line }
import ./mentions { Mention, find_mentions, is_powdered_after, main_mention }
import ./name_ends { end_for_correction }
import ./oils { is_oil, names_other_oil }
import ./purposes { is_on_the_side, says_brushing, says_serving }
import ./ready_made { is_ready_made, still_unknown }
import ./tokens { Token, text_at, tokenize }
import ./unknown_words { unknown_anywhere, unknown_in_name }

pub fn read_line(text: Str, key: Str, is_second_use: Bool = false) -> Line {
  words = without_number(text)
  tokens = tokenize(words)
  found = find_amount(tokens)
  mentions = names_on_line(tokens)
  main = main_mention(tokens, mentions)
  others = mentions.filter(mention => mention != main).map(mention => mention.ingredient)
  part = only_part(tokens, main)
  name = if found is some(place) { without_amount(words, tokens, place) } else { "{words}" }
  ingredient = part else main.map(named => meant_by(named, tokens, mentions))
  var unknown = unknown_in_name(without_bracket(name, is_temperature))
  var anywhere = unknown_anywhere(words, tokens, mentions)
  has_sizes = ingredient is some(thing) and is_ready_made(thing)
  if has_sizes {
    unknown = still_unknown(unknown, tokens)
    anywhere = still_unknown(anywhere, tokens)
  }

  Line {
    key,
    correction_key: key,
    label_key: key,
    text,
    name,
    amount: found?.amount,
    further_amount: if found is none { none } else { further_amount(name, has_sizes) },
    ingredient,
    need: if ingredient is some(thing) { need_of(thing, tokens) } else { none },
    others: others.filter(other => part is none or other.kind != :egg),
    accompaniments: accompaniments(tokens, mentions, is_second_use),
    unknown_words: unknown,
    unknown_in_remarks: anywhere.filter(word => not unknown.has(word)),
    is_other_oil: ingredient is some(thing) and is_oil(thing) and names_other_oil(tokenize(name)),
    is_on_the_side: is_on_the_side(tokens),
    is_for_brushing: says_brushing(tokens),
    is_for_serving: says_serving(tokenize(name)),
  }
}

// "Shortcrust" is a name by itself, but in "1 pie crust (shortcrust)" it's no second food.
fn names_on_line(tokens: [Token]) -> List<Mention> {
  all = find_mentions(tokens)
  thing = main_mention(tokens, all)?.ingredient else return all
  if not is_ready_made(thing) { return all }
  rest = all.filter(name => tokens[name.first].text != "shortcrust")
  if main_mention(tokens, rest)?.ingredient == thing { rest } else { all }
}

fn accompaniments(tokens: [Token], mentions: [Mention], is_second_use: Bool) -> List<Ingredient> {
  name_end = end_for_correction(tokens, mentions, is_second_use)
  mentions.filter(name => name.first >= name_end).map(name => name.ingredient)
}

// "Fresh" adds nothing to most names, but fresh spaghetti has egg in it.
fn meant_by(main: Mention, tokens: [Token], mentions: [Mention]) -> Ingredient {
  if main.ingredient == :sugar and is_powdered_after(tokens, main) { return :powdered_sugar }
  fresh = tokens.find_where(token => token.text == "fresh") else return main.ingredient
  is_said_of_it = fresh < main.first or mentions.all(other => other.first < fresh)
  if main.ingredient == :pasta and is_said_of_it { :egg_pasta } else { main.ingredient }
}

// "3 eggs, yolks only" are three yolks, but "2 eggs (plus 1, yolk only)" aren't two.
fn only_part(tokens: [Token], main: Mention?) -> Ingredient? {
  eggs = try main
  if eggs.ingredient != :egg { return none }
  var is_remark = false
  for at in eggs.last + 1..tokens.size {
    is_other_eggs = read_amount(tokens, at) is some(found)
      and found.value.dimension == :count
      and is_more(tokens, at, found.end)
    if is_other_eggs or tokens[at].text == "or" { return none }
    match (tokens[at].text, text_at(tokens, at + 1)) {
      ("," | "(" | "[", _) => is_remark = true
      ("yolk" | "yolks", "only") if is_remark => return :egg_yolk
      ("white" | "whites", "only") if is_remark => return :egg_white
      else => {}
    }
  }

  none
}
