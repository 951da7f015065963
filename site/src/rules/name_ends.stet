// Says where a line's name ends. That depends on what the name is wanted for, since a mistake costs
// something different each time. The differences change answers, so the rows can't be merged.
//
// The table has the words that end a name. Each function says why it has those, and where it starts
// to look for them.

import ./everyday_words { only_leads_in }
import ./mentions { Mention, find_mentions, is_telling_word, main_mention }
import ./tokens { Token }

type WantedFor = doubts | correction | corrected_use | label | steps | her_word | second_use | batch

table ends_name(wanted_for: WantedFor, word: Str) -> Bool {
  :doubts        | "," or "(" or "for" or "to" or "at" => true
  :correction    | "," or "(" or "[" or "with"         => true
  :corrected_use | "," or "(" or "[" or "with" or "for" or "to" => true
  :label         | "with"                              => true
  :steps         | "for" or "to" or "with" or "without" or "no" => true
  :her_word      | "," or "("                          => true
  :second_use    | "," or "(" or "[" or "for" or "to" or ";" or "plus" or "+" => true
  :batch         | "," or "(" or "for" or "to" or "or" => true
  _              | _                                   => false
}

// An unknown word in the name puts in doubt what the line is, as in "milk with Nesquik". The rest
// is a remark, which only says how it's prepared or used, as in "milk at blood heat". With no known
// food, all of the line is its name.
pub fn end_for_doubts(tokens: [Token], mentions: [Mention]) -> Size {
  first = mentions.first() else return tokens.size
  end_from(tokens, first.last + 1, :doubts)
}

// A correction speaks for the name, but not for what the thing comes with, as in "potato, mashed
// with milk". What it's for isn't in it, so "potato for the cream sauce" is all name. A second use
// has lost the comma that she wrote before its purpose, so there "for" and "to" stand in for that.
pub fn end_for_correction(tokens: [Token], mentions: [Mention], is_second_use: Bool) -> Size {
  first = mentions.first() else return tokens.size

  // The bracket in "1 cup (240 ml) milk" and the comma in "cold, unsalted butter" end nothing. But
  // a food that's inside such a bracket is no part of the name.
  lead = tokens[..first.first].find_where(token => not only_leads_in(token)) else first.first
  depth = tokens[..lead].count(token => token.text is "(" | "[")
    - tokens[..lead].count(token => token.text is ")" | "]")
  if depth > 0 { return lead }
  end_from(tokens, lead, if is_second_use { :corrected_use } else { :correction })
}

// A yes about a label speaks for the unknown words of a name, but not for the Boursin in "bread
// with Boursin". It's given just those words, so the name has ended at any remark already.
pub fn end_for_label(unknown_in_name: [Text]) -> Size? {
  unknown_in_name.find_where(word => ends_name(:label, word.lower_ascii()))
}

// A step is matched to a line's words, and a second use to the first's. So this leaves out those
// about another food, as in "margarine, for the cake tin" and "wafers, made without milk", but
// keeps a second choice, as in "butter (or margarine)".
pub fn end_for_steps(tokens: [Token]) -> Size {
  // "Cup-for-cup flour" is one name. But the first known food may not be the line's own, as in
  // "Stork, for the cake tin".
  first_known = find_mentions(tokens).first()?.first else 0
  from = if tokens[..first_known].any(token => token.text == "the") { 0 } else { first_known }
  end_from(tokens, from, :steps)
}

// Her word for a line is the last of its name, which is "Stork" in "Stork, warmed through". It's
// given the name that steps are matched to, and the food may be unknown, so any word that isn't a
// plain one starts it.
pub fn end_for_her_word(tokens: [Token]) -> Size {
  from = tokens.find_where(is_telling_word) else return tokens.size
  end_from(tokens, from, :her_word)
}

// A second use is written out with the first's name, but not with how that's prepared or what it's
// for. So "butter or margarine, softened" lends it "butter or margarine".
pub fn end_for_second_use(tokens: [Token]) -> Size {
  end_from(tokens, main_mention(tokens, find_mentions(tokens))?.last else 0, :second_use)
}

// The name tells what a batch's line counts, which isn't the box in "2 pie crusts (1 box)" or the
// sheet in "1 pie crust or sheet of pastry".
pub fn end_for_batch(tokens: [Token]) -> Size {
  end_from(tokens, find_mentions(tokens).first()?.last else 0, :batch)
}

// The position of the first token after the name, looking from the token `from` on.
fn end_from(tokens: [Token], from: Size, wanted_for: WantedFor) -> Size {
  size =
    tokens[from..].find_where(token => ends_name(wanted_for, token.text)) else return tokens.size
  from + size
}
