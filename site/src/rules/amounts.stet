// Reads amounts the way that recipes write them, such as "1½ cups" or "2 (8 oz) packages".

import ./ingredients { Ingredient }
import ./measures { Units, Volume, cup, tablespoon, teaspoon, volume_of }
import ./numbers
import ./tokens { Read, Token, text_at }

pub type Dimension = volume | weight | count

// The size is in microliters, milligrams or thousandths of a thing. Spoons belong to neither system
// of units, since every cook uses them. `things` is the 3 of "3 (150 g)", in thousandths.
pub data Amount { size: Volume, dimension: Dimension, units: Units? = none, things: Volume? = none }

// This is 100 liters or kilograms. Anything larger is a slip of the keyboard.
pub const largest = 100_000_000

pub spec fn Amount.is_in_range(self) -> Bool {
  @size <= largest and (@things else 0) <= numbers.largest_number
}

table unit(word: Str) -> Amount? {
  "pinch" or "pinches" or "dash"         => Amount { size: teaspoon / 16, dimension: :volume }
  "t" or "tsp" or "tsps" or "teaspoon" or "teaspoons" => Amount { size: teaspoon, dimension: :volume }
  "tbsp" or "tbsps" or "tbs" or "tb" or "tbl" or "tablespoon" or "tablespoons" => Amount { size: tablespoon, dimension: :volume }
  "c" or "cup" or "cups"                 => customary(cup, :volume)
  "stick" or "sticks"                    => customary(cup / 2, :volume)
  "fl" or "fluid"                        => customary(cup / 8, :volume)
  "pint" or "pints" or "pt"              => customary(cup * 2, :volume)
  "quart" or "quarts" or "qt"            => customary(cup * 4, :volume)
  "oz" or "ounce" or "ounces"            => customary(28_350, :weight)
  "lb" or "lbs" or "pound" or "pounds"   => customary(453_600, :weight)
  "ml" or "milliliters" or "millilitres" => metric(1000, :volume)
  "cl"                                   => metric(10_000, :volume)
  "dl"                                   => metric(100_000, :volume)
  "l" or "liter" or "liters" or "litre" or "litres" => metric(1_000_000, :volume)
  "g" or "gr" or "gram" or "grams"       => metric(1000, :weight)
  "kg" or "kilo" or "kilos"              => metric(1_000_000, :weight)
  "dozen"                                => Amount { size: 12_000, dimension: :count }
  _                                      => none
}

pub fn is_unit(word: Str) -> Bool { unit(word) is not none }

fn customary(size: Volume, dimension: Dimension) -> Amount {
  Amount { size, dimension, units: :cups }
}

fn metric(size: Volume, dimension: Dimension) -> Amount {
  Amount { size, dimension, units: :metric }
}

pub const containers: List<Text> = [
  "can", "cans", "tin", "tins", "package", "packages", "pkg", "pkgs", "carton", "cartons", "tub",
  "tubs", "block", "blocks", "jar", "jars", "container", "containers", "bag", "bags",
]

// Reads the amount that starts at a token, with anything after it that only says it again.
pub fn read_amount(tokens: [Token], at: Size) -> Read<Amount>? {
  claim if result is some(found) { found.value.is_in_range() }

  first = try (read_pack_count(tokens, at) else read_simple(tokens, at))
  whole = if first.value.dimension == :count {
    with_size_of_each(tokens, first)
  } else {
    with_second_part(tokens, first)
  }

  if whole.value.size > largest { return none }
  Read { value: whole.value, end: past(tokens, past_restatement(tokens, whole.end), ["of"]) }
}

// Reads a number and its unit, if it has one.
fn read_simple(tokens: [Token], at: Size) -> Read<Amount>? {
  claim if result is some(found) {
    limit = if found.value.dimension == :count { numbers.largest_number } else { largest }
    found.value.size <= limit and found.value.things is none and at < found.end <= tokens.size
  }

  number = try numbers.read_number(tokens, at)
  one = read_unit(tokens, number.end) else {
    count = if is_ordinal(tokens, at) { 1000 } else { number.value }
    return Read { value: Amount { size: count, dimension: :count }, end: number.end }
  }

  part = fraction_after_unit(tokens, one.end)
  size = one.value.size * (number.value + (part?.value else 0)) / 1000
  if size > largest { return none }
  Read { value: Amount { ..one.value, size }, end: part?.end else one.end }
}

// "A third egg" is a whole one.
fn is_ordinal(tokens: [Token], at: Size) -> Bool {
  text_at(tokens, at) == "a"
    and text_at(tokens, at + 1) == "third"
    and text_at(tokens, at + 2) != "of"
}

fn read_unit(tokens: [Token], from: Size) -> Read<Amount>? {
  at = past(tokens, from, ["-", "a", "of", "heaped", "heaping", "level", "scant", "generous"])
  Read {
    value: try unit(text_at(tokens, at)),
    end: past(tokens, at + 1, [".", "oz", "ounce", "ounces"]),
  }
}

// Reads the end of "a stick and a half". In "1 cup and a half teaspoon" it's a second amount.
fn fraction_after_unit(tokens: [Token], at: Size) -> Read<Size>? {
  if text_at(tokens, at) != "and" { return none }
  part = try numbers.read_fraction(tokens, at + 1)
  if read_unit(tokens, part.end) is none { part } else { none }
}

// "2-3 oz packages" and "1-8 oz" start with a count, but "2-3 oz" and "6-8 oz tub" are ranges.
fn read_pack_count(tokens: [Token], at: Size) -> Read<Amount>? {
  count = try text_at(tokens, at).to_int()
  if not (1 <= count <= 12) or text_at(tokens, at + 1) != "-" { return none }
  number = try numbers.read_number(tokens, at + 2)
  one = try read_unit(tokens, number.end)

  // "1-1/2 lb" is one number.
  if number.value < 1000 { return none }
  is_too_wide = number.value >= 4 * count * 1000
  next = text_at(tokens, one.end)
  is_packs = if containers.has(next) {
    count == 1 or next.ends_with("s") or is_too_wide
  } else {
    one.value.dimension == :weight and is_too_wide
  }

  if not is_packs { return none }
  Read { value: Amount { size: count * 1000, dimension: :count }, end: at + 2 }
}

// "2 (8 oz) packages" and "2 cans (8 oz each)" are both 16 oz.
fn with_size_of_each(tokens: [Token], count: Read<Amount>) -> Read<Amount> {
  proved require count.value.size <= numbers.largest_number

  size_at = past(tokens, count.end, containers + ["(", "x"])
  each_one = read_simple(tokens, size_at) else return count
  if each_one.value.dimension == :count { return count }
  end = past(tokens, each_one.end, containers + ["each", ")"])
  is_loose_bracket = text_at(tokens, size_at - 1) == "("
    and not tokens[count.end..end].any(token => containers.has(token.text))
  Read {
    value: Amount {
      ..each_one.value,
      size: each_one.value.size * count.value.size / 1000,
      things: if is_loose_bracket { count.value.size } else { none },
    },
    end,
  }
}

// Takes in the rest of "1 cup plus 2 tbsp", "1 cup minus 1 tbsp" or "1 lb 4 oz".
fn with_second_part(tokens: [Token], first: Read<Amount>) -> Read<Amount> {
  (sign, second_at) = match text_at(tokens, first.end) {
    "plus" | "+" | "and" => (1, first.end + 1)
    "minus" | "less" => (-1, first.end + 1)
    _ if text_at(tokens, first.end + 1) == "oz" and first.value.units == :cups => (1, first.end)
    else => return first
  }

  second = read_simple(tokens, second_at) else return first
  size = first.value.size + sign * second.value.size
  if second.value.dimension != first.value.dimension or size <= 0 { return first }
  Read { value: Amount { ..first.value, size }, end: second.end }
}

// Skips the second amount in "1 cup (240 ml)" or "200g/7oz".
fn past_restatement(tokens: [Token], at: Size) -> Size {
  if text_at(tokens, at) is not "(" | "/" { return at }
  again = read_simple(tokens, past(tokens, at + 1, ["about"])) else return at
  if text_at(tokens, at) == "/" { return again.end }
  closing = tokens[again.end..].find_where(token => token.text == ")") else return at
  again.end + closing + 1
}

// Nobody measures 30 cups, so "45 C" is in Celsius.
pub fn is_temperature(tokens: [Token], at: Size) -> Bool {
  number = numbers.read_number(tokens, at) else return false
  next = text_at(tokens, number.end)
  next is "°" | "º" | "degrees" | "f" or (next == "c" and number.value >= 30_000)
}

pub fn past(tokens: [Token], start: Size, skipped: [Text]) -> Size {
  var at = start
  while at < tokens.size and skipped.has(tokens[at].text) { at += 1 }
  at
}

pub spec fn Amount.microliters(self, ingredient: Ingredient) -> Int {
  if (@things, volume_of_one(ingredient)) is (some(count), some(one)) { return count * one / 1000 }
  match @dimension {
    :volume => @size
    :weight => @size * 240 / ingredient.cup
    :count => @size * (volume_of_one(ingredient) else 0) / 1000
  }
}

// This is none for a count of something that has no usual size, such as "1 can milk".
pub fn Amount.volume(self, ingredient: Ingredient) -> Volume? {
  claim (result else 0) == @microliters(ingredient) and result != some(0)

  volume = match @dimension {
    // The weight in "3 (150 g) eggs" may be that of each or of all, but the count is sure.
    _ if (@things, volume_of_one(ingredient)) is (some(count), some(one)) => count * one / 1000
    :volume => @size
    :weight => volume_of(@size, ingredient)
    :count => @size * (try volume_of_one(ingredient)) / 1000
  }

  if volume > 0 { volume } else { none }
}

pub const large_egg = 50_000

table volume_of_one(ingredient: Ingredient) -> Volume? {
  :egg       => large_egg
  :egg_yolk  => 17_000
  :egg_white => 33_000
  :banana    => cup / 2
  _          => none
}
