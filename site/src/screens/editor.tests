import test_tabs { BrowserTab, css, open_tab }
import ./helpers { at_editor, search_field, search_for }

with test_tabs

test "avoided lines are marked as they're typed, and follow the diet" {
  tab = open_tab("/")
  tab.click("Enter a recipe")
  tab.type("Ingredients", "2 eggs\n1 cup peanut butter\n1/4 cup margarine\nmilk")
  expect tab.texts(css(".avoided .text")) == ["2 eggs", "1/4 cup margarine", "milk"]
  expect tab.texts(css(".why")) == [
    "Contains egg.",
    "Often has dairy (whey).",
    "Contains dairy. Give it a weight or a measure, and its replacement will have one too.",
  ]
  tab.click("Dairy")
  tab.click("Peanuts")
  expect tab.texts(css(".avoided .text")) == ["2 eggs", "1 cup peanut butter"]
}

test "a line that the table doesn't know is flagged, and can be corrected and put back" {
  tab = open_tab("/")
  tab.click("Enter a recipe")
  tab.type("Ingredients", "100 g Stork")
  expect tab.texts(css(".caution")) == ["This isn't in the ingredient table, so check its label."]
  tab.click("Change how “100 g Stork” is read")
  tab.type("Search the ingredient table", "oleo")
  expect tab.texts(css("[role=option]")) == ["margarine", "something whose label I've checked"]
  tab.press("enter")
  expect tab.texts(css(".why")) == ["Often has dairy (whey)."] and tab.count(css(".caution")) == 0
  tab.click("Change how “100 g Stork” is read")
  tab.click("Undo my correction")
  expect tab.count(css(".why")) == 0 and tab.count(css(".caution")) == 1
}

// This is how the page saved a recipe when such a line was read as one.
const saved_as_one_line = `{"avoided":["egg","dairy"],"stock":[],"next_id":2,"cards":[{"id":1,"title":"","ingredients":"100 g Stork, plus more for the pan","method":"","corrections":{"/100 g Stork, plus more for the pan/1":"margarine"},"answers":{"dishes":{"":"cake"},"handlings":{"/100 g Stork, plus more for the pan/1":"greasing"}}}]}`

test "a saved line with two uses keeps its correction, and is asked about again" {
  tab = open_tab("/")
  tab.store(:local, "kitchen", saved_as_one_line)
  tab.visit("/recipes/1")
  expect tab.texts(css(".avoided .text")) == ["100 g Stork", "more Stork for the pan"]
  tab.click("Start the interview")
  expect tab.texts(css(".eyebrow")) == ["100 g Stork"]
  tab.click("Your recipe")
  tab.click("Change how “100 g Stork” is read")
  tab.click("Undo my correction")
  expect tab.count(css(".avoided")) == 0 and tab.count(css(".caution")) == 2
}

const stork = "100 g Stork"
const checked_label = "something whose label I've checked"

fn read_as(tab: BrowserTab) -> List<Text> { tab.texts(css(".line button")) }

fn offered(tab: BrowserTab) -> List<Text> { tab.texts(css("[role=option]")) }

test "typing an ingredient's name and Enter gives that ingredient" {
  tab = at_editor(stork, "")
  for name in [
    "margarine", "butter", "cream", "cheese", "chocolate", "bread", "oat milk", "sugar",
  ] {
    search_for(tab, stork, name)
    tab.press("enter")
    expect read_as(tab) == [name]
  }
}

test "names that begin with what's typed come before those that have it further in" {
  tab = at_editor(stork, "")
  search_for(tab, stork, "choc")
  expect offered(tab)
    == ["chocolate", "chocolate hazelnut spread", "dairy-free chocolate", checked_label]
  tab.type(search_field, "marg")
  expect offered(tab) == ["margarine", "dairy-free butter", checked_label]
  tab.press("down")
  tab.press("enter")
  expect read_as(tab) == ["dairy-free butter"]
}

test "a name is found whatever its capitals, hyphens and plural" {
  tab = at_editor(stork, "")
  for (typed, label) in [
    ("eggs", "egg"),
    ("Chocolate chips", "chocolate"),
    ("walnuts", "nuts"),
    ("dairy free butter", "dairy-free butter"),
  ] {
    search_for(tab, stork, typed)
    tab.press("enter")
    expect read_as(tab) == [label]
  }
}

const nothing_found = "Nothing in the table has that name."

fn is_box_open(tab: BrowserTab) -> Bool { tab.count(css("dialog")) == 1 }

test "Enter changes nothing in an empty box, or for a word that isn't found" {
  tab = at_editor(stork, "")
  tab.click("Change how “{stork}” is read")
  tab.press("enter")
  expect is_box_open(tab) and read_as(tab) == ["What is it?"] and not tab.is_visible(nothing_found)
  tab.type(search_field, "margerine")
  expect tab.is_visible(nothing_found) and offered(tab) == [checked_label]
  tab.press("enter")
  expect is_box_open(tab)
  tab.click("Cancel")
  expect tab.texts(css(".caution")) == ["This isn't in the ingredient table, so check its label."]
  search_for(tab, stork, "checked")
  expect not tab.is_visible(nothing_found)
  tab.press("enter")
  expect not is_box_open(tab) and read_as(tab) == [checked_label]
}

// A move doesn't outlast the text that it was made for.
test "once she has typed something unknown, Enter picks nothing, whatever came before" {
  tab = at_editor(stork, "")
  search_for(tab, stork, "")
  moves = each("", "up", "down", "down down", "down up")
  for earlier in ["", "egg", "marg", "checked", "Storky"] {
    for typed in [" ", "margerine", "Stork butter", "milk, checked"] {
      tab.type(search_field, earlier)
      for key in moves.words() { tab.press(key) }
      tab.type(search_field, typed)
      tab.press("enter")
      expect is_box_open(tab) and read_as(tab) == ["What is it?"]
      expect tab.is_visible(nothing_found) == not typed.is_blank()
      expect tab.count(css("[aria-selected=true]")) == 0
    }
  }
}

// "Thin" is in "something", but she who types it hasn't said that she has checked anything.
test "letters from inside the checked label's words never pick it" {
  tab = at_editor(stork, "")
  for start in 1..checked_label.size - 3 {
    if not checked_label[start - 1..=start].bytes.all(letter => letter is 'a'..='z') { continue }
    if not is_box_open(tab) { tab.click("Change how “{stork}” is read") }
    tab.type(search_field, checked_label[start..start + 4])
    tab.press("enter")
    expect read_as(tab) != [checked_label]
  }
}

test "she can always choose a checked label, by mouse or by keyboard" {
  tab = at_editor(stork, "")
  search_for(tab, stork, each("", "margerine", "marg"))
  if each(true, false) {
    tab.click(css("[role=option]", text: checked_label))
  } else {
    tab.press("up")
    tab.press("enter")
  }

  expect read_as(tab) == [checked_label]
}

test "with no match to start from, Down moves to the first choice" {
  (typed, first) = each(("", "egg"), ("margerine", checked_label))
  tab = at_editor(stork, "")
  search_for(tab, stork, typed)
  tab.press("down")
  tab.press("enter")
  expect read_as(tab) == [first]
}

test "Escape closes the box at once, whatever is in it" {
  tab = at_editor(stork, "")
  search_for(tab, stork, each("", "margerine", "marg"))
  tab.press("escape")
  expect not is_box_open(tab) and read_as(tab) == ["What is it?"]
}

test "the box's rows keep one height, however few there are" {
  tab = at_editor(stork, "")
  search_for(tab, stork, "")
  height = tab.bounding_boxes(css("[role=option]"))[0].height
  for typed in ["", "butter", "marg", "margerine"] {
    tab.type(search_field, typed)
    expect tab.bounding_boxes(css("[role=option]")).all(row => row.height == height)
  }
}

test "checking her margarine doesn't check the butter that's for the pan" {
  tab = at_editor("1/2 cup margarine, plus extra butter for greasing", "")
  search_for(tab, "1/2 cup margarine", "checked")
  tab.press("enter")
  expect read_as(tab) == [checked_label, "butter"]
  expect tab.texts(css(".avoided .text")) == ["extra butter for greasing"]
}

test "what she says of one food isn't said of another on the same line" {
  (first, second, typed) = each(
    ("1/2 cup margarine", "extra butter for greasing", "dairy-free butter"),
    ("1 cup cheddar", "extra feta for the top", "checked"),
  )

  tab = at_editor("{first}, plus {second}", "")
  search_for(tab, first, typed)
  tab.press("enter")
  expect tab.texts(css(".avoided .text")) == [second]
}

test "a line that lists an ingredient isn't lost as a heading" {
  line = each("For the glaze ½ cup milk", "For the top a little butter", "For the pan - butter")
  expect at_editor("2 cups flour\n{line}", "").texts(css(".avoided .text")) == [line]
}

test "fresh spaghetti and peanut butter cups don't pass as known and safe" {
  tab = at_editor("500 g fresh spaghetti\n12 peanut butter cups", "")
  expect tab.texts(css(".avoided .text")) == ["500 g fresh spaghetti"]
  expect tab.texts(css(".caution")) == ["The table doesn't know “cups”, so check its label."]
}

test "words that are no name find what a line of them is read as" {
  tab = at_editor(stork, "")
  for (typed, label) in [("whole milk", "milk"), ("unsalted butter", "butter")] {
    search_for(tab, stork, typed)
    expect offered(tab) == [label, checked_label] and not tab.is_visible(nothing_found)
    tab.press("enter")
    expect read_as(tab) == [label]
  }

  search_for(tab, stork, "Jersey milk")
  tab.press("enter")
  expect tab.is_visible(nothing_found) and read_as(tab) == ["butter"]
}

test "a mixture is avoided for any one food that's inside it" {
  (line, food) = each(
    ("2 tbsp pesto", "Tree nuts"),
    ("1 tbsp Worcestershire sauce", "Soy"),
    ("8 oz egg noodles", "Gluten"),
  )

  tab = at_editor(line, "")
  for label in ["Eggs", "Dairy", food] { tab.click(label) }
  expect tab.texts(css("label.on")) == [food] and tab.texts(css(".avoided .text")) == [line]
}
