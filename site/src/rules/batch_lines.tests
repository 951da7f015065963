import ./corrections { corrected_to }
import ./line_reader { read_line }

test "a line's words decide which batch it can be" {
  (line, batch): (Str, Batch?) = each(
    ("1 Pie Crust", some(Batch.pie_crust)),
    ("2 pie-shells", some(:pie_crust)),
    ("1 lb pie dough", some(:pie_crust)),
    ("300 g shortcrust pastry", some(:pie_crust)),
    ("300 g puff or shortcrust pastry", some(:pie_crust)),
    ("Pastry for a 9-inch pie shell", some(:pie_crust)),
    ("1 can cream of celery soup", some(:cream_soup)),
    ("2 cups custard, for the pudding", some(:custard)),
    ("300 g pastry", none),
    ("1 sheet puff pastry, for the pie crust", none),
    ("6 sheets filo pastry", none),
    ("1 cup pudding, for the custard layer", none),
    ("1 cup eggnog", none),
    ("1 cup milk, for the custard", none),
    ("12 cookies, for the pie crust", none),
  )

  expect read_line(line, "").need?.batch == batch
}

test "a correction decides what a line is, and its words still decide the batch" {
  expect corrected_to(read_line("600 g shortcrust", ""), :pastry).need
    == Need { batch: :pie_crust, size: 2 * cup }
  expect corrected_to(read_line("2 cans Campbell's", ""), :cream_soup).need
    == Need { batch: :cream_soup, size: 2 * cup }
  expect corrected_to(read_line("300 g Jus-Rol", ""), :pastry).need is none
  expect corrected_to(read_line("1 pie crust", ""), :rich_baking).need is none
}

// In hundredths of a batch.
fn batches(line: Str) -> Int? {
  need = read_line(line, "").need else panic("“{line}” can't be made")
  ((try need.size) * 100 + cup / 2) / cup
}

type Few = Int where 1 <= it <= 4
type Inches = Int where 8 <= it <= 12

test "a crust of any size is one batch, and its size is never its count" (
  count: Few,
  inches: Inches,
) {
  for size in [
    "{inches}-inch", "{inches} in.", "{inches}\"", "{inches * 2}cm", "{inches} 1/2 inch",
    "{inches}x13-inch", "{inches}-{inches + 1} inch", "{inches}- or {inches + 1}-inch",
  ] {
    for line in [
      "{count} {size} pie crusts",
      "{count} ({size}) unbaked pie shells",
      "{count} x {size} pie crusts",
      "{count}-{size} pie shells",
      "{count} pie crusts, {size}",
    ] {
      expect (line, batches(line)) == (line, some(count * 100))
    }

    for line in ["{size} pie crust", "Unbaked {size} pie shell", "Pie crust, {size}"] {
      expect (line, batches(line)) == (line, none)
    }
  }

  for weight in ["({inches} oz)", "{inches}-oz", "x 200 g", ""] {
    expect (weight, batches("{count} {weight} pie crusts (from 1 box)"))
      == (weight, some(count * 100))
  }
}

// An ounce is 28.35 g. A cup of soup is 250 g, and one of custard 200 g.
test "other amounts are so many cans, cups or lots of 300 g" {
  (line, wanted) = each(
    ("450 g shortcrust pastry", 150),
    ("2 x 300 g shortcrust pastry", 200),
    ("1 (15 oz) package pie crusts", 142),
    ("1 sheet shortcrust pastry (about 375 g)", 125),
    ("half a pound pie crust", 76),
    ("1/2 pie crust", 50),
    ("a 9-inch pie shell", 100),
    ("1) 2 pie shells", 200),
    ("2 cans condensed cream of chicken soup", 200),
    ("half a tin cream of chicken soup", 50),
    ("1 (10.5 oz) can cream of mushroom soup", 99),
    ("1 large can (26 oz) cream of mushroom soup", 246),
    ("2 cans cream of mushroom soup (600 g each)", 400),
    ("2 cans cream of mushroom soup (21 oz in all)", 200),
    ("3 cups cream of celery soup", 250),
    ("1/4 cup custard", 25),
    ("600 ml custard", 250),
    ("1 can custard (400 g)", 200),
  )

  expect batches(line) == wanted
}

test "a count of anything else isn't a usable amount" {
  line = each(
    "Custard, to serve",
    "2 cans custard",
    "4 servings custard (2 cups)",
    "2 sheets shortcrust pastry",
    "2 shortcrust pastry sheets",
    "1 box pie crusts",
    "2 packets cream of chicken soup",
  )

  expect batches(line) is none
}
