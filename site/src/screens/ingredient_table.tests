import test_tabs { css, open_tab }

with test_tabs

test "the table finds an ingredient by any name, and says what's in it" {
  tab = open_tab("/")
  tab.click("Ingredient table")
  tab.type(css("input[type=search]"), "oleo")
  expect tab.texts(css("tbody .words"))
    == ["vegetable oil, soybeans, whey, water, salt", "dairy, soy"]
  expect tab.texts(css("tbody .badge")) == ["Avoid"]
  tab.click("Dairy")
  expect tab.texts(css("tbody .badge")) == ["Allowed"]
}
