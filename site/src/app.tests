import test_tabs { css, open_tab }

with test_tabs

test "a wall is drawn with its width, and a book match turns every other leaf" {
  tab = open_tab("/")
  expect tab.texts(css(".dimension"))[0] == "6,442 mm drawn"
  expect tab.count(css(".elevation .face:nth-child(even) .flipped")) == 6
  expect tab.count(css(".elevation .face:nth-child(odd) .flipped")) == 0
}
