import test_tabs { css, open_tab }

with test_tabs

test "the first street is drawn with its people, their throws and their wishes" {
  tab = open_tab("/")
  expect tab.count(css(".figure")) == 4 and tab.count(css(".fence")) == 3
  expect tab.texts(css(".plates b")) == ["Walt", "You", "Gus", "Mabel"]
  expect tab.texts(css(".plates .habit")) == ["28° left, 48", "48° right, 62", "22° right, 54"]
  expect tab.texts(css(".plates .note"))
    == ["Wants a small one", "2 in the basket", "Wants none", "Wants a medium one"]
}
