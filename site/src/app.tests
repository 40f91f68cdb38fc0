import test_tabs { css, open_tab, wait }

with test_tabs

test "the first storm shows each person's habit, mail and mood" {
  tab = open_tab("/")
  wait(1s)
  expect tab.texts(css(".person .name")) == ["Gary", "Ana", "Ben", "Mei", "Omar", "Ines"]
  expect tab.texts(css(".person .habit")) == ["any", "=1", "=1", "=1", "=1", "=1"]
  expect tab.texts(css(".resting .name")) == ["Gary"]
  expect tab.texts(css(".typing .unread")) == ["1", "1", "1", "1", "1"]
  expect tab.count(css(".wire")) == 6
}
