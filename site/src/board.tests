import test_tabs { css }
import ./helpers { click_and_wait, open_storm }

with test_tabs

test "each list is drawn with its name, and its rug follows its members" {
  tab = open_storm(2)
  expect tab.texts(css(".hub")) == ["kitchen", "sales"]
  expect tab.attribute("Write to sales", "transform") == "translate(0 147)"
  click_and_wait(tab, "Remove Pam from sales")
  expect tab.attribute(css(".rug.list-1"), "d") == "M0 147L-85 0M0 147L-170 147M0 147L170 147"
}

test "scissors sit between their list and their person" {
  tab = open_storm(2)
  hub = tab.bounding_box("Write to kitchen")
  scissors = tab.bounding_box("Remove Gary from kitchen")
  gary = tab.bounding_box(css(".person.resting"))
  expect hub.x < scissors.x < gary.x and hub.y < scissors.y < hub.y + hub.height / 2.0
}

test "a wide office stands on its end on a phone" {
  tab = open_storm(10)
  expect tab.attribute(css(".board"), "viewBox") == "-503 -372 1006 744"
  expect tab.attribute("Write to kitchen", "transform") == "translate(-425 -147)"
  tab.resize(390, 800)
  expect tab.attribute(css(".board"), "viewBox") == "-372 -503 744 1006"
  expect tab.attribute("Write to kitchen", "transform") == "translate(-147 -425)"
}
