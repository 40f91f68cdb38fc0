import test_tabs { css }
import ./helpers { click_and_wait, open_storm }

with test_tabs

test "the thread and its figures record each round" {
  tab = open_storm(1)
  expect tab.texts(css("aside dd")) == ["0", "1", "1"]
  click_and_wait(tab, "Remove Ana from kitchen")
  click_and_wait(tab, "Write to kitchen")
  expect tab.texts(css("aside dd")) == ["2", "1", "7"]
  expect tab.texts(css("aside h3"))
    == ["Round 0: 1 reply", "Round 1: 5 replies", "Round 2: 1 reply"]
  expect tab.is_visible("You removed Ana from kitchen.")
  expect tab.texts(css(".address")) == [
    "Gary to kitchen", "Ana to nobody at all", "Ben to kitchen", "Mei to kitchen",
    "Omar to kitchen", "Ines to kitchen", "You to kitchen", "Gary to kitchen",
  ]
  click_and_wait(tab, "Undo")
  expect tab.texts(css("aside dd")) == ["1", "1", "6"]
}

test "the chart has a bar for each round, and joins the two that match" {
  tab = open_storm(1)
  for label in ["Remove Ana from kitchen", "Step away", "Skip ahead"] { tab.click(label) }

  // Rounds 1 and 3 differ, since Ana wrote in only the first.
  expect tab.texts(css(".chart .count")) == ["1", "5", "1", "4", "1"]
  expect tab.texts(css("aside dd")) == ["1", "1", "12"]
  expect tab.attribute(css(".chart .moved"), "height") == "35"
  expect tab.attribute(css(".chart .repeat"), "d") == "M80 15V5H144V15"
  expect tab.texts(css(".chart .match")) == ["Round 4 = round 2"]
}

test "the heading gains up to three REs, and each of the player's messages is a new plea" {
  tab = open_storm(12)
  for prefix in ["RE: ", "RE: RE: ", "RE: RE: RE: "] {
    expect tab.texts(css("aside h2")) == ["{prefix}FOUND IT"]
    click_and_wait(tab, "Write to kitchen")
  }

  expect tab.texts(css("aside h2")) == ["RE: RE: RE: FOUND IT"]
  expect tab.texts(css("article.yours p")) == [
    "Please stop replying.",
    "Friendly reminder to please stop replying.",
    "There is no need to acknowledge this.",
  ]
}
