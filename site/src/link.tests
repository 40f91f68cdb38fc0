import test_tabs { css }
import ./helpers { cake, click_and_wait, empty, open_link }

test "a damaged link says so, shows no office, and offers the Inbox" with test_tabs {
  set_time_limit(2m)
  query = each(
    "office=xAoxxx-omoxxx-xooxxx-xxxxxx-xxxxx",
    "office=xAoxxx-omoxxx-xooxxx-xxxxxx-xxxxxz",
    "office=AmaAma-xxxxxx-AmaAma-mxxxxx-AmaAma",
    "office={cake}&subject={"e".repeat(61)}",
    "office",
    "office=%E0%A4%&build={cake}",
    "build=oooooo-oooooo-oooxxx-xxxxxx-xxxxxx",
    "build=",
    "build=mug&storm=2",
    "office={cake}&names=Alexandra",
    "office={cake}&names=A-B-C-D-E-F-G",
    "build={cake}&names=-Alexandra",
    "build={empty}&names=Jo",
    "build={cake}&subject={"e".repeat(61)}",
  )
  tab = open_link(query)
  expect tab.is_visible("This link is damaged.") and tab.address() == "/?{query}"
  expect tab.count(css(".person, .hub, .spot, .advice, aside")) == 0
  for target in ["Open the Inbox", css("a[href='?storm=2']")] { click_and_wait(tab, target) }
  expect tab.texts(css(".advice b")) == ["Storm 2"]
}
