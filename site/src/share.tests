import test_tabs { css, open_tab, wait }
import url
import ./helpers { cake, click_and_wait, name_field, names, open_link, open_storm, report, spot }

with test_tabs

// A whole link's path and query.
fn local_part(address: Text?) -> Text {
  whole = address else panic("nothing was copied")
  parts = url.parse(whole) else panic("that isn't a link")
  expect parts.normalized_host() is not none
  "{parts.path}?{parts.query else ""}"
}

test "Copy link works only while a par is shown" {
  tab = open_link("build=xOoxxx-omoxxx-xooxxx-xxxxxx-xxxxxx")
  expect tab.is_disabled("Copy link")
  for target in ["Answers anything", spot(1, 2)] { tab.click(target) }
  expect report(tab)[0] == "Working out par…" and tab.is_disabled("Copy link")
  wait(1s)
  click_and_wait(tab, "Copy link")
  expect local_part(tab.copied()) == "/?office={cake}" and tab.is_visible("Link copied.")
}

test "a copied link gives a colleague the same office and subject" {
  set_time_limit(2m)
  subject =
    each("50% + 50%25 = a&subject=b#c?", "<b>é</b> \"q\" \\ /../", "🦓".repeat(60), " x  y ")
  tab = open_link("build={cake}")
  tab.type("Subject", subject)

  // A move that has been made isn't part of the link.
  if each(true, false) {
    for label in ["Play", "Remove Ana from kitchen"] { click_and_wait(tab, label) }
  }

  click_and_wait(tab, "Copy link")
  friend = open_tab(local_part(tab.copied()), browser: "friend")
  wait(1s)
  expect friend.texts(css(".advice b")) == ["Custom storm"] and names(friend) == names(tab)
  click_and_wait(friend, "Edit a copy")
  expect friend.value("Subject") == subject and friend.address().starts_with("/?build={cake}&")
}

test "a copied link gives a colleague the same names, whatever is in them" {
  set_time_limit(2m)
  typed: List<Text> = ["Mary-Ann", "-", "a&b=c#d?", "%2D+%25", "<b>é\"\\", "🦓".repeat(8)]
  tab = open_link("build={cake}&subject=A%26names%3DB")
  for at, (row, across) in [(1, 2), (1, 3), (2, 1), (2, 3), (3, 2), (3, 3)] {
    tab.type(name_field(row, across), typed[at])
  }

  if each(true, false) { click_and_wait(tab, "Play") }
  click_and_wait(tab, "Copy link")
  expect local_part(tab.copied()).contains("&subject=A%26names%3DB&names=Mary%E2%80%91Ann-")
  friend = open_tab(local_part(tab.copied()), browser: "friend")
  wait(1s)
  expect names(tab) == typed and names(friend) == typed
}

test "a numbered storm offers a copy to edit, but no link to copy" {
  tab = open_storm(1)
  expect tab.is_visible("Edit a copy") and not tab.is_visible("Copy link")
}

data Refusing {}

Refusing is Copier {
  fn write(self, _text: Str) -> Copier.write { :refused }
}

test "if the browser won't copy, the link is shown to be copied by hand" with Copier = Refusing {} {
  tab = open_link("{each("build", "office")}={cake}&subject=Hi")
  click_and_wait(tab, "Copy link")
  expect local_part(tab.value("Link")) == "/?office={cake}&subject=Hi" and tab.is_focused("Link")
  expect not tab.is_visible("Link copied.")
  tab.click("Done")
  expect tab.count(css("dialog")) == 0
}
