// What a name or a subject becomes when there's too much for its field.
import test_tabs { BrowserTab }
import ./helpers { name_field, names, open_link }

with test_tabs

const cake = "build=xAoxxx-omoxxx-xooxxx-xxxxxx-xxxxxx"

test "a paste goes into a full name, which is then cut at its end" {
  set_time_limit(2m)
  (name, key, pasted, kept, spelled) = each(
    ("Marianne", "ctrl+a", "Maria-Anne", "Maria-An", "Maria%E2%80%91An"),
    ("Mohammed", "ctrl+a", "Dr Mohammed", "Dr Moham", "Dr%20Moham"),
    ("Mohammed", "home", "Dr ", "Dr Moham", "Dr%20Moham"),
  )
  tab = open_link("{cake}&names={name}")
  field = name_field(1, 2)
  tab.press_in(field, key)
  tab.paste(field, pasted)
  expect tab.value(field) == kept and names(tab)[0] == kept
  expect tab.address().ends_with("&names={spelled}")
}

test "a full name takes no typed letter in front" {
  tab = open_link("{cake}&names=Mohammed")
  for key in ["home", "x"] { tab.press_in(name_field(1, 2), key) }
  expect tab.value(name_field(1, 2)) == "Mohammed" and names(tab)[0] == "Mohammed"
}

test "a paste goes into a full subject, which is then cut at its end" {
  subject = "Whoever took the blue mug from the kitchen, please return it"
  tab = open_link("{cake}&subject={subject.percent_encode()}")
  tab.press_in("Subject", "ctrl+a")
  tab.paste("Subject", "URGENT: {subject}")
  expect tab.value("Subject") == "URGENT: Whoever took the blue mug from the kitchen, please r"
}
