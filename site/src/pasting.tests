// What a name or a subject becomes when there's too much for its field.
import test_tabs
import ./helpers { cake, name_field, names, open_link }

with test_tabs

test "a paste goes into a full name, which is then cut at its end" {
  set_time_limit(2m)
  (name, key, pasted, kept, spelled) = each(
    ("Marianne", "ctrl+a", "Maria-Anne", "Maria-An", "Maria%E2%80%91An"),
    ("Mohammed", "ctrl+a", "Dr Mohammed", "Dr Moham", "Dr%20Moham"),
    ("Mohammed", "home", "Dr ", "Dr Moham", "Dr%20Moham"),
  )
  tab = open_link("build={cake}&names={name}")
  field = name_field(1, 2)
  tab.press_in(field, key)
  tab.paste(field, pasted)
  expect tab.value(field) == kept and names(tab)[0] == kept
  expect tab.address().ends_with("&names={spelled}")
}

test "a full name takes no typed letter in front" {
  tab = open_link("build={cake}&names=Mohammed")
  for key in ["home", "x"] { tab.press_in(name_field(1, 2), key) }
  expect tab.value(name_field(1, 2)) == "Mohammed" and names(tab)[0] == "Mohammed"
}

test "a paste goes into a full subject, which is then cut at its end" {
  subject = "Whoever took the blue mug from the kitchen, please return it"
  tab = open_link("build={cake}&subject={subject.percent_encode()}")
  tab.press_in("Subject", "ctrl+a")
  tab.paste("Subject", "URGENT: {subject}")
  expect tab.value("Subject") == "URGENT: Whoever took the blue mug from the kitchen, please r"
}

type Caret = over_all | at_start | after_two | at_end

// Both texts are made of the same few letters, so they often begin or end alike.
test "any paste goes in and the whole is cut, and only a typed letter is refused by a full field" {
  set_time_limit(3m)
  (field, longest) = each((name_field(1, 2), 8), ("Subject", 60))
  caret = each(Caret.all)
  tab = open_link("build={cake}")
  for room in [0, 1] {
    before = "ab🦓".repeat(20).first_chars(longest - room)
    for (added, is_typed) in [
      ("b", true), ("b", false), ("🦓", false), ("ab", false), ("b{before}", false),
      ("ab{before}", false), ("{before}ab", false),
    ] {
      tab.press_in(field, "ctrl+a")
      tab.press("backspace")
      tab.paste(field, before)
      (keys, whole) = match caret {
        :over_all => ("ctrl+a", "{added}")
        :at_start => ("home", "{added}{before}")
        :after_two => ("home right right", "ab{added}{before[2..]}")
        :at_end => ("end", "{before}{added}")
      }

      for key in keys.words() { tab.press(key) }
      if is_typed { tab.press(added) } else { tab.paste(field, added) }
      is_refused = is_typed and room == 0 and caret != :over_all
      expect tab.value(field) == if is_refused { before } else { whole.first_chars(longest) }
    }
  }
}

test "a space in front of a full name doesn't make the next letter a paste" {
  tab = open_link("build={cake}&names=Mohammed")
  for key in ["home", "space", "home", "x"] { tab.press_in(name_field(1, 2), key) }
  expect names(tab)[0] == "Mohammed"
}
