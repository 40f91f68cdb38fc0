// What a name or a subject becomes when there's too much for its field.
import test_tabs
import ./helpers { cake, empty, name_field, names, open_link }

with test_tabs

test "a paste goes into a full name, which is then cut at its end" {
  set_time_limit(2m)
  (name, key, pasted, kept, spelled) = each(
    ("Marianne", "ctrl+a", "Maria-Anne", "Maria-An", "Maria%E2%80%91An"),
    ("Mohammed", "ctrl+a", "Dr Mohammed", "Dr Moham", "Dr%20Moham"),
    ("Mohammed", "home", "Dr ", "Dr Moham", "Dr%20Moham"),
  )
  tab = open_link("build={cake}&names={name}")
  field = name_field(1, 2)
  tab.press_in(field, key)
  tab.paste(field, pasted)
  expect tab.value(field) == kept and names(tab)[0] == kept
  expect tab.address().ends_with("&names={spelled}")
}

test "a full name takes no typed letter in front" {
  tab = open_link("build={cake}&names=Mohammed")
  for key in ["home", "x"] { tab.press_in(name_field(1, 2), key) }
  expect tab.value(name_field(1, 2)) == "Mohammed" and names(tab)[0] == "Mohammed"
}

test "a paste goes into a full subject, which is then cut at its end" {
  subject = "Whoever took the blue mug from the kitchen, please return it"
  tab = open_link("build={cake}&subject={subject.percent_encode()}")
  tab.press_in("Subject", "ctrl+a")
  tab.paste("Subject", "URGENT: {subject}")
  expect tab.value("Subject") == "URGENT: Whoever took the blue mug from the kitchen, please r"
}

type Caret = over_all | at_start | after_two | at_end

// Both texts are made of the same few letters, so they often begin or end alike.
test "any paste goes in and the whole is cut, and only a typed letter is refused by a full field" {
  set_time_limit(3m)
  (field, longest) = each((name_field(1, 2), 8), ("Subject", 60))
  caret = each(Caret.all)
  tab = open_link("build={cake}")
  for room in [0, 1] {
    before = "ab🦓".repeat(20).first_chars(longest - room)
    for (added, is_typed) in [
      ("b", true), ("b", false), ("🦓", false), ("ab", false), ("b{before}", false),
      ("ab{before}", false), ("{before}ab", false),
    ] {
      tab.press_in(field, "ctrl+a")
      tab.press("backspace")
      tab.paste(field, before)
      (keys, whole) = match caret {
        :over_all => ("ctrl+a", "{added}")
        :at_start => ("home", "{added}{before}")
        :after_two => ("home right right", "ab{added}{before[2..]}")
        :at_end => ("end", "{before}{added}")
      }

      for key in keys.words() { tab.press(key) }
      if is_typed { tab.press(added) } else { tab.paste(field, added) }
      is_refused = is_typed and room == 0 and caret != :over_all
      expect tab.value(field) == if is_refused { before } else { whole.first_chars(longest) }
    }
  }
}

test "a space in front of a full name doesn't make the next letter a paste" {
  tab = open_link("build={cake}&names=Mohammed")
  for key in ["home", "space", "home", "x"] { tab.press_in(name_field(1, 2), key) }
  expect names(tab)[0] == "Mohammed"
}

test "the subject stops at sixty characters, however many bytes each is" {
  letter = each("e", "🦓")
  tab = open_link("build={empty}")
  if each(true, false) {
    tab.type("Subject", letter.repeat(62))
  } else {
    tab.paste("Subject", letter.repeat(70))
  }

  expect tab.value("Subject") == letter.repeat(60)
  tab.reload()
  expect tab.value("Subject") == letter.repeat(60) and tab.is_visible("60 of 60 characters")
}

test "a full subject takes no more at its start, but a paste that replaces it is cut to fit" {
  tab = open_link("build={empty}&subject={"e".repeat(60)}")
  for key in ["home", "x"] { tab.press_in("Subject", key) }
  expect tab.value("Subject") == "e".repeat(60)
  tab.press("ctrl+a")
  tab.paste("Subject", "o".repeat(70))
  expect tab.value("Subject") == "o".repeat(60)
}

test "a name that's pasted is cut to eight characters, even over a full one" {
  set_time_limit(2m)
  (pasted, kept) = each(
    ("Alexandra", "Alexandr"),
    ("  Alexandra ", "Alexandr"),
    ("Mary Jo Smith", "Mary Jo"),
    ("🦓".repeat(9), "🦓".repeat(8)),
  )
  tab = open_link("build={cake}&names=Mohammed")
  for field in [name_field(1, 2), name_field(1, 3)] {
    tab.press_in(field, "ctrl+a")
    tab.paste(field, pasted)
    tab.focus("Subject")
    expect tab.value(field) == kept
  }

  expect names(tab)[..2] == [kept, kept]
}

test "a name can be typed with spaces inside it, and a full one takes no more" {
  tab = open_link("build={cake}")
  field = name_field(1, 3)

  // Outside a field, Z, I and 5 would be shortcuts.
  tab.type(field, " zi 5  ?xyz")
  expect tab.value(field) == "zi 5  ?x" and tab.attribute("List", "aria-pressed") == "true"
  for key in ["home", "q"] { tab.press(key) }
  expect tab.value(field) == "zi 5  ?x" and tab.address().ends_with("&names=-zi%205%20%20%3Fx")
}

test "a paste of one letter goes into a full name, and a space at the end stays until it's left" {
  tab = open_link("build={cake}&names=Mohammed")
  field = name_field(1, 2)
  for (key, kept) in [("end", "Mohammed"), ("home", "xMohamme")] {
    tab.press_in(field, key)
    tab.paste(field, "x")
    expect tab.value(field) == kept
  }

  tab.type(field, "Jo ")
  expect tab.value(field) == "Jo " and tab.address().ends_with("&names=Jo")
  tab.focus("Subject")
  expect tab.value(field) == "Jo"
}

test "a full field takes a keyboard's correction, which isn't a typed letter, and is then cut" {
  name = Name.of("Katerina") else panic("that name is too long")
  change = Change { before: "Katerina", after: "Katharina", is_called_paste: false }
  expect name_after(name, change).text == "Katharin"
}
