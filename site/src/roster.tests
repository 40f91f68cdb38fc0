fn named(texts: [Text]) -> Roster {
  Roster.of(texts.map(text => Name.of(text) else panic("that name is too long")))
}

fn texts_in(spelling: Str, headcount: Size) -> List<Text>? {
  (try Roster.read(spelling, headcount)).names.map(name => name.text())
}

test "a blank takes its place, but blanks at the end are left off" {
  expect named(["", "Jo", " ", "\u{a0}Priya ", "", " "]).spelling() == "-Jo--Priya"
  expect named(["", " "]).spelling() == ""
  expect texts_in("-Jo--Priya", 4) == ["", "Jo", "", "Priya"]
  expect texts_in("Jo- -", 3) == ["Jo"] and texts_in("", 0) == []
}

test "a name has up to eight code points, apart from the spaces at its ends" {
  letter = each("e", "ë", "🦓", "\u{2011}")
  expect Roster.read(" {letter.repeat(8)} ", 1) is not none
  expect Roster.read("Jo-{letter.repeat(9)}", 2) is none
}

test "there's at most one name or blank for each person" {
  expect texts_in("A-B-C", 3) == ["A", "B", "C"]
  expect texts_in(each("A-B-C-D", "---D", "A-B-C-"), 3) is none and texts_in("A", 0) is none
}

test "a hyphen in a name doesn't part it from its person" {
  texts: List<Text> = ["Mary-Ann", "-", "", "--Jo-", "%2D"]
  expect texts_in(named(texts).spelling(), 5) == texts
}

test "any name reads back as it was typed" (typed: Text) {
  text = unicode.trim(typed.first_chars(8))
  expect texts_in(named([text, "Jo"]).spelling(), 2) == [text.replace("\u{2011}", "-"), "Jo"]
}
