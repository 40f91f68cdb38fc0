// What a name or a subject becomes when its field changes. A full field takes no typed letter, but
// a paste always goes in, and the whole is then cut at its end.
import unicode
import ./draft { Subject, longest_subject }
import ./roster { Name, longest_name }

// What a field showed, what the browser has just made of that, and whether it calls it a paste.
pub data Change { before: Text, after: Text, is_called_paste: Bool }

pub fn subject_after(subject: Subject, change: Change) -> Subject {
  fit(subject, change.after, longest_subject, change.is_paste())
}

// A name has no spaces at its ends, and they take none of its room. But they stay in the text of
// its field, so that "Mary Jo" can be typed.
pub data NameEntry { name: Name = Name.blank(), text: Text = "" }

pub fn name_after(name: Name, change: Change) -> NameEntry {
  wanted = unicode.trim(change.after)
  kept = fit(name.text(), wanted, longest_name, change.is_paste())
  NameEntry {
    name: Name.of(kept) else panic("a name was cut too long"),
    text: if kept == wanted { change.after } else { kept },
  }
}

// What a name's field shows. That's what was entered, unless the name has changed another way.
pub fn NameEntry.text_for(self, name: Name) -> Text {
  if @name == name { @text } else { name.text() }
}

fn fit(held: Str, wanted: Str, longest: Size, is_paste: Bool) -> Text {
  is_refused = held.char_count() == longest and not is_paste and only_adds(held, wanted)
  if is_refused { held } else { wanted.first_chars(longest) }
}

// Some phone keyboards paste as if they were typing, but typing adds one character at a time.
fn Change.is_paste(self) -> Bool {
  @is_called_paste or @after.char_count() > @before.char_count() + 1
}

// A full field can still be shortened, typed over or corrected by the keyboard, so it refuses only
// a change that leaves all of the old text around the new.
fn only_adds(held: Str, wanted: Str) -> Bool {
  wanted.size > held.size
    and held.common_prefix(wanted).size + held.common_suffix(wanted).size >= held.size
}
