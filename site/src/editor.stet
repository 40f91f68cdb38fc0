// The editor's tools, and the email that will start the storm.
import browser
import icons { Icon }
import ./draft { Draft, longest_subject }
import ./field { Change, NameEntry }
import ./par
import ./plan { Place }
import ./roster { Name }
import ./storm
import ./workshop { Tool }

pub view Tools() {
  <div class="tools" role="group" aria-label="What a press on a spot does">
    for tool in Tool.all {
      <button aria-pressed={tool == workshop.tool} on.click={workshop.pick(tool)}>
        <span class="sign for-{tool.name}" aria-hidden="true">
          match tool {
            :list => <Icon name={icons.mail}/>
            :picky => "=1"
            :eager => "any"
            :wrote => "zZ"
            :erase => <Icon name={icons.eraser}/>
          }
        </span>
        {tool.label}
      </button>
    }
  </div>
}

fn change_of(event: EventHandle, before: Str, after: Str) -> Change {
  is_called_paste = browser.event_of(event)?.as<InputEvent>()?.input_type == "insertFromPaste"
  Change { before, after, is_called_paste }
}

fn change_subject(change: Change) {
  now = workshop.draft else return
  workshop.set_subject(field.subject_after(now.subject, change))
}

pub view Compose(draft: Draft) {
  // A field that showed a Subject would keep text that's too long from its handler, which cuts it.
  live subject: Text = draft.subject

  <aside aria-label="The first email">
    <header>
      <h2>"New message"</h2>
      <label for="subject">"Subject"</label>
      // There's no maxlength, since that counts an emoji as two characters.
      <input
        id="subject"
        placeholder="(no subject)"
        autocomplete="off"
        value={@subject}
        on.input={change_subject(change_of(event.handle, @subject, value))}
      />
      <small>"{@subject.char_count()} of {longest_subject} characters"</small>
    </header>
    if not draft.plan.people().is_empty() { <Names draft={draft}/> }
    <ol>
      <li><b>"Put down lists,"</b>" up to {plan.most_lists}."</li>
      <li><b>"Seat people next to them,"</b>" up to {plan.most_people}."</li>
      <li>
        <b>"Mark who has just written."</b>
        " They send the first round's mail. Press them again to take that back."
      </li>
      <li><b>"Dare a colleague,"</b>" once it has a par of 1 to {par.most_moves}."</li>
    </ol>
    <p>
      "By keyboard, 1 to 5 choose a tool, the arrows move between spots, and Enter presses one."
    </p>
  </aside>
}

view Names(draft: Draft) {
  live drawn = draft.plan.floor()

  <div class="names" role="group" aria-label="Names">
    <h3>"Names " <small>"up to {roster.longest_name} characters each"</small></h3>
    for person, place in draft.plan.people() key place {
      <NameField
        place={place}
        name={draft.names.name_of(person)}
        goes_by={storm.name_on(@drawn, draft.names, person)}
      />
    }
  </div>
}

// It's labeled by its spot, since the usual name would be a second one for the same person.
view NameField(place: Place, name: Name, goes_by: Str) {
  // What has been entered since the field was last left.
  var entry = NameEntry {}

  live shown = @entry.text_for(name)

  // `name` is what was last drawn, which may be a change behind the draft.
  fn change_name(change: Change) {
    now = workshop.draft else return
    @entry = field.name_after(now.name_at(place), change)
    workshop.set_name(place, @entry.name)
  }

  <label>
    <small>{plan.label_of(place)}</small>
    <input
      aria-label="Name in {plan.label_of(place).lower_ascii()}"
      placeholder={goes_by}
      autocomplete="off"
      spellcheck="false"
      value={@shown}
      on.input={change_name(change_of(event.handle, @shown, value))}
      on.blur={@entry = NameEntry {}}
    />
  </label>
}
