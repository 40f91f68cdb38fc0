// The editor's tools, and the email that will start the storm.
import icons { Icon }
import ./link
import ./par
import ./plan
import ./workshop { Tool }

pub view Tools() {
  <div class="tools" role="group" aria-label="What a press on a spot does">
    for tool in Tool.all {
      <button aria-pressed={tool == workshop.tool} on.click={workshop.pick(tool)}>
        <span class="sign for-{tool.name}" aria-hidden="true">
          match tool {
            :list => <Icon name={icons.mail}/>
            :picky => "=1"
            :eager => "any"
            :wrote => "zZ"
            :erase => <Icon name={icons.eraser}/>
          }
        </span>
        {tool.label}
      </button>
    }
  </div>
}

pub view Compose(subject: Str) {
  <aside aria-label="The first email">
    <header>
      <h2>"New message"</h2>
      <label for="subject">"Subject"</label>
      // There's no maxlength, since that counts an emoji as two characters.
      <input
        id="subject"
        placeholder="(no subject)"
        autocomplete="off"
        value={subject}
        on.input={workshop.set_subject(value)}
      />
      <small>"{subject.char_count()} of {link.longest_subject} characters"</small>
    </header>
    <ol>
      <li><b>"Put down lists,"</b>" up to {plan.most_lists}."</li>
      <li><b>"Seat people next to them,"</b>" up to {plan.most_people}."</li>
      <li>
        <b>"Mark who has just written."</b>
        " They send the first round's mail. Press them again to take that back."
      </li>
      <li><b>"Dare a colleague,"</b>" once it has a par of 1 to {par.most_moves}."</li>
    </ol>
    <p>
      "By keyboard, 1 to 5 choose a tool, the arrows move between spots, and Enter presses one."
    </p>
  </aside>
}
