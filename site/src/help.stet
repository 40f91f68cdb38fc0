// The rules, in full for the dialog and in brief for under the office.
import ./layout { Point }
import ./office { Colleague }
import ./person { Person, introduce }

pub view Help() {
  <div class="help">
    <p>
      "Gary has lost his mug, and everyone is hitting Reply All. Reach total silence in as few moves as you can."
    </p>
    <div class="examples">
      <Example name="Pam" colleague={Colleague { habit: :answers_anything, lists: [], unread: 3 }}>
        "Pam answers anything, however much arrives."
      </Example>
      <Example
        name="Ben"
        colleague={Colleague { habit: :answers_exactly_one, lists: [], unread: 2 }}
      >
        "Ben answers exactly one message. Two cancel out."
      </Example>
      <Example
        name="Mei"
        colleague={Colleague { habit: :answers_exactly_one, lists: [], is_resting: true }}
      >
        "Everyone rests for a round after writing."
      </Example>
    </div>
    <ol>
      <li>
        <b>"Make one move."</b>
        " Write to a list, and everyone on it has one more message. Or snip a wire, and one person leaves that list."
      </li>
      <li>
        <b>"Everyone who's typing replies at once,"</b>
        " to all of their lists. Nobody gets the same message twice, and last round's mail is forgotten."
      </li>
      <li>
        <b>"Move again, or step away."</b>
        " Left alone, the storm either dies down, or comes back to exactly the same state, which makes it endless."
      </li>
    </ol>
  </div>
}

view Example(name: Str, colleague: Colleague, children: view()) {
  <figure>
    <svg viewBox="-65 -62 130 128" aria-hidden="true">
      <Person
        name={name}
        colleague={colleague}
        at={Point { x: 0.0, y: 0.0 }}
        data-tip={introduce(name, colleague)}
      />
    </svg>
    <figcaption>children()</figcaption>
  </figure>
}

pub view Legend() {
  <ul class="legend" aria-label="Key">
    <li><b class="eager">"any"</b>" answers anything"</li>
    <li><b class="picky">"=1"</b>" answers exactly one message"</li>
    <li><b class="count">"2"</b>" messages just received"</li>
    <li><i>"zZ"</i>" resting for a round"</li>
  </ul>
}
