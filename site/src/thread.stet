// The email thread, which is also the record of the game.
import icons { Icon }
import unicode
import ./chart { Chart }
import ./chatter
import ./draft { Draft }
import ./link
import ./progress
import ./round { Round }
import ./session
import ./share
import ./storm { list_names }

pub view Thread() {
  live subject: Text = if unicode.trim(session.storm.subject).is_empty() {
    "(no subject)"
  } else {
    session.storm.subject
  }

  <aside aria-label="The thread">
    <header>
      <h2><span>{"RE: ".repeat(min(session.game.round() + 1, 3))}</span>{@subject}</h2>
      <p><b>"Gary wrote: "</b>{session.storm.body}</p>
      <Offers/>
    </header>
    <dl>
      <div><dt>"Moves"</dt><dd>"{session.game.moves.size}"</dd></div>
      <div><dt>"Par"</dt><dd>"{session.storm.par}"</dd></div>
      if progress.best(session.storm.id) is some(best) {
        <div><dt>"Best"</dt><dd>"{best}"</dd></div>
      }
      <div><dt>"Replies"</dt><dd>"{session.reply_counts.sum()}"</dd></div>
    </dl>
    <Chart/>
    <div
      class="messages"
      follow={session.game.round()}
      tabindex="0"
      role="group"
      aria-label="Messages"
    >
      for played in session.rounds { <Messages played={played}/> }
    </div>
  </aside>
}

view Offers() {
  live draft = Draft.copy_of(session.storm)
  live is_custom = session.storm.id is :custom(_)

  <div class="offers">
    if @is_custom {
      <button class="small" on.click={share.copy_link(@draft)}>
        <Icon name={icons.link}/>"Copy link"
      </button>
    }
    // Once a custom storm is won, this is the bar's main button.
    if not (@is_custom and session.announced == :silent) {
      <a class="button small" href={link.build_address(@draft)}>
        <Icon name={icons.pencil}/>"Edit a copy"
      </a>
    }
  </div>
}

view Messages(played: Round) {
  <h3>"Round {played.number}: {played.writers().size.with_noun("reply", "replies")}"</h3>
  match played.move {
    some(:write(list)) => <Message
      class="yours"
      from="You"
      to={[list]}
      text={chatter.plea(played.number)}
    />
    some(:remove(person, list)) => {
      <article class="yours">
        "You removed {session.storm.name_of(person)} from {list_names[list]}."
      </article>
    }
    none => {}
  }
  for writer in played.writers() {
    <Message
      from={session.storm.name_of(writer)}
      to={played.deciding.colleagues[writer].lists}
      text={chatter.reply(session.storm, played.number, writer)}
    />
  }
}

view Message(from: Str, to: [Size], text: Str, ...article) {
  <article ...>
    <div class="address">
      <b>{from}</b>
      " to"
      for list in to { <span class="list-{list}">" {list_names[list]}"</span> }
      if to.is_empty() { " nobody at all" }
    </div>
    <p>{text}</p>
  </article>
}
