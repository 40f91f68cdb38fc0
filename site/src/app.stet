import icons { Icon }
import widgets/dialog
import widgets/tooltips
import ./board { Board }
import ./controls { Controls }
import ./inbox { Inbox }
import ./progress
import ./session
import ./stamp { Stamp }
import ./thread { Thread }

table Overlay | title: Str {
  inbox       | "Inbox"
}

var overlay: Overlay? = none

view Page() {
  <div class="app light">
    <TopBar/>
    <main>
      <section class="stage" aria-label="Game">
        <p class="advice">
          <b>"Storm {session.storm.number}"</b><span>{session.storm.advice}</span>
        </p>
        <div class="floor"><Board key={session.storm.number}/><Stamp/></div>
        <Controls/>
      </section>
      <Thread/>
    </main>
    if @overlay is some(overlay) { <OverlayDialog shown={overlay}/> }
    <tooltips.Tooltips/>
  </div>
}

view TopBar() {
  <header>
    <img src="/mug.svg" alt="" width="38" height="38"/>
    <h1>"Please Stop Replying"</h1>
    <button aria-label="Inbox" on.click={@overlay = :inbox}>
      <Icon name={icons.inbox}/><span class="wide-only">"Inbox"</span>
      if not progress.unsolved.is_empty() {
        <span class="waiting">"{progress.unsolved.size}"</span>
      }
    </button>
  </header>
}

view OverlayDialog(shown: Overlay) {
  <dialog.Dialog class="overlay" aria-label={shown.title} on.close={@overlay = none}>
    <div class="title">
      <h2>{shown.title}</h2>
      <button class="ghost icon" aria-label="Close" on.click={@overlay = none}>
        <Icon name={icons.x}/>
      </button>
    </div>
    match shown {
      :inbox => <Inbox on.choose={@overlay = none}/>
    }
  </dialog.Dialog>
}
