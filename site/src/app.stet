import icons { Icon }
import widgets/dialog
import widgets/shortcuts { Command }
import widgets/tooltips
import ./board { Board }
import ./draft { Draft }
import ./editor { Compose, Tools }
import ./editor_bar { EditorBar }
import ./game_bar { GameBar }
import ./help { Help, Legend }
import ./honeycomb { Honeycomb }
import ./inbox { Inbox }
import ./progress
import ./route
import ./session
import ./share
import ./sound
import ./stamp { SilenceStamp }
import ./thread { Thread }
import ./workshop { Tool }

with share.Copier = share.BrowserCopier {}

table Overlay | title: Str {
  inbox       | "Inbox"
  help        | "How to play"
}

type Shortcut = step_away | undo | restart | hint | pick(Tool) | undo_change | show(Overlay)

const game_commands: List<Command<Shortcut>> = [
  Command { id: :step_away, label: "Step away", keys: "s" },
  Command { id: :undo, label: "Undo", keys: "z" },
  Command { id: :restart, label: "Restart", keys: "r" },
  Command { id: :hint, label: "Hint", keys: "h" },
]

const editor_commands: List<Command<Shortcut>> = Tool.all.map(tool => Command {
  id: :pick(tool),
  label: tool.label,
  keys: "{Int(tool) + 1}",
}) + [Command { id: :undo_change, label: "Undo", keys: "z" }]

const page_commands: List<Command<Shortcut>> = [
  Command { id: :show(:inbox), label: "Inbox", keys: "i" },
  Command { id: :show(:help), label: "How to play", keys: "?" },
]

live commands = match route.destination {
  :build(_) => editor_commands + page_commands
  _ if session.is_open => game_commands + page_commands
  _ => page_commands
}

var overlay: Overlay? = none
var listener = shortcuts.Listener()

fn hear_key(event: KeyEvent) {
  shortcut = @listener.press(event, @commands) else return
  match shortcut {
    :step_away => session.step_away()
    :undo => session.undo()
    :restart => session.rewind(0)
    :hint => session.ask_for_hint()
    :pick(tool) => workshop.pick(tool)
    :undo_change => workshop.undo_change()
    :show(shown) => @overlay = shown
  }
}

view Page() {
  <div class="app light" on.keydown={hear_key(event)}>
    <TopBar/>
    match route.destination {
      :office(_) if not session.is_open => <WaitingScreen/>
      :numbered(_) | :office(_) => <GameScreen/>
      :build(draft) => <EditorScreen draft={draft}/>
      :damaged => <DamagedScreen/>
    }
    if @overlay is some(overlay) { <OverlayDialog shown={overlay}/> }
    <share.Outcome/>
    <tooltips.Tooltips/>
  </div>
}

view GameScreen() {
  <main>
    <section class="stage" class.named={session.storm.names.size() > 0} aria-label="Game">
      <p class="advice"><b>{session.storm.title()}</b><span>{session.storm.advice}</span></p>
      <div class="floor"><Board key={session.storm.id}/><SilenceStamp/></div>
      <Legend/>
      <GameBar/>
    </section>
    <Thread/>
  </main>
}

view EditorScreen(draft: Draft) {
  <main>
    <section class="stage building" aria-label="Editor">
      <p class="advice">
        <b>"Build a storm"</b>
        <span>"Choose a tool, then press a spot. People are on the lists next to them."</span>
      </p>
      <div class="floor"><Honeycomb built={draft.plan} names={draft.names}/></div>
      <Tools/>
      <EditorBar draft={draft}/>
    </section>
    <Compose draft={draft}/>
  </main>
}

view WaitingScreen() {
  <main class="notice"><h2 role="status">"Working out par…"</h2></main>
}

view DamagedScreen() {
  <main class="notice">
    <h2>"This link is damaged."</h2>
    <p>"Part of it may have been lost on the way. Ask for it again, or choose another storm."</p>
    <button class="primary" on.click={@overlay = :inbox}>
      <Icon name={icons.inbox}/>"Open the Inbox"
    </button>
  </main>
}

view TopBar() {
  <header>
    <img src="/mug.svg" alt="" width="38" height="38"/>
    <h1>"Please Stop Replying"</h1>
    <button
      class="ghost icon"
      aria-label="Sound"
      aria-pressed={sound.is_on}
      on.click={sound.toggle()}
    >
      <Icon name={if sound.is_on { icons.volume_2 } else { icons.volume_x }}/>
    </button>
    <button class="ghost" aria-label="How to play" on.click={@overlay = :help}>
      <Icon name={icons.circle_question_mark}/><span class="wide-only">"How to play"</span>
    </button>
    <button aria-label="Inbox" on.click={@overlay = :inbox}>
      <Icon name={icons.inbox}/><span class="wide-only">"Inbox"</span>
      if not progress.unsolved.is_empty() {
        <span class="waiting">"{progress.unsolved.size}"</span>
      }
    </button>
  </header>
}

view OverlayDialog(shown: Overlay) {
  <dialog.Dialog class="overlay" aria-label={shown.title} on.close={@overlay = none}>
    <div class="title">
      <h2>{shown.title}</h2>
      <button class="ghost icon" aria-label="Close" on.click={@overlay = none}>
        <Icon name={icons.x}/>
      </button>
    </div>
    match shown {
      :inbox => <Inbox on.choose={@overlay = none}/>
      :help => {
        <Help/>
        <shortcuts.Sheet commands={@commands}/>
      }
    }
  </dialog.Dialog>
}
