import widgets/tooltips
import ./board { Board }
import ./controls { Controls }
import ./thread { Thread }

view Page() {
  <div class="app light">
    <header>
      <img src="/mug.svg" alt="" width="38" height="38"/>
      <h1>"Please Stop Replying"</h1>
    </header>
    <main>
      <section class="stage" aria-label="Game">
        <div class="floor"><Board/></div>
        <Controls/>
      </section>
      <Thread/>
    </main>
    <tooltips.Tooltips/>
  </div>
}
