// The frame of the bar under the office, which says what's happening and has the buttons that suit
// it. The buttons are its children.
pub view Bar(report: view(), stamp: view(), children: view()) {
  <div class="controls" tabindex="-1">
    <div class="news">
      <div class="report" role="status">report()</div>
      stamp()
    </div>
    <div class="buttons">children()</div>
  </div>
}
