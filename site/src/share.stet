// Copies a built storm's link, or shows it if the browser won't.
import browser
import widgets/dialog
import widgets/toasts
import ./draft { Draft }
import ./link

// A test's browser always copies, so this port lets a test stand in one that won't.
pub port Copier {
  write(text: Str) within forever -> copied | refused
}

pub data BrowserCopier {}

pub BrowserCopier is Copier {
  fn write(self, text: Str) -> Copier.write {
    if await Clipboard.write(text) { :copied } else { :refused }
  }
}

var uncopied: Text? = none

pub action copy_link(draft: Draft) {
  restart if running

  address = window.location.origin + window.location.pathname + link.office_address(draft).text()
  if await Copier.write(address) is :copied {
    toasts.show("Link copied.", kind: :success, duration: 3s)
  } else {
    @uncopied = address
  }
}

fn select_all(element: HTMLElement) {
  if element.as<HTMLTextAreaElement>() is some(field) { field.select() }
}

// What came of copying a link.
pub view Outcome() {
  <toasts.ToastList/>
  if @uncopied is some(address) {
    <dialog.Dialog class="by-hand" aria-label="Copy the link by hand" on.close={@uncopied = none}>
      <h2>"Copy the link by hand"</h2>
      <p>"This browser wouldn't copy it for you."</p>
      <textarea
        aria-label="Link"
        readonly
        autofocus
        value={address}
        on.mount={select_all(element)}
      ></textarea>
      <button class="primary" on.click={@uncopied = none}>"Done"</button>
    </dialog.Dialog>
  }
}
