// The frame that all the page's dialogs share.
import icons { Icon }
import widgets/dialog { Dialog }

// The title is its label too.
pub view TitledDialog(title: Str, on.close, children: view(), ...dialog) {
  <Dialog aria-label={title} on.close={on.close()} ...>
    <header>
      <h2>{title}</h2>
      <button class="ghost icon" aria-label="Close" on.click={on.close()}>
        <Icon name={icons.x}/>
      </button>
    </header>
    children()
  </Dialog>
}
