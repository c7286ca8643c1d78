// A leaflet is a dialog that opens over the garden, which goes on playing behind it. One is open at
// a time.
import browser
import widgets/dialog
import ./accounts { Accounts }
import ./book { Book, StartAgain }
import ./help { Help }
import ./saving

// A dialog scrolls to whatever has the focus, which is otherwise its first control. So a leaflet
// that's for reading gives it to its title. The book is for choosing from, and leaves it to its
// list, where the arrows then work at once.
pub table Leaflet | title: Str         | is_for_reading: Bool {
  book            | "The Queen's book" | false
  accounts        | "Accounts"         | true
  help            | "How to play"      | true
}

var opened: Leaflet? = none

// The book's entries need more of the screen than any other leaflet does.
pub live shows_entries = @opened == :book and not saving.court.book.is_empty()

pub fn open(leaflet: Leaflet) { @opened = leaflet }

// `list_of_keys` ends the help, and `on.key` hears each key that's pressed while a leaflet is open.
pub view OpenLeaflet(list_of_keys: view(), on.key: KeyEvent) {
  // The page's handler hears no keys while a leaflet is open, and one on the leaflet would miss
  // them when nothing has the focus. A dialog doesn't let keys out, so this hears them on their way
  // in.
  fn listen() {
    document.on_keydown(event => on.key(key_of(event)), capture: true)
  }

  if @opened is some(leaflet) {
    <dialog.Dialog
      aria-label={leaflet.title}
      class.with-entries={@shows_entries}
      on.close={@opened = none}
      on.mount={listen()}
    >
      <h2
        tabindex={if leaflet.is_for_reading { -1 } else { none }}
        autofocus={leaflet.is_for_reading}
      >
        {leaflet.title}
      </h2>
      match leaflet {
        :book => <Book/>
        :accounts => <Accounts/>
        :help => {
          <Help/>
          list_of_keys()
        }
      }
      <footer>
        if leaflet == :book { <StartAgain/> }
        <button class="primary" on.click={@opened = none}>"Back to the garden"</button>
      </footer>
    </dialog.Dialog>
  }
}

fn key_of(event: KeyboardEvent) -> KeyEvent {
  KeyEvent {
    key: event.key,
    code: event.code,
    shift: event.shift_key,
    ctrl: event.ctrl_key,
    alt: event.alt_key,
    meta: event.meta_key,
    repeat: event.repeat,
  }
}
