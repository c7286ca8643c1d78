// What the keys and the toolbar do.
import browser
import icons { Icon }
import widgets/dialog
import widgets/shortcuts { Command }
import ./accounts { Accounts }
import ./book { Book, StartAgain }
import ./game
import ./help { Help }

type Action =
  | more_seed
  | more_meat
  | serve
  | undo
  | next_griffin
  | pause
  | hurry
  | book
  | accounts
  | help

const commands: List<Command<Action>> = [
  Command { id: :more_seed, label: "Pick a dish with more seed", keys: "a" },
  Command { id: :more_meat, label: "Pick a dish with more meat", keys: "d" },
  Command { id: :serve, label: "Serve it near the watched griffin", keys: "s" },
  Command { id: :undo, label: "Undo the last Clear", keys: "u" },
  Command { id: :next_griffin, label: "Watch the next griffin", keys: "n" },
  Command { id: :pause, label: "Pause", keys: "p" },
  Command { id: :hurry, label: "Hurry", keys: "h" },
  Command { id: :book, label: "The Queen's book", keys: "b" },
  Command { id: :accounts, label: "Accounts", keys: "c" },
  Command { id: :help, label: "How to play", keys: "?" },
]

var listener = shortcuts.Listener()
var shows_book = false
var shows_accounts = false
var shows_help = false

pub fn press(event: KeyEvent) {
  // Nothing on this page is typed in. A select counts as a text field, and would take these keys.
  act_on(KeyEvent { ..event, in_text_field: false }, commands)
}

// The page's handler hears no keys while a leaflet is open, and one on the leaflet would miss them
// when nothing has the focus. A dialog doesn't let keys out, so this hears them on their way in.
fn listen_in_leaflet() {
  document.on_keydown(event => press_in_leaflet(event), capture: true)
}

fn press_in_leaflet(event: KeyboardEvent) {
  key = KeyEvent {
    key: event.key,
    code: event.code,
    shift: event.shift_key,
    ctrl: event.ctrl_key,
    alt: event.alt_key,
    meta: event.meta_key,
    repeat: event.repeat,
  }

  act_on(key, commands.filter(command => command.id == :pause))
}

fn act_on(key: KeyEvent, available: [Command<Action>]) {
  chosen = @listener.press(key, available) else return
  if not key.repeat or repeats_while_held(chosen) { perform(chosen) }
}

fn repeats_while_held(chosen: Action) -> Bool { chosen is :more_seed | :more_meat | :next_griffin }

fn perform(chosen: Action) {
  match chosen {
    :more_seed => game.pick_next(-1)
    :more_meat => game.pick_next(1)
    :serve => game.serve_near_watched()
    :undo => game.undo_clear()
    :next_griffin => game.watch_next(1)
    :pause => game.toggle_pace(:paused)
    :hurry => game.toggle_pace(:hurried)
    :book => @shows_book = true
    :accounts => @shows_accounts = true
    :help => @shows_help = true
  }
}

pub view Toolbar() {
  <footer class="toolbar">
    <Tool label="Pause" aria-pressed={game.pace == :paused} on.click={perform(:pause)}>
      <Icon name={icons.pause}/>
    </Tool>
    <Tool label="Hurry" aria-pressed={game.pace == :hurried} on.click={perform(:hurry)}>
      <Icon name={icons.fast_forward}/>
    </Tool>
    <Tool label="The Queen's book" on.click={perform(:book)}><Icon name={icons.book_open}/></Tool>
    <Tool label="Accounts" on.click={perform(:accounts)}><Icon name={icons.scale}/></Tool>
    <Tool label="How to play" on.click={perform(:help)}>
      <Icon name={icons.circle_question_mark}/>
    </Tool>
  </footer>
  if @shows_book {
    <Leaflet title="The Queen's book" opens_at_title={false} on.close={@shows_book = false}>
      <Book/>
      view buttons() { <StartAgain/> }
    </Leaflet>
  }
  if @shows_accounts {
    <Leaflet title="Accounts" on.close={@shows_accounts = false}><Accounts/></Leaflet>
  }
  if @shows_help {
    <Leaflet title="How to play" on.close={@shows_help = false}>
      <Help/>
      <shortcuts.Sheet commands={commands}/>
    </Leaflet>
  }
}

// A dialog scrolls to whatever has the focus, which is otherwise its first control.
view Leaflet(title: Str, opens_at_title: Bool = true, children: view(), buttons: view(), on.close) {
  <dialog.Dialog aria-label={title} on.close={on.close()} on.mount={listen_in_leaflet()}>
    <h2 tabindex={if opens_at_title { -1 } else { none }} autofocus={opens_at_title}>
      {title}
    </h2>
    children()
    <footer>
      buttons()<button class="primary" on.click={on.close()}>"Back to the garden"</button>
    </footer>
  </dialog.Dialog>
}

view Tool(label: Str, children: view(), ...button) {
  <button class="icon" aria-label={label} data-tip={label} ...>children()</button>
}
