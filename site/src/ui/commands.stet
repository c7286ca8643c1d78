// What the keys and the toolbar do.
import icons { Icon }
import widgets/shortcuts { Command }
import ./game
import ./leaflets { Leaflet, OpenLeaflet }

type Action = more_seed | more_meat | serve | undo | next_griffin | pause | hurry | open(Leaflet)

const commands: List<Command<Action>> = [
  Command { id: :more_seed, label: "Pick a dish with more seed", keys: "a" },
  Command { id: :more_meat, label: "Pick a dish with more meat", keys: "d" },
  Command { id: :serve, label: "Serve it near the watched griffin", keys: "s" },
  Command { id: :undo, label: "Undo the last Clear", keys: "u" },
  Command { id: :next_griffin, label: "Watch the next griffin", keys: "n" },
  Command { id: :pause, label: "Pause", keys: "p" },
  Command { id: :hurry, label: "Hurry", keys: "h" },
  Command { id: :open(:book), label: Leaflet.book.title, keys: "b" },
  Command { id: :open(:accounts), label: Leaflet.accounts.title, keys: "c" },
  Command { id: :open(:help), label: Leaflet.help.title, keys: "?" },
]

var listener = shortcuts.Listener()

pub fn press(event: KeyEvent) {
  // Nothing on this page is typed in. A select counts as a text field, and would take these keys.
  act_on(KeyEvent { ..event, in_text_field: false }, commands)
}

fn press_in_leaflet(key: KeyEvent) {
  act_on(key, commands.filter(command => command.id == :pause))
}

fn act_on(key: KeyEvent, available: [Command<Action>]) {
  chosen = @listener.press(key, available) else return
  if not key.repeat or repeats_while_held(chosen) { perform(chosen) }
}

fn repeats_while_held(chosen: Action) -> Bool { chosen is :more_seed | :more_meat | :next_griffin }

fn perform(chosen: Action) {
  match chosen {
    :more_seed => game.pick_next(-1)
    :more_meat => game.pick_next(1)
    :serve => game.serve_near_watched()
    :undo => game.undo_clear()
    :next_griffin => game.watch_next(1)
    :pause => game.toggle_pace(:paused)
    :hurry => game.toggle_pace(:hurried)
    :open(leaflet) => leaflets.open(leaflet)
  }
}

pub view Toolbar() {
  <footer class="toolbar">
    <Tool label="Pause" aria-pressed={game.pace == :paused} on.click={perform(:pause)}>
      <Icon name={icons.pause}/>
    </Tool>
    <Tool label="Hurry" aria-pressed={game.pace == :hurried} on.click={perform(:hurry)}>
      <Icon name={icons.fast_forward}/>
    </Tool>
    <Tool label={Leaflet.book.title} on.click={leaflets.open(:book)}>
      <Icon name={icons.book_open}/>
    </Tool>
    <Tool label={Leaflet.accounts.title} on.click={leaflets.open(:accounts)}>
      <Icon name={icons.scale}/>
    </Tool>
    <Tool label={Leaflet.help.title} on.click={leaflets.open(:help)}>
      <Icon name={icons.circle_question_mark}/>
    </Tool>
  </footer>
  <OpenLeaflet on.key={press_in_leaflet(value)}>
    view list_of_keys() { <shortcuts.Sheet commands={commands}/> }
  </OpenLeaflet>
}

view Tool(label: Str, children: view(), ...button) {
  <button class="icon" aria-label={label} data-tip={label} ...>children()</button>
}
