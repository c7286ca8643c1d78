// The Queen's book, which lists the griffins that have reached the palace.
import browser
import fields
import graphics
import extra/data_table { Query }
import widgets/dialog
import widgets/list_keys
import ../art/figure { Figure }
import ../art/spotlight
import ../garden/adult { Adult }
import ../garden/court { Entry, entries_kept }
import ./bands { BandNames }
import ./saving
import ./stage

data Row { number: Int, name: Text, build: Text, plump: Text, seed: Int, meat: Int, wish: Text }
Row is fields.Fields

const columns: List<data_table.Column> = [
  data_table.column("name", "Griffin", sortable: false),
  data_table.column("bands", "Bands", has_data: false),
  data_table.column("build", "Build", sortable: false),
  data_table.column("plump", "Plump", sortable: false),
  data_table.column("seed", "Seed", sortable: false),
  data_table.column("meat", "Meat", sortable: false),
  data_table.column("wish", "Counted toward", sortable: false, cell_class: "wrap"),
]

fn row_of(entry: Entry) -> Row {
  Row {
    number: entry.number,
    name: entry.adult.name,
    build: entry.adult.diet().build().title,
    plump: if entry.adult.is_plump() { "Yes" } else { "No" },
    seed: entry.adult.eaten.seed,
    meat: entry.adult.eaten.meat,
    wish: if entry.counted_toward is some(wish) { wish.wording } else { "no wish" },
  }
}

pub view Book() {
  var chosen_number: Int? = none
  live entries = saving.court.book
  live rows = @entries.map(row_of)
  live table =
    data_table.table(@rows, row => "{row.number}", columns, Query { page_size: entries_kept })

  // The newest is shown until another is chosen.
  live place = @entries.find_where(entry => entry.number == @chosen_number) else 0

  fn press(event: KeyEvent) {
    move = list_keys.move_for(event.key, :column) else return
    next = list_keys.item_after(move, @place, @entries.size, :stop, _ => true) else return
    event.prevent_default()
    @chosen_number = @entries[next].number
    Window.focus("entry-{@entries[next].number}")
  }

  if @entries.get(@place) is some(shown) {
    <figure>
      <Portrait adult={shown.adult}/>
      <figcaption>"{shown.number}. {shown.adult.name}"</figcaption>
    </figure>
    <data_table.Table
      table={@table}
      label="Griffins that have reached the palace"
      class="entries"
      on.keydown={press(event)}
    >
      view cell(row, field) {
        match field {
          "name" => <button
            id="entry-{row.number}"
            class="plain row-link"
            aria-current={row.number == shown.number}
            tabindex={if row.number == shown.number { 0 } else { -1 }}
            on.click={@chosen_number = row.number}
          >
            "{row.number}. {row.name}"
          </button>
          "bands" => if @entries.first_where(entry => entry.number == row.number) is some(entry) {
            <BandNames bands={entry.adult.bands}/>
          }
          else => "{@table.cell_text(row, field)}"
        }
      }
    </data_table.Table>
  } else {
    <p class="empty">"No griffin has reached the palace yet."</p>
  }
  if saving.is_unsaved {
    <p class="warning">
      "This browser wouldn't save the book, so a reload will lose the latest changes."
    </p>
  }
}

pub view StartAgain() {
  <button on.click={ask_to_start_again()}>"Start again"</button>
}

action ask_to_start_again() {
  skip if running

  is_sure = await dialog.confirm(
    "Start again?",
    detail: "This empties the book, and the Queen goes back to her first wish. The garden stays as it is.",
    accept: "Empty the book",
    decline: "Keep it",
    is_destructive: true,
  )
  if is_sure { saving.start_again() }
}

view Portrait(adult: Adult) {
  var screen: HTMLCanvasElement? = none

  task paint {
    run while stage.has_gpu == true and @screen is some(canvas)

    loop {
      _ = await Window.next_frame()
      graphics.resize_to_display(canvas)
      spotlight.draw_portrait(canvas, Figure.of_adult(adult))
    }
  }

  <canvas
    id="likeness"
    role="img"
    aria-label="A portrait of {adult.name}, as it left"
    on.mount={@screen = element}
  ></canvas>
}
