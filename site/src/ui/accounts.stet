// The steward's accounts, which say where each unit of seed and meat has gone.
import fields
import extra/data_table
import ../rules/banquet { Banquet }
import ./game

data Entry { place: Text, seed: Int, meat: Int }
Entry is fields.Fields

const columns: List<data_table.Column> = [
  data_table.column("place", "Units", sortable: false),
  data_table.column("seed", "Seed", sortable: false, numeric: true),
  data_table.column("meat", "Meat", sortable: false, numeric: true),
]

pub view Accounts() {
  live entries = entries_of(game.world.banquet)
  live table = data_table.table(@entries, entry => entry.place, columns)

  <p>"Everything that has been served is in one of four places."</p>
  <data_table.Table table={@table} label="Seed and meat" cards={false}/>
}

fn entries_of(banquet: Banquet) -> List<Entry> {
  Banquet { dishes, diets, flown, cleared, served, .. } = banquet
  [
    Entry {
      place: "In dishes",
      seed: dishes.sum(dish => dish.seed()),
      meat: dishes.sum(dish => dish.meat()),
    },
    Entry {
      place: "In griffins",
      seed: diets.sum(diet => diet.eaten.seed),
      meat: diets.sum(diet => diet.eaten.meat),
    },
    Entry { place: "Flown to the palace", seed: flown.seed, meat: flown.meat },
    Entry { place: "Cleared away", seed: cleared.seed, meat: cleared.meat },
    Entry { place: "Served in all", seed: served.seed, meat: served.meat },
  ]
}
