// A table of the whole flock.
import fields
import extra/data_table
import ../art/hen { Portrait }
import ../play
import ../reading
import ../rules/bird { Bird }
import ../rules/game { Game }
import ../rules/hens { Hen }
import ../words

pub data Row { hen: Hen, today: Text, beats: Int, eggs: Int }
pub Row is fields.Fields

fn row_for(bird: Bird, game: Game) -> Row {
  Row {
    hen: bird.hen,
    today: words.condition(bird, game),
    beats: game.society.results.encounters.count(it => it.winner == bird.hen),
    eggs: game.eggs.total_of(bird.hen),
  }
}

pub view Roster() {
  live columns = [
    data_table.column("hen", "Hen", sortable: false, width: 116),
    data_table.column("today", "Today", sortable: false, width: 100),
    data_table.column("beats", "Beats", width: 66, numeric: true, cell_class: "beats"),
    data_table.column("eggs", "Eggs", width: 62, numeric: true, cell_class: "eggs"),
  ]
  live rows = play.current.birds.map(bird => row_for(bird, play.current))
  live table = data_table.table(@rows, row => row.hen.name, @columns, is_paged: false)

  <data_table.Table table={@table} label="The flock" cards={false} class="roster">
    view cell(row, field) {
      match field {
        "hen" => <Who hen={row.hen}/>
        else => "{@table.cell_text(row, field)}"
      }
    }
  </data_table.Table>
  <p class="muted">"Choose a hen to see what she remembers."</p>
}

// A screen reader hears of the crown whether it reads the table or tabs from button to button.
view Who(hen: Hen) {
  live is_top = play.top_hen == hen

  <button
    class="plain who"
    aria-describedby={if @is_top { "top-hen" } else { none }}
    on.click={reading.study(hen)}
  >
    <Portrait hen={hen} is_crowned={@is_top}/>{hen.label}
  </button>
  if @is_top { <span id="top-hen" class="sr-only">"Top hen"</span> }
}
