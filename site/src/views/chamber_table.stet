// A table of every chamber in the finished shell.
import fields { Fields }
import extra/data_table { column }
import widgets/dialog
import ../rules/age { age_text, last_month }
import ../rules/life { Life }
import ../state/playback

data Row {
  number: Int,
  sealed: Int,
  millimeters: F64,
  safe_depth: Int,
  fate: Text,
  is_cracked: Bool,
}

Row is Fields

fn rows(life: Life) -> List<Row> {
  chambers = life.at(last_month).shell.chambers
  List.filled_by(chambers.size, index => {
    (chamber, wall) = (chambers[index], chambers[index].room.wall)
    fate = if chamber.crack is some(crack) {
      "Cracked at {crack.depth} m, aged {age_text(crack.month)}"
    } else {
      "{(chamber.gas * 100.0).to_fixed(0)}% drained"
    }

    Row {
      number: index + 1,
      sealed: wall.month,
      millimeters: wall.millimeters(life.plan.coil),
      safe_depth: wall.safe_depth(),
      fate,
      is_cracked: chamber.crack is not none,
    }
  })
}

pub view ChamberTable(on.close) {
  live columns = [
    column("number", "Chamber"),
    column("sealed", "Sealed"),
    column("millimeters", "Wall", numeric: true),
    column("safe_depth", "Safe to", numeric: true),
    column("fate", "In the end", sortable: false, width: 280),
  ]
  live table =
    data_table.table(rows(playback.life), row => "{row.number}", @columns, is_paged: false)

  <dialog.Dialog class="chambers" aria-label="Every chamber" on.close={on.close()}>
    <header>
      <h2>"Every chamber"</h2>
      <button type="button" on.click={on.close()}>"Close"</button>
    </header>
    <data_table.Table table={@table} label="Chambers" style.max-height="70dvh">
      view cell(row, field) {
        match field {
          "sealed" => "{age_text(row.sealed)}"
          "millimeters" => "{row.millimeters.to_fixed(3)} mm"
          "safe_depth" => "{row.safe_depth} m"
          "fate" => <span class="fate" class.cracked={row.is_cracked}>{row.fate}</span>
          else => "{@table.cell_text(row, field)}"
        }
      }
    </data_table.Table>
  </dialog.Dialog>
}
