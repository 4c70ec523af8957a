// A table of the weeks that have been played.
import fields
import extra/data_table
import widgets/dialog
import ../rules/game { Game }
import ../session
import ./wording { harms }

pub data Entry {
  week: Int,
  is_runoff: Bool,
  rain: Int,
  released: Int,
  alderford: Int,
  saltmouth: Int,
  power: Int,
  harm: Text,
}

pub Entry is fields.Fields

fn entries(game: Game) -> List<Entry> {
  List.filled_by(game.week(), week => {
    outcome = game.past[week]
    Entry {
      week: week + 1,
      is_runoff: outcome.season == :runoff,
      rain: game.rain_in(week) else panic("a past week's rain has fallen"),
      released: outcome.released(),
      alderford: outcome.arriving(:alderford),
      saltmouth: outcome.arriving(:saltmouth),
      power: outcome.power(),
      harm: harms(outcome).join(", "),
    }
  })
}

pub view LogbookDialog(on.close) {
  live rows = entries(session.game)
  live columns = [
    data_table.column("week", "Week", numeric: true),
    data_table.column("rain", "Rain", numeric: true),
    data_table.column("released", "Released", numeric: true),
    data_table.column("alderford", "Alderford", numeric: true),
    data_table.column("saltmouth", "Saltmouth", numeric: true),
    data_table.column("power", "Power", numeric: true),
    data_table.column("harm", "Harm"),
  ]
  live table = data_table.table(@rows, entry => "{entry.week}", @columns)

  <dialog.Dialog class="logbook" aria-label="Logbook" on.close={on.close()}>
    <header>
      <h2>"Logbook"</h2>
      <button autofocus on.click={on.close()}>"Close"</button>
    </header>
    if @rows.is_empty() {
      <p>"Nothing is written here until the first week ends."</p>
    } else {
      <data_table.Table table={@table} label="The weeks so far">
        view cell(entry, field) {
          if field == "week" and entry.is_runoff {
            <span>"{entry.week}" <small>" runoff"</small></span>
          } else {
            "{@table.cell_text(entry, field)}"
          }
        }
      </data_table.Table>
    }
  </dialog.Dialog>
}
