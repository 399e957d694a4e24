// Everyone in the league, so that she can answer "Why isn't he on it?"
import fields
import extra/data_table { Column, column }
import ../records/players { Player }
import ../rules/board { Board }
import ../rules/choices { Choices }
import ../rules/standings { standing }
import ../session
import ../words/fact_check
import ../words/marks
import ./player_card { PlayerCard }

data Listing {
  place: Int? = none,
  name: Text,
  amount: Int? = none,
  per: Int? = none,
  outcome: Text,
}

Listing is fields.Fields

fn listings(league: [Player], board: Board) -> List<Listing> {
  // Every ranked figure that leaves out a season is marked, however far down it is.
  claim every i, row in board.field {
    result[i].name == row.name and if row.drops_seasons() { result[i].outcome.ends_with("‡") }
  }

  var all = board.field.map(row => Listing {
    place: row.place,
    name: row.name,
    amount: row.score.amount,
    per: row.score.per,
    outcome: marks.marked_figure(row, board.choices),
  })

  for (reason, outcome) in fact_check.labels_without_figure {
    for player in league {
      if standing(player, board.choices) == reason {
        all.push(Listing { name: player.name(), outcome })
      }
    }
  }

  all
}

fn columns_for(choices: Choices) -> List<Column> {
  var columns: List<Column> = [
    column("name", "Player", cell_class: "card-top"),
    column("place", "Place", cell_class: "card-top", searchable: false),
  ]
  if choices.divisor() is some(divisor) {
    heading = fact_check.divisor_heading(divisor)
    columns.push(
      column("amount", choices.measure.label, cell_class: "wide-only", searchable: false)
    )
    columns.push(column("per", heading, cell_class: "wide-only", searchable: false))
  }

  columns + [
    column(
      "outcome",
      choices.rate.label,
      sortable: false,
      numeric: true,
      cell_class: "card-top",
      searchable: false,
    ),
  ]
}

pub view FactCheck() {
  // Until she opens someone's record, the card shows whoever leads the chart.
  var opened: Text? = none
  live on_card = @opened else session.chart.field[0].name
  live rows = listings(session.league, session.chart)
  live columns = columns_for(session.chosen)
  var query = data_table.Query { page_size: 10 }
  live table = data_table.table(@rows, row => row.name, @columns, @query, on.query: @query = value)

  fn open_record(name: Str) {
    @opened = name

    // On a phone the card is below the table.
    Window.scroll_into_view("player-card")
  }

  <section class="fact-check" aria-label="Fact check">
    <div class="stack">
      <header>
        <hgroup>
          <h2>"Fact check"</h2>
          <p>"Why isn’t he on the chart? Look up any of the {session.league.size} players."</p>
        </hgroup>
        <data_table.Search table={@table} label="Find a player"/>
      </header>
      <data_table.Table table={@table} label="Players">
        view cell(row, field) {
          match field {
            "name" => <button
              class="link"
              aria-current={row.name == @on_card}
              on.click={open_record(row.name)}
            >
              {row.name}
            </button>
            "place" => if row.place is some(place) { "No. {place}" }
            "amount" => "{row.amount?.with_commas() else ""}"
            "per" => "{row.per?.with_commas() else ""}"
            else => "{@table.cell_text(row, field)}"
          }
        }
      </data_table.Table>
      if fact_check.table_note(session.chart) is some(note) { <p class="note">{note}</p> }
      <data_table.Footer table={@table}/>
    </div>
    if session.league.first_where(player => player.name() == @on_card) is some(player) {
      <PlayerCard player={player} choices={session.chosen}/>
    }
  </section>
}
