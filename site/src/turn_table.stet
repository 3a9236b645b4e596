// Every pick of a division, with a row for each member and a column for each round.
import extra/data_table
import extra/data_table/pagination { Pagination }
import ../../src/outcome { CropTotal, Outcome, Turn }
import ./attendance_views { MemberName }

// A glut that only one member wants can take hundreds of rounds.
const rounds_per_page = 5

pub view TurnTable(shown: Outcome) {
  var wanted_page = 1
  live rounds =
    shown.baskets.filter_map(it => it.turns.last().map(turn => turn.round + 1)).max() else 0
  live regular_rounds = shown.baskets
      .filter_map(it => it.turns.first_where(turn => turn.is_extra)?.round)
      .min()
    else @rounds
  live page_count = max(1, @rounds.ceil_div(rounds_per_page))
  live page = min(@wanted_page, @page_count)
  live columns = columns_for(
    (@page - 1) * rounds_per_page,
    min(@page * rounds_per_page, @rounds),
    @regular_rounds,
  )
  live table = data_table.table(shown.baskets, basket => basket.member_id, @columns)

  <div class="row">
    <p class="muted">
      "Follow the numbers down one round and up the next. A pass means that nothing was left that they wanted any more of."
      if @regular_rounds < @rounds { " Extra rounds offer what's spare to those who take extras." }
    </p>
    if @page_count > 1 {
      <span class="end muted">"More rounds"</span>
      <Pagination
        page={@page}
        page_count={@page_count}
        label="Rounds"
        on.change={@wanted_page = value}
      />
    }
  </div>
  <data_table.Table table={@table} label="Turns" cards={false} class="turns pin-first">
    view cell(basket, field) {
      if field.to_int() is some(round) {
        <TurnCell turn={basket.turns.first_where(it => it.round == round)} totals={shown.totals}/>
      } else {
        <MemberName name={basket.name} is_me={basket.is_me}/>
      }
    }
  </data_table.Table>
  if shown.baskets.size > 10 { <data_table.Footer table={@table} label="Members"/> }
}

// A round's column has the round's index as its field.
fn columns_for(first_round: Int, end_round: Int, regular_rounds: Int) -> List<data_table.Column> {
  var columns: List<data_table.Column> = [data_table.column("name", "Member", sortable: false)]
  for round in first_round..end_round {
    direction = if round % 2 == 0 { "↓" } else { "↑" }
    kind = if round < regular_rounds { "Round" } else { "Extra round" }
    columns.push(data_table.column("{round}", "{kind} {round + 1} {direction}", has_data: false))
  }

  columns
}

view TurnCell(turn: Turn?, totals: [CropTotal]) {
  if turn is some(taken) and totals.first_where(it => it.crop.id == taken.crop_id) is some(total) {
    <span class="turn-number">{taken.number}</span>
    " {total.crop.picture.emoji} {total.crop.name}"
  } else {
    <span class="muted">"pass"</span>
  }
}
