// The grid of owners against rounds, with an explanation of the selected cell below it.
import unicode
import extra/term_ui as ui
import extra/tui { Style }
import /src/amounts { Count, counted, dollars, nearest_dollar, nearest_tick, percent, percent_of }
import /src/app { App, Unit }
import /src/cap_table { CapTable, Holding }
import /src/history { ClosedRound, History, Stage }
import /src/share_value { Lot, ShareValue }
import ./notes
import ./totaled_table

const least_name_width = 5
const most_name_width = 20
const gap = 1

type Row = owner(key: Str, name: Str) | reserve | total

fn Row.title(self) -> Str {
  match self {
    :owner(_, name) => name
    :reserve => "Hiring reserve"
    :total => "Total"
  }
}

fn Row.count_in(self, company: CapTable) -> Int {
  match self {
    :owner(key, _) => company.holdings.get(key)?.stake() else 0
    :reserve => company.reserve
    :total => company.total
  }
}

// Nobody ever leaves the table, so the last stage has every owner.
fn rows_of(past: History) -> List<Row> {
  var rows = List<Row>()
  for key, holding in past.stages[past.stages.size - 1].company.holdings {
    rows.push(:owner(key, holding.owner))
  }

  rows + [:reserve, :total]
}

pub fn show(edit state: App) {
  past = copy state.version.history
  rows = rows_of(past)
  state.selected_owner = min(state.selected_owner, rows.size - 1)
  ui.with_size((width, height) => {
    grid(edit state, rows, width)
    notes.show(height, () => {
      selected = describe_cell(past, state.selected_stage, rows[state.selected_owner])
      ui.text(selected, style: Style { bold: true })
      ui.text(describe_stage(past, state.selected_stage))
    })
  })

  if ui.is_pressed(:left, help: "earlier") { state.move_stage(-1) }
  if ui.is_pressed(:right, help: "later") { state.move_stage(1) }
  if ui.is_pressed(:char('v'), help: "%/shares/value") { state.next_unit() }
  if past.stages[state.selected_stage].milestone is :round(closed)
      and ui.is_pressed(:enter, help: "edit round") {
    state.edit_entry(closed.entry_index)
  }
}

fn grid(edit state: App, rows: [Row], width: Size) {
  past = copy state.version.history
  name_width = width_for_names(past, state.unit, width)
  (first, end) = visible_stages(state, room: width - name_width - gap)
  var columns: List<ui.TableColumn> = [ui.TableColumn { title: "Owner", width: :fixed(name_width) }]
  for at in first..end {
    columns.push(ui.TableColumn {
      title: heading(past.stages[at]),
      width: :fixed(column_width(past, at, state.unit)),
      align: :right,
    })
  }

  state.selected_owner = totaled_table.show(
    "grid",
    columns,
    rows.size,
    state.selected_owner,
    (row, column) => {
      style = Style { bold: rows[row] is :total, italic: rows[row] is :reserve }
      if column == 0 { return ui.text(rows[row].title(), style: style) }
      at = first + column - 1
      ui.label(
        cell_text(past, at, rows[row], state.unit),
        style: if at == state.selected_stage {
          Style { ..style, color: :cyan, bold: true }
        } else {
          style
        },
        align: :right,
      )
    },
  )

  ui.row(style: Style { dim: true }, () => {
    if first > 0 { ui.label("← {first} more") }
    ui.spacer()
    if end < past.stages.size { ui.label("{past.stages.size - end} more →") }
  })
}

// On a narrow screen the names give way, so that no amount is cut short.
fn width_for_names(past: History, unit: Unit, width: Size) -> Size {
  var widest = 0
  for at in 0..past.stages.size { widest = max(widest, column_width(past, at, unit)) }
  (width - widest - 2 * gap).clamp(least_name_width, most_name_width)
}

// Splits the stages into pages that fit, and returns the range of the one that's selected.
fn visible_stages(state: App, room: Int) -> (Size, Size) {
  var first: Size = 0, used = 0
  for at in 0..state.version.history.stages.size {
    width = column_width(state.version.history, at, state.unit) + gap
    if used + width > room {
      if at > state.selected_stage { return (first, at) }
      (first, used) = (at, 0)
    }

    used += width
  }

  (first, state.version.history.stages.size)
}

// No cell is wider than the total.
fn column_width(past: History, at: Size, unit: Unit) -> Size {
  heading_width = min(unicode.display_width(heading(past.stages[at])), most_name_width)
  max(heading_width, cell_text(past, at, :total, unit).size) + 2
}

fn heading(stage: Stage) -> Str {
  match stage.milestone {
    :start => "Start"
    :round(closed) => closed.round.name
    :later_grants => "Later grants"
  }
}

fn cell_text(past: History, at: Size, row: Row, unit: Unit) -> Text {
  company = past.stages[at].company
  count = row.count_in(company)
  if count == 0 { return "-" }
  match unit {
    :percent => percent_of(count, company.total)
    :shares => count.with_commas()
    :value => past.share_price(at).map(price => worth_text(price, count)) else "-"
  }
}

fn worth_text(price: ShareValue, count: Count) -> Text {
  nearest_dollar(price.paid_for([Lot { count }]).cents)
}

fn price_text(price: ShareValue) -> Text {
  if price.ticks < price.shares { "under $0.0001" } else { nearest_tick(price.ticks, price.shares) }
}

fn describe_cell(past: History, at: Size, row: Row) -> Text {
  company = past.stages[at].company
  count = row.count_in(company)
  if count == 0 { return "{row.title()}: nothing at this point." }

  stake = cell_text(past, at, row, :percent)
  var text = "{row.title()}: "
  if at > 0 and row.count_in(past.stages[at - 1].company) > 0 {
    before = cell_text(past, at - 1, row, :percent)
    if before != stake { text += "{before} → " }
  }

  text += "{stake}, "
  holding = if row is :owner(key, _) { company.holdings.get(key) } else { none }
  text += if holding is some(held) { describe_holding(held) } else { counted(count, "share") }

  price = past.share_price(at) else return text + "."
  text += ", worth {worth_text(price, count)} on paper"
  if holding is some(held) and held.grants.any(grant => grant.exercise_price > 0) {
    text += ", and {nearest_dollar(price.paid_for(held.lots()).cents)} after exercise costs"
  }

  text + "."
}

fn describe_holding(holding: Holding) -> Text {
  var parts = List<Text>()
  if holding.common > 0 { parts.push(counted(holding.common, "share")) }
  if holding.options() > 0 { parts.push(counted(holding.options(), "option")) }
  if holding.preferred > 0 { parts.push(counted(holding.preferred, "investor share")) }
  parts.join(" and ")
}

fn describe_stage(past: History, at: Size) -> Text {
  match past.stages[at].milestone {
    :start => "Start: the shares and options from before any round."
    :round(closed) =>
      describe_round(closed, past.share_price(at) else panic("a round sets a price"))
    :later_grants =>
      "Later grants: options since the last round, which come from the reserve while it lasts."
  }
}

fn describe_round(closed: ClosedRound, price: ShareValue) -> Text {
  round = closed.round
  added = closed.created.for_reserve
  deal = "{round.name}, {round.date}: {round.investor} pays {dollars(round.terms.investment)} for "
    + "{counted(closed.created.for_investor, "new share")} at {price_text(price)} each, on a "
    + "pre-money valuation of {dollars(round.terms.valuation)}."
  if added == 0 { return "{deal} The reserve needs no new shares." }
  "{deal} The {percent(round.terms.reserve)} reserve takes {added.with_commas()} more, which costs "
    + "the earlier owners {worth_text(price, added)} of that valuation."
}
