// Everything that has been entered, in the order that it takes effect.
import extra/term_ui as ui
import /src/amounts { counted, dollars, fine_dollars, percent }
import /src/app { App }
import /src/entries { Entry, Grant }

const columns = [
  ui.TableColumn { title: "Date", width: :fixed(11) },
  ui.TableColumn { title: "Name", width: :fixed(14) },
  ui.TableColumn { title: "Terms" },
]

pub fn show(edit state: App) {
  listed = state.version.history.entries
  state.selected_entry = ui.table_list(
    "entries",
    columns,
    listed.size,
    state.selected_entry,
    (row, column) => { ui.text(cells(listed[row])[column]) },
  )

  if ui.is_pressed(:enter, help: "edit") { state.edit_entry(state.selected_entry) }
  if ui.is_pressed(:char('d'), help: "delete") { state.delete_entry(state.selected_entry) }
}

fn cells(entry: Entry) -> [Text; 3] {
  match entry {
    :shares(shares) => ["Start", shares.owner, counted(shares.count, "share")]
    :grant(grant) => ["{grant.schedule.start}", grant.owner, grant_terms(grant)]
    :round(round) => [
      "{round.date}",
      round.name,
      "{dollars(round.terms.investment)} from {round.investor} at "
        + "{dollars(round.terms.valuation)} pre-money, {percent(round.terms.reserve)} reserve",
    ]
  }
}

fn grant_terms(grant: Grant) -> Text {
  terms = "{counted(grant.options, "option")} over {counted(grant.schedule.months, "month")}, "
    + "{grant.schedule.cliff_months}-month cliff"
  if grant.exercise_price == 0 { return terms }
  "{terms}, exercise price {fine_dollars(grant.exercise_price)}"
}
