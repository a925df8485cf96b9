// What each of one owner's grants would cost and receive in the sale.
import time { Date }
import extra/term_ui as ui
import extra/tui { Style }
import /src/amounts { counted, dollars_and_cents, fine_dollars, nearest_dollar }
import /src/app { OpenGrants }
import /src/cap_table { CapTable }
import /src/entries { name_key }
import /src/rounding { ExactAmount }
import /src/sale { Settlement }
import /src/share_value { Lot }

// The amounts can be too wide to share a line, so they're in sentences, which wrap.
const columns = [
  ui.TableColumn { title: "Date", width: :fixed(11) },
  ui.TableColumn { title: "In this sale" },
]

pub fn show(edit open: OpenGrants, company: CapTable, settlement: Settlement, date: Date) {
  holding = company.holdings.get(name_key(open.owner)) else return no_grants(open.owner)
  grants = holding.grants
  if grants.is_empty() { return no_grants(open.owner) }

  ui.text("{open.owner}'s grants", style: Style { bold: true })
  open.selected = ui.table_list("grants", columns, grants.size, open.selected, (row, column) => {
    grant = grants[row]
    if column == 0 { return ui.text("{grant.schedule.start}") }
    ui.text(describe(grant.earned_lot(date), settlement))
  })
}

fn no_grants(owner: Str) {
  ui.text("{owner} has no grants up to that date.")
  ui.spacer()
}

fn describe(earned: Lot, settlement: Settlement) -> Text {
  price = earned.exercise_price
  text = "{counted(earned.count, "earned option")}, exercise price {fine_dollars(price)}\n"
    + "Costs {nearest_cent(earned.cost())} to exercise, and receives "
    + "{nearest_cent(settlement.share_value.paid_for([earned]))} after that."
  if earned.count == 0 { return text }
  "{text}\nReceives something above a sale price of {nearest_dollar(settlement.break_even(price))}."
}

fn nearest_cent(amount: ExactAmount) -> Text { dollars_and_cents(amount.rounded()) }
