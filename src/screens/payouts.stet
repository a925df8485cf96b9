// What each owner would receive in a sale, and why the investors choose as they do.
import time { Date }
import extra/term_ui as ui
import extra/tui { Style }
import /src/amounts {
  Money, counted, dollars, dollars_and_cents, nearest_dollar, nearest_tick, percent_of,
}
import /src/app { App, OpenGrants }
import /src/sale { Payout, Sale, Settlement }
import /src/share_value { ShareValue }
import ./grant_list
import ./notes
import ./totaled_table

const least_name_width = 12
const widest_table = 100
const gap = 1

table Column  | title: Str {
  owner       | "Owner"
  paid_shares | "Shares"
  unearned    | "Unearned"
  refund      | "Money back"
  payout      | "Total payout"
  part        | "Of sale"
}

pub fn show(edit state: App) {
  if state.open_grants is none and ui.is_pressed(:enter, help: "set price and date") {
    state.edit_sale()
  }

  current = state.version.sale else return ui.column(height: :fill, padding: (2, 1), () => {
    ui.text("Press Enter to type a sale price and date.")
  })

  ui.text("A sale for {dollars(current.price)} on {current.date}", style: Style {
    color: :cyan,
    bold: true,
  })

  outcome(edit state, current)
  if ui.is_pressed(:left, help: "a month earlier") { state.move_sale(-1) }
  if ui.is_pressed(:right, help: "a month later") { state.move_sale(1) }
  if state.open_grants is not none and ui.is_pressed(:escape, help: "back") {
    state.open_grants = none
  }
}

fn outcome(edit state: App, current: Sale) {
  company = state.version.history.company_on(current.date)
  settlement = current.settle(company) catch _ {
    ui.text("Nobody has a share or an earned option on that date, so there's nobody to pay.")
    return ui.spacer()
  }

  if edit state.open_grants is some(open) {
    grant_list.show(edit open, company, settlement, current.date)
  } else {
    payouts_and_notes(edit state, settlement, company.reserve, current.date)
    if ui.is_pressed(:char('o'), help: "grants") { open_grants(edit state, settlement.payouts) }
  }
}

fn open_grants(edit state: App, payouts: [Payout]) {
  match payouts.get(state.selected_payout) {
    some(paid) => state.open_grants = OpenGrants { owner: paid.position.owner }
    none => state.notice = "Select an owner to see their grants."
  }
}

fn payouts_and_notes(edit state: App, settlement: Settlement, ungranted: Int, date: Date) {
  totals = settlement.totals()
  later = state.version.history.entries.count(entry => entry.is_after(date))
  ui.with_size((width, height) => {
    state.selected_payout = payout_table(settlement.payouts, totals, state.selected_payout, width)
    notes.show(height, () => {
      if later > 0 { warn_of_later_entries(later) }
      explain_choice(settlement, totals.position.invested)
      explain_share_value(settlement.share_value, settlement.unpaid_options())
      explain_options(totals.position.unearned, ungranted)
    })
  })
}

// No number is wider than its total.
fn column_width(column: Column, totals: Payout) -> Size {
  if column is :owner { return least_name_width }
  max(column.title.size, cell_text(totals, column, totals).size) + 1
}

// A narrow screen loses whole columns, so that no amount is cut short.
fn columns_that_fit(totals: Payout, room: Size) -> List<Column> {
  var shown = Column.all.filter(column => column is not :refund or totals.refund > 0)
  for spare in [Column.unearned, :paid_shares, :part, :refund] {
    if shown.sum(column => column_width(column, totals) + gap) <= room { break }
    shown.retain(column => column != spare)
  }

  shown
}

fn payout_table(payouts: [Payout], totals: Payout, selected: Size, room: Size) -> Size {
  shown = columns_that_fit(totals, room)
  columns = shown.map(column => match column {
    :owner => ui.TableColumn { title: column.title }
    else => ui.TableColumn {
      title: column.title,
      width: :fixed(column_width(column, totals)),
      align: :right,
    }
  })

  totaled_table.show(
    "payouts",
    columns,
    payouts.size + 1,
    selected,
    width: :fixed(min(room, widest_table)),
    (row, at) => {
      style = Style { bold: row == payouts.size or shown[at] is :payout }
      text = cell_text(payouts.get(row) else totals, shown[at], totals)
      if shown[at] is :owner { return ui.text(text, style: style) }
      ui.label(text, style: style, align: :right)
    },
  )
}

fn cell_text(payout: Payout, column: Column, totals: Payout) -> Text {
  position = payout.position
  match column {
    :owner => position.owner
    :paid_shares => count_or_dash(position.common_and_earned + position.preferred)
    :unearned => count_or_dash(position.unearned)
    :refund => if payout.refund == 0 { "-" } else { dollars_and_cents(payout.refund) }
    :payout => dollars_and_cents(payout.total())
    :part => percent_of(payout.total().units, totals.total().units)
  }
}

fn count_or_dash(count: Int) -> Text {
  if count == 0 { "-" } else { count.with_commas() }
}

fn warn_of_later_entries(count: Int) {
  ui.text(
    "This leaves out {count.with_noun("entry", "entries")} dated after the sale.",
    style: Style { color: :yellow },
  )
}

fn explain_choice(settlement: Settlement, invested: Money) {
  turning_point = settlement.turning_point() else return  // There are no investors.
  choice = settlement.choice
  part = percent_of(choice.percentage.units, settlement.price.units)
  percentage = "their {part} ({dollars(choice.percentage)})"
  money_back = if choice.money_back < invested {
    "all that there is toward their {dollars(invested)}"
  } else {
    "their money back ({dollars(choice.money_back)})"
  }

  (taken, refused) = if choice.takes_percentage() {
    (percentage, money_back)
  } else {
    (money_back, percentage)
  }

  ui.text("Investors take {taken}, not {refused}.", style: Style { bold: true })
  ui.text(
    "Their percentage is the greater above a price of about {nearest_dollar(turning_point.cents)}."
  )
}

fn explain_share_value(value: ShareValue, unpaid: Int) {
  var text = "The share value is {nearest_tick(value.ticks, value.shares)}."
  if unpaid > 0 {
    text += " {counted(unpaid, "earned option")} {if unpaid == 1 { "receives" } else { "receive" }} nothing."
  }

  ui.text("{text} Payouts are after exercise costs and before taxes.")
}

fn explain_options(unearned: Int, ungranted: Int) {
  ui.text(
    "Shares include earned options. Nothing is paid for {unearned.with_commas()} unearned and "
      + "{counted(ungranted, "ungranted option")}.",
    style: ui.theme().muted,
  )
}
