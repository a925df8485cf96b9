// The state of the interface, and what the user can do to it.
import time { Date }
import ./entries { Entry }
import ./example
import ./form { Field, Form, Invalid, Kind }
import ./history { History, Impossible }
import ./sale { Sale }

pub table Screen | title: Str    | key: Char {
  ownership      | "1 Ownership" | '1'
  entries        | "2 Entries"   | '2'
  sale           | "3 Sale"      | '3'
}

// What the grid's cells show.
pub type Unit = percent | shares | value

pub data Version { history: Frozen<History>, sale: Sale? }

pub data App {
  // The state is copied for each key, so its large parts are Frozen.
  history: Frozen<History>,
  sale: Sale? = none,
  earlier_versions: List<Version> = [],
  has_unsaved_changes: Bool = false,
  save_problem: Text? = none,
  today: Date,
  screen: Screen = :ownership,
  unit: Unit = :percent,
  selected_owner: Size = 0,
  selected_stage: Size,
  selected_entry: Size = 0,
  selected_payout: Size = 0,
  form: Form? = none,
  // What the last key did, or why it did nothing.
  notice: Text = "",
}

pub fn App.new(version: Version, today: Date) -> App {
  App {
    history: version.history,
    sale: version.sale,
    today,
    selected_stage: latest_round(version.history),
  }
}

pub fn App.version(self) -> Version { Version { history: @history, sale: @sale } }

fn latest_round(past: History) -> Size {
  past.stages.find_last_where(stage => stage.milestone is :round(_)) else 0
}

pub fn App.move_stage(edit self, step: Int) {
  @selected_stage = (@selected_stage + step).clamp(0, @history.stages.size - 1)
}

pub fn App.next_unit(edit self) { @unit = Unit.all[(Int(@unit) + 1) % Unit.all.size] }

pub fn App.load_example(edit self) {
  @set_entries(example.all_entries()) catch _ { panic("the example works") }
  @selected_stage = latest_round(@history)
  @notice = "This is an example. Press u to clear it."
}

pub fn App.add(edit self, kind: Kind) { @form = Form(kind, @today) }

pub fn App.edit_entry(edit self, index: Size) {
  @form = Form.for_entry(@history.entries[index], index, @today)
}

pub fn App.edit_sale(edit self) {
  @form = if @sale is some(current) { Form.for_sale(current, @today) } else { Form(:sale, @today) }
}

pub fn App.move_sale(edit self, months: Int) {
  if @sale is some(current) and current.date.plus_months(months) is some(date) {
    @set_sale(Sale { ..current, date })
  }
}

// Closes the form if what it holds is accepted. Otherwise, returns any one field that's at fault.
pub fn App.submit_form(edit self) -> Field? {
  var submitted = @form.take() else return none
  var faulty: Field? = none
  @accept(submitted) catch e {
    match e {
      Invalid(invalid) => (submitted.problem, faulty) = (invalid.message, invalid.field)
      Impossible(impossible) => submitted.problem = impossible.message()
    }

    @form = submitted
  }

  faulty
}

fn App.accept(edit self, submitted: Form) {
  match submitted.answer() {
    :entry(entry) => @store(entry, submitted.replaces)
    :sale(next) => @set_sale(next)
  }
}

fn App.store(edit self, entry: Entry, replaces: Size?) {
  var changed = copy @history.entries
  if replaces is some(index) { changed[index] = entry } else { changed.push(entry) }
  @set_entries(changed)

  index = @history.entries.find_last_where(stored => stored == entry) else panic("it was stored")
  @selected_entry = index
  @selected_stage = @history.stages.find_where(
    stage => stage.milestone is :round(closed) and closed.entry_index == index
  ) else @selected_stage
}

pub fn App.delete_entry(edit self, index: Size) {
  var changed = copy @history.entries
  deleted = changed.remove(index)
  @set_entries(changed) catch impossible {
    @notice = "Not deleted. {impossible.message()}"
    return
  }

  @notice = "Deleted {deleted.title()}. Press u to undo."
}

pub fn App.undo(edit self) {
  earlier = @earlier_versions.pop() else {
    @notice = "There's nothing to undo."
    return
  }

  @show(earlier)
  @notice = "Undid the last change."
}

fn App.set_entries(edit self, take changed: List<Entry>) {
  next = History(changed)
  if next.entries != @history.entries { @change(Version { history: Frozen.of(next), sale: @sale }) }
}

fn App.set_sale(edit self, next: Sale) {
  if @sale != next { @change(Version { history: @history, sale: next }) }
  @screen = :sale
}

// Every change comes through here, so that it can be undone.
fn App.change(edit self, next: Version) {
  @earlier_versions.push(@version())
  @show(next)
}

fn App.show(edit self, version: Version) {
  (@history, @sale) = (version.history, version.sale)
  @has_unsaved_changes = true
  @selected_stage = min(@selected_stage, @history.stages.size - 1)
}
