// The state of the interface, and what the user can do to it.
import time { Date, Day }
import ./entries { Entry }
import ./example
import ./form { Field, Form, Invalid, Kind }
import ./history { History, Impossible, is_impossible, is_ordering_of }
import ./sale { Sale }

pub table Screen | title: Str    | key: Char {
  ownership      | "1 Ownership" | '1'
  entries        | "2 Entries"   | '2'
  sale           | "3 Sale"      | '3'
}

// What the grid's cells show.
pub type Unit = percent | shares | value

// The owner is kept by name, since their row can move or go while their grants are open.
pub data OpenGrants { owner: Text, selected: Size = 0 }

pub data Version { history: Frozen<History>, sale: Sale?, sale_day: Day? = none }

pub type App {
  // The state is copied for each key, so its large parts are Frozen.
  pub readonly history: Frozen<History>,
  pub readonly sale: Sale? = none,
  // The day of the month that the sale was on before it was moved. A short month may not have it.
  sale_day: Day? = none,
  earlier_versions: List<Version> = [],
  pub readonly has_unsaved_changes: Bool = false,
  pub save_problem: Text? = none,
  today: Date,
  pub screen: Screen = :ownership,
  pub unit: Unit = :percent,
  pub selected_owner: Size = 0,
  pub selected_stage: Size,
  pub selected_entry: Size = 0,
  pub selected_payout: Size = 0,
  // The sale shows these in place of its payouts.
  pub open_grants: OpenGrants? = none,
  pub form: Form? = none,
  // The file that the open form has asked for. Whoever takes this writes the copy, and says how it
  // went.
  pub requested_copy: Text? = none,
  // What the last key did, or why it did nothing.
  pub notice: Text = "",
}
  // Every change is due to be saved, until `mark_saved` says that it has been.
  claim every method except [mark_saved] {
    is_unchanged = identical(@history, old @history) and @sale == old @sale
    @has_unsaved_changes or (is_unchanged and not old @has_unsaved_changes)
  }
  // Every change can be undone.
  claim every method except [undo, show] {
    before = Version { history: old @history, sale: old @sale, sale_day: old @sale_day }
    is_unchanged = identical(@history, old @history) and @sale == old @sale
    identical(@earlier_versions, old @earlier_versions + [before])
      or (is_unchanged and identical(@earlier_versions, old @earlier_versions))
  }

spec fn App.is_at(self, version: Version) -> Bool {
  identical(@history, version.history)
    and identical(@sale, version.sale)
    and @sale_day == version.sale_day
}

// The same table, with the same changes to undo.
pub spec fn App.has_same_work(self, other: App) -> Bool {
  @is_at(other.version()) and identical(@earlier_versions, other.earlier_versions)
}

pub fn App.new(version: Version, today: Date) -> App {
  claim result.is_at(version) and not result.has_unsaved_changes

  App {
    history: version.history,
    sale: version.sale,
    sale_day: version.sale_day,
    today,
    selected_stage: latest_round(version.history),
  }
}

pub fn App.version(self) -> Version {
  claim @is_at(result)

  Version { history: @history, sale: @sale, sale_day: @sale_day }
}

pub fn App.mark_saved(edit self) {
  claim @is_at(old @version()) and not @has_unsaved_changes

  @has_unsaved_changes = false
  @save_problem = none
}

fn latest_round(past: History) -> Size {
  past.stages.find_last_where(stage => stage.milestone is :round(_)) else 0
}

pub fn App.move_stage(edit self, step: Int) {
  @selected_stage = (@selected_stage + step).clamp(0, @history.stages.size - 1)
}

pub fn App.next_unit(edit self) { @unit = Unit.all[(Int(@unit) + 1) % Unit.all.size] }

pub fn App.load_example(edit self) {
  @set_entries(example.all_entries()) catch _ { panic("the example works") }
  @selected_stage = latest_round(@history)
  @notice = "This is an example. Press u to clear it."
}

pub fn App.add(edit self, kind: Kind) { @form = Form(kind, @today) }

pub fn App.edit_entry(edit self, index: Size) {
  @form = Form.for_entry(@history.entries[index], index, @today)
}

pub fn App.edit_sale(edit self) {
  @form = if @sale is some(current) { Form.for_sale(current, @today) } else { Form(:sale, @today) }
}

pub fn App.move_sale(edit self, months: Int) {
  current = @sale else return
  moved = current.date.plus_months(months) else return
  sale_day = @sale_day else current.date.day
  date = Date { ..moved, day: min(sale_day, time.days_in_month(moved.year, moved.month)) }
  @change(Version { history: @history, sale: Sale { ..current, date }, sale_day })
}

// Closes the form if what it holds is accepted. Otherwise, returns any one field that's at fault.
// A copy's form stays open until the copy has been written.
pub fn App.submit_form(edit self) -> Field? {
  var submitted = @form.take() else return none
  var faulty: Field? = none
  @accept(submitted) catch e {
    match e {
      Invalid(invalid) => (submitted.problem, faulty) = (invalid.message, invalid.field)
      Impossible(impossible) => submitted.problem = impossible.message()
    }

    @form = submitted
  }

  faulty
}

fn App.accept(edit self, submitted: Form) {
  match submitted.answer() {
    :entry(entry) => @store(entry, submitted.replaces)
    :sale(next) => @set_sale(next)
    :copy_to(file) => (@form, @requested_copy) = (submitted, file)
  }
}

pub fn App.report_copy_failure(edit self, reason: Str) {
  if edit @form is some(open) { open.problem = "Can't save the copy: {reason}." }
}

// How a copy left the file that it came from. `lost` means that something else spoiled it.
pub type OldFile = intact | not_saved(why: Text) | lost(why: Text)

pub fn App.report_copy(edit self, file_name: Str, old_file: OldFile) {
  @form = none
  @notice = "Saved a copy. You're now working in {file_name}."
  match old_file {
    :intact => {}
    :not_saved(why) => @notice += "\nThe old file wasn't saved, and doesn't hold this table: {why}."
    :lost(why) => @notice += "\nThe old file doesn't hold this table: {why}."
  }
}

fn App.store(edit self, entry: Entry, replaces: Size?) {
  spec before = (old @history).entries
  spec wanted = if replaces is some(at) { before.with_item_at(at, entry) } else { before + [entry] }

  // The other entries are all kept. Only what can't work is refused, and that changes nothing.
  claim if succeeds {
    is_ordering_of(@history.entries, wanted) and @sale == old @sale
  }

  claim if fails { is_impossible(wanted) and @is_at(old @version()) }

  var changed = copy @history.entries
  if replaces is some(index) { changed[index] = entry } else { changed.push(entry) }
  @set_entries(changed)

  index = @history.entries.find_last_where(stored => stored == entry) else panic("it was stored")
  @selected_entry = index
  @selected_stage = @history.stages.find_where(
    stage => stage.milestone is :round(closed) and closed.entry_index == index
  ) else @selected_stage
}

pub fn App.delete_entry(edit self, index: Size) {
  // The entry goes, and only that one, unless the others can't do without it.
  claim {
    others = (old @history.entries).without(index)
    is_ordering_of(@history.entries, others) or (is_impossible(others) and @is_at(old @version()))
  }

  claim @sale == old @sale

  var changed = copy @history.entries
  deleted = changed.remove(index)
  @set_entries(changed) catch impossible {
    @notice = "Not deleted. {impossible.message()}"
    return
  }

  @notice = "Deleted {deleted.title()}. Press u to undo."
}

pub fn App.undo(edit self) {
  claim if old @earlier_versions.is_empty() {
    @is_at(old @version())
  } else {
    identical(@earlier_versions + [@version()], old @earlier_versions)
  }

  earlier = @earlier_versions.pop() else {
    @notice = "There's nothing to undo."
    return
  }

  @show(earlier)
  @notice = "Undid the last change."
}

fn App.set_entries(edit self, take changed: List<Entry>) {
  next = History(changed)
  if next.entries != @history.entries {
    @change(Version { ..@version(), history: Frozen.of(next) })
  }
}

fn App.set_sale(edit self, next: Sale) {
  claim @sale == next and identical(@history, old @history)

  sale_day = if @sale?.date == next.date { @sale_day } else { none }
  if @sale != next { @change(Version { history: @history, sale: next, sale_day }) }
  @screen = :sale
}

// Every change comes through here, so that it can be undone.
fn App.change(edit self, next: Version) {
  @earlier_versions.push(@version())
  @show(next)
}

fn App.show(edit self, version: Version) {
  (@history, @sale, @sale_day) = (version.history, version.sale, version.sale_day)
  @has_unsaved_changes = true
  if @sale is none { @open_grants = none }
  @selected_stage = min(@selected_stage, @history.stages.size - 1)
}
