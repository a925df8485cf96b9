// The state of the interface, and what the user can do to it.
import time { Date, Day }
import ./entries { Entry }
import ./example
import ./form { Field, Form, Invalid, Kind }
import ./history { History, Impossible, is_impossible, is_ordering_of }
import ./sale { Sale }

pub table Screen | title: Str    | key: Char {
  ownership      | "1 Ownership" | '1'
  entries        | "2 Entries"   | '2'
  sale           | "3 Sale"      | '3'
}

// What the grid's cells show.
pub type Unit = percent | shares | value

// The owner is kept by name, since their row can move or go while their grants are open.
pub data OpenGrants { owner: Text, selected: Size = 0 }

// The table as one change left it, which is what undo goes back to.
pub data Version {
  // The state is copied for each key, so its large parts are Frozen.
  history: Frozen<History>,
  sale: Sale?,
  // The day of the month that the sale was on before it was moved. A short month may not have it.
  sale_day: Day? = none,
}

pub type App {
  pub readonly version: Version,
  earlier_versions: List<Version> = [],
  pub readonly has_unsaved_changes: Bool = false,
  pub save_problem: Text? = none,
  today: Date,
  pub screen: Screen = :ownership,
  pub unit: Unit = :percent,
  pub selected_owner: Size = 0,
  pub selected_stage: Size,
  pub selected_entry: Size = 0,
  pub selected_payout: Size = 0,
  // The sale shows these in place of its payouts.
  pub open_grants: OpenGrants? = none,
  pub form: Form? = none,
  // The file that the open form has asked for. Whoever takes this writes the copy, and says how it
  // went.
  pub requested_copy: Text? = none,
  // What the last key did, or why it did nothing.
  pub notice: Text = "",
}
  // Every change is due to be saved, until `mark_saved` says that it has been.
  claim every method except [mark_saved] {
    @has_unsaved_changes or (identical(@version, old @version) and not old @has_unsaved_changes)
  }
  // Every change can be undone.
  claim every method except [undo, switch_to] {
    identical(@earlier_versions, old @earlier_versions + [old @version])
      or (identical(@version, old @version) and identical(@earlier_versions, old @earlier_versions))
  }

// The same table, with the same changes to undo.
pub spec fn App.has_same_work(self, other: App) -> Bool {
  identical(@version, other.version) and identical(@earlier_versions, other.earlier_versions)
}

pub fn App.new(version: Version, today: Date) -> App {
  claim identical(result.version, version) and not result.has_unsaved_changes

  App { version, today, selected_stage: latest_round(version.history) }
}

pub fn App.mark_saved(edit self) {
  claim identical(@version, old @version) and not @has_unsaved_changes

  @has_unsaved_changes = false
  @save_problem = none
}

fn latest_round(past: History) -> Size {
  past.stages.find_last_where(stage => stage.milestone is :round(_)) else 0
}

pub fn App.move_stage(edit self, step: Int) {
  @selected_stage = (@selected_stage + step).clamp(0, @version.history.stages.size - 1)
}

pub fn App.next_unit(edit self) { @unit = Unit.all[(Int(@unit) + 1) % Unit.all.size] }

pub fn App.load_example(edit self) {
  @set_entries(example.all_entries()) catch _ { panic("the example works") }
  @selected_stage = latest_round(@version.history)
  @notice = "This is an example. Press u to clear it."
}

pub fn App.open_form(edit self, kind: Kind) { @form = Form(kind, @today) }

pub fn App.edit_entry(edit self, index: Size) {
  @form = Form.for_entry(@version.history.entries[index], index, @today)
}

pub fn App.edit_sale(edit self) {
  @form = if @version.sale is some(current) {
    Form.for_sale(current, @today)
  } else {
    Form(:sale, @today)
  }
}

pub fn App.move_sale(edit self, months: Int) {
  current = @version.sale else return
  moved = current.date.plus_months(months) else return
  sale_day = @version.sale_day else current.date.day
  date = Date { ..moved, day: min(sale_day, time.days_in_month(moved.year, moved.month)) }
  @change(Version { ..@version, sale: Sale { ..current, date }, sale_day })
}

// If what the form holds is refused, the form says why, and this returns any one field at fault.
pub fn App.submit_form(edit self) -> Field? {
  submitted = @form else return none
  @accept(submitted) catch e {
    match e {
      Invalid(invalid) => {
        @report_in_form(invalid.message)
        return invalid.field
      }
      Impossible(impossible) => @report_in_form(impossible.message())
    }
  }

  none
}

fn App.accept(edit self, submitted: Form) {
  match submitted.answer() {
    :entry(entry) => {
      @store(entry, submitted.replaces)
      @form = none
    }
    :sale(next) => {
      @set_sale(next)
      @form = none
    }
    :copy_to(file) => @requested_copy = file  // The form stays open until the copy is written.
  }
}

fn App.report_in_form(edit self, problem: Str) {
  if edit @form is some(open) { open.problem = problem }
}

pub fn App.report_copy_failure(edit self, reason: Str) {
  @report_in_form("Can't save the copy: {reason}.")
}

// How a copy left the file that it came from.
pub type OldFile =
  | intact
  // A change couldn't be saved in it.
  | save_failed(why: Text)
  // Nothing was left to save, but the file has gone, can't be read or has been changed.
  | check_failed(why: Text)

pub fn App.report_copy(edit self, file_name: Str, old_file: OldFile) {
  @form = none
  @notice = "Saved a copy. You're now working in {file_name}."
  match old_file {
    :intact => {}
    :save_failed(why) =>
      @notice += "\nThe old file wasn't saved, and doesn't hold this table: {why}."
    :check_failed(why) => @notice += "\nThe old file doesn't hold this table: {why}."
  }
}

fn App.store(edit self, entry: Entry, replaces: Size?) {
  spec before = (old @version.history).entries
  spec wanted = if replaces is some(at) { before.with_item_at(at, entry) } else { before + [entry] }

  // The other entries are all kept. Only what can't work is refused, and that changes nothing.
  claim if succeeds {
    is_ordering_of(@version.history.entries, wanted) and @version.sale == old @version.sale
  }

  claim if fails { is_impossible(wanted) and identical(@version, old @version) }

  var changed = copy @version.history.entries
  if replaces is some(index) { changed[index] = entry } else { changed.push(entry) }
  @set_entries(changed)

  index =
    @version.history.entries.find_last_where(stored => stored == entry) else panic("it was stored")
  @selected_entry = index
  @selected_stage = @version.history.stages.find_where(
    stage => stage.milestone is :round(closed) and closed.entry_index == index
  ) else @selected_stage
}

pub fn App.delete_entry(edit self, index: Size) {
  // The entry goes, and only that one, unless the others can't do without it.
  claim {
    others = (old @version.history.entries).without(index)
    is_ordering_of(@version.history.entries, others)
      or (is_impossible(others) and identical(@version, old @version))
  }

  claim @version.sale == old @version.sale

  var changed = copy @version.history.entries
  deleted = changed.remove(index)
  @set_entries(changed) catch impossible {
    @notice = "Not deleted. {impossible.message()}"
    return
  }

  @notice = "Deleted {deleted.title()}. Press u to undo."
}

pub fn App.undo(edit self) {
  claim if old @earlier_versions.is_empty() {
    identical(@version, old @version)
  } else {
    identical(@earlier_versions + [@version], old @earlier_versions)
  }

  earlier = @earlier_versions.pop() else {
    @notice = "There's nothing to undo."
    return
  }

  @switch_to(earlier)
  @notice = "Undid the last change."
}

fn App.set_entries(edit self, take changed: List<Entry>) {
  next = History(changed)
  if next.entries != @version.history.entries {
    @change(Version { ..@version, history: Frozen.of(next) })
  }
}

fn App.set_sale(edit self, next: Sale) {
  claim @version.sale == next and identical(@version.history, old @version.history)

  sale_day = if @version.sale?.date == next.date { @version.sale_day } else { none }
  if @version.sale != next { @change(Version { ..@version, sale: next, sale_day }) }
  @screen = :sale
}

// Every change comes through here, so that it can be undone.
fn App.change(edit self, next: Version) {
  @earlier_versions.push(@version)
  @switch_to(next)
}

fn App.switch_to(edit self, version: Version) {
  @version = version
  @has_unsaved_changes = true
  if @version.sale is none { @open_grants = none }
  @selected_stage = min(@selected_stage, @version.history.stages.size - 1)
}
