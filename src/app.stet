// The state of the interface, and what the user can do to it.
import ./entries { Entry }
import ./history { History }

// What the grid's cells show.
pub type Unit = percent | shares | value

pub data App {
  history: Frozen<History>,
  unit: Unit = :percent,
  selected_owner: Size = 0,
  selected_stage: Size,
}

pub fn App.new(take entries: List<Entry>) -> App {
  past = History(entries)
  App {
    selected_stage: past.stages.find_last_where(stage => stage.milestone is :round(_)) else 0,
    history: Frozen.of(past),
  }
}

pub fn App.move_stage(edit self, step: Int) {
  @selected_stage = (@selected_stage + step).clamp(0, @history.stages.size - 1)
}

pub fn App.next_unit(edit self) { @unit = Unit.all[(Int(@unit) + 1) % Unit.all.size] }
