// The tables that Undo and Redo can bring back.
import extra/undo { History }
import ../light/filters { Filters }
import ./frozen { Table }

const most_steps = 30

// `is_thawed` says that the step which led to this table was a thaw.
data Version { table: Table, filters: Filters?, is_thawed: Bool }

pub type Steps { history: History<Version>, is_thawed: Bool = false }

pub fn Steps.new() -> Steps { Steps { history: History<Version>.new(most_steps) } }

pub fn Steps.can_undo(self) -> Bool { @history.can_undo() }
pub fn Steps.can_redo(self) -> Bool { @history.can_redo() }

// `before` is the table that Undo will bring back. Only a thaw turns the filters, so only a thaw
// gives the angles that they had.
pub fn Steps.add(edit self, take before: Table, filters: Filters? = none) {
  @history.record(Version { table: before, filters, is_thawed: @is_thawed })
  @is_thawed = filters is not none
}

// A table that's coming back. If there are no filters, they're to be left alone.
pub data Comeback { table: Table, filters: Filters? }

// Each of these is given the table and filters that there are now, for the other to bring back.
pub fn Steps.undo(edit self, take table: Table, filters: Filters) -> Comeback? {
  was_thawed = @is_thawed
  var version = Version { table, filters, is_thawed: was_thawed }
  if not @history.undo(edit version) { return none }
  @is_thawed = version.is_thawed
  Comeback { table: version.table, filters: if was_thawed { version.filters } else { none } }
}

pub fn Steps.redo(edit self, take table: Table, filters: Filters) -> Comeback? {
  var version = Version { table, filters, is_thawed: @is_thawed }
  if not @history.redo(edit version) { return none }
  @is_thawed = version.is_thawed
  Comeback { table: version.table, filters: if @is_thawed { version.filters } else { none } }
}
