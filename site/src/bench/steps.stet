// The tables that Undo and Redo can bring back.
import extra/undo { History }
import ../light/filters { Filters }
import ./frozen { Table }

const most_steps = 30

// `is_thawed` says that the step which led to this table was a thaw.
data Version { table: Table, filters: Filters?, is_thawed: Bool }

pub type Steps { history: History<Version>, is_thawed: Bool = false }
  claim @history.max_steps == most_steps

pub fn Steps.new() -> Steps { Steps { history: History<Version>.new(most_steps) } }

pub fn Steps.can_undo(self) -> Bool { @history.can_undo() }
pub fn Steps.can_redo(self) -> Bool { @history.can_redo() }

// `before` is the table that Undo will bring back. Only a thaw turns the filters, so only a thaw
// gives the angles that they had.
pub fn Steps.add(edit self, take before: Table, filters: Filters? = none) {
  @history.record(Version { table: before, filters, is_thawed: @is_thawed })
  @is_thawed = filters is not none
}

// A table that's coming back. If there are no filters, they're to be left alone.
pub data Comeback { table: Table, filters: Filters? }

// Each of these is given the table and filters that there are now, for the other to bring back.
pub fn Steps.undo(edit self, take table: Table, filters: Filters) -> Comeback? {
  was_thawed = @is_thawed
  var version = Version { table, filters, is_thawed: was_thawed }
  if not @history.undo(edit version) { return none }
  @is_thawed = version.is_thawed
  Comeback { table: version.table, filters: if was_thawed { version.filters } else { none } }
}

pub fn Steps.redo(edit self, take table: Table, filters: Filters) -> Comeback? {
  var version = Version { table, filters, is_thawed: @is_thawed }
  if not @history.redo(edit version) { return none }
  @is_thawed = version.is_thawed
  Comeback { table: version.table, filters: if @is_thawed { version.filters } else { none } }
}

pub spec fn Steps.answer_to_undo(self, table: Table, filters: Filters) -> Comeback? {
  var steps = self
  steps.undo(table, filters)
}

pub spec fn Steps.answer_to_redo(self, table: Table, filters: Filters) -> Comeback? {
  var steps = self
  steps.redo(table, filters)
}

pub spec fn Steps.after_step(self, before: Table, filters: Filters?) -> Steps {
  var steps = self
  steps.add(before, filters: filters)
  steps
}

spec fn Steps.after_undo(self, table: Table, filters: Filters) -> Steps {
  var steps = self
  _ = steps.undo(table, filters)
  steps
}

// Whatever came earlier, a step leaves nothing to redo. Undo then gives the table from before the
// step, and Redo the one from before that Undo. Each gives filters only if the step was a thaw.
pub proof fn goes_back_and_forth(
  earlier: Steps,
  before: Table,
  before_thaw: Filters?,
  later: Table,
  filters: Filters,
) {
  spec stepped = earlier.after_step(before, before_thaw)
  claim not stepped.can_redo()
  claim identical(
    stepped.answer_to_undo(later, filters),
    some(Comeback { table: before, filters: before_thaw }),
  )
  claim every table: Table, angles: Filters {
    identical(
      stepped.after_undo(later, filters).answer_to_redo(table, angles),
      some(Comeback { table: later, filters: before_thaw.map(_ => filters) }),
    )
  }
}
