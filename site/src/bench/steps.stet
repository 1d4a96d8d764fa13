// The tables that Undo and Redo can bring back.
import ../light/filters { Filters }
import ./frozen { Table }

const most_steps = 30

// A table to bring back. Only a thaw turns the filters, so it has angles just if its step was one.
pub data Comeback { table: Table, filters: Filters? }

// The last of each list is the next to come back.
pub type Steps { undos: List<Comeback> = [], redos: List<Comeback> = [] }
  claim @undos.size + @redos.size <= most_steps

pub fn Steps.new() -> Steps { Steps {} }

pub fn Steps.can_undo(self) -> Bool { not @undos.is_empty() }
pub fn Steps.can_redo(self) -> Bool { not @redos.is_empty() }

// `before` is the table that Undo will bring back, and a thaw gives the angles from before it too.
pub fn Steps.add(edit self, take before: Table, filters: Filters?) {
  if @undos.size == most_steps { _ = @undos.remove(0) }
  @undos.push(Comeback { table: before, filters })
  @redos.clear()
}

// Each of these is given the table and filters that there are now, for the other to bring back.
pub fn Steps.undo(edit self, take table: Table, filters: Filters) -> Comeback? {
  trade(edit @undos, edit @redos, table, filters)
}

pub fn Steps.redo(edit self, take table: Table, filters: Filters) -> Comeback? {
  trade(edit @redos, edit @undos, table, filters)
}

// Takes a step off one list, and puts its reverse on the other. That has angles if the step did.
fn trade(
  edit from: List<Comeback>,
  edit to: List<Comeback>,
  take table: Table,
  filters: Filters,
) -> Comeback? {
  comeback = try from.pop()
  to.push(Comeback { table, filters: comeback.filters.map(_ => filters) })
  comeback
}

pub spec fn Steps.answer_to_undo(self, table: Table, filters: Filters) -> Comeback? {
  var steps = self
  steps.undo(table, filters)
}

pub spec fn Steps.answer_to_redo(self, table: Table, filters: Filters) -> Comeback? {
  var steps = self
  steps.redo(table, filters)
}

pub spec fn Steps.after_step(self, before: Table, filters: Filters?) -> Steps {
  var steps = self
  steps.add(before, filters)
  steps
}

spec fn Steps.after_undo(self, table: Table, filters: Filters) -> Steps {
  var steps = self
  _ = steps.undo(table, filters)
  steps
}

// Whatever came earlier, a step leaves nothing to redo. Undo then gives the table from before the
// step, and Redo the one from before that Undo. Each gives filters only if the step was a thaw.
pub proof fn goes_back_and_forth(
  earlier: Steps,
  before: Table,
  before_thaw: Filters?,
  later: Table,
  filters: Filters,
) {
  spec stepped = earlier.after_step(before, before_thaw)
  claim not stepped.can_redo()
  claim identical(
    stepped.answer_to_undo(later, filters),
    some(Comeback { table: before, filters: before_thaw }),
  )
  claim every table: Table, angles: Filters {
    identical(
      stepped.after_undo(later, filters).answer_to_redo(table, angles),
      some(Comeback { table: later, filters: before_thaw.map(_ => filters) }),
    )
  }
}
