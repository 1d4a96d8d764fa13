// Sorts numbered things into groups, as pairs of them are joined.
pub type Groups { leaders: List<Int> }

// Each thing starts in a group of its own.
pub fn Groups.new(count: Size) -> Groups {
  Groups { leaders: List.filled_by(count, thing => thing) }
}

pub fn Groups.join(edit self, one: Int, other: Int) {
  leader = @find_leader(one)
  follower = @find_leader(other)
  @leaders[follower] = leader
}

pub fn Groups.members(edit self) -> List<List<Int>> {
  var members = Map<Int, List<Int>>()
  for thing in 0..@leaders.size { members.get_or_insert(@find_leader(thing), []).push(thing) }
  members.values()
}

// Follows a chain of leaders to its end, and shortens it on the way.
fn Groups.find_leader(edit self, start: Int) -> Int {
  var thing = start
  while @leaders[thing] != thing {
    @leaders[thing] = @leaders[@leaders[thing]]
    thing = @leaders[thing]
  }

  thing
}
