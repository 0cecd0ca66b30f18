// What the planner supplies, and what it means for an assignment to fit it.

// An amount of power that the planner supplies. Sums and differences of these are Ints.
pub type Kilowatts = i32

pub data Stage { name: Text, target: Kilowatts }

// What the planner is shown in place of a stage, for a feeder that's in none.
pub const protected_label = "(protected)"
pub const unassigned_label = "(none)"

pub data Feeder {
  name: Text,
  is_protected: Bool,
  is_pinned: Bool = false,  // It has to stay as the current plan has it.
  current_stage: Size?,
  demand: List<Kilowatts>,  // One for each profile. It's negative where the feeder exports power.
}

// Returns whether the current plan sheds this feeder though it's protected, or leaves it out though
// it isn't.
pub fn Feeder.needs_repair(self) -> Bool { @is_protected == (@current_stage is not none) }

// Returns whether the search may choose this feeder's stage.
pub fn Feeder.is_movable(self) -> Bool { not @is_protected and not @is_pinned }

// Profiles, stages and feeders are referred to by their positions in these lists.
pub data Study { profiles: List<Text>, stages: List<Stage>, feeders: List<Feeder> }
  where profiles.size > 0
    and stages.size > 0
    and feeders.all(feeder => feeder.demand.size == profiles.size)
    and feeders.all(feeder => (feeder.current_stage else 0) < stages.size)
    and feeders.all(feeder => not (feeder.is_pinned and feeder.needs_repair()))

// Each feeder's stage, or none if it's never shed. So no feeder can be in two stages.
pub type Assignment = List<Size?>

// Returns whether every feeder is in one of the stages, except protected ones, which are in none,
// and every pinned feeder is where the current plan has it.
pub fn Study.allows(self, assignment: [Size?]) -> Bool {
  assignment.size == @feeders.size and every at in 0..assignment.size {
    feeder = @feeders[at]
    keeps_pin = not feeder.is_pinned or assignment[at] == feeder.current_stage
    keeps_pin and match assignment[at] {
      some(stage) => stage < @stages.size and not feeder.is_protected
      none => feeder.is_protected
    }
  }
}

pub fn Study.current_assignment(self) -> Assignment { @feeders.map(feeder => feeder.current_stage) }

// How many feeders this assignment takes out of their current stage, or gives a first one.
pub spec fn Study.changes_in(self, assignment: [Size?]) -> Int {
  range_list(0, assignment.size).filter(at => assignment[at] != @feeders[at].current_stage).size
}

// Returns how many feeders break the rules in the current assignment: the protected ones that are
// in a stage, and the others that are in none.
pub fn Study.repair_count(self) -> Size {
  claim result == @changes_in(@starting_assignment())
  claim (result == 0) == @allows(@current_assignment())

  // The harm: a cap that's refused for being lower couldn't have been met.
  claim every other: Assignment {
    if @allows(other) { result <= @changes_in(other) }
  }

  @feeders.count(feeder => feeder.needs_repair())
}

// Returns the current assignment, with just the changes that it takes to make it an allowed one.
pub fn Study.starting_assignment(self) -> Assignment {
  claim @allows(result)
  claim if @allows(@current_assignment()) { result == @current_assignment() }

  // A repair moves no feeder that's in a stage and may stay there.
  claim every at, feeder in @feeders {
    if feeder.current_stage is not none and not feeder.is_protected {
      result[at] == feeder.current_stage
    }
  }

  List.filled_by(@feeders.size, at => {
    feeder = @feeders[at]
    if feeder.is_protected { none } else { some(feeder.current_stage else (at % @stages.size)) }
  })
}

// Returns the cap that stands for having none. No plan has more changes than there are feeders, so
// every plan fits it.
pub fn Study.unlimited_cap(self) -> Size { @feeders.size }

// Returns whether more than one assignment is allowed.
pub fn Study.has_choices(self) -> Bool {
  // The harm: the search is never skipped when it has something to find.
  claim every other: Assignment {
    if not result and @allows(other) { other == @starting_assignment() }
  }

  @stages.size > 1 and @feeders.any(feeder => feeder.is_movable())
}

// Returns whether more than one allowed assignment has at most `cap` changes. If the repairs use
// them all up, the only choice is of a new feeder's first stage.
pub fn Study.has_choices_within(self, cap: Size) -> Bool {
  claim if result { @has_choices() }

  // The harm: a cap's search is never skipped when it has something to find.
  claim every other: Assignment {
    if not result and @allows(other) and @changes_in(other) <= cap {
      other == @starting_assignment()
    }
  }

  has_new_feeder = @feeders.any(feeder => not feeder.is_protected and feeder.current_stage is none)
  @has_choices() and (cap > @repair_count() or has_new_feeder)
}
