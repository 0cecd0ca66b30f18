// One task's assignment as it makes local moves. Each stage's load is kept up to date, so that a
// move is judged without adding up the other feeders.
import random
import ./loads { shed_loads }
import ./plan { Plan, Score }
import ./study { Assignment, Feeder, Kilowatts, Study }

// The feeder goes from one stage to another. In a swap, its partner goes the other way.
pub data Move { feeder: Size, from: Size, to: Size, partner: Size? }

// Returns the demand that goes from the stage `from`, and the demand that comes to it. This takes
// parts of a walk and not the whole, so that the walk can change its gaps while it reads these.
inline fn Move.demands(
  self,
  feeders: [Feeder],
  no_demand: [Kilowatts],
) -> ([Kilowatts], [Kilowatts]) {
  going = feeders[@feeder].demand[..]
  coming = if @partner is some(partner) { feeders[partner].demand[..] } else { no_demand }
  (going, coming)
}

pub type Walk {
  pub readonly assignment: Assignment,
  pub readonly study: Frozen<Study>,
  movable_feeders: List<Size>,
  changed_feeders: List<Size>,  // Movable ones only.
  forced_changes: Int,          // The protected feeders that the current plan sheds.
  gaps: List<Gaps>,             // One for each stage.
  no_demand: List<Kilowatts>,   // This stands in for the partner of a move that has none.
}
  claim @study.allows(@assignment)
  claim @gaps.size == @study.stages.size
  claim every feeder in @movable_feeders { is_movable(@study.value, feeder) }
  claim every feeder in @changed_feeders { is_movable(@study.value, feeder) }
  claim if @study.has_choices() { @movable_feeders.size > 0 }

spec fn is_movable(study: Study, feeder: Int) -> Bool {
  0 <= feeder < study.feeders.size and study.feeders[feeder].is_movable()
}

pub fn Walk.new(plan: Plan) -> Walk {
  claim result.study == plan.study and result.assignment == plan.assignment

  study = plan.study
  var movable_feeders = List<Size>(), changed_feeders = List<Size>()
  for at, feeder in study.feeders {
    if not feeder.is_movable() { continue }
    movable_feeders.push(at)
    if plan.assignment[at] != feeder.current_stage { changed_feeders.push(at) }
  }

  gaps = List.filled_by(study.stages.size, stage => {
    loads = shed_loads(study.value, plan.assignment, stage)
    Gaps(loads.map(load => load - study.stages[stage].target))
  })

  Walk {
    assignment: plan.assignment,
    study,
    movable_feeders,
    forced_changes: plan.changed_feeders.size - changed_feeders.size,
    changed_feeders,
    gaps,
    no_demand: List.filled(study.profiles.size, 0),
  }
}

pub fn Walk.score(self) -> Score {
  var deviation = 0
  for gaps in @gaps { deviation = max(deviation, gaps.deviation) }
  Score { deviation, changes: @changes() }
}

pub fn Walk.changes(self) -> Int { @forced_changes + @changed_feeders.size }

// The move takes feeders that are neither protected nor pinned to another of the stages.
pub spec fn Walk.can_make(self, move: Move) -> Bool {
  move.to < @study.stages.size
    and move.to != move.from
    and is_movable(@study.value, move.feeder)
    and @assignment[move.feeder] == move.from
    and if move.partner is some(partner) {
      is_movable(@study.value, partner) and @assignment[partner] == move.to
    }
}

pub fn Walk.random_move(self, edit rng: random.Rng) -> Move {
  proved require @study.has_choices()
  claim @can_make(result)
  claim never panics

  feeder = @random_feeder(edit rng)
  from = @stage_of(feeder)
  partner = @random_feeder(edit rng)
  if @stage_of(partner) != from and rng.below(4) > 0 {
    return Move { feeder, from, to: @stage_of(partner), partner }
  }

  other = rng.below(@gaps.size - 1)
  Move { feeder, from, to: if other < from { other } else { other + 1 }, partner: none }
}

// Half of the picks are feeders that have changed stage. They may be few, but moving them again is
// the only way to fewer changes.
fn Walk.random_feeder(self, edit rng: random.Rng) -> Size {
  if @changed_feeders.size > 0 and rng.below(2) == 0 {
    @changed_feeders[rng.below(@changed_feeders.size)]
  } else {
    @movable_feeders[rng.below(@movable_feeders.size)]
  }
}

pub fn Walk.stage_of(self, feeder: Size) -> Size {
  @assignment[feeder] else panic("a movable feeder is in a stage")
}

// Returns the swap that lowers the worst deviation most, or none if no swap lowers it. If the time
// is up first, it's the best of those that were tried.
pub fn Walk.best_swap(self, is_time_up: fn() -> Bool) -> Move? {
  claim if result is some(move) { @can_make(move) }

  from = @gaps.find_max_by(gaps => gaps.deviation) else panic("a study has a stage")
  var best: Move? = none, lowest = (@gaps[from].deviation, 0)
  for to in 0..@gaps.size {
    if is_time_up() { break }
    if to == from { continue }
    (move, deviation) = @best_swap_between(from, to, is_time_up) else continue

    // Where a third stage becomes the worst, swaps tie, and the one that does most for its own
    // wins.
    var overall = deviation
    for stage, gaps in @gaps {
      if stage != from and stage != to { overall = max(overall, gaps.deviation) }
    }

    if (overall, deviation) < lowest {
      best = move
      lowest = (overall, deviation)
    }
  }

  best
}

// Returns the swap that leaves the worse of two stages closest to its target, with that deviation.
// It's none unless that's lower than the deviation of `from` is now.
fn Walk.best_swap_between(self, from: Size, to: Size, is_time_up: fn() -> Bool) -> (Move, Int)? {
  proved require from < @gaps.size, to < @gaps.size, from != to
  claim if result is some((move, _)) { @can_make(move) }

  partners = @movable_feeders.filter(feeder => @assignment[feeder] == to)
  var best: Move? = none, lowest = @gaps[from].deviation
  for feeder in @movable_feeders {
    if @assignment[feeder] != from { continue }
    if is_time_up() { break }

    going = @study.feeders[feeder].demand[..]
    for partner in partners {
      coming = @study.feeders[partner].demand[..]
      if @gaps[from].least_deviation_after(coming, going) >= lowest { continue }
      if @gaps[to].least_deviation_after(going, coming) >= lowest { continue }

      deviation =
        max(@gaps[from].deviation_after(coming, going), @gaps[to].deviation_after(going, coming))
      if deviation < lowest {
        best = Move { feeder, from, to, partner }
        lowest = deviation
      }
    }
  }

  (try best, lowest)
}

// Returns how many more feeders would be out of their current stage after the move.
pub fn Walk.added_changes(self, move: Move) -> Int {
  home = @study.feeders[move.feeder].current_stage
  added = Int(home == move.from) - Int(home == move.to)
  partner = move.partner else return added
  partner_home = @study.feeders[partner].current_stage
  added + Int(partner_home == move.to) - Int(partner_home == move.from)
}

// A stage's overshoot is how far its worst deviation is above the goal. Returns whether the move
// would add at most `allowance` to the total of those.
pub fn Walk.can_afford(self, move: Move, goal: Int, allowance: Int) -> Bool {
  from = @gaps[move.from]
  to = @gaps[move.to]
  (going, coming) = move.demands(@study.feeders, @no_demand)
  limit = overshoot(from.deviation, goal) + overshoot(to.deviation, goal) + allowance

  // Most moves are ruled out by the profiles that are worst now, with no look at the others.
  least_to = overshoot(to.least_deviation_after(going, coming), goal)
  if overshoot(from.least_deviation_after(coming, going), goal) + least_to > limit { return false }

  new_from = overshoot(from.deviation_after(coming, going), goal)
  new_from + least_to <= limit
    and new_from + overshoot(to.deviation_after(going, coming), goal) <= limit
}

fn overshoot(deviation: Int, goal: Int) -> Int { max(deviation - goal, 0) }

pub fn Walk.apply(edit self, move: Move) {
  proved require @can_make(move)
  claim @study == old @study

  @reassign(move.feeder, move.to)
  if move.partner is some(partner) { @reassign(partner, move.from) }

  (going, coming) = move.demands(@study.feeders, @no_demand)
  @gaps[move.from].exchange(coming, going)
  @gaps[move.to].exchange(going, coming)
}

fn Walk.reassign(edit self, feeder: Size, to: Size) {
  proved require is_movable(@study.value, feeder)
  proved require to < @study.stages.size

  home = @study.feeders[feeder].current_stage
  if home == @assignment[feeder] { @changed_feeders.push(feeder) }
  if home == to { @changed_feeders.retain(each => each != feeder) }
  @assignment[feeder] = to
}

// One stage's shed load minus its target in each profile, and the profiles where that's extreme.
type Gaps { by_profile: List<Int>, highest: Size = 0, lowest: Size = 0, deviation: Int = 0 }

fn Gaps.new(take by_profile: List<Int>) -> Gaps {
  var gaps = Gaps { by_profile }
  gaps.find_extremes()
  gaps
}

simd fn Gaps.find_extremes(edit self) {
  var high = @by_profile[0], low = @by_profile[0]
  for gap in @by_profile {
    high = max(high, gap)
    low = min(low, gap)
  }

  @highest = @by_profile.find(high) else panic("the highest gap is one of them")
  @lowest = @by_profile.find(low) else panic("the lowest gap is one of them")
  @deviation = max(high, -low)
}

simd fn Gaps.exchange(edit self, added: [Kilowatts], removed: [Kilowatts]) {
  require added.size == @by_profile.size, removed.size == @by_profile.size

  for at in 0..added.size { @by_profile[at] += Int(added[at]) - removed[at] }
  @find_extremes()
}

simd fn Gaps.deviation_after(self, added: [Kilowatts], removed: [Kilowatts]) -> Int {
  require added.size == @by_profile.size, removed.size == @by_profile.size

  var deviation = 0
  for at in 0..added.size {
    deviation = max(deviation, @gap_after(at, added, removed).abs())
  }

  deviation
}

fn Gaps.least_deviation_after(self, added: [Kilowatts], removed: [Kilowatts]) -> Int {
  max(@gap_after(@highest, added, removed), -@gap_after(@lowest, added, removed))
}

inline fn Gaps.gap_after(self, profile: Size, added: [Kilowatts], removed: [Kilowatts]) -> Int {
  @by_profile[profile] + (Int(added[profile]) - removed[profile])
}
