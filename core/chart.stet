// What the steps of a reorganization mean. A Chart is only for proofs, and is never built: a Tree
// and a Draft each claim to agree with one.

import ./step { Reason, Refusal, Step }

pub spec type Chart { seats: List<Seat> }
  // Each level's parent is in the chart and has a lower rank, so none can be its own ancestor.
  claim every seat in @seats { is_below_parent(@seats, seat.names.level) }

spec data Seat { names: Names, rank: Int }

// These are ordinary code, which tells the prover that a name is no longer than a program's can be.
data Names { level: Text, parent: Text? }

fn Names.are_of(self, level: Str) -> Bool { @level == level }

pub spec fn Chart.empty() -> Chart {
  claim every level: Text { not result.has(level) }

  Chart { seats: [] }
}

pub spec fn Chart.has(self, level: Str) -> Bool { seat_of(@seats, level) is not none }

pub spec fn Chart.parent(self, level: Str) -> Str? {
  claim if result is some(above) {
    @has(level) and @has(above) and 0 <= @rank(above) < @rank(level)
  }

  proof is_ranked(self, level)

  (try seat_of(@seats, level)).names.parent
}

// It's greater than the parent's, so that a definition or a proof can walk upward.
pub spec fn Chart.rank(self, level: Str) -> Int { seat_of(@seats, level)?.rank else -1 }

// Whether the level is `top` itself, or is anywhere under it.
pub spec fn Chart.is_within(self, level: Str, top: Str) -> Bool {
  decreases @rank(level) + 1

  level == top or (@parent(level) is some(above) and @is_within(above, top))
}

// The levels from the top down to this one.
pub spec fn Chart.path(self, level: Str) -> [Text] {
  decreases @rank(level) + 1
  claim result.size > 0 and result[result.size - 1] == level

  above = @parent(level) else return [level]
  @path(above) + [level]
}

pub spec fn Chart.with_level(self, level: Str, parent: Str?) -> Chart {
  opaque

  require not @has(level), if parent is some(above) { @has(above) }
  claim every who: Text {
    result.has(who) == (who == level or @has(who))
      and result.parent(who) == if who == level { parent } else { @parent(who) }
  }

  Chart { seats: @seats + [Seat { names: Names { level, parent }, rank: @rank_under(parent) }] }
}

// Why the step would be refused, if it would.
pub spec fn Chart.objection(self, step: Step) -> Reason? {
  match step {
    :move(level, _) | :remove(level) | :merge(level, _) if not @has(level) => :unknown_level(level)
    :move(_, some(above)) | :merge(_, above) if not @has(above) => :unknown_level(above)
    :move(level, some(above)) | :merge(level, above) if @is_within(above, level) =>
      :under_itself(level)
    :remove(level) if @has_children(level) => :has_children(level)
    else => none
  }
}

spec fn Chart.has_children(self, level: Str) -> Bool {
  any child: Text { @parent(child) == level }
}

// A step that's refused leaves the chart as it is.
pub spec fn Chart.after_step(self, step: Step) -> Chart {
  opaque

  claim if @objection(step) is none {
    every level: Text {
      result.has(level) == (@has(level) and not removes(step, level))
        and if result.has(level) {
          result.parent(level) == parent_after(step, level, @parent(level))
        }
    }
  }

  if @objection(step) is not none { return self }
  seats = @reseat_all(step, @seats)
  prove every seat in seats { is_below_parent(seats, seat.names.level) } by {
    stays_below_parent(self, step, seat.names.level)
  }

  Chart { seats }
}

pub spec fn removes(step: Step, level: Str) -> Bool {
  match step {
    :move(_, _) => false
    :remove(gone) | :merge(gone, _) => gone == level
  }
}

pub spec fn parent_after(step: Step, level: Str, parent: Str?) -> Str? {
  match step {
    :move(moved, under) if level == moved => under
    :merge(merged, into) if parent == merged => into
    else => parent
  }
}

pub spec fn Chart.after(self, steps: [Step]) -> Chart {
  last = steps.last() else return self
  @after(steps[..steps.size - 1]).after_step(last)
}

// Whether each step can be taken on the result of those before it.
pub spec fn Chart.accepts(self, steps: [Step]) -> Bool {
  every at, step in steps { @after(steps[..at]).objection(step) is none }
}

// Whether this names the first step that can't be taken, and its reason.
pub spec fn Chart.refuses(self, steps: [Step], refusal: Refusal) -> Bool {
  at = refusal.step - 1
  0 <= at < steps.size
    and @accepts(steps[..at])
    and @after(steps[..at]).objection(steps[at]) == refusal.reason
}

spec fn seat_of(seats: [Seat], level: Str) -> Seat? {
  claim if result is some(seat) { seat.names.level == level and seats.has(seat) }

  last = seats.last() else return none
  if last.names.are_of(level) { last } else { seat_of(seats[..seats.size - 1], level) }
}

spec fn is_below_parent(seats: [Seat], level: Str) -> Bool {
  seat = seat_of(seats, level) else return true
  seat.rank >= 0
    and if seat.names.parent is some(above) {
      seat_of(seats, above) is some(higher) and 0 <= higher.rank < seat.rank
    }
}

spec fn Chart.rank_under(self, parent: Str?) -> Int {
  if parent is some(above) { @rank(above) + 1 } else { 0 }
}

// The whole branch that a step disturbs is ranked below its destination.
spec fn Chart.reseat(self, step: Step, seat: Seat) -> Seat {
  drop = if @is_within(seat.names.level, step.level()) {
    @rank_under(step.destination())
  } else {
    0
  }

  Seat {
    names: Names { ..seat.names, parent: parent_after(step, seat.names.level, seat.names.parent) },
    rank: seat.rank + drop,
  }
}

spec fn Chart.reseat_all(self, step: Step, seats: [Seat]) -> [Seat] {
  claim every level: Text {
    seat_of(result, level)
      == if not removes(step, level) and seat_of(seats, level) is some(seat) {
        @reseat(step, seat)
      } else {
        none
      }
  }

  last = seats.last() else return []
  earlier = @reseat_all(step, seats[..seats.size - 1])
  if removes(step, last.names.level) { earlier } else { earlier + [@reseat(step, last)] }
}

proof fn is_ranked(chart: Chart, level: Str) { claim is_below_parent(chart.seats, level) }

proof fn stays_below_parent(chart: Chart, step: Step, level: Str) {
  require chart.objection(step) is none
  claim is_below_parent(chart.reseat_all(step, chart.seats), level)

  is_ranked(chart, level)
  if step.destination() is some(above) { is_ranked(chart, above) }
}

pub proof fn loses_only_the_removed(chart: Chart, steps: [Step]) {
  require chart.accepts(steps)
  decreases steps.size
  claim every level: Text {
    chart.after(steps).has(level)
      == (chart.has(level) and every step in steps { not removes(step, level) })
  }

  if not steps.is_empty() { loses_only_the_removed(chart, steps[..steps.size - 1]) }
}
