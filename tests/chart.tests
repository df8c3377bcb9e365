// A slow model of who is under whom, which takes each step as README.md describes it.

import limits { Reason, Step }

pub data Row { level: Text, parent: Text? }

// The rows are in the order that their levels were added.
pub data Chart { rows: List<Row> = [] }

pub fn Chart.levels(self) -> List<Text> { @rows.map(row => row.level) }

pub fn Chart.parent(self, level: Str) -> Text? {
  (try @rows.first_where(row => row.level == level)).parent
}

pub fn Chart.children(self, parent: Str?) -> List<Text> {
  @rows.filter(row => row.parent == parent).map(row => row.level)
}

// The levels from the top down to this one.
pub fn Chart.path(self, level: Str) -> List<Text> {
  above = @parent(level) else return [level]
  @path(above) + ["{level}"]
}

pub fn Chart.take_step(edit self, step: Step) fails Reason {
  match step {
    :move(level, under) => {
      @check_move(level, under)
      for edit row in @rows {
        if row.level == level { row.parent = under }
      }
    }
    :remove(level) => {
      @check_known(level)
      if not @children(level).is_empty() { fail :has_children(level) }
      @rows.retain(row => row.level != level)
    }
    :merge(level, into) => {
      @check_move(level, into)
      for edit row in @rows {
        if row.parent == level { row.parent = into }
      }

      @rows.retain(row => row.level != level)
    }
  }
}

fn Chart.check_known(self, level: Str) fails Reason {
  if not @levels().has(level) { fail :unknown_level(level) }
}

fn Chart.check_move(self, level: Str, under: Str?) fails Reason {
  @check_known(level)
  above = under else return
  @check_known(above)
  if @path(above).has(level) { fail :under_itself(level) }
}
