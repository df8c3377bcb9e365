// Times the package on a wide organization, a deep chain and long lists.

import limits { Hierarchy, Setting, Step }
import ./common { numbered, report }

const people = 1_000_000
const departments = 1_000
const depth = 2_000
const list_size = 100_000

fn timed<E>(job: Str, work: fn() -> Int fails E) fails E { report(work, count => "{job}: {count}") }

fn wide() {
  var org = Hierarchy.new()
  org.declare("timeout", Setting.number(30, :nearest))
  org.add_level("top", under: none)
  for at in 0..departments {
    org.add_level("department {at}", under: "top")
    org.restrict("department {at}", "timeout", :step(1 + at % 10, origin: 0))
  }

  names = numbered("person ", people)
  timed("people added", () => {
    for at, name in names {
      org.add_level(name, under: "department {at % departments}")
      org.prefer(name, "timeout", :number(at % 121))
    }

    names.size
  })

  timed("adjustments made", () => names.sum(name => org.resolve(name, "timeout").adjustments.size))
  timed("affected by a cap", () => org.preview("top", "timeout", :add(:at_most(60))).size)
  timed(
    "affected in one department",
    () => org.preview("department 0", "timeout", :add(:at_most(60))).size,
  )

  org.add_level("owner", under: none)
  org.restrict("owner", "timeout", :at_most(60))
  timed("affected by a takeover", () => org.preview_reorganization([:move("top", "owner")]).size)
  timed("departments left by merges", () => {
    org.reorganize(List.filled_by(departments / 2, at => {
      Step.merge("department {2 * at}", into: "department {2 * at + 1}")
    }))

    org.children_of("top").size
  })
}

fn deep() {
  var org = Hierarchy.new()
  org.declare("timeout", Setting.number(depth, :down))
  org.add_level("0", under: none)
  for at in 1..=depth {
    org.add_level("{at}", under: "{at - 1}")
    org.restrict("{at}", "timeout", :at_most(depth - at))
  }

  timed("adjustments down a chain", () => org.resolve("{depth}", "timeout").adjustments.size)
  timed("affected down a chain", () => org.preview("0", "timeout", :add(:at_most(10))).size)
  timed("clashes down a chain", () => org.clashes().size)
}

fn long_lists() {
  items = numbered("item ", list_size)
  half = items[..list_size / 2]
  var org = Hierarchy.new()
  org.add_level("top", under: none)
  org.declare("list", Setting.list(items[list_size / 4..], :nearest))
  org.restrict("top", "list", :only_members(half))
  org.restrict("top", "list", :require_members(half))
  org.declare("choice", Setting.choice(items, items[list_size - 1], :nearest))
  org.restrict("top", "choice", :only_choices(half))
  for setting in ["list", "choice"] {
    timed("adjustments to a long {setting}", () => org.resolve("top", setting).adjustments.size)
  }
}

fn main() {
  wide()
  deep()
  long_lists()
}
