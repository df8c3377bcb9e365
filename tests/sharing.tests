// A preview takes a small, fixed amount of memory for each person who wants what someone else does
// and is bound by the same rules, whatever makes their explanation long.

import limits { Change, Hierarchy, Restriction, Setting, Step, Value }
import tasks

const people = 2_000

// This is less than one of the long explanations below for each person.
const budget = tasks.Limits { memory: people * 2_000 }

type Length = many_caps | many_menus | many_members | long_wish | long_result
type Wish = default | inherited | saved

// The standing restrictions rule out both wishes, and the last one moves them further. The first
// wish is the setting's default.
data Story { setting: Setting, wishes: [Value; 2], standing: List<Restriction>, last: Restriction }

fn names(count: Size) -> List<Text> { List.filled_by(count, at => "item {at}") }

fn Story.new(length: Length) -> Story {
  match length {
    :many_caps => Story {
      setting: Setting.number(200, :nearest),
      wishes: [:number(200), :number(300)],
      standing: List.filled_by(80, at => Restriction.at_most(100 - at)),
      last: :at_most(0),
    }
    :many_menus => Story {
      setting: Setting.choice(names(50), "item 0", :up),
      wishes: [:choice("item 0"), :choice("item 1")],
      standing: List.filled_by(40, at => Restriction.only_choices(names(50)[at + 2..])),
      last: :only_choices(["item 49"]),
    }
    :many_members => Story.of_lists([], required: names(20), last: :require_members(["vpn"]))
    :long_wish => Story.of_lists(names(200), required: ["audit"], last: :only_members(["audit"]))
    :long_result => Story.of_lists([], required: ["item 0"], last: :force(:list(names(200))))
  }
}

fn Story.of_lists(default: [Text], required: [Text], last: Restriction) -> Story {
  Story {
    setting: Setting.list(default, :nearest),
    wishes: [:list(default), :list(default + ["vim"])],
    standing: required.map(member => Restriction.require_members([member])),
    last,
  }
}

// People who are alike aren't added together, and half of them each have a manager of their own.
fn Story.org(self, wish: Wish, imposed_by: [Text]) -> Hierarchy {
  departments: List<Text> = ["sales", "legal"]
  var org = Hierarchy.new()
  org.declare("setting", @setting)
  org.add_level("acme", under: none)
  for at, department in departments {
    org.add_level(department, under: "acme")
    if wish == :inherited { org.prefer(department, "setting", @wishes[at]) }
  }

  everyone = names(people)
  for at, person in everyone {
    org.add_level(person, under: everyone.get(at - people / 2) else departments[at % 2])
    if wish == :saved { org.prefer(person, "setting", @wishes[at / 2 % 2]) }
  }

  for level in imposed_by {
    for restriction in @standing { org.restrict(level, "setting", restriction) }
  }

  org
}

test "people who are alike cost a preview little, however long their explanation is" {
  set_time_limit(120s)
  story = Story.new(each(Length.all))
  imposed_by: List<Text> = if each(false, true) { ["acme"] } else { ["sales", "legal"] }
  var org = story.org(each(Wish.all), imposed_by)

  is_clash = each(false, true)
  last = if is_clash { Restriction.force(story.wishes[0]) } else { story.last }
  is_lifted = each(false, true)
  if is_lifted { org.restrict("acme", "setting", last) }
  change = if is_lifted { Change.lift(last) } else { Change.add(last) }
  affected = tasks.isolated(limits: budget, () => {
    org.preview("acme", "setting", change).count(impact => impact.level.starts_with("item"))
  })

  expect affected == people
}

test "a preview keeps nothing of those it doesn't affect, even if no two are alike" {
  set_time_limit(120s)
  story = Story.new(:many_members)
  var org = story.org(:default, ["acme"])
  for person in names(people) { org.prefer(person, "setting", :list([person, "vpn"])) }
  change = Change.add(story.last)
  expect tasks.isolated(limits: budget, () => org.preview("acme", "setting", change).size) == 3
}

fn count_affected(org: Hierarchy, steps: [Step]) -> Int {
  tasks.isolated(limits: budget, () => {
    org.preview_reorganization(steps).count(impact => impact.level.starts_with("item"))
  })
}

test "people who are alike cost a reorganization's preview little, on their way in or out" {
  set_time_limit(120s)
  story = Story.new(each(Length.all))
  var org = story.org(each(Wish.all), ["acme"])
  org.add_level("division", under: "acme")
  is_clash = each(false, true)
  org.restrict("division", "setting", if is_clash { :force(story.wishes[0]) } else { story.last })

  joining: List<Step> = [:move("sales", under: "division"), :move("legal", under: "division")]
  expect count_affected(org, joining) == people
  org.reorganize(joining)
  expect count_affected(org, [:merge("division", into: "acme")]) == people
}

test "people who were each at the top, under no rules, share their explanations too" {
  set_time_limit(120s)
  var org = Story.new(:long_wish).org(:default, ["acme"])
  org.reorganize(names(people).map(person => Step.move(person, under: none)))
  expect count_affected(org, names(people).map(person => Step.move(person, under: "acme")))
    == people
}

test "a reorganization's preview keeps nothing of those it doesn't affect" {
  set_time_limit(120s)
  story = Story.new(:many_members)
  var org = story.org(:default, ["acme"])
  for person in names(people) { org.prefer(person, "setting", :list([person, "vpn"])) }
  org.add_level("globex", under: none)
  org.restrict("globex", "setting", story.last)
  expect count_affected(org, [:move("acme", under: "globex")]) == 0
}
