import limits { Change, Clash, Hierarchy, Limits, Restriction, Rule, Setting, Step }
import ./acme { acme }

fn with_torrents() -> Hierarchy {
  var org = acme(default_plugins: ["mail", "chat"])
  org.prefer("Ann", "plugins", :list(["vim", "torrent", "git", "torrent"]))
  org.prefer("Cy", "plugins", :list(["torrent"]))
  org
}

fn plugins(org: Hierarchy, level: Str) -> Text { "{org.resolve(level, "plugins")}" }

fn preview(org: Hierarchy, level: Str, change: Change) -> List<Text> {
  org.preview(level, "plugins", change).map(impact => "{impact}")
}

test "a ban drops every repeat of a member, until it's lifted" {
  var org = with_torrents()
  ban = Restriction.ban_members(["torrent"])
  for_ann = "[vim, git] ([vim, torrent, git, torrent] became [vim, git] "
    + "because Acme bans the members [torrent])"
  expect preview(org, "Acme", :add(ban)) == [
    "Ann: [vim, torrent, git, torrent] -> {for_ann}",
    "Cy: [torrent] -> [] ([torrent] became [] because Acme bans the members [torrent])",
  ]

  org.restrict("Acme", "plugins", ban)
  expect plugins(org, "Ann") == for_ann
  expect plugins(org, "Bob") == "[mail, chat]"
  org.lift("Acme", "plugins", ban)
  expect plugins(org, "Ann") == "[vim, torrent, git, torrent]"
}

test "bans add up, and each binds only its own branch" {
  var org = with_torrents()
  org.restrict("Acme", "plugins", :ban_members(["torrent"]))
  org.restrict("Finance", "plugins", :ban_members(["git", "torrent"]))
  expect plugins(org, "Ann")
    == "[vim] ([vim, torrent, git, torrent] became [vim, git] "
      + "because Acme bans the members [torrent]; "
      + "[vim, git] became [vim] because Finance bans the members [git, torrent])"

  expect org.limits("Ann", "plugins").banned().keys() == ["torrent", "git"]
  expect org.limits("Cy", "plugins").banned().keys() == ["torrent"]

  org.prefer("Cy", "plugins", :list(["git"]))
  expect plugins(org, "Cy") == "[git]"
}

test "a ban applies to the default, and leaves the required members" {
  var org = with_torrents()
  org.restrict("Acme", "plugins", :require_members(["audit"]))
  org.restrict("Finance", "plugins", :ban_members(["chat"]))
  expect plugins(org, "Bob")
    == "[mail, audit] ([mail, chat] became [mail, chat, audit] "
      + "because Acme requires the members [audit]; "
      + "[mail, chat, audit] became [mail, audit] because Finance bans the members [chat])"
  expect org.resolve("Sales", "plugins").value == :list(["mail", "chat", "audit"])
}

test "a form isn't offered a banned member" {
  var org = with_torrents()
  org.restrict("Acme", "plugins", :only_members(["vim", "git", "mail", "torrent"]))
  org.restrict("Finance", "plugins", :ban_members(["torrent"]))
  expect org.resolve("Ann", "plugins").value == :list(["vim", "git"])
  expect org.resolve("Cy", "plugins").value == :list(["torrent"])

  combined = org.limits("Ann", "plugins")
  expect combined.permits(:list(["mail"])) and not combined.permits(:list(["mail", "torrent"]))
  expect combined.allowed() is :lists(lists) and lists.pool?.keys() == ["vim", "git", "mail"]
}

test "a form is told of a ban even where another rule keeps the member out" {
  var org = with_torrents()
  other = each(Restriction.only_members(["vim"]), Restriction.force(:list(["vim"])))
  org.restrict(each("Acme", "Ann"), "plugins", other)
  org.restrict("Finance", "plugins", :ban_members(["torrent", "torrent"]))
  expect org.limits("Ann", "plugins").banned().keys() == ["torrent"]
}

test "under reset, a list with a banned member gives way to what's left of the default" {
  var org = with_torrents()
  org.declare("tools", Setting.list(["mail", "chat"], :reset))
  org.prefer("Ann", "tools", :list(["vim", "torrent"]))
  org.prefer("Bob", "tools", :list(["vim"]))

  org.restrict("Acme", "tools", :ban_members(["torrent"]))
  expect org.resolve("Ann", "tools").value == :list(["mail", "chat"])
  expect org.resolve("Bob", "tools").value == :list(["vim"])

  org.restrict("Finance", "tools", :ban_members(["chat"]))
  expect org.resolve("Ann", "tools").value == :list(["mail"])
  expect org.resolve("Bob", "tools").value == :list(["vim"])
}

test "moving into or out of a ban is previewed, and so is replacing it" {
  var org = with_torrents()
  org.restrict("Finance", "plugins", :ban_members(["torrent"]))
  steps: List<Step> = [:move("Cy", under: "Finance"), :move("Ann", under: "Sales")]
  expect org.preview_reorganization(steps).map(impact => "{impact}") == [
    "plugins at Ann: [vim, git] -> [vim, torrent, git, torrent]",
    "plugins at Cy: [torrent] -> [] ([torrent] became [] because Finance bans the members [torrent])",
  ]

  expect preview(org, "Finance", :replace(:ban_members(["torrent"]), :ban_members(["vim"]))) == [
    "Ann: [vim, git] -> [torrent, git, torrent] ([vim, torrent, git, torrent] "
      + "became [torrent, git, torrent] because Finance bans the members [vim])",
  ]
}

test "a ban of no members, or of one that nobody has, affects nobody" {
  expect preview(with_torrents(), "Acme", :add(:ban_members([]))) == []
  expect preview(with_torrents(), "Acme", :add(:ban_members(["miner"]))) == []
}

test "a ban on a number or a choice is refused, and changes nothing" {
  var org = with_torrents()
  setting = each(Setting.number(30, :nearest), Setting.choice(["torrent"], "torrent", :nearest))
  org.declare("other", setting)
  expect org.restrict("Acme", "other", :ban_members(["torrent"])) fails :wrong_kind(kind)
    and kind == setting.kind.name
  expect org.rules("Ann", "other") == [] and org.resolve("Ann", "other").value == setting.default
}

test "a ban clashes with requiring or forcing the member, whichever is higher" {
  var org = with_torrents()
  ban = Restriction.ban_members(["torrent", "miner"])
  demand = each(Restriction.require_members(["torrent"]), Restriction.force(:list(["torrent"])))
  (upper, lower) = each((ban, demand), (demand, ban))
  org.restrict("Acme", "plugins", upper)
  org.restrict("Finance", "plugins", lower)

  clash = Clash {
    rules: [
      Rule { level: "Acme", restriction: upper },
      Rule { level: "Finance", restriction: lower },
    ],
  }

  expect org.resolve("Ann", "plugins") fails Clash(found) and found == clash
  expect org.clashes() is [report] and report.level == "Finance" and report.clash == clash
}

test "in a caller's own chain, a pool below a ban doesn't bring the member back" {
  combined = Limits.combine(Setting.list([], :nearest), [
    Rule { level: "Acme", restriction: :ban_members(["torrent"]) },
    Rule { level: "Finance", restriction: :only_members(["vim", "torrent"]) },
  ])
  expect combined.resolve(:list(["vim", "torrent", "vim"])).value == :list(["vim", "vim"])
}

test "a ban of a member that wasn't split or trimmed doesn't read as the one that was meant" {
  var org = with_torrents()
  org.prefer("Ann", "plugins", :list(["vim", "torrent", "miner"]))
  unsplit = Restriction.ban_members(["torrent, miner"])
  org.restrict("Acme", "plugins", unsplit)
  expect org.rules("Ann", "plugins").map(rule => "{rule}")
    == [`Acme bans the members ["torrent, miner"]`]
  expect plugins(org, "Ann") == "[vim, torrent, miner]"

  org.apply("Acme", "plugins", :replace(unsplit, :ban_members(["torrent", " miner"])))
  expect plugins(org, "Ann")
    == "[vim, miner] ([vim, torrent, miner] became [vim, miner] "
      + `because Acme bans the members [torrent, " miner"])`
}

test "a clash and a refusal quote their members too" {
  var org = acme()
  org.restrict("Acme", "plugins", :ban_members(["a,b"]))
  org.restrict("Sales", "plugins", :require_members(["a,b", "c"]))
  expect org.clashes().map(report => "{report}") == [
    `plugins at Sales: no value is legal: Acme bans the members ["a,b"]; `
      + `Sales requires the members ["a,b", c]`,
  ]

  expect org.lift("Acme", "plugins", :ban_members(["a", "b "])) fails problem
    and "{problem}" == `there's no rule that Acme bans the members [a, "b "]`
}
