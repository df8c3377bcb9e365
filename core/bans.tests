test "bans that are added one at a time are all kept, in a few layers" {
  var bans = Bans.new()
  for at in 0..1_000 {
    bans = bans.adding(["{at}"])
    expect bans.layers.size <= 10
  }

  expect List.filled_by(1_000, at => "{at}").all(member => bans.has(member))
  expect not bans.has("1000")
}

test "empty and repeated bans don't pile up" {
  var bans = Bans.new()
  for _ in 0..100 { bans = bans.adding([]).adding(["torrent"]) }
  expect bans.layers.size == 1 and bans.has("torrent")
}
