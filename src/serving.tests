import ./fixtures { line, run_for }

test "a hopper delivers as many lumps a minute as it's set to" {
  feed = each(0, 5, 35, 60)
  var works = line([:hopper(feed), :belt, :junk_chute])
  run_for(edit works, 60s)
  expect works.floor.delivered == feed
}
