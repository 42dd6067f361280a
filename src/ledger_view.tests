import ./player { Player, count_after }

test "the five counts on the screen say where every lump is" {
  var player = Player.new(), kinds_seen = Set<piece.Kind>()
  for _ in 0..200 {
    player.skip(200ms)
    floor = player.game.works.floor
    var (on_belts, in_machines, in_bins) = (0, 0, 0)
    for tile in floor.tiles {
      if not tile.load.is_empty() { kinds_seen.add(tile.piece.kind()) }
      match tile.piece {
        :belt => on_belts += tile.load.size
        :bin(_) => in_bins += tile.load.size
        else => in_machines += tile.load.size
      }
    }

    // A chart's legend can say "sold" too, but with only one space before it.
    screen = player.screen()
    counts = ["on belts", "in machines", "in bins", "  sold", "  scrapped"].filter_map(
      words => count_after(screen, words)
    )
    expect counts == [on_belts, in_machines, in_bins, floor.sold, floor.scrapped]
    expect count_after(screen, "Lumps delivered") == counts.sum()
  }

  // Every kind of piece has held a marble, apart from bare floor.
  expect kinds_seen.size == piece.Kind.all.size - 1
}

test "the screen shows the cash, each order's terms and progress, and each bin's own earnings" {
  var player = Player.new()
  player.press("vb+")  // A $25 bin in place of a $5 junk chute leaves $130.
  player.skip(50s)
  works = player.game.works
  screen = player.screen()
  expect screen.contains("THE MARBLE WORKS   ${works.cash}  +${works.cash - 130}/min")
  expect screen.contains("17–21 mm       $4 ea") and screen.contains("13–17 mm       $6 ea")

  (a, b) = (works.account(:gardener).shipped, works.account(:toymaker).shipped)
  expect 0 < b < a < 20
  expect screen.contains("{a}/20".pad_end(7) + "+$60")
    and screen.contains("{b}/20".pad_end(7) + "+$80")
  expect screen.contains("${6 * b}".pad_end(4) + "${4 * a} ")

  player.skip(1m)
  expect player.screen().contains("17–21 mm       $2 ea")
    and player.screen().contains("Filled! Next: key 1")
}

test "the cash on the screen falls as it's spent" {
  var player = Player.new()
  player.press("vvvg")
  expect player.screen().contains("THE MARBLE WORKS   $90 ")
}
