import random
import ./app { App }
import ./audit { awaited_square, stopped_squares }
import ./fixtures { line, run_for }
import ./floor { Floor }
import ./piece { Piece }
import ./player { Player, paused_player, player_on_worn_rails }
import ./starter { lay }

const hopper = grid.at(0, 1)
const junction = grid.at(2, 1)
const drum = grid.at(3, 1)

fn alerts_after(time: Duration, pieces: [Piece]) -> List<Alert> {
  var works = line(pieces)
  run_for(edit works, time)
  alerts(works)
}

test "a stopped line is blamed on its end, and not on the queue" {
  expect alerts_after(30s, [:hopper(60), :drum(:fine), :belt])
    == [Alert { spot: 2, trouble: :dead_end }]
  expect alerts_after(30s, [:hopper(60), :rail(rail.Rail { gap: 300 }), :junk_chute])
    == [Alert { spot: 1, trouble: :no_catcher }]
  expect alerts_after(30s, [:hopper(60), :drum(:fine), :junk_chute]) == []
}

test "a bin of rough lumps is full of misfits" {
  // The fifteenth lump is still in the hopper when the cart comes.
  expect alerts_after(30s, [:hopper(30), :bin(:jeweler)])
    == [Alert { spot: 1, trouble: :misfits(14) }]
}

test "an overfed loop is overloaded and then locks, and the remedy frees it" {
  var works = Works.new(starter.one_loop(), each(1, 2, 3)), was_warned = false
  works.adjust(hopper, 7)
  for _ in 0..1000 {
    works.tick()
    if trouble_at(works, junction) is some(:overloaded) { was_warned = true }
  }

  expect was_warned and alerts(works)[0].trouble is :gridlock
  expect trouble_at(works, hopper) is none

  works.adjust(hopper, -8)
  works.sweep(drum)
  run_for(edit works, 120s)
  expect not alerts(works).any(alert => alert.trouble is :gridlock | :overloaded)
}

test "a loop that has the right of way keeps selling, however hard it's fed" {
  var floor = starter.one_loop()
  floor.place(hopper, :bare, :east)
  lay(edit floor, 2, 0, :west, [:belt])
  lay(edit floor, 1, 0, :south, [:belt])
  lay(edit floor, 2, 2, :north, [:hopper(60)])
  var works = Works.new(floor, 1)
  run_for(edit works, 300s)
  expect works.income() > 0 and not alerts(works).any(alert => alert.trouble is :gridlock)
}

test "left alone, the starter wastes small marbles and wears its rails, but doesn't jam" {
  var works = Works.new(starter.one_loop(), 1), seen = Set<Text>()
  for _ in 0..30 {
    run_for(edit works, 30s)
    for alert in alerts(works) { seen.add(alert.trouble.headline()) }
  }

  expect seen.has("Waste") and seen.has("Worn 1.5 mm") and not seen.has("Gridlock")
}

test "a drum that works flat out is overloaded, even before its loop locks" {
  var works = Works.new(starter.one_loop(), 1)
  works.adjust(hopper, 3)
  run_for(edit works, 80s)
  expect trouble_at(works, drum) is some(:overloaded)
}

test "a piece that clears a dead end isn't overloaded, and nor is the line that was stopped" {
  var works = line([:hopper(5), :belt, :belt, :belt])
  run_for(edit works, 60s)
  works.build(4, :junk_chute, :east)
  for _ in 0..100 {
    expect alerts(works) == []
    works.tick()
  }
}

test "a bin isn't overloaded because the rails above it wait to send marbles straight on" {
  // Beyond the rails, their marbles give way to those of a second hopper.
  var floor = Floor.new()
  lay(edit floor, 0, 1, :east, [:hopper(60), :rail(rail.Rail { gap: 230 })])
  lay(edit floor, 2, 0, :south, [:hopper(60), :belt, :junk_chute])
  lay(edit floor, 1, 2, :east, [:bin(:gardener)])
  var works = Works.new(floor, 1)
  for _ in 0..900 {
    works.tick()
    expect trouble_at(works, grid.at(1, 2)) != :overloaded
  }
}

// A loop of any length, with drums and rails along its lower side. Hoppers feed it from straight
// behind and from below, and some of its rails have nothing to drop to.
fn random_loop(edit rng: random.Rng) -> Floor {
  var floor = Floor.new()
  end = rng.between(4, 13)
  lay(edit floor, 0, 1, :east, [:hopper(rng.between(0, 60)), :belt])
  for column in 2..end {
    section = rail.Rail { gap: rng.between(100, 260), carried: rng.below(451) }
    pair: [Piece; 2] = match rng.below(8) {
      0 | 1 => [:drum(piece.Grit.all[rng.below(3)]), :bare]
      2 => [:rail(section), :bin(:gardener)]
      3 => [:rail(section), if rng.chance(0.5) { :junk_chute } else { :bare }]
      4 => [:belt, :hopper(rng.between(0, 60))]
      else => [:belt, :bare]
    }

    lay(edit floor, column, 1, :east, [pair[0]])
    lay(edit floor, column, 2, :north, [pair[1]])
  }

  lay(edit floor, end, 1, :north, [:belt])
  lay(edit floor, end, 0, :west, List.filled(end - 1, Piece.belt))
  lay(edit floor, 1, 0, :south, [:belt])
  floor
}

// Does what the warnings say about the marbles that can't move at all.
fn clear_stoppages(edit works: Works) {
  for spot in 0..grid.spots {
    match trouble_at(works, spot) {
      some(:gridlock) => works.sweep(spot)
      some(:no_catcher) => works.build(spot + grid.columns, :junk_chute, :east)
      else => {}
    }
  }
}

test "only a square that marbles queue for, or a drum that's flat out, is overloaded" (seed: u32) {
  set_time_limit(120s)
  var rng = random.new(seed), last_awaited = Map<Int, Int>()
  var works = Works.new(random_loop(edit rng), seed)
  for now in 1..=400 {
    // Standing behind a dead end or in a locked loop isn't queuing.
    stopped = stopped_squares(works.floor)
    for from in 0..grid.spots {
      if not stopped.has(from) and awaited_square(works.floor, from, now) is some(to) {
        last_awaited[to] = now
      }
    }

    works.tick()
    if now % 150 == 0 { clear_stoppages(edit works) }
    for alert in alerts(works).filter(found => found.trouble is :overloaded) {
      is_flat_out =
        works.floor.tiles[alert.spot].piece is :drum(_) and works.percent_load(alert.spot) >= 90
      expect is_flat_out or (last_awaited.get(alert.spot) is some(then) and now - then < 50)
    }
  }
}

test "a loop that's so full that it only crawls is overloaded" {
  var works = Works.new(starter.one_loop(), 1)
  works.adjust(drum, -2)
  run_for(edit works, 60s)
  expect trouble_at(works, drum) == :gridlock

  // The player stops the feed and adds a drum, which makes room for three marbles.
  works.adjust(hopper, -5)
  works.build(grid.at(4, 0), :drum, :west)
  run_for(edit works, 15s)
  expect is_held_up(works, drum) and trouble_at(works, drum) == :overloaded
}

test "whenever marbles are held up, a jam is reported" (seed: u32) {
  set_time_limit(120s)
  var rng = random.new(seed)
  var works = Works.new(random_loop(edit rng), seed)
  for now in 1..=600 {
    works.tick()

    // A drum in place of a belt gives a locked loop just enough room to crawl.
    if now == 300 { works.build(grid.at(rng.between(2, 4), 0), :drum, :west) }

    // The gauges remember the lock for ten seconds.
    is_settling = 300 <= now < 350
    if not is_settling and works.gauges.any(meter => meter.percent_held_up() >= 40) {
      expect alerts(works).any(alert => match alert.trouble {
        :gridlock | :dead_end | :no_catcher | :overloaded => true
        :worn(_) | :misfits(_) | :wasted(_, _) => is_queued_for(works, alert.spot)
      })
    }
  }
}

test "emptying a bin of good marbles doesn't make them misfits" {
  bin = grid.at(6, 2)
  var works = Works.new(starter.one_loop(), 1)
  while works.floor.tiles[bin].load.size < 3 { works.tick() }
  expect works.floor.tiles[bin].load.all(rider => 170 <= rider.marble.width < 210)
  works.sweep(bin)
  expect trouble_at(works, bin) is none
}

test "a bin's warning counts just its misfits, however it's emptied" (
  widths: [marble.Width; 6],
  customer: Customer,
  is_swept: Bool,
) {
  var floor = Floor.new()
  lay(edit floor, 0, 0, :east, [:hopper(0), :bin(customer)])
  for width in widths { expect floor.deliver(0, width, 0) and floor.pass(0, 0) == 1 }
  var works = Works.new(floor, 1)
  if is_swept { works.sweep(1) } else { run_for(edit works, 10s) }

  order = works.account(customer).order()
  wrong = widths.count(width => width < order.low or width >= order.high)
  expect trouble_at(works, 1) == if wrong >= 3 { Trouble.misfits(wrong) } else { none }
}

test "a marble is charted as coming again just when it has left that square before" (seed: u32) {
  set_time_limit(120s)
  var rng = random.new(seed), visits = Set<(Int, Int)>()
  var works = Works.new(random_loop(edit rng), seed)
  for now in 1..=700 {
    works.tick()

    // A loop that had stopped for over a minute starts again.
    if now == 550 { clear_stoppages(edit works) }
    for spot, meter in works.gauges {
      if meter.readings.last() is some(reading) and reading.at == now {
        visit = (spot, Int(reading.number))
        if reading.fate is :passed | :again { expect (reading.fate is :again) == visits.has(visit) }
        visits.add(visit)
      }
    }
  }
}

const crowded_spot = grid.at(2, 2)

// Hoppers at full feed crowd one piece from the left and from above, and also from the right if it
// has no way out there. Those on the left can have a drum, so that some marbles fit an order.
fn crowd(target: Piece, has_drum: Bool = false) -> Floor {
  var floor = Floor.new()
  lay(edit floor, 0, 2, :east, [:hopper(60), if has_drum { :drum(:coarse) } else { :belt }, target])
  lay(edit floor, 2, 1, :south, [:hopper(60)])
  lay(edit floor, 3, 2, :west, [
    if target is :bin(_) | :junk_chute { :hopper(60) } else { :junk_chute },
  ])
  lay(edit floor, 2, 3, :south, [:junk_chute])
  floor
}

// The warning that a square has earned by its own wear or its own marbles, whatever queues for it.
fn earned_by(works: Works, spot: Spot) -> Trouble? {
  readings = works.gauges[spot].readings
  match works.floor.tiles[spot].piece {
    :rail(section) if section.carried >= 150 => :worn(section.carried / 30)
    :bin(customer) => {
      order = works.account(customer).order()
      wrong = readings.count(reading => reading.width < order.low or reading.width >= order.high)
      if wrong >= 3 { :misfits(wrong) } else { none }
    }
    :junk_chute => {
      for account in works.accounts.filter(account => not account.is_filled()) {
        order = account.order()
        wanted = readings.count(reading => order.low <= reading.width < order.high)
        if wanted >= 3 { return :wasted(account.customer, wanted) }
      }

      none
    }
    else => none
  }
}

// Whether a queue ends at this square, or goes all the way round through it.
fn is_queued_for(works: Works, spot: Spot) -> Bool {
  is_bottleneck(works, spot) or is_in_crawling_loop(works, spot)
}

const turns = ["Gridlock", "Dead end", "Overloaded", "Worn", "Misfits", "Waste"]

test "a square is only called overloaded if it has earned no other warning, whose turn it takes" (
  seed: u32,
  has_drum: Bool,
) {
  set_time_limit(120s)
  var rng = random.new(seed)
  section = rail.Rail { gap: rng.between(100, 260), carried: rng.below(451) }
  floors = [
    random_loop(edit rng),
    crowd(:rail(section), has_drum),
    crowd(:bin(Customer.all[rng.below(3)]), has_drum),
    crowd(:junk_chute, has_drum),
  ]
  for floor in floors {
    var works = Works.new(floor, seed)
    for _ in 0..8 {
      run_for(edit works, 9s)
      for spot, tile in works.floor.tiles {
        shown = trouble_at(works, spot)
        if shown is some(:gridlock | :dead_end | :no_catcher) { continue }
        is_too_slow =
          is_queued_for(works, spot) or (tile.piece is :drum(_) and works.percent_load(spot) >= 90)
        expect shown == (earned_by(works, spot) else if is_too_slow { :overloaded } else { none })
      }

      headlines =
        alerts(works).map(alert => alert.trouble.headline().replace("No catcher", "Dead end"))
      expect headlines
        .filter_map(headline => turns.find_where(turn => headline.starts_with(turn)))
        .is_sorted()
    }
  }
}

// ## On the screen

test "trouble is announced, and n takes the cursor to it" {
  var player = Player.new()
  player.press("<x^^")
  player.skip(20s)
  expect player.screen().contains("Dead end: Nothing takes") and player.screen().contains("n: go")
  player.press("n")
  expect player.game.cursor == grid.at(3, 1) and not player.screen().contains("n: go")
}

test "n goes to each trouble in turn, and then back to the first" {
  var player = paused_player()
  player.press("<<<<xvvvh^")
  player.skip(10s)
  expect player.reply().starts_with("Dead end: Nothing takes the marble that's waiting to go on.")
  expect player.reply().ends_with(" n: go")
  for machine in ["Hopper, 25/min", "Hopper, 20/min", "Hopper, 25/min"] {
    player.press("n")
    expect player.screen().contains(machine)
  }
}

test "rails with nothing under them say what to put there" {
  var player = paused_player()
  player.press("v>x^")
  player.skip(30s)
  expect player.reply() == "No catcher: Put a bin, belt or junk chute where the rails drop."
}

test "the starter's waste is announced, and n goes to the junk chute" {
  var player = paused_player()
  player.skip(74s)
  expect player.reply().starts_with("Waste: 5 a minute are junked that a bin for B would sell.")
  player.press("n")
  expect player.game.cursor == grid.at(5, 2) and player.screen().contains("Junk chute")
}

test "a locked loop still shows which way it runs, and n and e clear it" {
  var player = Player.new()
  player.press("<<<<<+++++++")
  player.skip(1m)
  expect player.screen()
    .contains("Gridlock: Feed less, then press e on the loop to scrap its load.")
  player.press("n")
  expect player.screen().contains("Belt                 ↓")
  player.press("e")
  expect player.screen().contains("Scrapped 17 marbles.")
}

test "worn rails that hold up the line say to mend them, on the floor and in the charts" {
  var player = player_on_worn_rails()
  expect player.game.cursor == grid.at(5, 1) and player.square(grid.at(5, 1))[0].contains("!")
  expect player.reply() == "Worn 1.5 mm: These rails drop oversized marbles. Mend them with m."
  player.press("\t")
  lines = player.screen().lines()
  row = lines.find_where(line => line.starts_with("Rails, 17 mm")) else panic("it isn't charted")
  expect lines[row - 1].trim().ends_with("Worn 1.5 mm")
}

test "a bin or a junk chute that two hoppers fill gets advice that suits it" {
  (key, warning) = each(
    ("b", "Misfits: 72 a minute are the wrong size for their bin."),
    ("j", "Overloaded: This can't keep up. Feed less, or add another junk chute."),
  )
  var player = paused_player()
  player.press("<<x>>xvx>x^x<<<<<<+++++++>{key}>a>h++++++++<")
  player.skip(1m)
  expect player.reply().starts_with(warning)
}

test "Overloaded says to add a piece that would share the load, and all of that fits the line" {
  (target, cure) = each(
    (Piece.bin(:gardener), "bin"),
    (:junk_chute, "junk chute"),
    (:belt, "drum"),
    (:drum(:fine), "drum"),
    (:rail(rail.Rail { gap: 130, carried: 90 }), "drum"),
  )
  var player = Player.new()
  works = Works.new(crowd(target), 1)
  player.game = App.reopen(app.Progress { ..player.game.progress(), works }, "main")
  while trouble_at(player.game.works, crowded_spot) is none {
    expect player.game.works.now < piece.ticks_per_minute
    player.skip(200ms)
  }

  warning = "Overloaded: This can't keep up. Feed less, or add another {cure}."
  expect player.reply().starts_with(warning) and player.reply().ends_with(" n: go")
  player.press("n")
  expect player.game.cursor == crowded_spot and player.reply() == warning
}
