import ./piece { Piece }
import ./starter { lay }

const hopper = grid.at(0, 1)
const junction = grid.at(2, 1)
const drum = grid.at(3, 1)

fn run_for(edit factory: Works, seconds: Size) {
  for _ in 0..seconds * piece.ticks_per_second { factory.tick() }
}

fn alerts_after(seconds: Size, pieces: [Piece]) -> List<Alert> {
  var floor = Floor.new()
  lay(edit floor, 0, 0, :east, pieces)
  var factory = Works.new(floor, 1)
  run_for(edit factory, seconds)
  alerts(factory)
}

test "a stopped line is blamed on its end, and not on the queue" {
  expect alerts_after(30, [:hopper(60), :drum(:fine), :belt])
    == [Alert { spot: 2, trouble: :dead_end }]
  expect alerts_after(30, [:hopper(60), :rail(rail.Rail { gap: 300 }), :scrap])
    == [Alert { spot: 1, trouble: :no_catcher }]
  expect alerts_after(30, [:hopper(60), :drum(:fine), :scrap]) == []
}

test "a bin of rough lumps is full of misfits" {
  // The fifteenth lump is still in the hopper when the cart comes.
  expect alerts_after(30, [:hopper(30), :bin(:jeweler)])
    == [Alert { spot: 1, trouble: :misfits(14) }]
}

test "an overfed loop is overloaded and then locks, and the remedy frees it" {
  var factory = Works.new(starter.one_loop(), each(1, 2, 3)), was_warned = false
  factory.adjust(hopper, 7)
  for _ in 0..1000 {
    factory.tick()
    if trouble_at(factory, junction) is some(:overloaded) { was_warned = true }
  }

  expect was_warned and alerts(factory)[0].trouble is :gridlock
  expect trouble_at(factory, hopper) is none

  factory.adjust(hopper, -8)
  factory.sweep(drum)
  run_for(edit factory, 120)
  expect not alerts(factory).any(alert => alert.trouble is :gridlock | :overloaded)
}

test "a loop that has the right of way keeps selling, however hard it's fed" {
  var floor = starter.one_loop()
  floor.place(hopper, :bare, :east)
  lay(edit floor, 2, 0, :west, [:belt])
  lay(edit floor, 1, 0, :south, [:belt])
  lay(edit floor, 2, 2, :north, [:hopper(60)])
  var factory = Works.new(floor, 1)
  run_for(edit factory, 300)
  expect factory.income() > 0 and not alerts(factory).any(alert => alert.trouble is :gridlock)
}

test "left alone, the starter wastes small marbles and wears its rails, but doesn't jam" {
  var factory = Works.new(starter.one_loop(), 1), seen = Set<Text>()
  for _ in 0..30 {
    run_for(edit factory, 30)
    for alert in alerts(factory) { seen.add(alert.trouble.headline()) }
  }

  expect seen.has("Waste") and seen.has("Worn 1.5 mm") and not seen.has("Gridlock")
}

test "a drum that works flat out is overloaded, even before its loop locks" {
  var factory = Works.new(starter.one_loop(), 1)
  factory.adjust(hopper, 3)
  run_for(edit factory, 80)
  expect trouble_at(factory, drum) is some(:overloaded)
}

test "a piece that clears a dead end isn't overloaded, and nor is the line that was stopped" {
  var floor = Floor.new()
  lay(edit floor, 0, 0, :east, [:hopper(5), :belt, :belt, :belt])
  var factory = Works.new(floor, 1)
  run_for(edit factory, 60)
  factory.build(4, :scrap, :east)
  for _ in 0..100 {
    expect alerts(factory) == []
    factory.tick()
  }
}

test "a bin isn't overloaded because the rails above it wait to send marbles straight on" {
  // Beyond the rails, their marbles give way to those of a second hopper.
  var floor = Floor.new()
  lay(edit floor, 0, 1, :east, [:hopper(60), :rail(rail.Rail { gap: 230 })])
  lay(edit floor, 2, 0, :south, [:hopper(60), :belt, :scrap])
  lay(edit floor, 1, 2, :east, [:bin(:gardener)])
  var factory = Works.new(floor, 1)
  for _ in 0..900 {
    factory.tick()
    expect trouble_at(factory, grid.at(1, 2)) != :overloaded
  }
}
