// Draws the chart and the details of the piece under the cursor.
import extra/tui { Frame }
import ./advice
import ./app { App }
import ./chart { Dot }
import ./floor_view
import ./gauge { Fate }
import ./grid { Spot }
import ./marble { millimeters }
import ./paint { bold, ink }
import ./piece { Piece }
import ./works { Works, cart_ticks }

const margin = 4

// On bare floor, it charts every marble in the works.
pub fn draw_chart(edit frame: Frame, game: App) {
  paint.fill(edit frame)
  rows = frame.rows - 2
  meter = game.works.gauges[game.cursor]
  is_bare = game.tile().piece is :bare

  frame.put(
    1,
    0,
    if is_bare { "Every marble in the works now" } else { "Last min" },
    bold(paint.chalk),
  )
  for fate in Fate.all {
    if meter.count(fate) > 0 {
      frame.append("  {meter.count(fate)} {fate.title}", ink(chart.fate_color(fate)))
    }
  }

  if game.tile().piece is :rail(section) {
    for row in 1..=rows {
      frame.put(margin + chart.column_of(section.gap), row, "▏", ink(paint.chalk))
    }
  }

  dots = if is_bare { every_marble(game.works) } else { chart.dots_of(meter) }
  scale = chart.draw_bars(edit frame, margin, 1, rows, dots)
  frame.put(0, 1, "{scale}".pad_start(margin - 1), ink(paint.steel))
  chart.draw_axis(edit frame, margin, rows + 1, game.works)
}

fn every_marble(works: Works) -> List<Dot> {
  widths = works.floor.tiles.flat_map(tile => tile.load.map(rider => rider.marble.width))
  widths.map(width => Dot { width, color: paint.size_color(works, width) })
}

pub fn draw_details(edit frame: Frame, game: App) {
  paint.fill(edit frame)
  what = game.tile().piece
  frame.put(0, 0, " ".repeat(frame.columns), ink(paint.chalk, paint.panel))
  frame.put(0, 0, name(what), bold(paint.chalk, paint.panel))

  // On the floor, a waiting marble covers this arrow.
  if what.has_exit(game.tile().facing, game.tile().facing) {
    paint.put_right(
      edit frame,
      0,
      floor_view.arrow(game.tile().facing),
      bold(paint.chalk, paint.panel),
    )
  }

  for row, line in details(game.works, game.cursor) { paint.put_keys(edit frame, 0, 1 + row, line) }
  if what is not :bare { draw_load(edit frame, 0, 4, game.works, game.cursor) }
}

pub fn name(what: Piece) -> Text {
  title = what.kind().title
  match what {
    :hopper(feed) => "{title}, {feed}/min"
    :drum(grit) => "{title}, {grit.name}"
    :rail(section) => "{title}, {millimeters(section.gap)} mm"
    :bin(customer) => "{title} for {customer.letter}"
    :bare | :belt | :junk_chute => title
  }
}

fn details(works: Works, spot: Spot) -> List<Text> {
  tile = works.floor.tiles[spot]
  meter = works.gauges[spot]
  match tile.piece {
    :bare => ["[w a s d] lay a belt", "up, left, down, right"]
    :hopper(_) => ["Lumps of 22–30 mm", held_up(meter.percent_held_up()), "[+ -] feed"]
    :belt => ["Holds one marble", held_up(meter.percent_held_up()), "[wasd] turn  [e] empty"]
    :drum(grit) => [
      "Shaves {millimeters(grit.least)}–{millimeters(grit.most)} mm",
      held_up(meter.percent_held_up()),
      "[+ -] grit  [e] empty",
    ]
    :rail(section) => [
      "Drops under {millimeters(section.opening())} mm",
      if section.wear() == 0 {
        "Not worn"
      } else {
        "Worn {millimeters(section.wear())}  [m] mend ${section.mending_cost()}"
      },
      "[+ -] gap  [f] flip",
    ]
    :bin(_) => [
      "Earns ${meter.income()} a minute",
      "Holds {tile.load.size}/{tile.piece.kind().room}, cart {seconds_to_cart(works)}s",
      "[+ -] customer",
    ]
    :junk_chute => ["Scraps all it gets"]
  }
}

fn held_up(percent: Int) -> Text { "Held up {percent}% of time" }

fn seconds_to_cart(works: Works) -> Int {
  (cart_ticks - works.now % cart_ticks).ceil_div(piece.ticks_per_second)
}

pub fn draw_load(edit frame: Frame, left: Int, row: Int, works: Works, spot: Spot) {
  percent = works.percent_load(spot)
  color = if percent >= advice.flat_out_percent {
    paint.alarm
  } else if percent >= 70 {
    paint.amber
  } else {
    paint.chalk
  }

  frame.put(left, row, "Load", ink(paint.steel))
  paint.put_meter(edit frame, left + 5, row, percent, 100, color)
  frame.append(" {percent}%", ink(color))
}
