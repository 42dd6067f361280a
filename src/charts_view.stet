// Every machine's chart at once, on one scale of sizes.
import extra/tui { Frame }
import ./advice
import ./app { App }
import ./chart
import ./gauge { Fate }
import ./grid { Spot }
import ./inspector_view
import ./marble { millimeters }
import ./paint { bold, ink }
import ./works { Works }

const chart_left = 16
const notes_left = chart_left + chart.columns + 1
const rows_each = 2

// Draws a legend, the page of machines that has the selected one, and an axis.
pub fn draw(edit frame: Frame, game: App) {
  paint.fill(edit frame)
  frame.put(0, 0, "Last minute".pad_end(chart_left), bold(paint.chalk))
  for fate in Fate.all { frame.append("■ {fate.title} ", ink(chart.fate_color(fate))) }

  machines = game.machines()
  page_size = max((frame.rows - 2) / rows_each, 1)
  first = (machines.find(game.selected()) else 0) / page_size * page_size
  page = machines[first..].first_items(page_size)
  for index, spot in page { draw_machine(edit frame, 1 + index * rows_each, game, spot) }

  bottom = 1 + page.size * rows_each
  chart.draw_axis(edit frame, chart_left, bottom, game.works)
  if page.size < machines.size {
    frame.put(0, bottom, "{first + 1}–{first + page.size} of {machines.size}", ink(paint.steel))
  }
}

fn draw_machine(edit frame: Frame, top: Int, game: App, spot: Spot) {
  works = game.works
  name = inspector_view.name(works.floor.tiles[spot].piece)
  trouble = advice.trouble_at(works, spot)
  style = ink(if trouble is none { paint.chalk } else { paint.alarm })
  frame.put(0, top + 1, name, if spot == game.selected() { paint.highlight } else { style })
  frame.put(chart_left, top + 1, "_".repeat(chart.columns), ink(paint.panel))
  _ = chart.draw_bars(edit frame, chart_left, top, rows_each, chart.dots_of(works.gauges[spot]))

  frame.put(notes_left, top + 1, figure(works, spot), style)
  if trouble is some(found) {
    frame.put(notes_left, top, found.headline(), bold(paint.alarm))
  }
}

// The number that matters most for each kind of piece.
fn figure(works: Works, spot: Spot) -> Text {
  meter = works.gauges[spot]
  match works.floor.tiles[spot].piece {
    :bin(_) => "${meter.income()} a minute"
    :rail(section) => "opens {millimeters(section.opening())} mm"
    :drum(_) => "load {works.percent_load(spot)}%"
    :bare | :hopper(_) | :belt | :junk_chute => "{meter.readings.size} a minute"
  }
}
