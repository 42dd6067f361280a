// Bar charts of marbles by size, with a column for each half millimeter.
import extra/tui { Color, Frame }
import ./gauge { Fate, Gauge }
import ./marble { Width }
import ./paint { ink }
import ./works { Works }

const tenths_per_column = 5
pub const columns = (marble.largest + 1 - marble.smallest) / tenths_per_column
const eighths = [" ", "▁", "▂", "▃", "▄", "▅", "▆", "▇", "█"]

// One marble's place in a chart. Those that come first are lowest in their bar.
pub data Dot { width: Width, color: Color }

pub table fate_color(fate: Fate) -> Color {
  :passed   => paint.steel
  :again    => paint.amber
  :dropped  => :numbered(80)
  :slipped  => paint.alarm
  :sold     => paint.gold
  :scrapped => paint.alarm
}

pub fn dots_of(meter: Gauge) -> List<Dot> {
  meter.readings
    .sorted_by(reading => Int(reading.fate))
    .map(reading => Dot { width: reading.width, color: fate_color(reading.fate) })
}

pub fn column_of(tenths: Int) -> Int { (tenths - marble.smallest) / tenths_per_column }

// Draws bars that are at most `rows` tall, and returns the count that a full one stands for.
pub fn draw_bars(edit frame: Frame, left: Int, top: Int, rows: Int, dots: [Dot]) -> Int {
  var bars = List.filled(columns, List<Color>())
  for dot in dots { bars[column_of(dot.width)].push(dot.color) }

  // A lone marble shouldn't tower.
  var scale = 4
  for bar in bars { scale = max(scale, bar.size) }

  for column, bar in bars {
    height = (8 * rows * bar.size).ceil_div(scale)
    for level in 0..height.ceil_div(8) {
      filled = min(height - 8 * level, 8)
      middle = (8 * level + filled / 2) * bar.size / height
      frame.put(left + column, top + rows - 1 - level, eighths[filled], ink(bar[middle]))
    }
  }

  scale
}

// Draws the scale of millimeters. Sizes that a customer wants have their color.
pub fn draw_axis(edit frame: Frame, left: Int, row: Int, works: Works) {
  frame.put(left, row, "─".repeat(columns) + " mm", ink(paint.faint))
  for tenths in 100..marble.largest by 50 {
    frame.put(left + column_of(tenths), row, "{tenths / 10}", ink(paint.steel))
  }

  for account in works.accounts {
    order = account.order()
    style = ink(paint.night, paint.customer_color(account.customer))
    for tenths in order.low..order.high by tenths_per_column {
      frame.put(left + column_of(tenths), row, axis_mark(tenths), style)
    }
  }
}

// The digit of the scale that's in this column, if there's one.
fn axis_mark(tenths: Int) -> Text {
  if tenths < 100 { return " " }
  match tenths % 50 {
    0 => "{tenths / 100}"
    5 => "{tenths / 10 % 10}"
    else => " "
  }
}
