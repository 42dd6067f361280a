// Draws the works floor from above.
import extra/tui { Color, Frame }
import ./advice
import ./app { App }
import ./floor { Floor, Tile }
import ./grid { Direction, Spot }
import ./paint { bold, ink }
import ./piece { Grit }
import ./rail { Rail }
import ./works { Works }

// Each square is this many cells. Marbles ride along its top row, and down its second column.
const tile_width = 4
const tile_height = 2
pub const width = grid.columns * tile_width
pub const height = grid.rows * tile_height

const glide_frames = piece.crossing_ticks * app.frames_per_tick

data Sprite { top: Text, bottom: Text, color: Color, background: Color = paint.night }

pub fn draw(edit frame: Frame, game: App) {
  paint.fill(edit frame)
  tiles = game.works.floor.tiles

  // Machines are drawn last, so that marbles slide in and out from under them.
  for spot in 0..grid.spots {
    if is_open(tiles[spot]) { draw_tile(edit frame, game, spot) }
  }

  for spot in 0..grid.spots { draw_marble(edit frame, game, spot) }
  for spot in 0..grid.spots {
    if not is_open(tiles[spot]) { draw_tile(edit frame, game, spot) }
  }

  for alert in advice.alerts(game.works) {
    (column, row) = corner(alert.spot)
    frame.put(column + mark_column(tiles[alert.spot]), row, "!", bold(paint.night, paint.alarm))
  }
}

// Where the mark goes in a square's top row, so that it hides nothing that's needed for the mend.
fn mark_column(tile: Tile) -> Int {
  match tile.piece {
    :bin(_) => tile_width - 1              // the far end of the heap
    :rail(_) if tile.facing is :west => 1  // the marble's dot, after the arrow
    :bare | :hopper(_) | :belt | :drum(_) | :rail(_) | :junk_chute => 0
  }
}

fn is_open(tile: Tile) -> Bool { tile.piece is :bare | :belt | :rail(_) }

fn corner(spot: Spot) -> (Int, Int) {
  (grid.column_of(spot) * tile_width, grid.row_of(spot) * tile_height)
}

fn draw_tile(edit frame: Frame, game: App, spot: Spot) {
  (column, row) = corner(spot)
  picture = sprite(game, spot)
  style = if spot == game.cursor { paint.highlight } else { ink(picture.color, picture.background) }
  frame.put(column, row, picture.top.pad_end(tile_width), style)
  frame.put(column, row + 1, picture.bottom.pad_end(tile_width), style)
}

// Draws the marble that came here last, with its whole millimeters.
fn draw_marble(edit frame: Frame, game: App, spot: Spot) {
  rider = game.works.floor.tiles[spot].load.last() else return
  var (column, row) = corner(spot)

  // It glides here from the square before.
  frames_here = (game.works.now - rider.since) * app.frames_per_tick + game.frames_since_tick
  if not game.is_paused and frames_here < glide_frames and rider.last_step is some(step) {
    column -= step.across * tile_width * (glide_frames - frames_here) / glide_frames
    row -= step.down * tile_height * (glide_frames - frames_here) / glide_frames
  }

  shape = if rider.marble.grinds == 0 { "◆" } else { "●" }
  color = paint.size_color(game.works, rider.marble.width)
  frame.put(column + 1, row, "{shape}{rider.marble.width / 10}", bold(color))
}

fn sprite(game: App, spot: Spot) -> Sprite {
  tile = game.works.floor.tiles[spot]
  way = arrow(tile.facing)
  match tile.piece {
    :bare => Sprite { top: " ·", bottom: "", color: paint.faint }
    :belt => belt(game.works, spot)
    :rail(section) => rails(section, tile.facing)
    :hopper(feed) => Sprite {
      top: if tile.load.is_empty() { "\\_/{way}" } else { "\\◆/{way}" },
      bottom: if feed == 0 { "off" } else { "{feed}/m" },
      color: paint.chalk,
      background: :numbered(60),
    }
    :drum(grit) => Sprite {
      top: "{drum_wheel(tile, game.works.now)} {tile.load.size}{way}",
      bottom: grit_label(grit),
      color: paint.chalk,
      background: :numbered(94),
    }
    :bin(customer) => Sprite {
      top: "{customer.letter}{heap(tile.load.size)}",
      bottom: short_money(game.works.gauges[spot].income()),
      color: paint.night,
      background: paint.customer_color(customer),
    }
    :junk_chute => Sprite {
      top: "░░░░",
      bottom: "junk",
      color: paint.steel,
      background: paint.panel,
    }
  }
}

// A belt reaches out to whatever it feeds, and to whatever feeds it. It's red if it's held up.
fn belt(works: Works, spot: Spot) -> Sprite {
  floor = works.floor
  facing = floor.tiles[spot].facing
  sides = Direction.all.filter(side => side == facing or is_fed_from(floor, spot, side))
  west = if sides.has(:west) { "─" } else { " " }
  east = if sides.has(:east) { "──" } else { "" }
  south = if sides.has(:south) { " │" } else { "" }
  color = if advice.is_held_up(works, spot) { paint.alarm } else { paint.steel }
  Sprite { top: "{west}{arrow(facing)}{east}", bottom: south, color }
}

fn is_fed_from(floor: Floor, spot: Spot, side: Direction) -> Bool {
  grid.beside(spot, side) is some(from)
    and floor.tiles[from].piece.has_exit(floor.tiles[from].facing, side.opposite())
}

// Shows the gap that was set, and a triangle that points the way that marbles drop.
fn rails(section: Rail, facing: Direction) -> Sprite {
  half = if section.gap % 10 == 0 { "" } else { "½" }
  Sprite {
    top: rail_track(facing),
    bottom: "{triangle(section.drop_side(facing))}{section.gap / 10}{half}",
    color: if section.wear() >= rail.notch { paint.amber } else { paint.chalk },
  }
}

fn drum_wheel(drum: Tile, now: Size) -> Str {
  if drum.load.is_empty() { "○" } else { ["◐", "◓", "◑", "◒"][now % 4] }
}

// Each cell holds four marbles.
fn heap(count: Size) -> Text { "∷".repeat(count / 4) + ["", ".", ":", "∴"][count % 4] }

fn short_money(dollars: Int) -> Text {
  if dollars < 1000 { "${dollars}" } else { "${dollars / 1000}k" }
}

table grit_label(grit: Grit) -> Str {
  :fine   => "fine"
  :medium => "med"
  :coarse => "crse"
}

table rail_track(facing: Direction) -> Str {
  :north => " ║↑"
  :east  => "═══→"
  :south => " ║↓"
  :west  => "←═══"
}

pub table arrow(direction: Direction) -> Str {
  :north => "↑"
  :east  => "→"
  :south => "↓"
  :west  => "←"
}

table triangle(direction: Direction) -> Str {
  :north => "▲"
  :east  => "►"
  :south => "▼"
  :west  => "◄"
}
