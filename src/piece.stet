// The things that can stand on a square, and how each one treats a marble.
import bytes { Bytes }
import ./grid { Direction }
import ./marble { Width }
import ./rail { Rail }

// The works moves in ticks.
pub const ticks_per_second = 5
pub const ticks_per_minute = 60 * ticks_per_second

// A piece's price is in dollars, and its room in marbles.
pub table Kind | title: Str   | price: Size | room: Size {
  bare         | "Bare floor" | 0           | 0
  hopper       | "Hopper"     | 150         | 1
  belt         | "Belt"       | 2           | 1
  drum         | "Drum"       | 60          | 4
  rail         | "Rails"      | 15          | 1
  bin          | "Bin"        | 25          | 12
  junk_chute   | "Junk chute" | 5           | 1
}

// A trip through a drum shaves off anything from `least` to `most`.
pub table Grit | least: Size | most: Size {
  fine         | 2           | 10
  medium       | 8           | 30
  coarse       | 20          | 60
}

// A hopper's lumps a minute.
pub const fastest_feed = 60
pub const feed_notch = 5
pub type Feed = Int where 0 <= it <= fastest_feed

pub table Customer | letter: Str | title: Str {
  gardener         | "A"         | "Garden shop"
  toymaker         | "B"         | "Toymaker"
  jeweler          | "C"         | "Jeweler"
}

pub type Piece = bare | hopper(Feed) | belt | drum(Grit) | rail(Rail) | bin(Customer) | junk_chute

// Saves know it by its first name.
pub Piece is Bytes { junk_chute as "scrap" }

pub table Piece.kind(self) -> Kind {
  :bare       => :bare
  :hopper(_)  => :hopper
  :belt       => :belt
  :drum(_)    => :drum
  :rail(_)    => :rail
  :bin(_)     => :bin
  :junk_chute => :junk_chute
}

pub const crossing_ticks = 2
const tumbling_ticks = 3 * ticks_per_second

// How long a marble stays before it's ready to leave.
pub fn Piece.ticks(self) -> Size {
  match self {
    :drum(_) => tumbling_ticks
    :rail(section) => crossing_ticks + section.drag()
    :bare | :hopper(_) | :belt | :bin(_) | :junk_chute => crossing_ticks
  }
}

// The way that a marble of this width leaves, or none if this is the end of the line.
pub fn Piece.exit(self, facing: Direction, width: Width) -> Direction? {
  match self {
    :rail(section) => if section.drops(width) { section.drop_side(facing) } else { facing }
    :hopper(_) | :belt | :drum(_) => facing
    :bare | :bin(_) | :junk_chute => none
  }
}

// Whether any marble leaves by this side.
pub fn Piece.has_exit(self, facing: Direction, side: Direction) -> Bool {
  match self {
    :rail(section) => side == facing or side == section.drop_side(facing)
    :hopper(_) | :belt | :drum(_) => side == facing
    :bare | :bin(_) | :junk_chute => false
  }
}

// Marbles can come in by any side that isn't a way out.
pub fn Piece.has_entrance(self, facing: Direction, side: Direction) -> Bool {
  self is not :bare | :hopper(_) and not @has_exit(facing, side)
}
