// One section of a pair of rails. Sections in a row make a run that widens as it goes.
import bytes { Bytes }
import ./grid { Direction }
import ./marble { Width }

// A gap is set in notches, and the widest lets every lump through.
pub const notch = 5
pub const widest = marble.largest + 1
pub type Gap = Int where marble.smallest < it <= widest

// Each marble that a section carries rubs a little off it, until it's worn out.
const marbles_per_tenth = 30
const most_wear = 15
const worn_out = most_wear * marbles_per_tenth
pub type Carried = Int where 0 <= it <= worn_out

// The side to which marbles fall, for someone who's rolling along with them.
pub type Hand = left | right

pub data Rail { gap: Gap, drops_to: Hand = :right, carried: Carried = 0 }

// Saves know that side by its first name.
pub Rail is Bytes { drops_to as "chute" }

// How much wider the section is than it was set.
pub fn Rail.wear(self) -> Size { @carried / marbles_per_tenth }

pub fn Rail.opening(self) -> Size {
  claim @gap <= result <= @gap + most_wear
  claim if @carried == 0 { result == @gap }

  @gap + @wear()
}

pub fn Rail.drops(self, width: Width) -> Bool { @opening() > width }

pub fn Rail.drop_side(self, facing: Direction) -> Direction {
  // A marble that drops has left the run.
  claim result != facing and result != facing.opposite()

  match @drops_to {
    :left => facing.left()
    :right => facing.right()
  }
}

// The same section, once it has carried this many more marbles.
pub fn Rail.worn_by(self, marbles: Carried) -> Rail {
  Rail { ..self, carried: min(@carried + marbles, worn_out) }
}

// The extra ticks that a marble takes to cross worn rails.
pub fn Rail.drag(self) -> Size { @wear() / notch }

// In dollars.
pub fn Rail.mending_cost(self) -> Size { @wear().ceil_div(2) }
