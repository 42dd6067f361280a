// One section of a pair of rails. Sections in a row make a run that widens as it goes.
import ./grid { Direction }
import ./marble { Width }

// The widest gap lets every lump through.
pub type Gap = Int where marble.smallest < it <= marble.largest + 1
pub const narrowest = 65
pub const widest = 300
pub const notch = 5

// Each marble that a section carries rubs a little off it, until it's worn out.
const marbles_per_tenth = 30
const most_wear = 15
const worn_out = most_wear * marbles_per_tenth
pub type Carried = Int where 0 <= it <= worn_out

// The side to which marbles fall, for someone who's rolling along with them.
pub type Hand = left | right

pub data Rail { gap: Gap, chute: Hand = :right, carried: Carried = 0 }

// How much wider the section is than it was set.
pub fn Rail.wear(self) -> Size { @carried / marbles_per_tenth }

pub fn Rail.opening(self) -> Size {
  claim @gap <= result <= @gap + most_wear
  claim if @carried == 0 { result == @gap }

  @gap + @wear()
}

pub fn Rail.drops(self, width: Width) -> Bool { @opening() > width }

pub fn Rail.chute_side(self, facing: Direction) -> Direction {
  // A marble that drops has left the run.
  claim result != facing and result != facing.opposite()

  match @chute {
    :left => facing.left()
    :right => facing.right()
  }
}

pub fn Rail.carry_one(edit self) { @carried = min(@carried + 1, worn_out) }

// Marbles roll more slowly on worn rails.
pub fn Rail.ticks(self) -> Size { 1 + @wear() / notch }

// In dollars.
pub fn Rail.mending_cost(self) -> Size { @wear().ceil_div(2) }
