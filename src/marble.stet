// A piece of stone, from the rough lump to the finished marble.
import bytes { Bytes }

// Every length is in tenths of a millimeter. Stone that's ground below `smallest` crumbles.
pub const smallest = 60
pub const smallest_lump = 220
pub const largest = 299

pub type Width = Int where smallest <= it <= largest

// `number` tells one marble from another, and `grinds` counts its trips through a drum.
pub type Marble { pub readonly number: Size, pub readonly width: Width, pub readonly grinds: Size }
  // A marble never grows larger.
  claim every method { @width <= old @width and @number == old @number }

pub Marble is Bytes

pub fn Marble.new(number: Size, width: Width) -> Marble { Marble { number, width, grinds: 0 } }

// Returns false if too little would be left, so that the marble crumbles.
pub fn Marble.grind(edit self, shave: Size) -> Bool {
  claim result == (old @width - shave >= smallest)
  claim if result { @width == old @width - shave }

  @width = Width.of(@width - shave) else return false
  @grinds += 1
  true
}

// Writes a length in millimeters, with a decimal only where it needs one.
pub fn millimeters(tenths: Size) -> Text {
  if tenths % 10 == 0 { "{tenths / 10}" } else { "{tenths / 10}.{tenths % 10}" }
}
