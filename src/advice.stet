// Reads the floor and the gauges, and says what's wrong.
import ./grid { Direction, Spot }
import ./marble { millimeters }
import ./piece { Customer, Kind }
import ./rail
import ./works { Works }

pub type Trouble =
  | gridlock
  | dead_end
  | no_catcher
  | overloaded
  | misfits(Size)
  | worn(Size)
  | wasted(Customer, Size)

pub data Alert { spot: Spot, trouble: Trouble }

// A square counts as held up once marbles wait on it for this much of the time.
const held_up_percent = 40

pub const flat_out_percent = 90

// One or two stray marbles aren't worth a warning.
const few = 3

// The lower this is, the sooner it needs the player.
table urgency(trouble: Trouble) -> Int {
  :gridlock                => 0
  :dead_end or :no_catcher => 1
  :overloaded              => 2
  :worn(_)                 => 3
  :misfits(_)              => 4
  :wasted(_, _)            => 5
}

// The most urgent come first.
pub fn alerts(works: Works) -> List<Alert> {
  var found = List<Alert>()
  for spot in 0..grid.spots {
    if trouble_at(works, spot) is some(trouble) { found.push(Alert { spot, trouble }) }
  }

  found.sorted_by(alert => urgency(alert.trouble))
}

pub fn trouble_at(works: Works, spot: Spot) -> Trouble? {
  tile = works.floor.tiles[spot]
  if tile.exit() is some(side) and works.floor.outlet(spot, side) is none {
    return if side == tile.facing { :dead_end } else { :no_catcher }
  }

  if works.floor.locked_ring(spot) is not none { return :gridlock }

  // A piece's own trouble says more than that marbles queue for it, and may be why they do.
  if own_trouble(works, spot) is some(trouble) { return trouble }
  if is_bottleneck(works, spot) or is_in_crawling_loop(works, spot) { :overloaded } else { none }
}

fn own_trouble(works: Works, spot: Spot) -> Trouble? {
  match works.floor.tiles[spot].piece {
    :drum(_) if works.percent_load(spot) >= flat_out_percent => :overloaded
    :rail(section) if section.wear() >= rail.notch => :worn(section.wear())
    :bin(customer) => misfits_at(works, spot, customer)
    :junk_chute => waste_at(works, spot)
    else => none
  }
}

// Whether marbles queue for a square that isn't itself held up. In a loop, that's usually the belt
// where the returning marbles meet the new ones.
fn is_bottleneck(works: Works, spot: Spot) -> Bool {
  not is_held_up(works, spot) and grid.neighbors(spot).any(from => queues_for(works, from) == spot)
}

// Whether the queue from this square comes back round to it, so that no one square is to blame.
fn is_in_crawling_loop(works: Works, start: Spot) -> Bool {
  var spot = start
  for _ in 0..grid.spots {
    spot = queues_for(works, spot) else return false
    if spot == start { return true }
  }

  false
}

// The square that the marbles here queue for, if they queue for much of the time. Rails have two
// ways out, so it's the one that has kept them waiting longer.
fn queues_for(works: Works, from: Spot) -> Spot? {
  if not is_held_up(works, from) { return none }

  tile = works.floor.tiles[from]
  meter = works.gauges[from]
  outlets = Direction.all
    .filter(side => tile.piece.has_exit(tile.facing, side))
    .filter_map(side => works.floor.outlet(from, side))
  if outlets.sum(to => meter.percent_queuing_for(to)) < held_up_percent { return none }
  outlets.max_by(to => meter.percent_queuing_for(to))
}

pub fn is_held_up(works: Works, spot: Spot) -> Bool {
  works.gauges[spot].percent_held_up() >= held_up_percent
}

// Not all of a bin's scrap is misfits, since the player can empty it.
fn misfits_at(works: Works, spot: Spot, customer: Customer) -> Trouble? {
  order = works.account(customer).order()
  count = works.gauges[spot].readings.count(
    reading => reading.fate is :scrapped and not order.fits(reading.width)
  )
  if count >= few { :misfits(count) } else { none }
}

fn waste_at(works: Works, spot: Spot) -> Trouble? {
  for account in works.accounts {
    wanted = works.gauges[spot].readings.count(reading => account.order().fits(reading.width))
    if wanted >= few and not account.is_filled() { return :wasted(account.customer, wanted) }
  }

  none
}

pub fn Trouble.headline(self) -> Text {
  match self {
    :gridlock => "Gridlock"
    :dead_end => "Dead end"
    :no_catcher => "No catcher"
    :overloaded => "Overloaded"
    :misfits(_) => "Misfits"
    :worn(wear) => "Worn {millimeters(wear)} mm"
    :wasted(_, _) => "Waste"
  }
}

// What to do about this trouble on a piece of that kind.
pub fn Trouble.remedy(self, kind: Kind) -> Text {
  match self {
    :gridlock => "Feed less, then press e on the loop to scrap its load."
    :dead_end => "Nothing takes the marble that's waiting to go on."
    :no_catcher => "Put a bin, belt or junk chute where the rails drop."
    :overloaded => "This can't keep up. Feed less, or add another {relief_for(kind)}."
    :misfits(count) => "{count} a minute are the wrong size for their bin."
    :worn(_) => "These rails drop oversized marbles. Mend them with m."
    :wasted(customer, count) =>
      "{count} a minute are junked that a bin for {customer.letter} would sell."
  }
}

table relief_for(overloaded: Kind) -> Str {
  :bin        => "bin"
  :junk_chute => "junk chute"
  _           => "drum"
}
