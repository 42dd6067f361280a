// Reads the floor and the gauges, and says what's wrong.
import ./grid { Direction, Spot }
import ./marble { millimeters }
import ./piece { Customer, Kind }
import ./rail
import ./works { Works }

pub type Trouble =
  | gridlock
  | dead_end
  | no_catcher
  | overloaded
  | misfits(Size)
  | worn(Size)
  | wasted(Customer, Size)

pub data Alert { spot: Spot, trouble: Trouble }

// A square counts as held up once marbles wait on it for this much of the time.
const held_up_percent = 40

pub const flat_out_percent = 90

// One or two stray marbles aren't worth a warning.
const few = 3

// The lower this is, the sooner it needs the player.
table urgency(trouble: Trouble) -> Int {
  :gridlock                => 0
  :dead_end or :no_catcher => 1
  :overloaded              => 2
  :worn(_)                 => 3
  :misfits(_)              => 4
  :wasted(_, _)            => 5
}

// The most urgent come first.
pub fn alerts(factory: Works) -> List<Alert> {
  var found = List<Alert>()
  for spot in 0..grid.spots {
    if trouble_at(factory, spot) is some(trouble) { found.push(Alert { spot, trouble }) }
  }

  found.sorted_by(alert => urgency(alert.trouble))
}

pub fn trouble_at(factory: Works, spot: Spot) -> Trouble? {
  tile = factory.floor.tiles[spot]
  if tile.exit() is some(side) and factory.floor.outlet(spot, side) is none {
    return if side == tile.facing { :dead_end } else { :no_catcher }
  }

  if factory.floor.locked_ring(spot) is not none { return :gridlock }

  // A piece's own trouble says more than that marbles queue for it, and may be why they do.
  if own_trouble(factory, spot) is some(trouble) { return trouble }
  if is_bottleneck(factory, spot) or is_in_crawling_loop(factory, spot) {
    :overloaded
  } else {
    none
  }
}

fn own_trouble(factory: Works, spot: Spot) -> Trouble? {
  match factory.floor.tiles[spot].piece {
    :drum(_) if factory.percent_load(spot) >= flat_out_percent => :overloaded
    :rail(section) if section.wear() >= rail.notch => :worn(section.wear())
    :bin(customer) => misfits_at(factory, spot, customer)
    :junk_chute => waste_at(factory, spot)
    else => none
  }
}

// Whether marbles queue for a square that isn't itself held up. In a loop, that's usually the belt
// where the returning marbles meet the new ones.
fn is_bottleneck(factory: Works, spot: Spot) -> Bool {
  not is_held_up(factory, spot)
    and grid.neighbors(spot).any(from => queues_for(factory, from) == spot)
}

// Whether the queue from this square comes back round to it, so that no one square is to blame.
fn is_in_crawling_loop(factory: Works, start: Spot) -> Bool {
  var spot = start
  for _ in 0..grid.spots {
    spot = queues_for(factory, spot) else return false
    if spot == start { return true }
  }

  false
}

// The square that the marbles here queue for, if they queue for much of the time. Rails have two
// ways out, so it's the one that has kept them waiting longer.
fn queues_for(factory: Works, from: Spot) -> Spot? {
  if not is_held_up(factory, from) { return none }

  tile = factory.floor.tiles[from]
  meter = factory.gauges[from]
  outlets = Direction.all
    .filter(side => tile.piece.has_exit(tile.facing, side))
    .filter_map(side => factory.floor.outlet(from, side))
  if outlets.sum(to => meter.percent_queuing_for(to)) < held_up_percent { return none }
  outlets.max_by(to => meter.percent_queuing_for(to))
}

pub fn is_held_up(factory: Works, spot: Spot) -> Bool {
  factory.gauges[spot].percent_held_up() >= held_up_percent
}

// Not all of a bin's scrap is misfits, since the player can empty it.
fn misfits_at(factory: Works, spot: Spot, customer: Customer) -> Trouble? {
  order = factory.account(customer).order()
  count = factory.gauges[spot].readings.count(
    reading => reading.fate is :scrapped and not order.fits(reading.width)
  )
  if count >= few { :misfits(count) } else { none }
}

fn waste_at(factory: Works, spot: Spot) -> Trouble? {
  for account in factory.accounts {
    wanted = factory.gauges[spot].readings.count(reading => account.order().fits(reading.width))
    if wanted >= few and not account.is_filled() { return :wasted(account.customer, wanted) }
  }

  none
}

pub fn Trouble.headline(self) -> Text {
  match self {
    :gridlock => "Gridlock"
    :dead_end => "Dead end"
    :no_catcher => "No catcher"
    :overloaded => "Overloaded"
    :misfits(_) => "Misfits"
    :worn(wear) => "Worn {millimeters(wear)} mm"
    :wasted(_, _) => "Waste"
  }
}

// What to do about this trouble on a piece of that kind.
pub fn Trouble.remedy(self, kind: Kind) -> Text {
  match self {
    :gridlock => "Feed less, then press e on the loop to scrap its load."
    :dead_end => "Nothing takes the marble that's waiting to go on."
    :no_catcher => "Put a bin, belt or junk chute where the rails drop."
    :overloaded => "This can't keep up. Feed less, or add another {relief_for(kind)}."
    :misfits(count) => "{count} a minute are the wrong size for their bin."
    :worn(_) => "These rails drop oversized marbles. Mend them with m."
    :wasted(customer, count) =>
      "{count} a minute are junked that a bin for {customer.letter} would sell."
  }
}

table relief_for(overloaded: Kind) -> Str {
  :bin        => "bin"
  :junk_chute => "junk chute"
  _           => "drum"
}
