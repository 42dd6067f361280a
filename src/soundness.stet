// The rules that a saved game is held to, beyond those that its types claim, which are tested as
// it's read. Play has to keep all of these: a game that breaks one can't be saved or reopened.
import ./app { Progress }
import ./floor { Floor, Rider }
import ./grid { Spot }
import ./marble
import ./piece { Customer, Grit }
import ./rail
import ./starter
import ./works { Layout, Works, resale }

// This takes centuries at top speed. Below it, no count or sum can overflow.
const unreachable_tick = 1 << 40

pub fn is_sound(progress: Progress) -> Bool {
  works = progress.works
  progress.speed is 1 | 2 | 4 | 8
    and progress.frames_since_tick < app.frames_per_tick
    and works.now < unreachable_tick
    and works.floor.delivered <= grid.spots * works.now
    and works.accounts.map(account => account.customer) == Customer.all
    and works.accounts.sum(account => account.shipped_in_all()) <= works.floor.sold
    and worth(works) <= worth(Works.new(starter.one_loop(), 0)) + most_paid(works)
    and has_sound_squares(works)
    and progress.history.all(change => is_sound_layout(change.before))
}

fn worth(works: Works) -> Int {
  works.cash + works.floor.tiles.sum(tile => resale(tile.piece))
}

// The most that the marbles sold so far can have brought in. No order pays less than the last.
fn most_paid(works: Works) -> Int {
  top_price = works.accounts.map(account => account.order().price).max() else 0
  works.floor.sold * top_price + works.accounts.sum(account => account.bonuses_paid())
}

fn has_sound_squares(works: Works) -> Bool {
  for spot, tile in works.floor.tiles {
    is_sound_here = has_sound_setting(works, spot)
      and tile.load.all(rider => is_sound_rider(rider, works.now))
      and works.gauges[spot].is_possible(works.now, works.floor.delivered, most_paid(works))
    if not is_sound_here { return false }
  }

  true
}

// An undo settles the money itself, so only the settings that it puts back could break a rule.
fn is_sound_layout(layout: Layout) -> Bool {
  var floor = Floor.new()
  for spot, fitting in layout { floor.place(spot, fitting.piece, fitting.facing) }
  has_sound_squares(Works.new(floor, 0))
}

fn has_sound_setting(works: Works, spot: Spot) -> Bool {
  tile = works.floor.tiles[spot]
  match tile.piece {
    :hopper(feed) => feed % piece.feed_notch == 0
    :rail(section) => section.gap % rail.notch == 0
      and (works.rail_behind(spot, tile.facing) is not some(before) or before.gap <= section.gap)
    :bare | :belt | :drum(_) | :bin(_) | :junk_chute => true
  }
}

// It has arrived by now, and its trips through drums could have left a lump this size.
fn is_sound_rider(rider: Rider, now: Size) -> Bool {
  stone = rider.marble
  rider.since <= now
    and stone.width <= marble.largest - stone.grinds * Grit.fine.least
    and stone.width >= marble.smallest_lump - stone.grinds * Grit.coarse.most
}
