import bytes { Bytes }
import random
import ./app { App, Command }
import ./fixtures { opening, play_for, reopened }
import ./floor { Inventory, Rider }
import ./gauge { Gauge }
import ./grid
import ./marble { Marble }
import ./piece { Customer }
import ./rail { Rail }
import ./works { Fitting }

test "a game that's reopened after every command goes on just as one that was never left" (
  seed: Int,
  turns: List<(Command, u8)>,
) {
  set_time_limit(120s)
  var steady = App.new(seed)
  play_for(edit steady, 40s)
  var broken = copy steady
  for (command, frames) in turns {
    broken = reopened(broken)

    // A game reopens on the floor, and some commands do something else in the charts.
    if steady.shows_charts { broken.obey(:toggle_charts) }

    steady.obey(command)
    broken.obey(command)
    play_for(edit steady, app.frame_time * (frames % 32))
    play_for(edit broken, app.frame_time * (frames % 32))
    expect broken.works.floor == steady.works.floor and broken.works.gauges == steady.works.gauges
    expect bytes.encode(broken.progress()) == bytes.encode(steady.progress())
  }
}

test "a game reopens paused on the floor, with its cursor, its next facing and its speed" {
  var game = opening()
  for command in [Command.move(:south), :lay(:west), :next_speed, :toggle_charts, :open(:help)] {
    game.obey(command)
  }

  game.next_frame()
  back = reopened(game)
  expect back.is_paused and not back.shows_charts and back.dialog() is none
  expect (back.cursor, back.next_facing, back.speed, back.frames_since_tick)
    == (game.cursor, :west, 2, 2)
}

test "changes are undone in a reopened game just as in one that was never left" {
  var steady = opening()
  for command in [Command.move(:north), :mend, :turn_up] { steady.obey(command) }
  var broken = copy steady
  for reply in ["Undone.", "Undone.", "Undone.", "Undone.", "Nothing to undo."] {
    broken = reopened(broken)
    steady.obey(:undo)
    broken.obey(:undo)
    expect broken.notice == reply
    expect bytes.encode(broken.progress()) == bytes.encode(steady.progress())
  }
}

test "a save that's cut short at any length, or has anything after it, is damaged" {
  saved = encode(opening().progress())
  for size in 0..saved.size { expect decode(saved[..size]) fails :damaged }
  expect decode(saved + [0]) fails :damaged
}

test "a save with any one byte changed is damaged" {
  var saved = encode(opening().progress())
  flipped_bits: u8 = each(0x01, 0x80, 0xff)
  for at in 0..saved.size {
    saved[at] ^= flipped_bits
    expect decode(saved) fails :damaged
    saved[at] ^= flipped_bits
  }
}

test "a save in a later format is told apart from a damaged one" {
  contents = bytes.encode(opening().progress())
  expect decode(wrap(2, contents)).works.cash == 294
  expect decode(wrap(3, contents)) fails :later_format
}

// The program wrote this before it had an undo, at 0:16 of the opening.
pub const first_format_save: [u8] = embed "../test/format_1.save"

test "a save in the first format opens just as it was, with no changes to undo" {
  progress = decode(first_format_save)
  game = opening(1s * progress.works.now / piece.ticks_per_second)
  expect progress.history.is_empty() and progress.works.cash == 130
  expect progress.works.floor.delivered > 0 and progress.works.floor == game.works.floor

  expect is_same_game(first_format_save, encode(progress))
  expect not is_same_game(first_format_save, encode(Progress { ..progress, cursor: 0 }))
}

// The program wrote this before some of the fields and cases in it were renamed.
const second_format_save: [u8] = embed "../test/format_2.save"

test "a save in the second format is read and written just as it always was" {
  var game = App.new(1)
  play_for(edit game, 16s)
  for command in [Command.flip, :move(:north), :move(:east), :lay(:north)] { game.obey(command) }
  expect encode(game.progress()) == second_format_save
  expect encode(decode(second_format_save)) == second_format_save
}

// This is written just as a Works is, but anything can be put in it.
data ForgedWorks {
  floor: Inventory,
  accounts: [ForgedAccount; 3],
  cash: Size,
  now: Size,
  gauges: List<Gauge>,
  rng: random.Rng,
}

data ForgedAccount { customer: Customer, stage: Int, shipped: Size }

data ForgedChange { spot: Int, before: List<Fitting>, is_mending: Bool }

data Forged {
  works: ForgedWorks,
  cursor: Int,
  next_facing: grid.Direction,
  speed: Size,
  frames_since_tick: Size,
  history: List<ForgedChange>,
}

Forged is Bytes { next_facing as "heading" }

fn forged_opening() -> Forged {
  bytes.try_decode<Forged>(bytes.encode(opening().progress())) else panic("the types differ")
}

// The opening, with any cash and any clock.
pub fn forged_progress(cash: Size, now: Size) -> Progress {
  var forged = forged_opening()
  (forged.works.cash, forged.works.now) = (cash, now)
  bytes.try_decode<Progress>(bytes.encode(forged)) else panic("the types differ")
}

fn Forged.saved(self) -> List<u8> { wrap(format_number, bytes.encode(self)) }

type Forgery =
  | extra_lump
  | two_on_a_belt
  | marble_from_the_future
  | marble_that_grew
  | marble_never_ground
  | odd_feed
  | odd_gap
  | narrowing_rails
  | swapped_customers
  | order_without_sales
  | overfilled_order
  | fifth_order
  | money_from_nowhere
  | free_hoppers
  | lumps_from_nowhere
  | endless_clock
  | chart_from_the_future
  | stale_chart
  | unknown_visitor
  | endless_hold_up
  | unearned_income
  | missing_gauge
  | cursor_off_the_floor
  | odd_speed
  | overdue_tick
  | eleven_changes
  | change_off_the_floor
  | undo_to_a_smaller_floor
  | undo_to_an_odd_feed
  | undo_to_narrowing_rails

fn Forged.tamper(edit self, forgery: Forgery) {
  edit works = @works
  edit tiles = works.floor.tiles
  (belt, drum, first_rails) = (grid.at(1, 1), grid.at(3, 1), grid.at(5, 1))
  (stone, now) = (tiles[drum].load[0].marble, works.now)
  match forgery {
    :extra_lump => works.floor.delivered += 1
    :two_on_a_belt => {
      expect tiles[drum].load.size == 2 and tiles[belt].load.is_empty()
      tiles[belt].load = replace(edit tiles[drum].load, [])
    }
    :marble_from_the_future => tiles[drum].load[0].since = now + 1
    :marble_that_grew => {
      tiles[drum].load[0].marble = Marble.new(stone.number, 299)
      expect tiles[drum].load[0].marble.grind(0)
    }
    :marble_never_ground => tiles[drum].load[0].marble = Marble.new(stone.number, 219)
    :odd_feed => tiles[grid.at(0, 1)].piece = :hopper(26)
    :odd_gap => tiles[first_rails].piece = :rail(Rail { gap: 171 })
    :narrowing_rails => tiles[first_rails].piece = :rail(Rail { gap: 215 })
    :swapped_customers => works.accounts.swap(0, 1)
    :order_without_sales => works.accounts[2].shipped = 1
    :overfilled_order => {
      (works.accounts[0].shipped, works.accounts[1].shipped) = (21, 0)
      works.cash = 0  // The order no longer counts as filled, so its bonus has to go.
    }
    :fifth_order => works.accounts[0].stage = 4
    :money_from_nowhere => works.cash += 100
    :free_hoppers => tiles[grid.at(0, 6)].piece = :hopper(20)
    :lumps_from_nowhere => {
      works.floor.delivered += 1_000_000
      works.floor.scrapped += 1_000_000
    }
    :endless_clock => (works.now, works.gauges) = (Size.largest(), List.filled(98, Gauge.new()))
    :chart_from_the_future => works.gauges[belt].note(stone, :passed, now + 1)
    :stale_chart => works.gauges[belt].note(stone, :passed, now - 300)
    :unknown_visitor => works.gauges[belt].note(Marble.new(31, 250), :passed, now)
    :endless_hold_up => for _ in 0..51 { works.gauges[belt].note_hold_up(none, now) }
    :unearned_income => works.gauges[belt].note_pay(Size.largest(), now)
    :missing_gauge => _ = works.gauges.pop()
    :cursor_off_the_floor => @cursor = 98
    :odd_speed => @speed = 3
    :overdue_tick => @frames_since_tick = 4
    :eleven_changes => @history = List.filled(11, @history[0])
    :change_off_the_floor => @history[0].spot = 98
    :undo_to_a_smaller_floor => _ = @history[0].before.pop()
    :undo_to_an_odd_feed => @history[1].before[grid.at(0, 1)].piece = :hopper(26)
    :undo_to_narrowing_rails => @history[0].before[first_rails].piece = :rail(Rail { gap: 215 })
  }
}

test "a save that's well formed but breaks a rule is refused" {
  var forged = forged_opening()
  expect forged.saved() == encode(opening().progress())
  forged.tamper(each(Forgery.all))
  expect decode(forged.saved()) fails :breaks_rules
}

test "a game that couldn't be reopened isn't saved" {
  expect encode(Progress { ..opening().progress(), speed: 3 }) fails :breaks_rules
}
