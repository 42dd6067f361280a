// A game in progress, and what the player can do to it. This module knows nothing about the screen.
part proofs/undo

import bytes { Bytes }
import ./advice { Alert }
import ./floor { Tile, none_grew }
import ./grid { Direction, Spot }
import ./piece { Customer, Kind }
import ./starter
import ./works { Alteration, Change, Refusal, Works }

// At normal speed a tick takes this many frames.
pub const frames_per_tick = 4
pub const frame_time = 1s / (piece.ticks_per_second * frames_per_tick)
const top_speed = 8

// The changes that can still be undone, with the latest last.
const longest_history = 10
pub type History = List<Change> where it.size <= longest_history

// The works stands still while one of these is open.
pub type Dialog = help | quitting | won

pub type Buildable = Kind where it is not :bare

pub type Command =
  | move(Direction)
  // Points the piece under the cursor that way, or lays a belt on bare floor, and then moves on.
  | lay(Direction)
  | build(Buildable)
  | remove
  | turn_up
  | turn_down
  | flip
  | mend
  | undo
  | sweep
  | next_order(Customer)
  | go_to_trouble
  | toggle_charts
  | open(Dialog)
  | pause
  | next_speed

pub type App {
  pub readonly works: Works,
  pub readonly cursor: Spot = grid.at(5, 1),
  // A piece that's built on bare floor faces the way that the last was laid.
  pub readonly next_facing: Direction = :east,
  history: History = [],
  // The reply to the last command.
  pub readonly notice: Text = "",
  // What a reopened game says until the first command.
  pub readonly welcome: Text = "",
  // This tells one reply from the next, even if their words are the same.
  pub readonly commands_given: Size = 0,
  // Whether the charts of all the machines are shown in place of the floor.
  pub readonly shows_charts: Bool = false,
  // The last of these covers the others.
  open_dialogs: List<Dialog> = [],
  pub readonly is_paused: Bool = false,
  pub readonly speed: Size = 1,
  pub readonly frames_since_tick: Size = 0,
}
  // No frame and no command makes a marble larger.
  claim every method { none_grew(old @works.floor, @works.floor) }

pub fn App.new(seed: Int) -> App { App { works: Works.new(starter.one_loop(), seed) } }

// All of a game that's kept from one sitting to the next.
pub data Progress {
  works: Works,
  cursor: Spot,
  next_facing: Direction,
  speed: Size,
  frames_since_tick: Size,
  history: History = [],
}

pub Progress is Bytes {
  is_saved = true
  next_facing as "heading"  // Saves know it by its first name.
}

pub fn App.progress(self) -> Progress {
  Progress {
    works: @works,
    cursor: @cursor,
    next_facing: @next_facing,
    speed: @speed,
    frames_since_tick: @frames_since_tick,
    history: @history,
  }
}

pub fn App.reopen(take progress: Progress, name: Str) -> App {
  claim identical(result.progress(), old progress)
  claim result.is_paused and not result.shows_charts and result.dialog() is none

  Progress { works, cursor, next_facing, speed, frames_since_tick, history } = take progress
  welcome = "Welcome back to {name}. Press Space to carry on."
  App { works, cursor, next_facing, speed, frames_since_tick, history, welcome, is_paused: true }
}

pub fn App.next_frame(edit self) {
  @frames_since_tick += @speed
  while @frames_since_tick >= frames_per_tick {
    @frames_since_tick -= frames_per_tick
    was_won = @works.is_won()
    @works.tick()
    if @works.is_won() and not was_won { @open_dialogs.push(:won) }
  }
}

pub fn App.tile(self) -> read Tile { @works.floor.tiles[@cursor] }
pub fn App.dialog(self) -> Dialog? { @open_dialogs.last() }
pub fn App.is_running(self) -> Bool { not @is_paused and @dialog() is none }
pub fn App.close_dialog(edit self) { _ = @open_dialogs.pop() }
pub fn App.clear_notice(edit self) { @notice.clear() }

// The square that keys act on. The charts list only machines, so if the cursor is on none they
// select the first, and leave the cursor where it is.
pub fn App.selected(self) -> Spot {
  claim @shows_charts or result == @cursor

  if not @shows_charts { return @cursor }
  machines = @machines()
  if machines.has(@cursor) { @cursor } else { machines.first() else @cursor }
}

// The squares that the charts list, kind by kind.
pub fn App.machines(self) -> List<Spot> {
  var spots = List<Spot>()
  for kind in [Kind.hopper, :drum, :rail, :bin, :junk_chute] {
    for spot in 0..grid.spots {
      if @works.floor.tiles[spot].piece.kind() == kind { spots.push(spot) }
    }
  }

  spots
}

// The trouble on the selected square, or else the most urgent.
pub fn App.alert(self) -> Alert? {
  (alerts, selected) = (advice.alerts(@works), @selected())
  alerts.first_where(alert => alert.spot == selected) else alerts.first()
}

// Carries out a command, and leaves the reply to it in `notice`.
pub fn App.obey(edit self, command: Command) {
  // Taking a next order pays exactly what that customer's bins were worth under the old one.
  spec before = old @works
  claim if command is :next_order(customer) {
    @works.cash - before.cash
      == if before.account(customer).has_next_order() {
        before.owed_for(customer, before.floor.tiles)
      } else {
        0
      }
  }

  // A change to any piece is remembered, and nothing else is.
  claim if command is not :undo {
    if @works.layout() == before.layout() {
      @history == old @history
    } else {
      @history.last() is some(change)
        and change.spot == (old self).selected()
        and change.leads(before, @works)
        and @history == (old @history).last_items(9) + [change]
    }
  }

  // Going to the charts or back changes nothing that's saved, such as the cursor and the next
  // facing.
  claim if command is :toggle_charts { identical(@progress(), (old self).progress()) }

  // Nor does a key there move those two, unless it's for going somewhere or it alters the floor.
  claim if old @shows_charts and @works.floor == before.floor {
    command is :move(:north | :south) | :go_to_trouble | :undo
      or (@cursor == old @cursor and @next_facing == old @next_facing)
  }

  @commands_given += 1
  @clear_notice()
  @welcome.clear()
  scrapped = @works.floor.scrapped
  @carry_out(command, @selected()) catch refusal { @notice = explain(refusal) }
  @tell_of_scrap(@works.floor.scrapped - scrapped)
}

fn App.tell_of_scrap(edit self, lost: Int) {
  if lost > 0 {
    @notice = "{@notice} Scrapped {lost.with_noun("marble", "marbles")}.".trim()
  }
}

// `spot` is the square that's selected.
fn App.carry_out(edit self, command: Command, spot: Spot) {
  match command {
    :move(direction) if @shows_charts => @move_in_charts(spot, direction)
    :lay(_) | :build(_) | :remove if @shows_charts =>
      @notice = "Press Tab to go back to the floor and build."
    :move(direction) => @move(spot, direction)
    :lay(direction) => @lay(spot, direction)
    :build(kind) => @build(spot, kind)
    :remove => @alter(spot, :remove)
    :turn_up => @alter(spot, :adjust(1))
    :turn_down => @alter(spot, :adjust(-1))
    :flip => @alter(spot, :flip)
    :mend => @alter(spot, :mend)
    :undo => @undo()
    :sweep => @sweep(spot)
    :next_order(customer) => @take_next_order(customer)
    :go_to_trouble => @go_to_trouble(spot)
    :toggle_charts => @shows_charts = not @shows_charts
    :open(dialog) => @open_dialogs.push_unique(dialog)
    :pause => @is_paused = not @is_paused
    :next_speed => @speed = if @speed == top_speed { 1 } else { @speed * 2 }
  }
}

// The cursor stops at the walls.
fn App.move(edit self, from: Spot, direction: Direction) {
  @cursor = grid.beside(from, direction) else return
}

fn App.move_in_charts(edit self, from: Spot, direction: Direction) {
  if direction is :east | :west { return }
  machines = @machines()
  here = machines.find(from) else return
  @cursor = machines.get(here + direction.down) else return
}

fn App.lay(edit self, spot: Spot, direction: Direction) {
  present = @works.floor.tiles[spot].piece.kind()
  @alter(spot, :build(if present is :bare { :belt } else { present }, direction))
  @next_facing = direction
  @move(spot, direction)
}

fn App.build(edit self, spot: Spot, kind: Buildable) {
  tile = @works.floor.tiles[spot]
  @alter(spot, :build(kind, if tile.piece is :bare { @next_facing } else { tile.facing }))
}

// A change is remembered for `undo`. If it's made from the charts, the cursor goes to its machine.
fn App.alter(edit self, spot: Spot, alteration: Alteration) {
  change = @works.alter(spot, alteration) else return
  @cursor = spot
  if @history.size == longest_history { _ = @history.remove(0) }
  @history.push(change)
}

// If it's too dear, the change stays in the history, and can be undone later.
fn App.undo(edit self) {
  change = @history.last() else {
    @notice = "Nothing to undo."
    return
  }

  @works.undo(change)
  @cursor = change.spot
  @shows_charts = false
  @notice = "Undone."
  _ = @history.pop()
}

// If this scraps anything from the charts, the cursor goes to the machine that was emptied.
fn App.sweep(edit self, spot: Spot) {
  scrapped = @works.floor.scrapped
  @works.sweep(spot)
  if @works.floor.scrapped > scrapped { @cursor = spot }
}

fn App.take_next_order(edit self, customer: Customer) {
  spec before = old @works
  claim if before.account(customer).has_next_order() {
    @works.cash - before.cash == before.owed_for(customer, before.floor.tiles)
  }

  @notice = if @works.take_next_order(customer) {
    "New order from {customer.title}. Check your rails."
  } else {
    "{customer.title} has no new order for you."
  }
}

// Goes to the most urgent trouble, and from there to each of the others in turn.
fn App.go_to_trouble(edit self, from: Spot) {
  alerts = advice.alerts(@works)
  if alerts.is_empty() {
    @notice = "Nothing's wrong."
    return
  }

  here = alerts.map(alert => alert.spot).find(from)
  @shows_charts = false
  @cursor = alerts[if here is some(index) { (index + 1) % alerts.size } else { 0 }].spot
}

fn explain(refusal: Refusal) -> Text {
  match refusal {
    :too_dear(cost) => "That costs ${cost}, which is more than you have."
    :nothing_to_adjust => "Only hoppers, drums, rails and bins have a setting."
    :at_limit => "That's as far as it goes."
    :would_narrow => "Rails have to widen. Narrow the section before this one first."
    :not_rails => "That only works on rails."
    :not_worn => "These rails aren't worn."
  }
}
