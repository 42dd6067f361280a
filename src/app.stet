// A game in progress, and what the player can do to it. This module knows nothing about the screen.
part proofs/undo

import bytes { Bytes }
import ./advice { Alert }
import ./floor { Tile, none_grew }
import ./grid { Direction, Spot }
import ./piece { Customer, Kind }
import ./starter
import ./works { Change, Refusal, Works }

// At normal speed a tick takes this many frames.
pub const frames_per_tick = 4
pub const frame_time = 1s / (piece.ticks_per_second * frames_per_tick)
const top_speed = 8

// The changes that can still be undone, with the latest last.
const longest_history = 10
pub type History = List<Change> where it.size <= longest_history

// The works stands still while one of these is open.
pub type Dialog = help | quitting | won

pub type Buildable = Kind where it is not :bare

pub type Command =
  | move(Direction)
  // Points the piece under the cursor that way, or lays a belt on bare floor, and then moves on.
  | lay(Direction)
  | build(Buildable)
  | remove
  | turn_up
  | turn_down
  | flip
  | mend
  | undo
  | sweep
  | next_order(Customer)
  | go_to_trouble
  | toggle_charts
  | open(Dialog)
  | pause
  | next_speed

pub type App {
  pub readonly works: Works,
  pub readonly cursor: Spot = grid.at(5, 1),
  // A piece that's built on bare floor faces the way that the last was laid.
  pub readonly next_facing: Direction = :east,
  history: History = [],
  // The reply to the last command.
  pub readonly notice: Text = "",
  // What a reopened game says until the first command.
  pub readonly welcome: Text = "",
  // This tells one reply from the next, even if their words are the same.
  pub readonly commands_given: Size = 0,
  // Whether the charts of all the machines are shown in place of the floor.
  pub readonly shows_charts: Bool = false,
  // The last of these covers the others.
  open_dialogs: List<Dialog> = [],
  pub readonly is_paused: Bool = false,
  pub readonly speed: Size = 1,
  pub readonly frames_since_tick: Size = 0,
}
  // No frame and no command makes a marble larger.
  claim every method { none_grew(old @works.floor, @works.floor) }

pub fn App.new(seed: Int) -> App { App { works: Works.new(starter.one_loop(), seed) } }

// All of a game that's kept from one sitting to the next.
pub data Progress {
  works: Works,
  cursor: Spot,
  next_facing: Direction,
  speed: Size,
  frames_since_tick: Size,
  history: History = [],
}

pub Progress is Bytes {
  is_saved = true
  next_facing as "heading"  // Saves know it by its first name.
}

pub fn App.progress(self) -> Progress {
  Progress {
    works: @works,
    cursor: @cursor,
    next_facing: @next_facing,
    speed: @speed,
    frames_since_tick: @frames_since_tick,
    history: @history,
  }
}

pub fn App.reopen(take progress: Progress, name: Str) -> App {
  claim identical(result.progress(), old progress)
  claim result.is_paused and not result.shows_charts and result.dialog() is none

  Progress { works, cursor, next_facing, speed, frames_since_tick, history } = take progress
  welcome = "Welcome back to {name}. Press Space to carry on."
  App { works, cursor, next_facing, speed, frames_since_tick, history, welcome, is_paused: true }
}

pub fn App.next_frame(edit self) {
  @frames_since_tick += @speed
  while @frames_since_tick >= frames_per_tick {
    @frames_since_tick -= frames_per_tick
    was_won = @works.is_won()
    @works.tick()
    if @works.is_won() and not was_won { @open_dialogs.push(:won) }
  }
}

pub fn App.tile(self) -> read Tile { @works.floor.tiles[@cursor] }
pub fn App.dialog(self) -> Dialog? { @open_dialogs.last() }
pub fn App.is_running(self) -> Bool { not @is_paused and @dialog() is none }
pub fn App.close_dialog(edit self) { _ = @open_dialogs.pop() }
pub fn App.clear_notice(edit self) { @notice.clear() }

// The square that keys act on. The charts list only machines, so if the cursor is on none they
// select the first, and leave the cursor where it is.
pub fn App.selected(self) -> Spot {
  claim @shows_charts or result == @cursor

  if not @shows_charts { return @cursor }
  machines = @machines()
  if machines.has(@cursor) { @cursor } else { machines.first() else @cursor }
}

pub fn App.obey(edit self, command: Command) {
  // Taking a next order pays exactly what that customer's bins were worth under the old one.
  spec before = old @works
  claim if command is :next_order(customer) {
    @works.cash - before.cash
      == if before.account(customer).has_next_order() {
        before.owed_for(customer, before.floor.tiles)
      } else {
        0
      }
  }

  // A change to any piece is remembered, and nothing else is.
  claim if command is not :undo {
    if @works.layout() == before.layout() {
      @history == old @history
    } else {
      @history.last() is some(change)
        and change.spot == (old self).selected()
        and change.leads(before, @works)
        and @history == (old @history).last_items(9) + [change]
    }
  }

  // Going to the charts or back changes nothing that's saved, such as the cursor and the next
  // facing.
  claim if command is :toggle_charts { identical(@progress(), (old self).progress()) }

  // Nor does a key there move those two, unless it's for going somewhere or it alters the floor.
  claim if old @shows_charts and @works.floor == before.floor {
    command is :move(:north | :south) | :go_to_trouble | :undo
      or (@cursor == old @cursor and @next_facing == old @next_facing)
  }

  @commands_given += 1
  @clear_notice()
  @welcome.clear()
  scrapped = @works.floor.scrapped
  change = Change { spot: @selected(), before: @works.layout(), is_mending: command is :mend }
  @carry_out(command) catch refusal { @notice = explain(refusal) }
  is_change = command is not :undo and @works.layout() != change.before
  lost = @works.floor.scrapped - scrapped

  // The cursor goes to a machine that was changed or emptied from the charts.
  if @shows_charts and (is_change or (command is :sweep and lost > 0)) { @cursor = change.spot }
  if is_change { @remember(change) }
  if lost > 0 {
    @notice = "{@notice} Scrapped {lost.with_noun("marble", "marbles")}.".trim()
  }
}

fn App.remember(edit self, take change: Change) {
  if @history.size == longest_history { _ = @history.remove(0) }
  @history.push(change)
}

fn App.carry_out(edit self, command: Command) {
  is_bare = @tile().piece is :bare
  match command {
    :move(direction) if @shows_charts => @move_in_charts(direction)
    :lay(_) | :build(_) | :remove if @shows_charts =>
      @notice = "Press Tab to go back to the floor and build."
    :move(direction) => @move(direction)
    :lay(direction) => {
      @works.build(@cursor, if is_bare { :belt } else { @tile().piece.kind() }, direction)
      @next_facing = direction
      @move(direction)
    }
    :build(kind) => @works.build(@cursor, kind, if is_bare { @next_facing } else { @tile().facing })
    :remove => @works.build(@cursor, :bare, @tile().facing)
    :turn_up => @works.adjust(@selected(), 1)
    :turn_down => @works.adjust(@selected(), -1)
    :flip => @works.flip(@selected())
    :mend => @works.mend(@selected())
    :undo => @undo()
    :sweep => @works.sweep(@selected())
    :next_order(customer) => @notice = if @works.take_next_order(customer) {
      "New order from {customer.title}. Check your rails."
    } else {
      "{customer.title} has no new order for you."
    }
    :go_to_trouble => @go_to_trouble()
    :toggle_charts => @shows_charts = not @shows_charts
    :open(dialog) => @open_dialogs.push_unique(dialog)
    :pause => @is_paused = not @is_paused
    :next_speed => @speed = if @speed == top_speed { 1 } else { @speed * 2 }
  }
}

// If it's too dear, the change stays in the history, and can be undone later.
fn App.undo(edit self) {
  change = @history.last() else {
    @notice = "Nothing to undo."
    return
  }

  @works.undo(change)
  @cursor = change.spot
  @shows_charts = false
  @notice = "Undone."
  _ = @history.pop()
}

// The cursor stops at the walls.
fn App.move(edit self, direction: Direction) {
  @cursor = grid.beside(@cursor, direction) else return
}

// The squares that the charts list, kind by kind.
pub fn App.machines(self) -> List<Spot> {
  var spots = List<Spot>()
  for kind in [Kind.hopper, :drum, :rail, :bin, :junk_chute] {
    for spot in 0..grid.spots {
      if @works.floor.tiles[spot].piece.kind() == kind { spots.push(spot) }
    }
  }

  spots
}

fn App.move_in_charts(edit self, direction: Direction) {
  if direction is :east | :west { return }
  machines = @machines()
  here = machines.find(@selected()) else return
  @cursor = machines.get(here + direction.down) else return
}

// The trouble on the selected square, or else the most urgent.
pub fn App.alert(self) -> Alert? {
  (alerts, selected) = (advice.alerts(@works), @selected())
  alerts.first_where(alert => alert.spot == selected) else alerts.first()
}

// Goes to the most urgent trouble, and from there to each of the others in turn.
fn App.go_to_trouble(edit self) {
  alerts = advice.alerts(@works)
  if alerts.is_empty() {
    @notice = "Nothing's wrong."
    return
  }

  here = alerts.map(alert => alert.spot).find(@selected())
  @shows_charts = false
  @cursor = alerts[if here is some(index) { (index + 1) % alerts.size } else { 0 }].spot
}

fn explain(refusal: Refusal) -> Text {
  match refusal {
    :too_dear(cost) => "That costs ${cost}, which is more than you have."
    :nothing_to_adjust => "Only hoppers, drums, rails and bins have a setting."
    :at_limit => "That's as far as it goes."
    :would_narrow => "Rails have to widen. Narrow the section before this one first."
    :not_rails => "That only works on rails."
    :not_worn => "These rails aren't worn."
  }
}
