import extra/tui { Key }
import ./fixtures { reopened }
import ./piece
import ./player { Player, paused_player }
import ./soundness { is_sound }
import ./typing { enter, escape }

test "the works stands still behind every dialog, until Escape closes it" {
  var player = Player.new()
  player.game.obey(:open(each(app.Dialog.all)))
  player.watch(1s)
  expect player.game.works.now == 0
  player.press(escape)
  player.watch(1s)
  expect player.game.works.now == 5
}

// ## Help

test "help fits the screen, stops the clock, and takes the keys until it's closed" {
  var player = Player.new()
  player.press("?x")
  player.watch(1s)
  screen = player.screen()
  expect screen.contains("empties the bins.") and screen.contains("Press enter to play.")
  expect player.game.works.now == 0 and player.game.tile().piece is :rail(_)
  player.press(enter)
  player.watch(1s)
  expect player.game.works.now == 5
}

test "? closes the help too, and a paused game stays paused" {
  var player = paused_player()
  player.press("?")
  expect player.screen().contains("How to play")
  player.press("?")
  expect not player.screen().contains("How to play") and player.screen().contains("PAUSED")
}

test "the row of keys and the help give u, and still fit" {
  var player = Player.new()
  expect player.screen().lines()[23].trim()
    == "arrows move  x remove  u undo  tab charts  space pause  t speed  ? help  q quit"
  player.press("?")
  screen = player.screen()
  expect screen.contains("u        undo the last change, as far back as ten")
  expect screen.contains("How to play") and screen.contains("Press enter to play.")
}

test "help says that the game is saved" {
  var player = Player.new()
  player.press("?")
  expect player.screen().contains("The game is saved as you go")
}

// ## The question before quitting

test "a stray q doesn't lose the game" {
  var player = Player.new()
  player.press("qn")
  expect not player.session.has_quit() and player.game.dialog() is none
  player.press("qy")
  expect player.session.has_quit()
}

test "a held q only asks, and the works stands still until the answer" {
  var player = Player.new()
  player.press("qqqqq")
  expect not player.session.has_quit() and player.screen().contains("Close the works?")
  player.watch(1s)
  expect player.game.works.now == 0
  player.press("ny")
  player.watch(1s)
  expect player.game.works.now == 5 and not player.session.has_quit()
  player.press("qy")
  expect player.session.has_quit()
}

test "a window that's too small asks before it quits" {
  var player = Player.new()
  player.resize((60, 20))
  message = player.screen()
  player.press("y")
  expect not player.session.has_quit() and player.screen() == message
  player.press("qq")
  expect not player.session.has_quit()
  expect player.screen().contains("Close the works? y quits, and n goes back.")
  player.press(escape)
  expect player.screen() == message and message.contains("needs 80 by 24")
  player.press("qy")
  expect player.session.has_quit()
}

test "the question stays open as the window is resized, and the game is kept" {
  var player = Player.new()
  player.skip(40s)
  (screen, floor) = (player.screen(), copy player.game.works.floor)
  player.resize((60, 20))
  player.press("q")
  expect not player.session.has_quit()
  player.resize((80, 24))
  player.watch(1s)
  expect player.screen().contains("Close the works?")
    and player.screen().contains("THE MARBLE WORKS")
  player.resize((60, 20))
  expect player.screen().contains("Close the works?")
  player.press("n")
  player.resize((80, 24))
  expect player.screen() == screen and player.game.works.floor == floor
  player.watch(1s)
  expect player.game.works.now == 205
}

test "n and Escape go back to whatever the question covered" {
  var player = Player.new()
  player.press(each("", " ", "\t"))
  if each(true, false) { player.game.obey(:open(each(app.Dialog.help, :won))) }
  before = player.screen()
  player.resize(each((80, 24), (60, 20)))
  player.press("qq")
  player.press(each("n", escape))
  player.resize((80, 24))
  expect not player.session.has_quit() and player.screen() == before
}

test "the question says whether the game is saved, and why not, in a window of either size" {
  var player = Player.new(each((80, 24), (79, 24)))
  player.press("q")
  expect player.screen().contains("The game is saved.")
  player.save_failure = "it broke"
  expect player.screen().contains("The game couldn't be saved: it broke.")
  expect not player.screen().contains("is saved")
}

// Any key can be pressed, but those that the question is about come up most.
type Input = q | y | n | escape | enter | help | other(Key) | resize(u8)

const window_sizes: [(Int, Int)] = [
  (80, 24),
  (200, 60),
  (79, 24),
  (80, 23),
  (20, 5),
  (1, 1),
  (0, 0),
]

test "only y in answer to the question ends the game, in any window and over any dialog" (
  has_won: Bool,
  inputs: List<Input>,
) {
  set_time_limit(120s)
  var player = Player.new(), is_asked = false, size = (80, 24)
  if has_won { player.game.obey(:open(:won)) }
  for input in inputs {
    key: Key = match input {
      :q => :char('q')
      :y => :char('y')
      :n => :char('n')
      :escape => :escape
      :enter => :enter
      :help => :char('?')
      :other(other) => other
      :resize(choice) => {
        size = window_sizes[choice % window_sizes.size]
        player.resize(size)
        if size.0 > 1 {
          expect player.screen().contains("Close the works?") == is_asked
        }

        continue
      }
    }

    player.session.send_event(:key(key, :plain))
    screen = player.screen()
    expect player.session.has_quit() == (is_asked and key == :char('y'))
    if player.session.has_quit() { return }

    if key == :char('q') { is_asked = true }
    if key is :char('n') | :escape { is_asked = false }
    if size.0 > 1 { expect screen.contains("Close the works?") == is_asked }
    if is_asked { expect not player.game.is_running() }
  }
}

test "no other character answers the question, with or without Alt" {
  var player = Player.new(each(window_sizes))
  player.press("q")
  for byte in u8(0)..128 {
    // Ctrl-C interrupts, and Ctrl-Z suspends, which a Session can't come back from.
    if byte is 'y' | 'n' | '\x1b' | '\x03' | '\x1a' { continue }
    player.session.send_keys("{Char(byte)}")
    player.session.send_event(:key(:char(Char(byte)), :alt))
  }

  _ = player.screen()
  expect not player.session.has_quit()
  player.press("y")
  expect player.session.has_quit()
}

// ## Winning

// Sets the starter's two rails and its bin for a customer's order. The cursor starts and ends on
// the first rails.
fn set_up_for(edit player: Player, customer: piece.Customer) {
  order = player.game.works.account(customer).order()
  (low, high) = (order.low / 5, order.high / 5)

  // Both rails are narrowed to 6.5 mm, which is 13 notches, and then widened.
  player.press("-".repeat(30) + ">" + "-".repeat(30))
  player.press("+".repeat(high - 13) + "<" + "+".repeat(low - 13) + ">v")
  while player.game.tile().piece != :bin(customer) { player.press("+") }
  player.press("^<")
}

// Reopens a game that was closed with the news of its win showing.
fn expect_no_second_win(won: App) {
  var player = Player.new()
  player.game = reopened(won)
  expect ledger_view.summary(player.game.works).starts_with("12/12 orders")
  expect player.screen().contains("PAUSED") and player.game.dialog() is none
  player.press(" ")
  player.skip(1m)
  expect player.game.is_running() and player.game.works.now == won.works.now + 300
}

test "one well-kept loop can fill every order, and that wins the game" {
  set_time_limit(120s)
  var player = Player.new()

  // Move the hopper to the side of the loop, at full feed, and make the drum a medium one.
  player.press("<<<<<x>^s>^a>vvhwv++++++++^>->>")
  for customer in piece.Customer.all {
    // Smaller marbles need a coarse drum as well.
    if customer is :toymaker { player.press("<g+>") }
    for stage in 0..4 {
      if stage > 0 { player.press("{Int(customer) + 1}") }
      set_up_for(edit player, customer)
      while not player.game.works.account(customer).is_filled() {
        expect player.game.works.now < 60 * piece.ticks_per_minute
        player.press("m>m<")
        player.skip(30s)
        expect is_sound(player.game.progress())
      }
    }
  }

  expect player.screen().contains("Every order is filled!")
  expect_no_second_win(player.game)
  player.press(enter)
  player.skip(30s)
  expect player.game.is_running() and player.screen().contains("12/12 orders")
}
