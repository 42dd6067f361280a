import ./player { Player, paused_player }

test "a new game shows the works and the orders" {
  var player = Player.new()
  screen = player.screen()
  expect screen.contains("\\_/→─→───→──○ 0→─→──═══→═══→─→───↑")
  expect screen.contains("▼17 ▼21") and screen.contains("17–21 mm") and screen.contains("$150")
}

const readme: Str = embed "../README.md"

test "the example in README.md goes as it's shown" {
  var player = paused_player()
  player.press("vb+")
  expect player.screen().contains("Bin for B") and player.screen().contains("$130 ")
  player.skip(74s)
  player.press("^>")
  expect readme.contains(player.screen().lines().map(line => line.trim_end()).join("\n"))
}

test "any keys can be pressed, and the screen still draws" (choices: List<u8>) {
  set_time_limit(120s)
  var player = Player.new()
  player.skip(20s)
  for choice in choices {
    events = player.session.active_events()
    player.session.send_event(events[choice % events.size])
    player.skip(400ms)
    expect player.screen().contains("THE MARBLE WORKS")
  }
}

// ## The clock

test "the works runs by the clock, until it's paused" {
  var player = Player.new()
  player.press("tt")
  player.watch(1s)
  expect player.game.works.now == 20
  player.press(" ")
  player.watch(1s)
  expect player.game.works.now == 20 and player.screen().contains("0:04   PAUSED")
  expect player.screen().contains("Lumps delivered      1")
}

test "the speed doubles up to eight times, and then starts again" {
  var player = Player.new()
  for ticks in [10, 20, 40, 5] {
    before = player.game.works.now
    player.press("t")
    player.watch(1s)
    expect player.game.works.now - before == ticks
  }
}

test "the game waits in a window that's too small, and goes on when it's enlarged" {
  var player = Player.new(each((79, 24), (80, 23), (1, 1), (0, 0)))
  player.watch(1s)
  expect player.game.works.now == 0
  player.session.resize((200, 60))
  expect player.screen().contains("THE MARBLE WORKS")
  player.watch(1s)
  expect player.game.works.now == 5
}

// ## Replies

test "a key that has nothing to act on says so, and costs nothing" {
  var player = paused_player()
  for (key, reply) in [
    ("n", "Nothing's wrong."),
    ("1", "Garden shop has no new order for you."),
    ("m", "These rails aren't worn."),
  ] {
    player.press(key)
    expect player.reply() == reply and player.game.works.cash == 150
  }
}

test "a refusal is explained, for a few seconds" {
  var player = Player.new()
  player.press(" vvg>h")
  expect player.screen().contains("That costs $150, which is more than you have.")
  player.watch(5s)
  expect not player.screen().contains("That costs")
}

test "a refusal that's repeated is shown for its full time again" {
  var player = Player.new()
  player.press(" vvg>h")
  player.watch(3900ms)
  player.press("h")
  player.watch(1s)
  expect player.screen().contains("That costs $150")
}

test "every reply stays for four seconds, whatever came before it" {
  var player = Player.new()
  player.press(" vvg>")
  player.press(each("h", "f", "1"))
  player.session.advance(each(0s, 1s, 3900ms, 5s))
  _ = player.screen()

  player.press(each("h", "f", "1"))
  player.session.advance(3900ms)
  _ = player.screen()
  expect not player.game.notice.is_empty()
  player.watch(200ms)
  expect player.game.notice.is_empty()
}
