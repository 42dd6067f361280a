// Draws the money, the orders and the count of where every lump has gone.
import extra/tui { Frame, Run }
import ./app { App }
import ./marble { millimeters }
import ./orders { Account }
import ./paint { bold, ink, put_right }
import ./piece
import ./works { Works }

// Three rows for each order, and six for the counts.
pub const height = 15

pub const not_saved = "Not saved"

pub fn draw_header(edit frame: Frame, game: App, has_save_failed: Bool) {
  var line = header(game, has_save_failed, is_tight: false)
  if has_save_failed and width_of(line.0) + width_of(line.1) > frame.columns {
    line = header(game, has_save_failed, is_tight: true)
  }

  (left, right) = line
  paint.fill(edit frame, paint.panel)
  frame.put_row(0, 0, left)
  frame.put_row(frame.columns - width_of(right), 0, right)
}

// The two ends of the top line. A tight one has single spaces between its figures.
fn header(game: App, has_save_failed: Bool, is_tight: Bool) -> (List<Run>, List<Run>) {
  (wide, narrow) = if is_tight { (" ", " ") } else { ("   ", "  ") }
  var left: List<Run> = [
    Run { text: " THE MARBLE WORKS{wide}", style: bold(paint.stone, paint.panel) },
    Run { text: cash(game.works), style: bold(paint.gold, paint.panel) },
    Run { text: "{narrow}+${game.works.income()}/min", style: ink(paint.steel, paint.panel) },
  ]
  if has_save_failed {
    left.push(Run { text: "{narrow}{not_saved} ", style: bold(paint.alarm, paint.panel) })
  }

  pace = if game.is_paused { "PAUSED" } else { "×{game.speed}" }
  status = "{orders_filled(game.works)}{wide}{clock(game.works.now)}{wide}{pace} "
  (left, [Run { text: status, style: ink(paint.chalk, paint.panel) }])
}

// How far a game has got, for the list of saved games.
pub fn summary(works: Works) -> Text { "{orders_filled(works)}  {cash(works)}  {clock(works.now)}" }

fn width_of(runs: [Run]) -> Int { runs.sum(run => run.text.char_count()) }
fn cash(works: Works) -> Text { "${works.cash.with_commas()}" }

fn orders_filled(works: Works) -> Text { "{works.orders_filled()}/{orders.order_count} orders" }

pub fn clock(ticks: Size) -> Text {
  seconds = ticks / piece.ticks_per_second
  "{seconds / 60}:{(seconds % 60).zero_pad(2)}"
}

pub fn draw(edit frame: Frame, works: Works) {
  paint.fill(edit frame)
  for index, account in works.accounts { draw_order(edit frame, 3 * index, account) }

  tally = works.floor.tally()
  counts = [
    ("Lumps delivered", works.floor.delivered),
    (" on belts", tally.on_belts),
    (" in machines", tally.in_machines),
    (" in bins", tally.in_bins),
    (" sold", tally.sold),
    (" scrapped", tally.scrapped),
  ]
  for index, (title, count) in counts {
    style = ink(if index == 0 { paint.chalk } else { paint.steel })
    frame.put(0, 9 + index, title, style)
    put_right(edit frame, 9 + index, count.with_commas(), style)
  }
}

fn draw_order(edit frame: Frame, row: Int, account: Account) {
  order = account.order()
  color = paint.customer_color(account.customer)
  frame.put(0, row, "{account.customer.letter} {account.customer.title}", bold(color))
  put_right(edit frame, row, "{account.stage + 1} of {orders.orders_each}", ink(paint.steel))

  price = if account.is_filled() { order.surplus_price() } else { order.price }
  frame.put(2, row + 1, "{millimeters(order.low)}–{millimeters(order.high)} mm", ink(paint.chalk))
  put_right(edit frame, row + 1, "${price} ea", ink(paint.gold))

  if account.has_next_order() {
    paint.put_keys(edit frame, 2, row + 2, "Filled! Next: key [{Int(account.customer) + 1}]", color)
  } else if account.is_filled() {
    frame.put(2, row + 2, "All filled ✓", ink(color))
  } else {
    paint.put_meter(edit frame, 2, row + 2, account.shipped, order.count, color)
    frame.put(11, row + 2, "{account.shipped}/{order.count}", ink(paint.chalk))
    put_right(edit frame, row + 2, "+${order.bonus}", ink(paint.steel))
  }
}
