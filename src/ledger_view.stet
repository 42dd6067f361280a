// Draws the money, the orders and the count of where every lump has gone.
import extra/tui { Frame }
import ./app { App }
import ./marble { millimeters }
import ./orders { Account }
import ./paint { bold, ink, put_right }
import ./piece
import ./works { Works }

// Three rows for each order, and six for the counts.
pub const height = 15

pub fn draw_header(edit frame: Frame, game: App) {
  paint.fill(edit frame, paint.panel)
  frame.put(1, 0, "THE MARBLE WORKS", bold(paint.stone, paint.panel))
  frame.put(20, 0, "${game.works.cash.with_commas()}", bold(paint.gold, paint.panel))
  frame.append("  +${game.works.income()}/min", ink(paint.steel, paint.panel))

  pace = if game.is_paused { "PAUSED" } else { "×{game.speed}" }
  filled = "{game.works.orders_filled()}/{orders.order_count} orders"
  status = "{filled}   {clock(game.works.now)}   {pace} "
  put_right(edit frame, 0, status, ink(paint.chalk, paint.panel))
}

pub fn clock(ticks: Size) -> Text {
  seconds = ticks / piece.ticks_per_second
  "{seconds / 60}:{(seconds % 60).zero_pad(2)}"
}

pub fn draw(edit frame: Frame, factory: Works) {
  paint.fill(edit frame)
  for index, account in factory.accounts { draw_order(edit frame, 3 * index, account) }

  tally = factory.floor.tally()
  counts = [
    ("Lumps delivered", factory.floor.delivered),
    (" on belts", tally.on_belts),
    (" in machines", tally.in_machines),
    (" in bins", tally.in_bins),
    (" sold", tally.sold),
    (" scrapped", tally.scrapped),
  ]
  for index, (title, count) in counts {
    style = ink(if index == 0 { paint.chalk } else { paint.steel })
    frame.put(0, 9 + index, title, style)
    put_right(edit frame, 9 + index, count.with_commas(), style)
  }
}

fn draw_order(edit frame: Frame, row: Int, account: Account) {
  order = account.order()
  color = paint.customer_color(account.customer)
  frame.put(0, row, "{account.customer.letter} {account.customer.title}", bold(color))
  put_right(edit frame, row, "{account.stage + 1} of {orders.orders_each}", ink(paint.steel))

  price = if account.is_filled() { order.surplus_price() } else { order.price }
  frame.put(2, row + 1, "{millimeters(order.low)}–{millimeters(order.high)} mm", ink(paint.chalk))
  put_right(edit frame, row + 1, "${price} ea", ink(paint.gold))

  if account.has_next_order() {
    paint.put_keys(edit frame, 2, row + 2, "Filled! Next: key [{Int(account.customer) + 1}]", color)
  } else if account.is_filled() {
    frame.put(2, row + 2, "All filled ✓", ink(color))
  } else {
    paint.put_meter(edit frame, 2, row + 2, account.shipped, order.count, color)
    frame.put(11, row + 2, "{account.shipped}/{order.count}", ink(paint.chalk))
    put_right(edit frame, row + 2, "+${order.bonus}", ink(paint.steel))
  }
}
