// What the customers want, and what they pay for a bin of marbles. Money is in whole dollars.
import bytes { Bytes }
import ./marble { Width }
import ./piece { Customer }

// `count` marbles from `low` up to, but not including, `high`. Each earns `price`, and the last
// earns `bonus` too.
pub data Order { low: Width, high: Width, count: u8, price: u8, bonus: u16 }

pub const orders_each = 4
pub const order_count = orders_each * Customer.all.size
pub type Stage = Int where 0 <= it < orders_each

// Each customer's orders get fussier. No two customers want the same size.
table book(customer: Customer, stage: Stage) -> Order {
  :gardener | 0 => Order { low: 170, high: 210, count: 20, price: 4, bonus: 60 }
  :gardener | 1 => Order { low: 180, high: 210, count: 40, price: 6, bonus: 100 }
  :gardener | 2 => Order { low: 175, high: 195, count: 50, price: 8, bonus: 150 }
  :gardener | _ => Order { low: 200, high: 210, count: 50, price: 14, bonus: 300 }
  :toymaker | 0 => Order { low: 130, high: 170, count: 20, price: 6, bonus: 80 }
  :toymaker | 1 => Order { low: 140, high: 170, count: 40, price: 8, bonus: 120 }
  :toymaker | 2 => Order { low: 130, high: 150, count: 50, price: 10, bonus: 200 }
  :toymaker | _ => Order { low: 155, high: 165, count: 50, price: 18, bonus: 400 }
  :jeweler  | 0 => Order { low: 90, high: 130, count: 20, price: 8, bonus: 100 }
  :jeweler  | 1 => Order { low: 100, high: 120, count: 30, price: 12, bonus: 200 }
  :jeweler  | 2 => Order { low: 70, high: 85, count: 30, price: 18, bonus: 300 }
  :jeweler  | _ => Order { low: 90, high: 95, count: 30, price: 30, bonus: 600 }
}

pub fn Order.fits(self, width: Width) -> Bool { @low <= width < @high }

// A customer whose order is filled goes on buying that size, for less.
pub fn Order.surplus_price(self) -> Size { @price / 2 }

// What's taken off a load's pay for each marble of the wrong size.
pub const misfit_charge = 2

// One customer's current order, and how many marbles have gone toward it.
pub type Account {
  pub readonly customer: Customer,
  pub readonly stage: Stage = 0,
  pub readonly shipped: Size = 0,
}
  // A reader tests this of each account that it reads, which it can't do by way of a method.
  claim @shipped <= book(@customer, @stage).count

pub Account is Bytes

pub fn Account.new(customer: Customer) -> Account { Account { customer } }
pub fn Account.order(self) -> Order { book(@customer, @stage) }
pub fn Account.is_filled(self) -> Bool { @shipped == @order().count }

pub fn Account.orders_filled(self) -> Size {
  @stage + if @is_filled() { 1 } else { 0 }
}

// The marbles that have gone toward all of this customer's orders so far.
pub fn Account.shipped_in_all(self) -> Int {
  List.filled_by(@stage, stage => Int(book(@customer, stage).count)).sum() + @shipped
}

pub fn Account.bonuses_paid(self) -> Int {
  List.filled_by(@orders_filled(), stage => Int(book(@customer, stage).bonus)).sum()
}

pub fn Account.has_next_order(self) -> Bool { @is_filled() and @stage + 1 < orders_each }

pub fn Account.take_next_order(edit self) {
  require @has_next_order()

  @stage += 1
  @shipped = 0
}

pub data Receipt { sold: Size, pay: Size, bonus: Size }

// What's owed for a load, bonus aside: full price until the order is filled and half price after
// that, less $2 for each misfit, but never less than nothing.
pub spec fn Account.owes(self, fits: Int, misfits: Int) -> Int {
  surplus = max(@shipped + fits - @order().count, 0)
  max((fits - surplus) * @order().price + surplus * (@order().price / 2) - 2 * misfits, 0)
}

// Buys the marbles of a load that fit the order.
pub fn Account.buy(edit self, widths: [Width]) -> Receipt {
  claim @order() == (old self).order()
  claim result.sold == widths.count(width => @order().low <= width < @order().high)
  claim @shipped == min(old @shipped + result.sold, @order().count)
  claim result.pay == (old self).owes(result.sold, widths.size - result.sold)

  // The customer never pays for a misfit, and never underpays for a good load that they ordered.
  claim result.pay <= result.sold * @order().price
  claim if result.sold == widths.size and old @shipped + widths.size <= @order().count {
    result.pay == widths.size * @order().price
  }

  // The bonus comes once, with the load that fills the order.
  claim result.bonus == if @is_filled() and not (old self).is_filled() { @order().bonus } else { 0 }

  order = @order()
  sold = widths.count(width => order.fits(width))
  ordered = min(sold, order.count - @shipped)
  @shipped += ordered

  worth = ordered * order.price + (sold - ordered) * order.surplus_price()
  Receipt {
    sold,
    pay: max(worth - (widths.size - sold) * misfit_charge, 0),
    bonus: if ordered > 0 and @is_filled() { order.bonus } else { 0 },
  }
}
