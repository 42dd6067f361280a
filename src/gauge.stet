// What has happened on one square in the last minute. The charts are drawn from these.
import bytes { Bytes }
import ./grid { Spot }
import ./marble { Marble, Width }
import ./piece

// What became of a marble here. One that `slipped` only dropped because the rails were worn.
pub table Fate | title: Str {
  passed       | "passed"
  again        | "again"
  dropped      | "dropped"
  slipped      | "slipped"
  sold         | "sold"
  scrapped     | "scrapped"
}

pub data Reading { at: Size, number: Size, width: Width, fate: Fate }
data Payment { at: Size, dollars: Size }
data HoldUp { at: Size, queuing_for: Spot? }

// Hold-ups are measured over ten seconds, so that a jam shows soon after it starts.
const watched_ticks = 10 * piece.ticks_per_second

pub type Gauge {
  pub readonly readings: List<Reading> = [],
  payments: List<Payment> = [],
  hold_ups: List<HoldUp> = [],
  // The numbers of the marbles that have been here. A lap can take longer than a reading is kept.
  visitors: List<Size> = [],
}

pub Gauge is Bytes

pub fn Gauge.new() -> Gauge { Gauge {} }

pub fn Gauge.note(edit self, stone: Marble, fate: Fate, now: Size) {
  is_back = fate is :passed and @visitors.has(stone.number)
  @visitors.push_unique(stone.number)
  @readings.push(Reading {
    at: now,
    number: stone.number,
    width: stone.width,
    fate: if is_back { :again } else { fate },
  })
}

pub fn Gauge.note_pay(edit self, dollars: Size, now: Size) {
  @payments.push(Payment { at: now, dollars })
}

// Call this for each tick in which a marble was ready to leave and couldn't. It isn't queuing for
// any square if its line has stopped altogether.
pub fn Gauge.note_hold_up(edit self, queuing_for: Spot?, now: Size) {
  @hold_ups.push(HoldUp { at: now, queuing_for })
}

pub fn Gauge.forget_old(edit self, now: Size) {
  @readings.retain(reading => now - reading.at < piece.ticks_per_minute)
  @payments.retain(payment => now - payment.at < piece.ticks_per_minute)
  @hold_ups.retain(hold_up => now - hold_up.at < watched_ticks)
}

// Forgets the marbles that can't come back.
pub fn Gauge.forget_gone(edit self, on_floor: Set<Size>) {
  @visitors.retain(number => on_floor.has(number))
}

// Whether a works could have these records at this tick. It has delivered this many lumps, and
// been paid at most `most_paid`.
pub fn Gauge.is_possible(self, now: Size, delivered: Size, most_paid: Int) -> Bool {
  @readings.all(reading => 0 <= now - reading.at < piece.ticks_per_minute)
    and @payments.all(payment => 0 <= now - payment.at < piece.ticks_per_minute)
    and @hold_ups.all(hold_up => 0 <= now - hold_up.at < watched_ticks)
    and @hold_ups.size <= watched_ticks
    and @readings.all(reading => reading.number < delivered)
    and @visitors.all(number => number < delivered)
    and @payments.sum(payment => i128(payment.dollars)) <= most_paid
}

pub fn Gauge.count(self, fate: Fate) -> Size { @readings.count(reading => reading.fate == fate) }
pub fn Gauge.income(self) -> Int { @payments.sum(payment => payment.dollars) }
pub fn Gauge.percent_held_up(self) -> Int { 100 * @hold_ups.size / watched_ticks }

pub fn Gauge.percent_queuing_for(self, spot: Spot) -> Int {
  100 * @hold_ups.count(hold_up => hold_up.queuing_for == spot) / watched_ticks
}
