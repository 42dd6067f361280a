// The colors, and helpers for drawing in them.
import extra/tui { Color, Frame, Run, Style }
import ./marble { Width }
import ./piece { Customer }
import ./works { Works }

// The program paints its own background, so that it looks the same in light and dark terminals.
pub const night = Color.numbered(233)
pub const panel = Color.numbered(236)
pub const faint = Color.numbered(239)
pub const steel = Color.numbered(245)
pub const chalk = Color.numbered(253)
pub const stone = Color.numbered(180)
pub const gold = Color.numbered(220)
pub const amber = Color.numbered(208)
pub const alarm = Color.numbered(203)

// This is reverse video, so that it shows on a terminal with no colors too.
pub const highlight = Style { color: :numbered(231), background: night, reverse: true }

const brackets = ascii_set("[]")

pub table customer_color(customer: Customer) -> Color {
  :gardener => :numbered(114)
  :toymaker => :numbered(75)
  :jeweler  => :numbered(177)
}

// A size has the color of the customer who wants it.
pub fn size_color(works: Works, width: Width) -> Color {
  buyer = works.accounts.first_where(account => account.order().fits(width)) else return stone
  customer_color(buyer.customer)
}

pub fn ink(color: Color, background: Color = night) -> Style { Style { color, background } }

pub fn bold(color: Color, background: Color = night) -> Style {
  Style { color, background, bold: true }
}

pub fn fill(edit frame: Frame, background: Color = night) {
  blank = " ".repeat(frame.columns)
  for row in 0..frame.rows { frame.put(0, row, blank, ink(chalk, background)) }
}

pub fn put_right(edit frame: Frame, row: Int, text: Str, style: Style) {
  frame.put(frame.columns - text.char_count(), row, text, style)
}

// Styles a line whose keys are marked, as in "[q] quit".
pub fn key_runs(line: Str, words: Style, keys: Style) -> List<Run> {
  var runs = List<Run>()
  for span in line.split_in(brackets) {
    runs.push(Run { text: span, style: if runs.size % 2 == 1 { keys } else { words } })
  }

  runs
}

pub fn put_keys(edit frame: Frame, column: Int, row: Int, line: Str, color: Color = steel) {
  frame.put_row(column, row, key_runs(line, ink(color), bold(gold)))
}

pub fn put_meter(edit frame: Frame, column: Int, row: Int, part: Int, whole: Int, color: Color) {
  cells = 8
  filled = (cells * part / whole).clamp(0, cells)
  frame.put(column, row, "━".repeat(filled), ink(color))
  frame.append("─".repeat(cells - filled), ink(faint))
}
