// The boxes that cover the game: help, the question before quitting, and the win.
import extra/term_ui as ui
import extra/tui { Style }
import ./app { App, Dialog }
import ./ledger_view
import ./paint

// Keys are in brackets.
const help = """
  Fill all 12 orders. Drums shave stone by an uneven amount. Rails drop a
  marble toward their ▼ at the first gap wider than it. Send the big ones
  round again, and catch the small ones. Every 10 s a cart empties the bins.

  For an order of 17–21 mm: rails at 17 over junk, then at 21 over a bin.
  A belt takes from straight behind it first, so a loop seldom locks if it
  runs straight through and new stone joins from the side.

  [arrows ]  move the cursor         [+ -  ]  set feed, grit, gap or customer
  [w a s d]  lay a belt, or turn a   [f    ]  flip the side that rails drop to
  [       ]  piece, and step on      [m    ]  mend worn rails
  [g      ]  grinding drum           [e    ]  empty a square or a locked loop
  [r      ]  rails                   [1 2 3]  take A's, B's or C's next order
  [b      ]  bin                     [n    ]  go to the next trouble, marked !
  [j      ]  junk chute, for scrap   [tab  ]  charts of every machine
  [h      ]  hopper                  [space]  pause
  [x      ]  remove, for a refund    [t    ]  change speed
  [u      ]  undo the last change, as far back as ten

  The game is saved as you go, and when you quit. Press [enter] to play.
  """

pub fn show(edit game: App, dialog: Dialog, save_failure: Text?) {
  match dialog {
    :help => box(edit game, "How to play", help)
    :won => box(edit game, "Every order is filled!", win_message(game))
    :quitting =>
      box(edit game, "Close the works?", "{save_news(save_failure)}\n[y] quits, and [n] goes back.")
  }
}

// For a window that's too small for the game. The keys come early, since the end may not fit.
pub fn show_plain_question(edit game: App, save_failure: Text?) {
  ui.text("Close the works? y quits, and n goes back.")
  ui.text(save_news(save_failure))
  handle_keys(edit game)
}

fn save_news(failure: Text?) -> Text {
  if failure is some(reason) {
    "The game couldn't be saved: {reason}."
  } else {
    "The game is saved."
  }
}

fn win_message(game: App) -> Text {
  floor = game.works.floor
  "In {ledger_view.clock(game.works.now)} you sold {floor.sold.with_commas()} marbles"
    + " and scrapped {floor.scrapped.with_commas()}.\n\nPress [enter] to keep the works running."
}

fn box(edit game: App, title: Str, text: Str) {
  lines = text.lines()
  width = lines.map(line => line.char_count() - line.count("[") - line.count("]")).max() else 0
  ui.dialog(title, title, width: :fixed(width + 4), () => {
    for line in lines {
      ui.styled_text(paint.key_runs(line, Style {}, Style { bold: true }), wraps: false)
    }

    handle_keys(edit game)
  })
}

fn handle_keys(edit game: App) {
  if game.dialog() == :quitting {
    if ui.is_pressed(:char('y')) { ui.quit() }
    if ui.is_pressed(:char('n')) { game.close_dialog() }
  } else {
    if ui.is_pressed(:enter) or ui.is_pressed(:char('?')) { game.close_dialog() }
    if ui.is_pressed(:char('q')) { game.obey(:open(:quitting)) }
  }

  if ui.is_pressed(:escape) { game.close_dialog() }
}
