// How the screen is laid out, and what each key does.
import extra/term_ui as ui
import extra/tui { Frame, Key }
import ./app { App, Command }
import ./charts_view
import ./dialogs
import ./floor_view
import ./inspector_view
import ./ledger_view
import ./paint { ink }
import ./piece { Kind }

const notice_time = 4s
const side_width = 22
const screen_width = 80

// Spare rows make the charts taller, up to a point.
const least_height = 24
const most_height = 34

const bindings: List<(Key, Command)> = [
  (:up, :move(:north)),
  (:left, :move(:west)),
  (:down, :move(:south)),
  (:right, :move(:east)),
  (:char('w'), :lay(:north)),
  (:char('a'), :lay(:west)),
  (:char('s'), :lay(:south)),
  (:char('d'), :lay(:east)),
  (:char('g'), :build(:drum)),
  (:char('r'), :build(:rail)),
  (:char('b'), :build(:bin)),
  (:char('j'), :build(:junk_chute)),
  (:char('h'), :build(:hopper)),
  (:char('x'), :remove),
  (:char('+'), :turn_up),
  (:char('='), :turn_up),
  (:char('-'), :turn_down),
  (:char('f'), :flip),
  (:char('m'), :mend),
  (:char('u'), :undo),
  (:char('e'), :sweep),
  (:char('1'), :next_order(:gardener)),
  (:char('2'), :next_order(:toymaker)),
  (:char('3'), :next_order(:jeweler)),
  (:char('n'), :go_to_trouble),
  (:tab, :toggle_charts),
  (:char(' '), :pause),
  (:char('t'), :next_speed),
  (:char('?'), :open(:help)),
  (:char('q'), :open(:quitting)),
]

// This runs again after every key or timer, so it changes the game only inside a handler.
// `save_failure` is why the last try to save the game failed, if it did.
pub fn show(edit game: App, save_failure: Text?) {
  ui.with_size((columns, rows) => {
    if columns < screen_width or rows < least_height {
      if save_failure is not none and rows > 1 { ui.label(ledger_view.not_saved) }
      return too_small(edit game, save_failure)
    }

    if game.is_running() and ui.every("frame", app.frame_time) { game.next_frame() }
    for (key, command) in bindings {
      if ui.is_pressed(key) { game.obey(command) }
    }

    ui.row(height: :fill, style: ink(paint.chalk), () => {
      ui.spacer()
      ui.column(
        width: :fixed(screen_width),
        height: :fixed(min(rows, most_height)),
        () => screen(edit game, has_save_failed: save_failure is not none),
      )
      ui.spacer()
    })

    if game.dialog() is some(dialog) { dialogs.show(edit game, dialog, save_failure) }
  })
}

fn too_small(edit game: App, save_failure: Text?) {
  if game.dialog() == :quitting { return dialogs.show_plain_question(edit game, save_failure) }

  ui.text(
    "The Marble Works needs {screen_width} by {least_height}. Enlarge the window, or press q to quit."
  )
  if ui.is_pressed(:char('q')) { game.obey(:open(:quitting)) }
}

fn screen(edit game: App, has_save_failed: Bool) {
  ui.canvas(
    height: :fixed(1),
    (edit frame) => ledger_view.draw_header(edit frame, game, has_save_failed),
  )
  if game.shows_charts {
    ui.canvas((edit frame) => charts_view.draw(edit frame, game))
  } else {
    floor_screen(game)
  }

  message_line(edit game)
  ui.canvas(height: :fixed(2), (edit frame) => draw_keys(edit frame, game))
}

fn floor_screen(game: App) {
  ui.row(height: :fill, gap: 1, () => {
    ui.column(width: :fixed(floor_view.width), () => {
      ui.canvas(
        height: :fixed(floor_view.height),
        (edit frame) => floor_view.draw(edit frame, game),
      )
      ui.canvas((edit frame) => inspector_view.draw_chart(edit frame, game))
    })

    ui.column(width: :fixed(side_width), () => {
      ui.canvas(
        height: :fixed(ledger_view.height),
        (edit frame) => ledger_view.draw(edit frame, game.works),
      )
      ui.canvas((edit frame) => inspector_view.draw_details(edit frame, game))
    })
  })
}

fn message_line(edit game: App) {
  ui.canvas(height: :fixed(1), (edit frame) => draw_message(edit frame, game))
  if not game.notice.is_empty() and ui.after("reply {game.commands_given}", notice_time) {
    game.clear_notice()
  }
}

fn draw_message(edit frame: Frame, game: App) {
  paint.fill(edit frame, paint.panel)
  if not game.notice.is_empty() {
    frame.put(1, 0, game.notice, paint.bold(paint.gold, paint.panel))
  } else if game.alert() is some(alert) {
    kind = game.works.floor.tiles[alert.spot].piece.kind()
    frame.put(1, 0, "{alert.trouble.headline()}: ", paint.bold(paint.alarm, paint.panel))
    frame.append(alert.trouble.remedy(kind), ink(paint.chalk, paint.panel))
    if alert.spot != game.selected() {
      paint.put_right(edit frame, 0, "n: go ", ink(paint.gold, paint.panel))
    }
  } else {
    frame.put(1, 0, "Nothing is jammed. Press ? to learn the works.", ink(paint.steel, paint.panel))
  }
}

fn draw_keys(edit frame: Frame, game: App) {
  paint.fill(edit frame)

  // In the message line, the welcome would hide a warning.
  if game.welcome.is_empty() {
    paint.put_keys(edit frame, 0, 0, shop())
  } else {
    frame.put(1, 0, game.welcome, paint.bold(paint.gold))
  }

  paint.put_keys(
    edit frame,
    0,
    1,
    "[arrows] move  [x] remove  [u] undo  [tab] charts  [space] pause  [t] speed  [?] help  [q] quit",
  )
}

fn shop() -> Text {
  "[wasd] belt ${Kind.belt.price}  [g] drum ${Kind.drum.price}  [r] rails ${Kind.rail.price}"
    + "  [b] bin ${Kind.bin.price}  [j] junk ${Kind.junk_chute.price}  [h] hopper ${Kind.hopper.price}"
}
