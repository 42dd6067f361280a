// How the screen is laid out, and what each key does.
import extra/term_ui as ui
import ./app { App }
import ./floor_view
import ./ledger_view
import ./paint { ink }
import ./piece

const frame_time = 1s / (piece.ticks_per_second * app.frames_per_tick)
const side_width = 22

// This runs again after every key or timer, so it changes the game only inside a handler.
pub fn show(edit game: App) {
  if not game.is_paused and ui.every("frame", frame_time) { game.next_frame() }
  handle_keys(edit game)

  ui.column(height: :fill, style: ink(paint.chalk), () => {
    ui.canvas(height: :fixed(1), (edit frame) => ledger_view.draw_header(edit frame, game))
    ui.row(height: :fixed(floor_view.height + 1), gap: 1, () => {
      ui.canvas(width: :fixed(floor_view.width), (edit frame) => floor_view.draw(edit frame, game))
      ui.canvas(width: :fixed(side_width), (edit frame) => ledger_view.draw(edit frame, game.works))
    })
  })
}

fn handle_keys(edit game: App) {
  if ui.is_pressed(:char(' ')) { game.toggle_pause() }
  if ui.is_pressed(:char('t')) { game.next_speed() }
  if ui.is_pressed(:char('q')) { ui.quit() }
}
