// A game in progress, and what the player can do to it. This module knows nothing about the screen.
import ./starter
import ./works { Works }

// At normal speed a tick takes this many frames.
pub const frames_per_tick = 4
const top_speed = 8

pub type App {
  pub readonly works: Works,
  pub readonly is_paused: Bool = false,
  pub readonly speed: Size = 1,
  pub readonly frames_since_tick: Size = 0,
}

pub fn App.new(seed: Int) -> App { App { works: Works.new(starter.one_loop(), seed) } }

pub fn App.next_frame(edit self) {
  @frames_since_tick += @speed
  while @frames_since_tick >= frames_per_tick {
    @frames_since_tick -= frames_per_tick
    @works.tick()
  }
}

pub fn App.toggle_pause(edit self) { @is_paused = not @is_paused }

pub fn App.next_speed(edit self) {
  @speed = if @speed == top_speed { 1 } else { @speed * 2 }
}
