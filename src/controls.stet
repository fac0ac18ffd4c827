// Connects the game to the keyboard and the screen.
import extra/term_ui as ui
import extra/tui
import ./game { Action, Game }
import ./view

// How long the keeper takes over each turn of the ring.
const turn_time = 110ms

// This runs again after every event, so the game changes only inside the handlers.
pub fn show(edit playing: Game) {
  if ui.is_pressed(:char('q')) { ui.quit() }
  ui.with_size((columns, rows) => {
    if view.fits(columns, rows) { handle_events(edit playing) }
    ui.canvas((edit frame) => view.draw(edit frame, playing))
  })
}

// Only a game that the player can see takes keys, or moves with time.
fn handle_events(edit playing: Game) {
  ui.intercept_keys(event => {
    :key(key, :plain) = event else return false
    playing.act(action_of(key) else return false)
    true
  })

  if playing.is_moving() and ui.every("turn", turn_time) { playing.tick() }
}

fn action_of(key: tui.Key) -> Action? {
  match key {
    :up | :char('k') => :up
    :down | :char('j') => :down
    :left | :char('h') => :left
    :right | :char('l') => :right
    :char('[') => :previous_signal
    :char(']') => :next_signal
    :tab => :next_target
    :enter | :char(' ') => :confirm
    :char('a') => :ask
    :char('s') => :send
    :char('r') => :restart
    :char('?') => :help
    else => none
  }
}
