// A task board for a terminal of 80 by 24, whose cards are dragged by the mouse or the keyboard.
import screen_io { ScreenIo }
import terminal
import extra/term_ui as ui
import ./app { App }
import ./view

fn main() {
  var app = App.new()
  (_, received) = terminal.full_screen(2s, screen => with ScreenIo = screen.io() {
    ui.run(edit app, (edit draft, edit provider) => with ui.View = edit provider {
      view.show(edit draft)
    })
  })

  if received is some(signal) { Signals.exit_with_signal(signal) }
}
