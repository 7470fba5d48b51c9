// winner-rewrites [--seed N]
//
// Plays Winner Rewrites the Rules on the terminal until the player quits.
import cli
import io
import screen_io { ScreenIo }
import terminal
import extra/term_ui as ui
import ./app { App }
import ./game { Game }
import ./view
import ./search

// A trick-taking card game in which each trick's winner changes one scoring rule.
data Options {
  seed: u64?,  // deal the same cards each time for this number
}

Options is cli.Cli { seed as "--seed N" }

// How long the program has to finish after a signal such as SIGTERM.
const time_to_stop = 5s

// Takes over the terminal, runs the view until it ends, and then puts the terminal back.
fn run_on_screen(edit app: App) -> ui.Ending {
  (ending, received) = terminal.full_screen(time_to_stop, screen => with ScreenIo = screen.io() {
    ui.run(
      edit app,
      // No key needs Alt, and a terminal's Alt looks just like Esc and a quick second key.
      ui.Options { uses_mouse: false, uses_alt: false },
      (edit draft, edit provider) => with ui.View = edit provider { view.show(edit draft) },
    )
  })

  // If a signal stopped the program, it exits by that signal once main has returned.
  if received is some(signal) { Signals.exit_with_signal(signal) }
  ending
}

fn main() -> u8 {
  // Tests of the screen save time by giving opponents little effort, but a real game mustn't.
  // The number is README.md's, so that lowering `full_effort` can't go unnoticed.
  claim before App.new(_, effort) { effort >= 2000 }

  options = cli.read<Options>("winner-rewrites") catch e { return cli.report(e) }
  seed = options.seed else Random.bytes(8).load_le64(0)
  var app = App.new(Game.new(seed), search.full_effort)
  ending = run_on_screen(edit app) catch e {
    return io.report(1, "winner-rewrites: can't use the terminal: {e}")
  }

  match ending {
    :quit => 0
    :interrupted => 130  // as a shell reports Ctrl-C
  }
}
