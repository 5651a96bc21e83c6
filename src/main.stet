// abreast ORIGINAL TRANSLATION...
//
// Reads the files, aligns them, and shows them on the terminal until the user quits. With
// --list, it prints her errors instead.
import cli
import io
import screen_io { ScreenIo }
import terminal
import extra/term_ui as ui
import ./app { App }
import ./listing
import ./options { Options, file_name }
import ./sources { Source, Sources }
import ./verdict_file
import ./view

// Nothing is written but the verdict file.
claim never uses files except [files.read, verdict_file.save]

// How long the program has to finish after a signal such as SIGTERM.
const time_to_stop = 5s

// Takes over the terminal, runs the view until it ends, and then puts the terminal back.
fn run_on_screen(edit app: App, sources: Sources) -> ui.Ending {
  // This leaves the mouse free to select and copy text.
  keys_only = ui.Options { uses_mouse: false }
  (ending, received) = terminal.full_screen(time_to_stop, screen => with ScreenIo = screen.io() {
    ui.run(edit app, keys_only, (edit draft, edit provider) => with ui.View = edit provider {
      view.show(edit draft, sources)
    })
  })

  // If a signal stopped the program, it exits by that signal once main has returned.
  if received is some(signal) { Signals.exit_with_signal(signal) }
  ending
}

fn main() -> u8 {
  given = cli.read<Options>("abreast") catch e { return cli.report(e) }
  languages = given.declared_languages() catch e {
    return cli.report(cli.invalid("abreast", e.message))
  }

  texts = List.filled_by(given.files.size, at => Source {
    path: given.files[at].path(),
    name: file_name(given.files[at].text()),
    language: languages[at],
  })

  sources = Sources { texts, verdicts: given.verdicts?.path() }
  board = sources.read() catch e { return io.report(1, "abreast: {e}") }
  if given.list {
    io.write_stdout(listing.of_errors(board)) catch e { return io.report(1, "abreast: {e}") }
    return 0
  }

  var app = App(board)
  ending = run_on_screen(edit app, sources) catch e {
    return io.report(1, "abreast: can't use the terminal: {e}")
  }

  match ending {
    :quit => 0
    :interrupted => 130  // as a shell reports Ctrl-C
  }
}
