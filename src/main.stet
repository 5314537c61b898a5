// reshape [SAMPLES] [--out FOLDER]
//
// Shows an outline of a message's fields, and carries sample messages through each change to it.
import cli
import io
import screen_io { ScreenIo }
import system
import terminal
import extra/term_ui as ui
import ./app { App }
import ./output
import ./samples
import ./startup { StartFailure }
import ./value { Group }
import ./view

// Only output.write changes files, and load_samples refuses samples that it would replace.
claim never uses files except [files.read, output.write]

// Rearranges a message's fields, and shows which moves would lose information.
data Options {
  samples: cli.File?,  // JSON messages, one on each line. Without it, made-up businesses are used
  out: cli.File?,      // where to write the mapping and the converted samples (default: reshaped)
}

Options is cli.Cli { samples as "SAMPLES", out as "-o --out FOLDER" }

fn load_samples(file: cli.File?, folder: Path) -> List<Group> {
  claim if succeeds and file is some(named) {
    any output.would_replace(out, path) returned false { out == folder and path == named.path() }
  }

  path = file?.path() else return samples.built_in()
  source = io.read(path) catch e { fail StartFailure { message: "can't read the samples: {e}" } }
  is_output = output.would_replace(folder, path) catch e {
    fail StartFailure { message: "can't use the output folder: {e}" }
  }

  if is_output {
    fail StartFailure {
      message: "writing would replace the samples, so choose another folder with --out",
    }
  }

  samples.parse(source) catch e {
    fail StartFailure { message: "can't use {path.display()}: {e.reason}" }
  }
}

fn start(options: Options, folder: Path) -> App {
  startup.app_for(load_samples(options.samples, folder), folder)
}

// How long the program has to finish after a signal such as SIGTERM.
const time_to_stop = 5s

// Takes over the terminal, runs the view until it ends, and then puts the terminal back.
fn run_on_screen(edit app: App, folder: Path) -> ui.Ending {
  (ending, received) = terminal.full_screen(time_to_stop, screen => with ScreenIo = screen.io() {
    ui.run(edit app, (edit current, edit provider) => with ui.View = edit provider {
      view.show(edit current, folder)
    })
  })

  // If a signal stopped the program, it exits by that signal once main has returned.
  if received is some(signal) { Signals.exit_with_signal(signal) }
  ending
}

fn main() -> u8 {
  options = cli.read<Options>("reshape") catch e { return cli.report(e) }
  folder: Path = options.out?.path() else "reshaped"
  var app = start(options, folder) catch e {
    return io.report(1, "reshape: {system.unquoted_line(e.message)}")
  }

  ending = run_on_screen(edit app, folder) catch e {
    return io.report(1, "reshape: can't use the terminal: {e}")
  }

  match ending {
    :quit => 0
    :interrupted => 130  // as a shell reports Ctrl-C
  }
}
