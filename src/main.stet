// darkroom [FOLDER]
//
// An enlarger timer that plans exposures in fractions of a stop, in dim red on black.
import cli
import io
import screen_io { ScreenIo }
import settings
import terminal
import unix { Stderr }
import extra/term_ui as ui
import ./app { App }
import ./darkness { is_dim_anywhere }
import ./order_record
import ./safelight
import ./view

// Plans base, dodge and burn exposures in fractions of a stop, and counts them down in dim red.
data Options {
  folder: cli.File?,  // where plans are saved, in place of ~/.local/share/darkroom
}

Options is cli.Cli { folder as "FOLDER" }

// How long the program has to finish after a signal such as SIGTERM.
const time_to_stop = 5s

const left_dark_message = """
  darkroom was stopped, and has left the terminal dark in case there's paper out.
  To get its colors back, start darkroom again and quit.
  """

// There may be paper out even before the screen is up, so help and errors are dim on a terminal.
fn printable(message: Str, stream: unix.Stream) -> Text {
  claim Terminal.is_terminal(stream) returned false
    or result.strip_suffix("\x1b[0m") is some(drawn) and is_dim_anywhere(drawn)

  if Terminal.is_terminal(stream) { "{safelight.in_ink(message)}\x1b[0m" } else { "{message}\n" }
}

fn print_help(help: Str) {
  claim before Stdout.write(text) {
    last printable(_, :output) returned printed and printed == text
  }

  Stdout.write(printable(help, :output))
}

fn report(code: u8, message: Str) -> u8 {
  _ = Stderr.write(printable(message, :error))
  code
}

// A terminal that can't be written to has gone, so there's nothing to do about a failure.
fn write_now(text: Str) {
  claim before Stdout.write(written) { written == text }

  Stdout.write(text)
  _ = Stdout.flush()
}

// If a program reads its variables with `settings.path`, the runtime lists them for --help, in the
// terminal's own colors. It doesn't for `Env.get`.
fn plans_folder(options: Options) -> Path {
  if options.folder is some(folder) { return folder.path() }
  if Env.get("XDG_DATA_HOME") is some(data) and not data.is_empty() { return "{data}/darkroom" }
  if Env.get("HOME") is some(home) and not home.is_empty() { return "{home}/.local/share/darkroom" }

  fail settings.invalid("HOME", "it isn't set, so name a folder for the plans")
}

// Stands between std/terminal and the real screen. As that closes the screen, it would bring back
// the cursor and the terminal's own colors, just before the runtime prints any report of a panic.
data DarkSwitches {}

DarkSwitches is Stdout {
  fn write(self, data: [u8]) {
    claim before Stdout.write(sent) { darkness.is_dim(sent) or darkness.is_dim_switch(sent) }

    output = data.utf8_lossy()
    for switch in ["\x1b[?1049h", "\x1b[?1049l"] {
      (before, some(after)) = output.cut_text(switch) else continue
      Stdout.write(safelight.filter(before))
      Stdout.write(switch + safelight.lights_out())
      return Stdout.write(safelight.filter(after))
    }

    Stdout.write(safelight.filter(output))
  }

  // Only frames are written unbuffered, and run_on_screen claims that those are dim already.
  forward flush, write_unbuffered
}

// Takes over the terminal, and runs the view until it ends.
fn run_on_screen(edit app: App, folder: Path) -> ui.Ending {
  claim before terminal.full_screen(_, _) { write_now(safelight.lights_out()) called }

  // Every frame that reaches the terminal is dim. DarkSwitches has a claim for what else is
  // written.
  claim before Stdout.write_unbuffered(sent, _) { darkness.is_dim(sent) }

  // If the program crashes, the runtime sends a blackout before its report.
  claim before terminal.Screen.set_exit_sequence(_, text) { is_dim_anywhere(text) }
  claim before ui.run(_, _, _) {
    terminal.Screen.set_exit_sequence(_, safelight.lights_out()) returned _
  }

  // The shell's screen is blacked out too, since it comes back however the program ends.
  write_now(safelight.lights_out())
  (ending, received) = with Stdout = DarkSwitches {} {
    terminal.full_screen(time_to_stop, screen => with ScreenIo = screen.io() {
      screen.set_exit_sequence(safelight.lights_out())
      with ScreenIo = order_record.Watched {} {
        with ScreenIo = safelight.Filtered {} {
          options = ui.Options { uses_mouse: false, uses_alt: false }
          ui.run(edit app, options, (edit draft, edit provider) => with ui.View = edit provider {
            view.show(edit draft, folder)
          })
        }
      }
    })
  }

  // If a signal stopped the program, it exits by that signal once main has returned.
  if received is some(signal) { Signals.exit_with_signal(signal) }
  ending
}

fn leave_dark(message: Str) -> u8 {
  write_now(safelight.lights_out())
  write_now(safelight.in_ink(message))
  1
}

fn main() -> u8 {
  // The terminal only gets its colors back once the printer has quit.
  claim before write_now(text) { is_dim_anywhere(text) or run_on_screen returned :quit }

  // Help and errors are all else that this program's own code prints. Of the libraries that are let
  // off here, cli.read prints by Console.line, which is ruled out. The others are only tested.
  claim never uses Stdout except [write_now, print_help, cli.read, terminal.full_screen, ScreenIo]
  claim never uses Log except [report, io.save_new, ui.run]
  claim Console.line never called
  claim before Stderr.write(text) {
    last printable(_, :error) returned printed and printed == text
  }

  // Plans are only touched by a key, so App.handle's claims cover every save.
  claim never uses files except [App.handle]

  options = cli.read<Options>("darkroom", prints_help: false) catch e {
    if e.reason is not :help { return report(2, "darkroom: {e}") }
    print_help(e.help.map(line => "{line}").join("\n"))
    return 0
  }

  if not Terminal.is_terminal(:input) or not Terminal.is_terminal(:output) {
    return report(1, "darkroom: its input and output have to be a terminal")
  }

  folder = plans_folder(options) catch e { return report(2, "darkroom: {e}") }
  var app = App.new()
  ending = run_on_screen(edit app, folder) catch e {
    return leave_dark("darkroom: can't use the terminal: {e}")
  }

  if ending is :interrupted { return leave_dark(left_dark_message) }
  write_now(safelight.lights_on())
  0
}
