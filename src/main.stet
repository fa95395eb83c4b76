// down-the-drain [--week] [--reel METRES] [JOB]
//
// Plays the game on the terminal until the user quits.
import cli
import io
import screen_io { ScreenIo }
import terminal
import extra/term_ui as ui
import ./app { App }
import ./camera { Reel, full_reel, shortest_reel }
import ./view
import ./working_week { Week }

// Drive a camera through buried pipes, and work out where to dig.
data Options {
  job: u32?,               // a number, which gives the same yard every time
  week: Bool,              // play five jobs from JOB on, Monday to Friday, for pay that buys kit
  reel: Reel = full_reel,  // use a shorter reel, on each job whose fault it can reach
}

Options is cli.Cli { job as "JOB", reel as "--reel METRES" }

// cli only gives the range for a whole number that's outside it.
fn with_reel_range(take problem: cli.Error) -> cli.Error {
  if "{problem.name}" != "--reel" { return problem }
  cli.invalid("down-the-drain", "--reel takes a whole number from {shortest_reel} to {full_reel}")
}

// A job that's picked at random has a number that's short enough to pass on.
const random_job_count = 10_000

// How long the program has to finish after a signal such as SIGTERM.
const time_to_stop = 5s

// Takes over the terminal, runs the view until it ends, and then puts the terminal back.
fn run_on_screen(edit app: App) -> ui.Ending {
  (ending, received) = terminal.full_screen(time_to_stop, screen => with ScreenIo = screen.io() {
    palette = ScreenIo.palette()
    ui.run(edit app, (edit draft, edit provider) => with ui.View = edit provider {
      view.show(edit draft, palette)
    })
  })

  // If a signal stopped the program, it exits by that signal once main has returned.
  if received is some(signal) { Signals.exit_with_signal(signal) }
  ending
}

fn main() -> u8 {
  options = cli.read<Options>("down-the-drain") catch e { return cli.report(with_reel_range(e)) }
  job_number = options.job else u32(Random.below(random_job_count))
  var app = App.for_job(job_number, if options.week { Week.new() } else { none }, options.reel)
  ending = run_on_screen(edit app) catch e {
    return io.report(1, "down-the-drain: can't use the terminal: {e}")
  }

  match ending {
    :quit => 0
    :interrupted => 130  // as a shell reports Ctrl-C
  }
}
