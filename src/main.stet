// holiday-hours RULES
//
// CLOCK_URL, CLOCK_USER and CLOCK_PASSWORD say where the time clock is, and how to sign in.
// ROSTER_URL, ROSTER_USER and ROSTER_PASSWORD do the same for the roster.
import cli
import error
import io
import settings
import ./report
import ./roster_service
import ./rules
import ./time_clock

// Works out your expected hours from the time clock, and compares them with the roster.
data Options {
  rules: cli.File,  // a JSON file with your overtime and rounding rules
}

Options is cli.Cli { rules as "RULES" }

table Problem | exit_code: u8 {
  bad_setup   | 2
  no_records  | 3
  output_lost | 5
}

data Failure { problem: Problem, message: LogLine }

// Runs calls to one service, and says which it was if they fail.
fn ask<T: Owned>(name: LogLine, calls: fn() -> T fails settings.Invalid | error.Error) -> T {
  calls() catch e {
    fail match e {
      settings.Invalid(invalid) => Failure { problem: :bad_setup, message: "{invalid}" }
      error.Error(cause) => Failure { problem: :no_records, message: "can't read {name}: {cause}" }
    }
  }
}

fn run(options: Options) {
  given = rules.parse(io.read(options.rules.path())) catch e {
    fail Failure { problem: :bad_setup, message: "can't read the rules: {e}" }
  }

  punches = ask("the time clock", () => time_clock.fetch_punches(time_clock.sign_in()))
  planned = ask("the roster", () => roster_service.fetch_roster(roster_service.sign_in()))
  io.write_stdout(report.render(punches, planned, Clock.now(), given)) catch e {
    fail Failure { problem: :output_lost, message: "the report is incomplete: {e}" }
  }
}

fn main() -> u8 {
  options = cli.read<Options>("holiday-hours") catch e { return cli.report(e) }
  run(options) catch failure {
    return io.report(failure.problem.exit_code, "holiday-hours: {failure.message}")
  }

  0
}
