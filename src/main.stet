// holiday-hours RULES FOLDER [--offline] [--payslips FILE] [--since DATE]
//
// CLOCK_URL, CLOCK_USER and CLOCK_PASSWORD say where the time clock is, and how to sign in.
// ROSTER_URL, ROSTER_USER and ROSTER_PASSWORD do the same for the roster.
import cli
import error
import io
import json
import settings
import web
import ./calendar { WorkDate }
import ./history { History, Records, Worker, last_seen }
import ./payslips { Payslips }
import ./report
import ./roster_service
import ./rules
import ./time_clock

// What's saved begins with all of the runs that were there, so no punch is lost.
claim before save(folder, updated) {
  last load(folder) returned saved
    and (saved is none or (saved is some(earlier) and extends(updated, earlier)))
}

// What's saved belongs to the worker who signed in, and ends with the punches that were fetched.
claim before save(_, updated) {
  last fetch returned (worker, records)
    and updated.worker == worker
    and every id: Text { last_seen(updated.runs, id) == records.punches.get(id) }
}

claim never uses files except [files.read, save, lock]

// Nothing is ever changed on either service.
claim never uses network except [web.Client.get_json]

spec fn extends(updated: History, earlier: History) -> Bool {
  updated.worker == earlier.worker
    and updated.runs.size > earlier.runs.size
    and identical(updated.runs[..earlier.runs.size], earlier.runs)
}

// Works out your expected hours from the time clock, and compares them with the roster.
data Options {
  rules: cli.File,      // a JSON file with your overtime and rounding rules
  folder: cli.File,     // where to keep every punch that has been seen
  offline: Bool,        // report on what the last run saved, without signing in
  payslips: cli.File?,  // a JSON file with the hours that you were paid for, to compare
  since: WorkDate?,     // begin with the pay week of this workday, such as 2026-12-16
}

Options is cli.Cli {
  rules as "RULES", folder as "FOLDER", payslips as "--payslips FILE", since as "--since DATE"
}

table Problem | exit_code: u8 {
  bad_setup   | 2
  no_records  | 3
  no_history  | 4
  output_lost | 5
}

data Failure { problem: Problem, message: LogLine }

fn lock(folder: Path) -> io.Lock {
  io.make_private_folders(folder)
  io.lock("{folder}/")
}

fn history_file(folder: Path) -> Path { "{folder}/history.json" }

// A file that can't be read is a failure, since starting afresh would overwrite it.
fn load(folder: Path) -> History? {
  claim if succeeds and result is none {
    any io.read(_, _) failed cause { cause.reason is :missing }
  }

  claim if succeeds and result is some(saved) { not saved.runs.is_empty() }

  // It's all that the file holds.
  claim if succeeds and result is some(saved) {
    any io.read(file, _) returned contents {
      file == history_file(folder) and any json.decode_saved<History>(source) returned decoded {
        source == contents and identical(saved, decoded)
      }
    }
  }

  saved = json.decode_saved<History>(io.read(history_file(folder))) catch e {
    if e is io.Error(cause) and cause.reason is :missing { return none }
    fail Failure { problem: :no_history, message: "can't read the history: {e}" }
  }

  // Every save adds a run, so one that has none is damaged.
  if saved.runs.is_empty() {
    fail Failure { problem: :no_history, message: "can't read the history: it has no runs" }
  }

  saved
}

fn save(folder: Path, updated: History) {
  claim never uses files except [io.save_private]
  claim if succeeds { io.save_private returned _ }
  claim before io.save_private(file, contents) {
    file == history_file(folder) and contents == json.pretty(json.encode(updated)).bytes
  }

  io.save_private(history_file(folder), json.pretty(json.encode(updated)))
}

// Runs calls to one service, and says which it was if they fail.
fn call_service<T: Owned>(
  name: LogLine,
  calls: fn() -> T fails settings.Invalid | error.Error,
) -> T {
  calls() catch e {
    fail match e {
      settings.Invalid(invalid) => Failure { problem: :bad_setup, message: "{invalid}" }
      error.Error(cause) => Failure { problem: :no_records, message: "can't read {name}: {cause}" }
    }
  }
}

fn fetch() -> (Worker, Records) {
  claim if succeeds {
    last time_clock.sign_in returned session and result.0.clock == session.worker
  }

  claim if succeeds {
    last roster_service.sign_in returned session and result.0.roster == session.worker
  }

  claim if succeeds {
    last time_clock.fetch_punches returned sent
      and every punch in sent { result.1.punches.get(punch.id) == punch }
      and every _, punch in result.1.punches { sent.has(punch) }
  }

  clock = call_service("the time clock", () => time_clock.sign_in())
  roster = call_service("the roster", () => roster_service.sign_in())
  punches = call_service("the time clock", () => time_clock.fetch_punches(clock))
  planned = call_service("the roster", () => roster_service.fetch_roster(roster))
  records = Records {
    punches: Map.of(punches, punch => (punch.id, punch)),
    roster: Map.of(planned, rostered => (rostered.slot.id, rostered)),
  }

  (Worker { clock: clock.worker, roster: roster.worker }, records)
}

// Fetches the worker's records, and adds them to the history.
fn update(folder: Path) -> History {
  // No punch is shown that hasn't been saved.
  claim if succeeds {
    any save(into, kept) returned _ { into == folder and identical(kept, result) }
  }

  // The lock covers the fetch too. Otherwise a slower run could save older records last, and they
  // would look like edits.
  _lock = lock(folder) catch e {
    fail Failure { problem: :no_history, message: "can't use the history's folder: {e}" }
  }

  saved = load(folder)

  now = Clock.now()
  (worker, records) = fetch()
  var updated = saved else History(worker)
  if updated.worker != worker {
    fail Failure { problem: :no_history, message: "that folder has another worker's history" }
  }

  updated.add_run(now, records)
  save(folder, updated) catch e {
    fail Failure { problem: :no_history, message: "can't save the history: {e}" }
  }

  updated
}

// A seasonal worker's accounts may be closed before the last pay is settled.
fn recall(folder: Path) -> History {
  load(folder)
    else fail Failure { problem: :no_history, message: "no run has been saved in that folder" }
}

fn read_payslips(file: Path) -> Payslips {
  payslips.parse(io.read(file)) catch e {
    fail Failure { problem: :bad_setup, message: "can't read the payslips: {e}" }
  }
}

fn run(options: Options) {
  // A mistake in the payslips ends the run before it signs in or saves anything.
  claim before fetch() { options.payslips is none or payslips.parse returned _ }
  claim before save(_, _) { options.payslips is none or payslips.parse returned _ }

  given = rules.parse(io.read(options.rules.path())) catch e {
    fail Failure { problem: :bad_setup, message: "can't read the rules: {e}" }
  }

  slips = options.payslips.map(file => read_payslips(file.path()))
  folder = options.folder.path()
  seen = if options.offline { recall(folder) } else { update(folder) }
  io.write_stdout(report.render(seen, given, slips, options.since)) catch e {
    fail Failure { problem: :output_lost, message: "the report is incomplete: {e}" }
  }
}

fn read_options() -> Options {
  options = cli.read<Options>("holiday-hours", reject_repeats: true)

  // That only covers the options that take a value. Whatever follows "--" is an operand.
  args = Env.args()
  end = args.find_where(arg => arg == "--") else args.size
  if args[..end].count(arg => arg == "--offline") > 1 {
    fail cli.invalid("holiday-hours", "--offline was given twice")
  }

  options
}

fn main() -> u8 {
  options = read_options() catch e { return cli.report(e) }
  run(options) catch failure {
    return io.report(failure.problem.exit_code, "holiday-hours: {failure.message}")
  }

  0
}
