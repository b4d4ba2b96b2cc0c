// These tests run the real main against fake services, on a simulated machine. Each test begins on
// 2027-03-01 at 09:00 UTC.
import codec
import json
import shlex
import system
import tasks
import server/scenarios {
  Behavior, CommandResult, FakeResponse, PeerRequest, Peers, checkpoint, peer_address, read_file,
  run_command, wait, write_file, set_peer, set_peer_behavior,
}
import ./helpers { Store, moment, punches_of, roster_of, squeezed }
import ./punches { Kind, Punch }
import ./roster { Standing }

with scenarios

// ## The fake services

shared type Services {
  punches: List<Punch> = [],
  shifts: List<Text> = [],
  swaps: List<Text> = [],
  later_pages: FakeResponse? = none,  // what's sent in place of any page but a list's first
}

Services is Peers {
  fn respond(edit self, request: PeerRequest) -> FakeResponse {
    credentials = request.header("authorization") else ""
    if credentials == basic("ann:wrong") { return FakeResponse { status: 401 } }

    // Each password only goes to its own service, and only Ann's records are asked for.
    expect credentials == basic("ann:{request.peer}-secret")
    if request.query.get("cursor") is not none and @later_pages is some(sent) { return sent }
    match request.route {
      ["GET", "me"] => FakeResponse { body: "\{\"worker\": \"{request.peer}-ann\"}" }
      ["GET", "workers", "clock-ann", "punches"] => {
        page_of(@punches.map(punch => owned_by("clock-ann", json.encode(punch))), request)
      }
      ["GET", "workers", "roster-ann", "shifts"] => page_of(@shifts, request)
      ["GET", "workers", "roster-ann", "swaps"] => page_of(@swaps, request)
      else => panic("the program asked for something else")
    }
  }
}

fn Services.set_punches(edit self, text: Str) { @punches = punches_of(text) }

fn Services.replace_punches(edit self, take punches: List<Punch>) { @punches = punches }

fn Services.set_later_pages(edit self, take sent: FakeResponse) { @later_pages = sent }

// Publishes shifts and swaps that leave the roster as the text describes it.
fn Services.set_roster(edit self, text: Str) {
  @shifts = []
  @swaps = []
  for each in roster_of(text) {
    shift = json.encode(each.slot)
    is_published = each.standing is :own | :giving | :given
    if is_published { @shifts.push(owned_by("roster-ann", shift)) }
    if each.standing is :own { continue }

    @swaps.push(
      json.object()
        .put("id", "swap-{each.slot.id}")
        .raw("shift", shift)
        .put("from", if is_published { "roster-ann" } else { "bo" })
        .put("to", if is_published { "bo" } else { "roster-ann" })
        .put("status", if each.standing is :giving | :taking { "pending" } else { "approved" })
        .finish()
    )
  }
}

with Peers = Services {}

fn basic(user_and_password: Str) -> Text { "Basic {codec.base64(user_and_password)}" }

fn owned_by(worker: Str, object: Str) -> Text { "\{\"worker\": \"{worker}\", {object[1..]}" }

// Lists come three records at a time.
fn page_of(records: [Text], request: PeerRequest) -> FakeResponse {
  start = (request.query.get("cursor") else "at 0").trim_prefix("at ").to_int()
    else panic("the cursor was changed")
  next = if start + 3 < records.size { "\"at {start + 3}\"" } else { "null" }
  items = records[start..].first_items(3).join(",")
  FakeResponse { body: "\{\"items\": [{items}], \"next\": {next}}" }
}

// ## Running the command

const usual_rules: Str = """
  \{
    "time_zone": "UTC",
    "overtime": \{"daily_after": "8:00", "weekly_after": "40:00"},
    "rounding": \{"minutes": 15}
  }
  """

fn with_services(scene: fn()) {
  variables: [Str] = [
    "CLOCK_URL={peer_address("clock")}",
    "CLOCK_USER=ann",
    "CLOCK_PASSWORD=clock-secret",
    "ROSTER_URL={peer_address("roster")}",
    "ROSTER_USER=ann",
    "ROSTER_PASSWORD=roster-secret",
  ]
  scenarios.run(main, autostart: false, settings: variables, files: [("rules", usual_rules)], scene)
}

fn check_hours(variables: Str = "") -> CommandResult { run_command("{variables} rules kept") }

// Returns the lines under a title of the report, with each run of spaces shortened to one.
fn section(result: CommandResult, title: Str) -> List<Text> {
  expect result.exit_code == 0
  lines = result.stdout.lines()
  start = lines.find_where(line => line.starts_with(title)) else panic("there's no such section")
  body = lines[start + 1..]
  body[..body.find_where(line => line.is_empty()) else body.size].map(squeezed)
}

fn weeks(result: CommandResult) -> List<Text> { copy section(result, "Expected hours")[1..] }

fn failed(exit_code: u8, message: Str) -> CommandResult {
  CommandResult { exit_code: Int(exit_code), stderr: "holiday-hours: {message}\n" }
}

// ## Fetching

test "it prints the hours of each week, from all of the pages" {
  with_services(() => {
    expect section(check_hours(), "Expected hours") == ["None."]

    Peers.set_punches("Mall in 20 08:55, Mall out 20 15:00, Quay in 20 20:00, Quay out 21 01:05")
    expect weeks(check_hours()) == [
      "2026-12-14 8:00 2:00 0:00 10:00 10:05 0:00 2",
      "2026-12-21 1:00 0:00 0:00 1:00 1:05 0:00 0",
    ]
  })
}

test "each shift is shown beside the roster, after swaps" {
  with_services(() => {
    Peers.set_punches(
      "Mall in 14 08:55, Mall break 14 12:00, Mall back 14 12:30, Mall out 14 17:00, "
        + "Quay in 15 22:00, Quay out 16 06:00, Mall in 17 09:00, Quay out 18 12:00"
    )
    Peers.set_roster(
      "Mall 14 09:00 14 17:00 own, Quay 15 22:00 16 06:00 taken, Mall 17 09:00 17 13:00 given"
    )
    expect section(check_hours(), "Shifts") == [
      "Date In Out Store Breaks Roster",
      "Mon 2026-12-14 08:55 17:00 Mall 12:00-12:30 09:00-17:00",
      "Tue 2026-12-15 22:00 06:00 Quay - 22:00-06:00 (taken in a swap)",
      "Thu 2026-12-17 09:00 ? Mall - 09:00-13:00 (given away in a swap)",
      "Fri 2026-12-18 ? 12:00 Quay - -",
    ]
  })
}

test "the rostered shifts beside a shift are in order of time" {
  with_services(() => {
    Peers.set_punches(monday)
    Peers.set_roster("Mall 14 13:00 14 17:00 own, Mall 14 09:00 14 13:00 taken")
    expect section(check_hours(), "Shifts")[1]
      == "Mon 2026-12-14 09:00 17:00 Mall - 09:00-13:00 (taken in a swap), 13:00-17:00"
  })
}

test "a week is listed if rounding gave it its only minutes, or took them away" {
  with_services(() => {
    Peers.set_roster("Mall 20 23:00 21 00:00 own")
    Peers.set_punches("Mall in 20 23:00, Mall out 21 00:02")
    expect weeks(check_hours())[1] == "2026-12-21 0:00 0:00 0:00 0:00 0:02 0:00 0"

    write_file(
      "rules",
      `{"time_zone": "UTC", "day_starts_at": "00:05", "rounding": {"minutes": 6}}`,
    )
    Peers.set_punches("Mall in 20 23:00, Mall out 21 00:04")
    expect weeks(check_hours())[1] == "2026-12-21 0:01 0:00 0:00 0:01 0:00 0:00 0"
  })
}

test "a paid break is marked" {
  with_services(() => {
    write_file("rules", model_rules)
    Peers.set_punches("{monday}, Mall break 14 12:00, Mall back 14 12:20")
    expect section(check_hours(), "Shifts")[1]
      == "Mon 2026-12-14 09:00 17:00 Mall 12:00-12:20 (paid) -"
  })
}

test "a wrong password is reported" {
  with_services(() => {
    expect check_hours("CLOCK_PASSWORD=wrong")
      == failed(3, "can't read the time clock: the user name or password was refused")
    expect check_hours("ROSTER_PASSWORD=wrong")
      == failed(3, "can't read the roster: the user name or password was refused")
  })
}

test "a mistake in the setup has its own exit code" {
  with_services(() => {
    unset = "{each("CLOCK", "ROSTER")}_{each("URL", "USER", "PASSWORD")}"
    result = check_hours("{unset}=")
    expect result.exit_code == 2 and result.stderr.contains(unset)
    expect run_command("rules").exit_code == 2
    expect run_command("nowhere kept")
      == failed(2, `can't read the rules: "nowhere": no such file or folder`)
  })
}

test "an option that's given twice is named, before signing in or saving anything" {
  with_services(() => {
    write_file("a.json", `[{"from": "2026-12-14", "to": "2026-12-19", "regular": "7"}]`)
    write_file("b.json", `[{"from": "2026-12-14", "to": "2026-12-19", "regular": "1"}]`)
    Peers.set_punches(monday)
    (name, command) = each(
      ("--payslips", "rules kept --payslips a.json --payslips b.json"),
      ("--payslips", "rules kept --offline --payslips a.json --payslips b.json"),
      ("--payslips", "--payslips=a.json rules kept --payslips a.json"),
      ("--since", "rules kept --since 2026-12-14 --since=2026-12-21"),
      ("--offline", "--offline rules kept --offline"),
    )
    start = checkpoint()
    result = run_command(command)
    expect result.exit_code == 2 and result.stdout.is_empty()
    expect result.stderr.lines()[0].contains("{name} was given twice")
    expect start.outgoing_calls("GET").is_empty() and read_file("kept/history.json") is none
  })
}

test "a folder that's named like an option isn't a second use of it" {
  with_services(() => {
    online = run_command("-- rules --offline")
    expect online.exit_code == 0 and run_command("--offline -- rules --offline") == online
  })
}

test "an address that isn't https, or a user name with a colon, is named as the mistake" {
  with_services(() => {
    service = each("CLOCK", "ROSTER")
    (name, value, reason) = each(
      ("{service}_URL", "http://clock.example", "it must be https, unless it's on this machine"),
      ("{service}_USER", "a:b", "it must be UTF-8, with no colon or control character"),
    )
    expect check_hours("{name}={value}") == failed(2, "{name}: {reason}")
  })
}

// The message is about this setting, and no other.
fn is_blamed(name: Str, result: CommandResult) -> Bool {
  result.exit_code == 2
    and result.stderr.starts_with("holiday-hours: {name}")
    and result.stderr.count("_") == 1
}

test "any user name or password is either tried or named as the mistake" (value: List<u8>) {
  // No variable can hold a zero byte.
  text = system.decode_file_name(value.filter(byte => byte != 0))
  with_services(() => {
    service = each("clock", "roster")
    set_peer(service, :status(401))
    name = "{service.upper_ascii()}_{each("USER", "PASSWORD")}"
    result = check_hours("{name}={shlex.quote(text)}")
    expect is_blamed(name, result) or result.stderr.ends_with("password was refused\n")
  })
}

test "a user name with a control character or an escaped byte is named as the mistake" {
  with_services(() => {
    // The last is valid UTF-8, but it's the character that stands for the byte 0xff in a setting.
    odd: List<u8> = each([0x7f], [0xff], [0xf4, 0x8f, 0xbb, 0xbf])
    result = check_hours("CLOCK_USER={shlex.quote(system.decode_file_name(odd))}")
    expect is_blamed("CLOCK_USER", result)
  })
}

test "an address is named as the mistake if it can't be used, and only then" {
  with_services(() => {
    name = "{each("CLOCK", "ROSTER")}_URL"
    scheme = each("https", "http", "ftp")
    (host, is_local) = each(
      ("localhost", true),
      ("127.0.0.2", true),
      ("[::1]", true),
      ("localhost.example", false),
      ("10.0.0.1", false),
    )
    path = each("/api", "/api/../v2")
    is_usable = path == "/api" and (scheme == "https" or (scheme == "http" and is_local))

    // Nothing answers at any of them.
    result = check_hours("{name}={shlex.quote("{scheme}://{host}:1{path}")}")
    expect if is_usable { result.exit_code == 3 } else { is_blamed(name, result) }
  })
}

test "a rule that isn't a length of time is named" {
  with_services(() => {
    write_file("rules", `{"time_zone": "UTC", "longest_break": "two hours"}`)
    result = run_command("rules kept --offline")
    expect result.exit_code == 2 and result.stdout.is_empty()
    expect result.stderr.contains(`"longest_break": must be hours and minutes`)
  })
}

test "a service that's down gives no report" {
  with_services(() => {
    set_peer(each("clock", "roster"), :status(503))
    result = check_hours()
    expect result.exit_code == 3 and result.stdout.is_empty()
  })
}

const record: Str =
  `{"id":"1","worker":"clock-ann","store":"A","kind":"clock_in","at":"2026-12-14T09:00:00Z"}`

fn check_with_page(items: [Str], next: Str = "null") -> CommandResult {
  body = "\{\"items\": [{items.join(",")}], \"next\": {next}}"
  set_peer_behavior("clock", Behavior { path: "/workers", body })
  check_hours()
}

test "a list that can't be trusted is refused" {
  with_services(() => {
    expect check_with_page([record, record]).exit_code == 0
    expect check_with_page([record.replace("clock-ann", "bo")])
      == failed(3, "can't read the time clock: it sent another worker's records")
    expect check_with_page([record, record.replace("09:00", "09:30")])
      == failed(3, "can't read the time clock: it sent two versions of one record, so try again")
    expect check_with_page([record], `"at 0"`)
      == failed(3, "can't read the time clock: its pages don't lead to an end")
    expect check_with_page([record.replace("clock_in", "lunch")]).exit_code == 3
    expect check_with_page([record.replace("2026-12-14", "9999-12-31")]).exit_code == 3
  })
}

test "a list whose second page is bad isn't taken to have ended" {
  with_services(() => {
    Peers.set_punches("{monday}, Mall in 15 09:00, Mall out 15 17:00")
    expect check_hours().exit_code == 0
    saved = read_file("kept/history.json")

    Peers.set_later_pages(
      each(
        FakeResponse { status: 404 },
        FakeResponse { status: 503 },
        FakeResponse { body: `{"error": "try later"}` },
        FakeResponse { body: `{"items": []}` },
        FakeResponse { body: "\{\"items\": [{record}], \"next_cursor\": \"at 6\"}" },
        FakeResponse { body: `{"items": [], "next": "at 6"}` },
        FakeResponse {
          body: "\{\"items\": [{record.replace("clock-ann", "bo")}], \"next\": null}",
        },
      )
    )
    result = check_hours()
    expect result.exit_code == 3 and result.stdout.is_empty()
    expect read_file("kept/history.json") == saved
  })
}

test "a password doesn't follow a redirect to the other service" {
  with_services(() => {
    Peers.set_punches("{monday}, Mall in 15 09:00, Mall out 15 17:00")
    elsewhere = "{peer_address("roster")}/workers/clock-ann/punches"
    Peers.set_later_pages(FakeResponse { status: 307, headers: [("location", elsewhere)] })
    expect check_hours().exit_code == 3
  })
}

test "another worker's rostered shift is refused" {
  with_services(() => {
    Peers.set_roster("Mall 14 09:00 14 17:00 own")
    body = "\{\"items\": [{Peers.shifts[0].replace("roster-ann", "cy")}], \"next\": null}"
    set_peer_behavior("roster", Behavior { path: "/workers/roster-ann/shifts", body })
    expect check_hours() == failed(3, "can't read the roster: it sent another worker's records")
    expect read_file("kept/history.json") is none
  })
}

test "one shift can have several swaps" {
  with_services(() => {
    Peers.set_roster("Mall 14 09:00 14 17:00 taken")
    declined = Peers.swaps[0].replace("swap-s1", "swap-0").replace("approved", "declined")
    body = "\{\"items\": [{declined}, {Peers.swaps[0]}], \"next\": null}"
    set_peer_behavior("roster", Behavior { path: "/workers/roster-ann/swaps", body })
    expect section(check_hours(), "Questions")[0].contains("(taken in a swap), but it has no")
  })
}

test "a swap between two other people is refused" {
  with_services(() => {
    Peers.set_roster("Mall 14 09:00 14 17:00 taken")
    body = "\{\"items\": [{Peers.swaps[0].replace("roster-ann", "cy")}], \"next\": null}"
    set_peer_behavior("roster", Behavior { path: "/workers/roster-ann/swaps", body })
    expect check_hours() == failed(3, "can't read the roster: it sent another worker's records")
  })
}

// ## Questions

test "the roster never fills in a missing punch" {
  with_services(() => {
    Peers.set_punches("Mall in 14 09:00, Mall out 15 17:00")
    Peers.set_roster(
      "Mall 14 09:00 14 17:00 own, Mall 15 09:00 15 17:00 taken, Mall 21 09:00 21 17:00 own"
    )
    result = check_hours()
    expect weeks(result) == [
      "2026-12-14 0:00 0:00 0:00 0:00 0:00 0:00 2",
      "2026-12-21 0:00 0:00 0:00 0:00 0:00 0:00 1",
    ]

    asked = section(result, "Questions")
    expect asked[0].starts_with("- Mall has no clock-out")
    expect asked[1].starts_with("- Mall has no clock-in")
    expect asked[2].contains("it has no punches")
  })
}

test "a clock-out that's entered ahead of time isn't counted" {
  with_services(() => {
    Peers.set_punches("Mall in 2027-03-01 08:00, Mall out 2027-03-01 16:00")
    expect weeks(check_hours()) == ["2027-03-01 0:00 0:00 0:00 0:00 0:00 0:00 2"]
  })
}

test "a clock-out that was entered ahead of time is still asked about once it counts" {
  with_services(() => {
    Peers.set_roster("Mall 2027-03-01 08:00 2027-03-01 16:00 own")
    Peers.set_punches("Mall in 2027-03-01 08:00, Mall out 2027-03-01 16:00")
    clock_out = "- Mall has a clock-out on Mon 2027-03-01 16:00"
    for now in ["09:00", "13:00"] {
      expect section(check_hours(), "Questions") == [
        "- Mall has no clock-out after the clock-in on Mon 2027-03-01 08:00. That time isn't "
          + "counted. Were you still at work on Mon 2027-03-01 {now}? For reference, the roster had "
          + "Mon 2027-03-01 08:00 to 16:00.",
        "{clock_out}, which is still to come. It isn't counted. Who entered it?",
      ]
      wait(4h)
    }

    evening = check_hours()
    expect section(evening, "Questions")
      == ["{clock_out}, which was already there on Mon 2027-03-01 09:00. Who entered it?"]
    expect weeks(evening) == ["2027-03-01 8:00 0:00 0:00 8:00 8:00 8:00 1"]
  })
}

// Monday's clock-out was seen five hours early, and Tuesday's just five minutes.
const early_history: Str = """
  \{"worker": \{"clock": "ann", "roster": "ann"}, "runs": [
    \{
      "at": "2026-12-14T12:00:00Z",
      "punches": \{
        "p0": \{"id": "p0", "store": "Mall", "kind": "clock_in", "at": "2026-12-14T09:00:00Z"},
        "p1": \{"id": "p1", "store": "Mall", "kind": "clock_out", "at": "2026-12-14T17:00:00Z"}
      },
      "roster": \{
        "s1": \{"standing": "own", "slot": \{
          "id": "s1", "store": "Mall", "start": "2026-12-14T09:00:00Z", "end": "2026-12-14T17:00:00Z"
        }},
        "s2": \{"standing": "own", "slot": \{
          "id": "s2", "store": "Mall", "start": "2026-12-15T09:00:00Z", "end": "2026-12-15T17:00:00Z"
        }}
      }
    },
    \{"at": "2026-12-14T14:00:00Z", "punches": \{}, "roster": \{}},
    \{
      "at": "2026-12-15T16:55:00Z",
      "punches": \{
        "q0": \{"id": "q0", "store": "Mall", "kind": "clock_in", "at": "2026-12-15T09:00:00Z"},
        "q1": \{"id": "q1", "store": "Mall", "kind": "clock_out", "at": "2026-12-15T17:00:00Z"}
      },
      "roster": \{}
    },
    \{"at": "2026-12-15T18:00:00Z", "punches": \{}, "roster": \{}}
  ]}
  """

test "a history that's already saved is enough to tell that a punch came early" {
  with_services(() => {
    write_file("rules", `{"time_zone": "UTC"}`)
    write_file("kept/history.json", early_history)
    stdout = """
      Records as of Tue 2026-12-15 18:00

      Expected hours
        Week of     Regular  Overtime  Double time  Total  Before rounding  Before edits  Questions
        2026-12-14    16:00      0:00         0:00  16:00            16:00         16:00          1

      Shifts
        Date            In     Out    Store  Breaks  Roster
        Mon 2026-12-14  09:00  17:00  Mall   -       09:00-17:00
        Tue 2026-12-15  09:00  17:00  Mall   -       09:00-17:00

      Questions
        - Mall has a clock-out on Mon 2026-12-14 17:00, which was already there on Mon 2026-12-14 12:00. Who entered it?

      Edits since the last run, on Tue 2026-12-15 16:55
        None.

      """
    expect run_command("rules kept --offline") == CommandResult { exit_code: 0, stdout }
  })
}

test "a store's name can't control the terminal" {
  with_services(() => {
    result = check_with_page([record.replace(`"A"`, `"A\u001b[2J\nB"`)])
    expect section(result, "Questions").size == 1 and not result.stdout.has(0x1b)
  })
}

// ## The history

const monday: Str = "Mall in 14 09:00, Mall out 14 17:00"
const shorter_monday: Str = "Mall in 14 09:00, Mall out 14 16:00"

// Lists each saved version of a punch by its time of day.
fn versions_of(id: Str) -> List<Text> {
  saved = json.decode_saved<History>(
    read_file("kept/history.json") else panic("nothing is saved")
  ) catch e {
    panic("{e}")
  }

  saved.runs.filter_map(run => run.punches.get(id)).map(version => {
    if version is some(punch) { "{punch.at}"[11..16] } else { "removed" }
  })
}

test "a punch is kept when the server changes or removes it" {
  with_services(() => {
    for punched in [monday, monday, shorter_monday, "Mall in 14 09:00", monday] {
      Peers.set_punches(punched)
      expect check_hours().exit_code == 0
    }

    expect versions_of("p1") == ["09:00"]
    expect versions_of("p2") == ["17:00", "16:00", "removed", "17:00"]
  })
}

test "whatever fails, no punch is lost or taken to be removed" {
  with_services(() => {
    tuesday = "Mall in 15 09:00, Mall out 15 17:00"
    Peers.set_punches("{monday}, {tuesday}")
    expect check_hours().exit_code == 0

    Peers.set_punches("{shorter_monday}, {tuesday}")
    result = simulate(() => check_hours())
    expect versions_of("p2")[0] == "17:00"
    if result.exit_code == 0 { expect versions_of("p2") == ["17:00", "16:00"] }

    expect check_hours().exit_code == 0
    expect versions_of("p2") == ["17:00", "16:00"] and versions_of("p4") == ["17:00"]
  })
}

test "runs at the same time take turns, and all are saved" {
  with_services(() => {
    Peers.set_punches(monday)
    results = simulate(only: [], () => tasks.map_index(3, _ => check_hours()))
    expect results.all(result => result.exit_code == 0)
    expect versions_of("p2") == ["17:00"]
    expect (read_file("kept/history.json") else "").count(`"punches"`) == 3
  })
}

test "a damaged history is left as it is" {
  with_services(() => {
    damaged = each(
      "",
      `{"worker": {"clock": "clock-ann", "roster": "roster-ann"}, "runs": [`,
      `{"worker": {"clock": "clock-ann", "roster": "roster-ann"}, "runs": []}`,
      `{"worker": {"clock": "clock-ann", "roster": "roster-ann"}}`,
    )
    write_file("kept/history.json", damaged)
    expect check_hours().exit_code == 4
    expect read_file("kept/history.json") == damaged
  })
}

test "a history isn't saved again without a part that couldn't be understood" {
  with_services(() => {
    Peers.set_punches(monday)
    expect check_hours().exit_code == 0

    saved = read_file("kept/history.json") else panic("nothing is saved")
    damaged = saved.replace(each("runs", "punches", "clock_out"), "unknown")
    write_file("kept/history.json", damaged)
    expect check_hours().exit_code == 4
    expect read_file("kept/history.json") == damaged
  })
}

test "a punch is saved exactly, so the next run finds no edit" {
  with_services(() => {
    odd = record.replace("09:00:00Z", "09:00:00.123456789+05:45").replace(`"1"`, `"\"é\u0000"`)
    expect check_with_page([odd]).exit_code == 0
    expect section(check_with_page([odd]), "Edits since") == ["None."]
  })
}

test "two workers' records are never mixed" {
  with_services(() => {
    expect check_hours().exit_code == 0
    saved = read_file("kept/history.json") else panic("nothing is saved")
    other = saved.replace(each("clock-ann", "roster-ann"), "bo")
    write_file("kept/history.json", other)
    expect check_hours() == failed(4, "that folder has another worker's history")
    expect read_file("kept/history.json") == other
  })
}

test "neither another worker's punch nor a password is saved" {
  with_services(() => {
    expect check_hours().exit_code == 0
    saved = read_file("kept/history.json") else panic("nothing is saved")
    expect not saved.contains("secret")
    expect check_with_page([record.replace("clock-ann", "bo")]).exit_code == 3
    expect read_file("kept/history.json") == saved
  })
}

// ## Edits

test "an edit is reported with what it did to the hours, and stays in later reports" {
  with_services(() => {
    Peers.set_punches("Mall in 14 09:00, Mall out 14 18:00")
    expect section(check_hours(), "Edits")
      == ["This is the first run, so there's nothing to compare with."]

    wait(1h)
    Peers.set_punches(shorter_monday)
    edited = check_hours()
    expected: List<Text> = [
      "- The clock-out at Mall on Mon 2026-12-14 18:00 was changed to a clock-out at Mall on "
        + "Mon 2026-12-14 16:00. Is that right?",
      "- In the week of 2026-12-14, these edits took regular from 8:00 to 7:00 and overtime from "
        + "1:00 to 0:00.",
    ]
    expect section(edited, "Edits since the last run, on Mon 2027-03-01 09:00") == expected
    expect weeks(edited) == ["2026-12-14 7:00 0:00 0:00 7:00 7:00 9:00 1"]

    later = check_hours()
    expect section(later, "Edits since the last run") == ["None."]
    expect section(later, "Earlier edits, noticed on Mon 2027-03-01 10:00") == expected
    expect weeks(later) == weeks(edited)
  })
}

test "the edits of several runs are all listed, and each run's have their own effect" {
  with_services(() => {
    Peers.set_roster("Mall 14 09:00 14 17:00 own")
    with_break = "Mall break 14 12:00, Mall back 14 13:00"
    shorter = "{shorter_monday}, {with_break}"
    for hour, punched in ["{monday}, {with_break}", shorter, shorter, shorter] {
      Peers.set_punches(punched)
      if hour == 3 { Peers.set_roster("") }
      expect check_hours().exit_code == 0
      wait(1h)
    }

    Peers.set_punches("")
    result = check_hours()
    expect weeks(result) == ["2026-12-14 0:00 0:00 0:00 0:00 0:00 7:00 0"]
    expect section(result, "Edits since the last run, on Mon 2027-03-01 12:00") == [
      "- The clock-in at Mall on Mon 2026-12-14 09:00 was removed. Why?",
      "- The clock-out at Mall on Mon 2026-12-14 16:00 was removed. Why?",
      "- The break start at Mall on Mon 2026-12-14 12:00 was removed. Why?",
      "- The break end at Mall on Mon 2026-12-14 13:00 was removed. Why?",
      "- In the week of 2026-12-14, these edits took regular from 6:00 to 0:00.",
    ]
    expect section(result, "Earlier edits, noticed on Mon 2027-03-01 12:00") == [
      "- Your rostered shift at Mall for Mon 2026-12-14 09:00 to 17:00 was removed. Did you know?",
    ]
    expect not result.stdout.contains("noticed on Mon 2027-03-01 11:00")
    expect section(result, "Earlier edits, noticed on Mon 2027-03-01 10:00")[1]
      == "- In the week of 2026-12-14, these edits took regular from 7:00 to 6:00."
  })
}

test "a punch that's made while a slow run is going on isn't taken as backdated" {
  with_services(() => {
    set_peer_behavior("roster", Behavior { path: "/workers", delay: 2s })
    expect check_hours().exit_code == 0

    Peers.set_punches("Mall in 2027-03-01 09:00:02")
    expect section(check_hours(), "Edits since") == ["None."]
  })
}

test "a shift that vanishes from both services is still accounted for" {
  with_services(() => {
    Peers.set_punches(monday)
    Peers.set_roster("Mall 14 09:00 14 17:00 own")
    expect check_hours().exit_code == 0

    Peers.set_punches("")
    Peers.set_roster("")
    result = check_hours()
    expect weeks(result) == ["2026-12-14 0:00 0:00 0:00 0:00 0:00 8:00 0"]
    expect section(result, "Edits since") == [
      "- The clock-in at Mall on Mon 2026-12-14 09:00 was removed. Why?",
      "- The clock-out at Mall on Mon 2026-12-14 17:00 was removed. Why?",
      "- Your rostered shift at Mall for Mon 2026-12-14 09:00 to 17:00 was removed. Did you know?",
      "- In the week of 2026-12-14, these edits took regular from 8:00 to 0:00.",
    ]
  })
}

test "a break that's slipped in afterward is an edit, and new work isn't" {
  with_services(() => {
    Peers.set_punches(monday)
    expect check_hours().exit_code == 0

    wait(3h)
    Peers.set_punches(
      "{monday}, Mall break 14 12:00, Mall back 14 12:30:05, "
        + "Mall in 2027-03-01 10:00, Mall out 2027-03-01 11:00"
    )
    expect section(check_hours(), "Edits since") == [
      "- A break start at Mall on Mon 2026-12-14 12:00 was added afterward. Is it right?",
      "- A break end at Mall on Mon 2026-12-14 12:30 and 5 s was added afterward. Is it right?",
      "- In the week of 2026-12-14, these edits took regular from 8:00 to 7:30.",
    ]
  })
}

test "an edit of less than a second shows what changed" {
  with_services(() => {
    Peers.set_punches("Mall in 14 09:00")
    expect check_hours().exit_code == 0

    Peers.set_punches("Mall in 14 09:00:00.25")
    expect section(check_hours(), "Edits since") == [
      "- The clock-in at Mall on Mon 2026-12-14 09:00 was changed to a clock-in at Mall on "
        + "Mon 2026-12-14 09:00 and 0.25 s. Is that right?",
    ]
  })
}

test "a shift that's backdated to between two earlier runs is an edit" {
  with_services(() => {
    for _ in 0..2 {
      expect check_hours().exit_code == 0
      wait(3h)
    }

    Peers.set_punches("Mall in 2027-03-01 10:00, Mall out 2027-03-01 11:00")
    expect section(check_hours(), "Edits since the last run, on Mon 2027-03-01 12:00") == [
      "- A clock-in at Mall on Mon 2027-03-01 10:00 was added afterward. Is it right?",
      "- A clock-out at Mall on Mon 2027-03-01 11:00 was added afterward. Is it right?",
      "- In the week of 2027-03-01, these edits took regular from 0:00 to 1:00.",
    ]
  })
}

test "an edit during a shift shows its effect once the shift is over" {
  with_services(() => {
    for clock_in in ["08:00", "08:30"] {
      Peers.set_punches("Mall in 2027-03-01 {clock_in}")
      expect check_hours().exit_code == 0
    }

    wait(4h)
    Peers.set_punches("Mall in 2027-03-01 08:30, Mall out 2027-03-01 12:00")
    expect section(check_hours(), "Earlier edits")[1].ends_with("regular from 4:00 to 3:30.")
  })
}

test "a change to the roster is only an edit if the shift is past" {
  with_services(() => {
    Peers.set_roster(
      "A 14 09:00 14 17:00 own, A 15 09:00 15 17:00 own, A 16 09:00 16 17:00 own, "
        + "A 2027-03-02 09:00 2027-03-02 17:00 own"
    )
    expect check_hours().exit_code == 0

    Peers.set_roster(
      "A 14 09:00 14 13:00 own, A 15 09:00 15 17:00 given, A 16 09:00 16 17:00 giving"
    )
    expect section(check_hours(), "Edits since") == [
      "- Your rostered shift at A for Mon 2026-12-14 09:00 to 17:00 was moved to A for "
        + "Mon 2026-12-14 09:00 to 13:00. Did you know?",
      "- Your rostered shift at A for Tue 2026-12-15 09:00 to 17:00 is no longer yours "
        + "(given away in a swap). Did you know?",
    ]
  })
}

// ## Without the services

test "the last report can be printed again, with no calls and no change to the history" {
  with_services(() => {
    expect run_command("rules kept --offline") == failed(4, "no run has been saved in that folder")

    Peers.set_punches(monday)
    expect check_hours().exit_code == 0
    Peers.set_punches(shorter_monday)
    online = check_hours()
    saved = read_file("kept/history.json")

    wait(48h)
    since = checkpoint()
    expect run_command("rules kept --offline") == online
    expect online.stdout.starts_with("Records as of Mon 2027-03-01 09:00\n")
    expect since.outgoing_calls("GET").is_empty() and read_file("kept/history.json") == saved
  })
}

test "a history that has no runs gives no report" {
  with_services(() => {
    write_file("kept/history.json", `{"worker": {"clock": "ann", "roster": "ann"}, "runs": []}`)
    expect run_command("rules kept --offline")
      == failed(4, "can't read the history: it has no runs")
  })
}

// ## Payslips

test "payslips add their sections, online or not, and change nothing else that's shown or saved" {
  with_services(() => {
    write_file("slips", `[{"from": "2026-12-01", "to": "2026-12-15", "regular": "7.5"}]`)
    Peers.set_punches(monday)
    online = run_command("rules kept --payslips slips")
    saved = read_file("kept/history.json")
    expect section(online, "Hours short")[1] == "2026-12-01 to 2026-12-15 0:30 0:00 0:00 0:30"
    expect run_command("--payslips slips --offline rules kept") == online
    expect read_file("kept/history.json") == saved

    plain = run_command("rules other")
    expect without_payslips(online.stdout) == plain.stdout
    expect without_times(read_file("other/history.json")) == without_times(saved)
  })
}

fn without_payslips(printed: Str) -> Text {
  (before, some(rest)) = printed.cut_text("\nHours short\n") else panic("there are no payslips")
  (_, some(after)) = rest.cut_text("\nShifts\n") else panic("there are no shifts")
  "{before}\nShifts\n{after}"
}

// Two runs begin at slightly different times.
fn without_times(saved: Text?) -> List<Text> {
  lines = (saved else panic("nothing was saved")).lines().map(line => copy line)
  lines.filter(line => not line.contains("2027-03-01"))
}

test "a mistake in the payslips is named, before signing in or saving anything" {
  with_services(() => {
    period = `"from": "2026-12-01", "to": "2026-12-15"`
    (source, reason) = each(
      (
        "[\{{period}, \"overtme\": \"1:00\"}]",
        `"[0]": line 1: overtme isn't allowed here. Did you mean overtime?`,
      ),
      (
        "[\{{period}, \"regular\": \"10000\"}]",
        `"[0].regular": must be text for under 10,000 hours, such as "37:30" or "7.33", `
          + "with up to four places",
      ),
      ("[\{{period}, \"regular\": 16}]", `"[0].regular": must be a string`),
      (`[{"from": "2026-12-02", "to": "2026-12-01"}]`, `"[0]": its "to" is before its "from"`),
      (`[{"from": "2026-12-02"}]`, `"[0].to": is needed`),
      (
        "[\{{period}}, \{\"from\": \"2026-12-15\", \"to\": \"2026-12-31\"}]",
        `the periods "2026-12-01 to 2026-12-15" and "2026-12-15 to 2026-12-31" share a day`,
      ),
    )
    write_file("slips", source)
    since = checkpoint()
    command = "rules kept {each("", "--offline")} --payslips"
    expect run_command("{command} slips") == failed(2, "can't read the payslips: {reason}")
    expect run_command("{command} nowhere")
      == failed(2, `can't read the payslips: "nowhere": no such file or folder`)
    expect since.outgoing_calls("GET").is_empty() and read_file("kept/history.json") is none
  })
}

// ## Leaving out earlier weeks

test "--since leaves out earlier weeks, online or not, and the same is fetched and saved" {
  with_services(() => {
    Peers.set_punches("{monday}, Mall in 21 09:00, Mall out 21 12:00")
    Peers.set_roster("Mall 14 09:00 14 17:00 taken, Mall 21 09:00 21 12:00 own")
    start = checkpoint()
    online = run_command("rules kept --since 2026-12-23")
    fetched = start.outgoing_calls("").map(call => (call.peer, call.text))
    saved = read_file("kept/history.json")
    expect online.stdout.lines()[1] == "Showing the weeks from 2026-12-21"
    expect weeks(online) == ["2026-12-21 3:00 0:00 0:00 3:00 3:00 3:00 0"]
    expect run_command("--since 2026-12-23 --offline rules kept") == online
    expect read_file("kept/history.json") == saved

    later = checkpoint()
    expect run_command("rules other") == run_command("rules kept --offline")
    expect later.outgoing_calls("").map(call => (call.peer, call.text)) == fetched
    expect without_times(read_file("other/history.json")) == without_times(saved)
  })
}

test "--since doesn't hide a new cut to a settled week" {
  with_services(() => {
    Peers.set_punches(monday)
    expect run_command("rules kept --since 2027-01-01").exit_code == 0

    Peers.set_punches(shorter_monday)
    expect section(run_command("rules kept --since 2027-01-01"), "Edits since") == [
      "- The clock-out at Mall on Mon 2026-12-14 17:00 was changed to a clock-out at Mall on "
        + "Mon 2026-12-14 16:00. Is that right?",
    ]
    expect versions_of("p2") == ["17:00", "16:00"]
  })
}

test "a mistake in --since is named, before signing in or saving anything" {
  with_services(() => {
    date = each(
      "2026-02-30",
      "0000-12-31",
      "9999-01-01",
      "2026-2-3",
      "20261216",
      "16/12/2026",
      "+026-12-16",
      "2026-12-16T00:00:00Z",
      "' 2026-12-16'",
      "'2026-12-16 '",
      "''",
      "",
    )
    start = checkpoint()
    result = run_command("rules kept {each("", "--offline")} --since {date}")
    expect result.exit_code == 2 and result.stdout.is_empty()
    expect result.stderr.lines()[0].contains("--since")
    expect start.outgoing_calls("GET").is_empty() and read_file("kept/history.json") is none
  })
}

test "--since takes the first and last dates of the years 1 to 9998, in the furthest zones" {
  with_services(() => {
    zone_name = each("Pacific/Kiritimati", "Etc/GMT+12")
    write_file("rules", "\{\"time_zone\": \"{zone_name}\", \"week_starts_on\": \"tuesday\"}")
    Peers.set_punches(monday)
    plain = check_hours().stdout

    first = run_command("rules kept --offline --since 0001-01-01").stdout
    (top, some(rest)) = plain.cut('\n') else panic("there's no report")
    expect first == "{top}\nShowing the weeks from 0000-12-26\n{rest}"

    last = run_command("rules kept --offline --since 9998-12-31")
    expect last.stdout.lines()[1] == "Showing the weeks from 9998-12-29"
    expect section(last, "Shifts") == ["None."]
  })
}

// ## A model of the whole calculation

// Each punch follows the one before by up to 75 minutes, from 18:00 on a Sunday. So they run into a
// new week, and none is beyond the longest shift.
type Pause = Int where 1 <= it <= 75
type SpacedPunches = List<(Store, Kind, Pause)> where it.size <= 12

fn is_paid_in_model(punched: [(Kind, Int)], minute: Int) -> Bool {
  for at in 1..punched.size {
    (opening, start) = punched[at - 1]
    (closing, end) = punched[at]
    is_work = opening is :clock_in | :break_end and closing is :break_start | :clock_out
    is_short_break = opening is :break_start and closing is :break_end and end - start <= 20
    is_inside = (start + 2) / 5 * 5 <= minute < (end + 2) / 5 * 5
    if is_inside and (is_work or is_short_break) { return true }
  }

  false
}

test "the hours agree with a model, whatever the roster says" (
  drawn: SpacedPunches,
  standing: Standing?,
) {
  var punched = List<Punch>(), by_store = Map<Text, List<(Kind, Int)>>(), elapsed = 0
  for (store, kind, pause) in drawn {
    elapsed += pause
    at = moment("20 18:00") + 1m * elapsed
    punched.push(Punch { id: "p{elapsed}", store: store.name, kind, at })
    by_store.get_or_insert(store.name, []).push((kind, elapsed))
  }

  var expected = List<Text>()
  for (week, start, end) in [("2026-12-14", 0, 360), ("2026-12-21", 360, 960)] {
    var paid = 0
    for minute in start..end {
      if by_store.any((_, own) => is_paid_in_model(own, minute)) { paid += 1 }
    }

    columns = [min(paid, 30), min(paid, 60) - min(paid, 30), paid - min(paid, 60), paid]
    hours = columns.map(count => "{count / 60}:{(count % 60).zero_pad(2)}")
    if paid > 0 { expected.push("{week} {hours.join(" ")}") }
  }

  with_services(() => {
    write_file("rules", model_rules)
    Peers.replace_punches(punched.reversed())
    if standing is some(chosen) { Peers.set_roster("mall 20 18:00 21 06:00 {chosen.name}") }

    rows = weeks(check_hours()).map(row => row.words().list().first_items(5).join(" "))
    expect rows.filter(row => not row.ends_with(" 0:00")) == expected
  })
}

const model_rules: Str = """
  \{
    "time_zone": "UTC",
    "overtime": \{"daily_after": "0:30", "double_time_after": "1:00"},
    "rounding": \{"minutes": 5, "breaks": "nearest"},
    "paid_breaks_up_to": "0:20"
  }
  """
