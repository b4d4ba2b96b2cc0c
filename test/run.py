#!/usr/bin/env python3
# Runs the built program, $PROGRAM, against the demo's services over a real socket. No scene changes
# the records or the folder of another, so each can be read, changed or run without the others.
import datetime
import functools
import json
import os
import pathlib
import shutil
import subprocess
import sys

demo = pathlib.Path(__file__).resolve().parent.parent / "demo"
sys.dont_write_bytecode = True
sys.path.insert(0, str(demo))
import services

# Far more than a season: twenty years of daily shifts, from a Monday.
WEEKS = 1040
DATES = [str(datetime.date(2005, 1, 3) + datetime.timedelta(days=day)) for day in range(WEEKS * 7)]


def start_services():
    services.start("records.json", int(os.environ["PORT"]))
    for service in ["CLOCK", "ROSTER"]:
        os.environ[f"{service}_URL"] = f"http://127.0.0.1:{os.environ['PORT']}"
        os.environ[f"{service}_USER"] = "ann"
        os.environ[f"{service}_PASSWORD"] = "demo"


def report(records, folder, *options):
    """Returns the report's lines, with each run of spaces shortened to one."""
    pathlib.Path("records.json").write_text(json.dumps(records))
    command = [os.environ["PROGRAM"], demo / "rules.json", folder, *options]
    output = subprocess.run(command, check=True, stdout=subprocess.PIPE, text=True).stdout
    return [" ".join(line.split()) for line in output.splitlines()]


def every_day(punches, shifts, given_away=()):
    """Returns records that have these times, in UTC, on each of DATES. The stores take turns."""
    records = {"punches": [], "shifts": [], "swaps": []}
    for day, date in enumerate(DATES):
        common = {"worker": "ann", "store": f"Store {day % 5}"}
        for kind, time in punches.items():
            punch = {**common, "id": f"{kind}-{day}", "kind": kind, "at": f"{date}T{time}:00Z"}
            records["punches"].append(punch)
        for start, end in [*given_away, *shifts]:
            times = {"start": f"{date}T{start}:00Z", "end": f"{date}T{end}:00Z"}
            shift = {**common, "id": f"s{day}-{start}", **times}
            records["shifts"].append(shift)
            if (start, end) in given_away:
                swap = {"from": "ann", "to": "bo", "status": "approved", "shift": shift}
                records["swaps"].append({"id": shift["id"], **swap})
    return records


def eight_hour_days(edited_weeks):
    """In the first few weeks, Monday's clock-in has been moved an hour later."""
    records = every_day(
        {"clock_in": "14:00", "break_start": "18:00", "break_end": "18:30", "clock_out": "22:30"},
        shifts=[("14:00", "22:30")],
    )
    by_id = {punch["id"]: punch for punch in records["punches"]}
    for week in range(edited_weeks):
        by_id[f"clock_in-{week * 7}"]["at"] = f"{DATES[week * 7]}T15:00:00Z"
    return records


@functools.cache
def three_edits():
    """Makes a first run, and three that each find an edit. Returns their folder and reports."""
    return "edited", [report(eight_hour_days(weeks), "edited") for weeks in range(4)]


def write_daily_payslips(file):
    """Writes two payslips for each day, newest first. Together they pay eight regular hours."""
    slips = [{"from": day, "to": day, "regular": paid} for paid in ["9", "-1:00"] for day in DATES]
    pathlib.Path(file).write_text(json.dumps(slips[::-1]))


def check_readme_example():
    records = json.loads((demo / "records.json").read_text())
    lines = report(records, "kept")
    assert "2026-12-14 16:00 2:30 0:00 18:30 18:42 18:30 1" in lines, lines
    assert "2026-12-21 2:00 0:00 0:00 2:00 2:00 2:00 0" in lines, lines

    records["punches"][3]["at"] = "2026-12-14T17:00:00-05:00"
    lines = report(records, "kept")
    assert "2026-12-14 15:30 2:00 0:00 17:30 17:37 18:30 1" in lines, lines
    assert "2026-12-14T23:05:00" in pathlib.Path("kept/history.json").read_text()
    assert os.stat("kept/history.json").st_mode & 0o077 == 0

    lines = report(records, "kept", "--offline", "--payslips", demo / "payslips.json")
    assert "2026-12-01 to 2026-12-15 0:15 0:00 0:00 0:15" in lines, lines
    assert "Expected 10:00 2:00 0:00 12:00 12:00 1" in lines, lines

    lines = report(records, "kept", "--offline", "--since", "2026-12-23")
    assert lines[1] == "Showing the weeks from 2026-12-21", lines
    assert [line for line in lines if "2026-12-14" in line] == [
        "- The clock-out at Mall on Mon 2026-12-14 18:05 was changed to a clock-out at Mall on "
        "Mon 2026-12-14 17:00. Is that right?"
    ], lines


def check_an_edit_at_each_run():
    _, reports = three_edits()
    for edited_weeks, lines in enumerate(reports):
        cut = sum(line.endswith(" 40:00 15:00 0:00 55:00 55:00 56:00 1") for line in lines)
        whole = sum(line.endswith(" 40:00 16:00 0:00 56:00 56:00 56:00 0") for line in lines)
        assert (cut, whole) == (edited_weeks, WEEKS - edited_weeks)


def check_a_period_for_each_day():
    """The payslips pay no overtime, and don't know of the four hours that were edited away."""
    write_daily_payslips("daily.json")
    folder, _ = three_edits()
    shutil.copytree(folder, "daily")

    lines = report(eight_hour_days(4), "daily", "--payslips", "daily.json")
    assert f"All periods -{WEEKS * 16}:00 {WEEKS * 16 - 4}:00 0:00 -4:00" in lines
    assert [line[12:22] for line in lines if line.startswith("Payslip for ")] == DATES
    assert lines[lines.index("Not on any payslip") + 1] == "None."


def check_ten_settled_years():
    """Of the four edits to those years, only the one that the last run found is shown."""
    write_daily_payslips("settled.json")
    folder, _ = three_edits()
    shutil.copytree(folder, "settled")

    records, settled_weeks = eight_hour_days(4), WEEKS // 2
    whole = report(records, "settled", "--payslips", "settled.json")
    since = ["--since", DATES[settled_weeks * 7 + 6]]
    recent = report(records, "settled", "--offline", "--payslips", "settled.json", *since)
    assert recent[5 : recent.index("Shifts")] == whole[4 + settled_weeks : whole.index("Shifts")]
    shifts = recent[recent.index("Shifts") + 2 : recent.index("Questions") - 1]
    assert [line[4:14] for line in shifts] == DATES[settled_weeks * 7 :]
    assert sum("was changed" in line for line in recent) == 1


def check_questions_every_day():
    """Each day has a long break, work between two rostered shifts, and punches that came early."""
    records = every_day(
        {"clock_in": "14:00", "break_start": "18:00", "break_end": "21:00", "clock_out": "22:30"},
        shifts=[("14:00", "15:00"), ("18:00", "22:30")],
    )
    report(records, "doubtful")

    # This dates the first run before all of the punches that it saw.
    saved = pathlib.Path("doubtful/history.json")
    history = json.loads(saved.read_text())
    history["runs"][0]["at"] = "2005-01-01T00:00:00Z"
    saved.write_text(json.dumps(history))

    lines = report(records, "doubtful")
    per_day = {"lasted 3:00": 1, "between two rostered shifts": 1, "already there": 4}
    for words, count in per_day.items():
        assert sum(words in line for line in lines) == len(DATES) * count, words


def check_a_lone_punch_every_day():
    """The punch is nearer to the end of the shift that was given away than to that of Ann's own."""
    records = every_day(
        {"clock_out": "16:30"}, shifts=[("16:00", "22:30")], given_away=[("14:00", "15:00")]
    )
    lines = report(records, "lone")
    assert sum("has no clock-in" in line for line in lines) == len(DATES)
    assert not any("it has no punches" in line or "given away" in line for line in lines)


start_services()
check_readme_example()
check_an_edit_at_each_run()
check_a_period_for_each_day()
check_ten_settled_years()
check_questions_every_day()
check_a_lone_punch_every_day()
