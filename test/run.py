#!/usr/bin/env python3
# Runs the built program, $PROGRAM, against the demo's services over a real socket.
import datetime
import json
import os
import pathlib
import subprocess
import sys

demo = pathlib.Path(__file__).resolve().parent.parent / "demo"
sys.dont_write_bytecode = True
sys.path.insert(0, str(demo))
import services

services.start("records.json", int(os.environ["PORT"]))
for service in ["CLOCK", "ROSTER"]:
    os.environ[f"{service}_URL"] = f"http://127.0.0.1:{os.environ['PORT']}"
    os.environ[f"{service}_USER"] = "ann"
    os.environ[f"{service}_PASSWORD"] = "demo"


def report(records, folder, *options):
    """Returns the report's lines, with each run of spaces shortened to one."""
    pathlib.Path("records.json").write_text(json.dumps(records))
    command = [os.environ["PROGRAM"], demo / "rules.json", folder, *options]
    output = subprocess.run(command, check=True, stdout=subprocess.PIPE, text=True).stdout
    return [" ".join(line.split()) for line in output.splitlines()]


# The README's example.
records = json.loads((demo / "records.json").read_text())
lines = report(records, "kept")
assert "2026-12-14 16:00 2:30 0:00 18:30 18:42 18:30 1" in lines, lines
assert "2026-12-21 2:00 0:00 0:00 2:00 2:00 2:00 0" in lines, lines

records["punches"][3]["at"] = "2026-12-14T17:00:00-05:00"
lines = report(records, "kept")
assert "2026-12-14 15:30 2:00 0:00 17:30 17:37 18:30 1" in lines, lines
assert "2026-12-14T23:05:00" in pathlib.Path("kept/history.json").read_text()
assert os.stat("kept/history.json").st_mode & 0o077 == 0

lines = report(records, "kept", "--offline", "--payslips", demo / "payslips.json")
assert "2026-12-01 to 2026-12-15 0:15 0:00 0:00 0:15" in lines, lines
assert "Expected 10:00 2:00 0:00 12:00 12:00 1" in lines, lines

lines = report(records, "kept", "--offline", "--since", "2026-12-23")
assert lines[1] == "Showing the weeks from 2026-12-21", lines
assert [line for line in lines if "2026-12-14" in line] == [
    "- The clock-out at Mall on Mon 2026-12-14 18:05 was changed to a clock-out at Mall on "
    "Mon 2026-12-14 17:00. Is that right?"
], lines

# Far more than a season: twenty years of daily shifts, from a Monday, with an edit at each run.
records = {"punches": [], "shifts": [], "swaps": []}
for day in range(1040 * 7):
    date = datetime.date(2005, 1, 3) + datetime.timedelta(days=day)
    common = {"worker": "ann", "store": f"Store {day % 5}"}
    times = [f"{date}T{time}:00Z" for time in ["14:00", "18:00", "18:30", "22:30"]]
    records["shifts"].append({**common, "id": f"s{day}", "start": times[0], "end": times[3]})
    for kind, at in zip(["clock_in", "break_start", "break_end", "clock_out"], times):
        records["punches"].append({**common, "id": f"{kind}-{day}", "kind": kind, "at": at})

for edited_weeks in range(4):
    lines = report(records, "large")
    assert sum(line.endswith(" 40:00 15:00 0:00 55:00 55:00 56:00 1") for line in lines) == edited_weeks
    assert sum(line.endswith(" 40:00 16:00 0:00 56:00 56:00 56:00 0") for line in lines) == 1040 - edited_weeks
    clock_in = records["punches"][edited_weeks * 28]
    clock_in["at"] = clock_in["at"].replace("T14", "T15")

# Two payslips for each of those days, newest first. They pay every hour as regular time, and don't
# know of the four hours that were edited away.
dates = [str(datetime.date(2005, 1, 3) + datetime.timedelta(days=day)) for day in range(1040 * 7)]
payslips = [{"from": date, "to": date, "regular": hours} for hours in ["9", "-1:00"] for date in dates]
pathlib.Path("payslips.json").write_text(json.dumps(payslips[::-1]))
lines = report(records, "large", "--payslips", "payslips.json")
assert f"All periods -{1040 * 16}:00 {1040 * 16 - 4}:00 0:00 -4:00" in lines
assert [line[12:22] for line in lines if line.startswith("Payslip for ")] == dates
assert lines[lines.index("Not on any payslip") + 1] == "None."

# The last ten of those years. Of the four edits, only the one that the last run found is shown.
recent = report(records, "large", "--offline", "--payslips", "payslips.json", "--since", dates[520 * 7 + 6])
assert recent[5 : recent.index("Shifts")] == lines[4 + 520 : lines.index("Shifts")]
assert [line[4:14] for line in recent[recent.index("Shifts") + 2 : recent.index("Questions") - 1]] == dates[520 * 7 :]
assert sum("was changed" in line for line in recent) == 1

# The same years, where each day has a long break, work between two rostered shifts and punches that
# were already there at the first run.
for punch in records["punches"]:
    punch["at"] = punch["at"].replace("T15:00", "T14:00").replace("T18:30", "T21:00")
records["shifts"] = [
    {**shift, "id": shift["id"] + start, "start": shift["start"][:11] + start, "end": shift["end"][:11] + end}
    for shift in records["shifts"]
    for start, end in [("14:00:00Z", "15:00:00Z"), ("18:00:00Z", "22:30:00Z")]
]
report(records, "doubtful")
saved = pathlib.Path("doubtful/history.json")
history = json.loads(saved.read_text())
history["runs"][0]["at"] = "2005-01-01T00:00:00Z"
saved.write_text(json.dumps(history))
lines = report(records, "doubtful")
for words, per_day in [("lasted 3:00", 1), ("between two rostered shifts", 1), ("already there", 4)]:
    assert sum(words in line for line in lines) == 1040 * 7 * per_day, words

# The same years, with nothing but each day's clock-out. It's nearer to the end of the first shift,
# but that one was given away.
records["punches"] = [{**punch, "at": punch["at"].replace("T22:30", "T16:30")} for punch in records["punches"][3::4]]
records["swaps"] = [
    {"id": shift["id"], "from": "ann", "to": "bo", "status": "approved", "shift": shift}
    for shift in records["shifts"][::2]
]
for shift in records["shifts"][1::2]:
    shift["start"] = shift["start"].replace("T18:00", "T16:00")
lines = report(records, "lone")
assert sum("has no clock-in" in line for line in lines) == 1040 * 7
assert not any("it has no punches" in line or "given away" in line for line in lines)
