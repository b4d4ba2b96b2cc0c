# Reviews

## 2027-01-08, at a231597
I ran the built program against stand-in services and saved histories. I tried tied and doubled punches, swaps, clock changes, the years 1 and 9998, extreme rules, odd store names, ids and cursors, and bad dates and payslips. I also tried failing, slow and redirecting services, a change between pages, damaged and linked histories, lost output, and twelve runs at once. The 24 given cases pass. On 1,500 random histories in six zones, nothing panicked, the payslips' sections added up to the weekly table, and `--since` changed no figure.

### Bug: a shift with one punch is said to have none, if a shift that isn't yours is beside it
The hours aren't affected, but the report says something false about the shift that the worker has to take to payroll.

**Input.** The rules are `{"time_zone": "UTC"}`, and everything is at Mall on 2026-12-14. Ann traded shifts with Bo, and then forgot to clock out.
- Published for Ann: s1, 09:00 to 13:00.
- Approved swaps: s1 from Ann to Bo, and s2, 09:00 to 17:00, from Bo to Ann.
- Her only punch: a clock-in at 09:00.

**The right answer** is one question, about the missing clock-out, with 09:00 to 17:00 as the roster's times. That's her only shift that day, since an approved swap moves the whole of a shift (NOTES.md), and she clocked in at its store as it began.

**The program** sets her punch beside the shift that she gave away, counts two questions, and says that her own shift has no punches:

```text
  Mon 2026-12-14  09:00  ?    Mall   -       09:00-13:00 (given away in a swap)

  - Mall has no clock-out after the clock-in on Mon 2026-12-14 09:00. That time isn't counted. When was it? For reference, the roster had Mon 2026-12-14 09:00 to 13:00 (given away in a swap).
  - You were rostered at Mall for Mon 2026-12-14 09:00 to 17:00 (taken in a swap), but it has no punches. Nothing is counted. Did you work it?
```

These two also give "it has no punches":
- Her own shift is 09:00 to 17:00, a swap to take 09:30 to 13:00 is only pending, and her only punch is a clock-in at 09:20.
- She gave away 09:00 to 17:00 and took 13:00 to 17:00, and her only punch is a clock-out at 17:00.

### For the owner to decide
Each of these looks deliberate, or is a gap that README.md or NOTES.md names. I saw each one, and each could hurt a user.
1. **`--since` can hide the question about hours in a week that it shows.** Take a clock-in on Sun 2026-12-13 22:00, a break start at 23:50, no break end, and a clock-out on Monday at 06:00. With `--since 2026-12-14`, Monday's six hours aren't counted, and both "Expected hours" and "Questions" say "None." The only sign is `23:50-?` in Shifts.
2. **With `--since`, an edit to a settled week is shown by just one run.** I cut a settled shift by two hours, and that run's report couldn't be written (exit 5). The next run with `--since` showed no edit at all. It's still there without the option.
3. **If the roster can't be read, no punches are saved,** though the clock works. So a worker whose roster account closes first can no longer record punches or catch edits to them.
4. **"Before edits" misses a punch that's replaced under a new id.** A run at 09:30 saw a clock-in at 09:00, which was then replaced by one at 10:00, with a clock-out at 17:00. The removal is reported, but "Before edits" is 7:00 and not 8:00, and no line says that an hour was lost.
5. **One run with the computer's date set back marks punches as early for good.** With a saved run dated 2020, every punch that it saw gets "Who entered it?" in later reports, and `--since` doesn't hide those.
6. **Three punches at one time aren't always put in the order that fits.** Take a clock-in at 09:00, a break start at 12:00, and then a break end, a stray break start and a clock-out, all at 12:15. The report says that the 12:00 break has no end. With `paid_breaks_up_to` at 0:20, it counts 3:00 and not 3:15.
7. **A history with an edit at every run gets slow.** With daily runs that each find one, a year takes 0.1 s, five years 4 s, and twenty years 66 s and 2.6 GB. A seasonal worker is unlikely to get there.

## 2027-01-08, a second review, at e5e2852
The code hasn't changed since the review above, so I looked elsewhere. I tried options in other orders and given twice, odd paths, addresses with a path or a query, odd passwords, proxy settings, other ways to write a time or a zone, and doubled names in JSON. I also tried compressed, empty and cut-off answers, signals, a save that runs out of room, a folder that's moved during a run, and histories with many runs.

I built 2,000 sets of shifts from known hours, in random zones, around clock changes, New Year and a leap day. The hours matched in all but 12, which were in zones where the program's zone data (2026f) differs from my model's older copy (2025b). Where no two punches shared a minute, dropping one always raised its question and never added time, and doubling one changed no total.

Both bugs are in the questions, and the hours follow NOTES.md. In each, the rules are `{"time_zone": "UTC"}`, everything is at Mall on 2026-12-14, and there are no swaps.

### Bug 1: "It's counted" is said of a shift that counts for nothing
**Input.** Ann is rostered for 09:00 to 13:00 and for 13:00 to 17:00. She forgot her first clock-in, so her punches are a clock-out at 13:00, a clock-in at 13:00 and a clock-out at 17:00.

**The right answer.** This is NOTES.md's own example, where "the afternoon is asked about and not counted". So nothing should tell her that her shift from 13:00 is counted, or that it isn't on her roster.

**The program** counts 0:00, and tells her both. It also says that the morning has no punches, though she clocked out as it ended:

```text
  - You were rostered at Mall for Mon 2026-12-14 09:00 to 13:00, but it has no punches. Nothing is counted. Did you work it?
  - Your shift at Mall from Mon 2026-12-14 13:00 isn't on your roster. It's counted. Does payroll know that you worked it?
  - Mall has no clock-in before the clock-out on Mon 2026-12-14 17:00. That time isn't counted. When was it? For reference, the roster had Mon 2026-12-14 13:00 to 17:00.
```

It can happen without a tie. With an empty roster, and only a break start at 12:00 and a break end at 12:30, the total is 0:00, and the report says "Your shift at Mall from Mon 2026-12-14 12:00 isn't on your roster. It's counted."

### Bug 2: a lone punch inside one of your shifts is set beside another that's already accounted for
This is like the first review's bug, but both shifts are the worker's own, and a question about missing hours is lost.

**Input.** Ann is rostered for 09:00 to 13:00 and for 13:30 to 17:30. She clocks in at 09:00 and out at 12:58. She forgets to clock in again, is sent home early, and clocks out at 14:55.

**The right answer** asks for the missing clock-in, with 13:30 to 17:30 as the roster's times, and asks about the 2:35 after her clock-out. NOTES.md says that rostered time after a clock-out "is asked about even if the shift lacks another punch". The program does just that if her first clock-out is at 13:00.

**The program** quotes the morning's times, says that the afternoon has no punches, and doesn't mention the 2:35:

```text
  Mon 2026-12-14  09:00  12:58  Mall   -       09:00-13:00
  Mon 2026-12-14  ?      14:55  Mall   -       09:00-13:00

  - You were rostered at Mall for Mon 2026-12-14 13:30 to 17:30, but it has no punches. Nothing is counted. Did you work it?
  - Mall has no clock-in before the clock-out on Mon 2026-12-14 14:55. That time isn't counted. When was it? For reference, the roster had Mon 2026-12-14 09:00 to 13:00.
```

A lone clock-in does the same. With shifts of 09:00 to 13:00 and 13:00 to 17:00, clock-ins at 11:15 and 13:02, and a clock-out at 17:00, the morning "has no punches".

### More for the owner to decide
These look deliberate, or follow from a rule in NOTES.md. I saw each one.
1. **A night on the clock can be counted with no question.** Ann is rostered for 17:00 to 21:00, and from 09:00 the next day. She forgets to clock out, so when she arrives she clocks out at 08:58 and in at 08:59. All 15:58 is counted, and "Questions" says "None.", because her clock-out came two minutes before the next rostered shift.
2. **If `--payslips` is given twice, the first file is ignored without a word.** With 8:00 worked, and one file that pays 7 hours and another that pays 1, the report says that she's 7:00 short. A worker with a file for each store could do this.
3. **`--offline` may never ask about the last shift's missing clock-out.** She clocks in at 09:00 for a shift that ends at 17:00, and her last run is at 23:30 that night. Weeks later, `--offline` still shows no hours and no questions, and a payslip that pays nothing is 0:00 short. The only sign is a `?` in Shifts.
4. **A punch that uploads late can make a cut look like a gain.** The 17:00 clock-out of a shift from 09:00 reaches the server after a run at 17:05, and is later changed to 15:00. The week shows a total of 6:00, and 0:00 "Before edits". The cut itself is listed under the edits.
5. **A doubled punch can cost hours if it shares its minute with another.** Take a clock-in at 16:35, a break start and a break end at 19:51, and a clock-out at 23:13. A second copy of the break start takes 3:22 off the total.
6. **Frequent runs take a lot of memory, even with no edits.** A report on hourly runs takes 136 MB after a year, 1.3 GB after three and 3.8 GB after five. Twenty years of daily runs take 2.4 GB. One season is fine.
7. **A FOLDER that's written `kept/.` is refused** with exit 4, even if it exists. `kept`, `kept/` and `.` all work.
