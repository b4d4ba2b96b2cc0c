# Reviews

## 2027-01-08, at a231597
I ran the built program against stand-in services and saved histories. I tried tied and doubled punches, swaps, clock changes, the years 1 and 9998, extreme rules, odd store names, ids and cursors, and bad dates and payslips. I also tried failing, slow and redirecting services, a change between pages, damaged and linked histories, lost output, and twelve runs at once. The 24 given cases pass. On 1,500 random histories in six zones, nothing panicked, the payslips' sections added up to the weekly table, and `--since` changed no figure.

### Bug: a shift with one punch is said to have none, if a shift that isn't yours is beside it
The hours aren't affected, but the report says something false about the shift that the worker has to take to payroll.

**Input.** The rules are `{"time_zone": "UTC"}`, and everything is at Mall on 2026-12-14. Ann traded shifts with Bo, and then forgot to clock out.
- Published for Ann: s1, 09:00 to 13:00.
- Approved swaps: s1 from Ann to Bo, and s2, 09:00 to 17:00, from Bo to Ann.
- Her only punch: a clock-in at 09:00.

**The right answer** is one question, about the missing clock-out, with 09:00 to 17:00 as the roster's times. That's her only shift that day, since an approved swap moves the whole of a shift (NOTES.md), and she clocked in at its store as it began.

**The program** sets her punch beside the shift that she gave away, counts two questions, and says that her own shift has no punches:

```text
  Mon 2026-12-14  09:00  ?    Mall   -       09:00-13:00 (given away in a swap)

  - Mall has no clock-out after the clock-in on Mon 2026-12-14 09:00. That time isn't counted. When was it? For reference, the roster had Mon 2026-12-14 09:00 to 13:00 (given away in a swap).
  - You were rostered at Mall for Mon 2026-12-14 09:00 to 17:00 (taken in a swap), but it has no punches. Nothing is counted. Did you work it?
```

These two also give "it has no punches":
- Her own shift is 09:00 to 17:00, a swap to take 09:30 to 13:00 is only pending, and her only punch is a clock-in at 09:20.
- She gave away 09:00 to 17:00 and took 13:00 to 17:00, and her only punch is a clock-out at 17:00.

### For the owner to decide
Each of these looks deliberate, or is a gap that README.md or NOTES.md names. I saw each one, and each could hurt a user.
1. **`--since` can hide the question about hours in a week that it shows.** Take a clock-in on Sun 2026-12-13 22:00, a break start at 23:50, no break end, and a clock-out on Monday at 06:00. With `--since 2026-12-14`, Monday's six hours aren't counted, and both "Expected hours" and "Questions" say "None." The only sign is `23:50-?` in Shifts.
2. **With `--since`, an edit to a settled week is shown by just one run.** I cut a settled shift by two hours, and that run's report couldn't be written (exit 5). The next run with `--since` showed no edit at all. It's still there without the option.
3. **If the roster can't be read, no punches are saved,** though the clock works. So a worker whose roster account closes first can no longer record punches or catch edits to them.
4. **"Before edits" misses a punch that's replaced under a new id.** A run at 09:30 saw a clock-in at 09:00, which was then replaced by one at 10:00, with a clock-out at 17:00. The removal is reported, but "Before edits" is 7:00 and not 8:00, and no line says that an hour was lost.
5. **One run with the computer's date set back marks punches as early for good.** With a saved run dated 2020, every punch that it saw gets "Who entered it?" in later reports, and `--since` doesn't hide those.
6. **Three punches at one time aren't always put in the order that fits.** Take a clock-in at 09:00, a break start at 12:00, and then a break end, a stray break start and a clock-out, all at 12:15. The report says that the 12:00 break has no end. With `paid_breaks_up_to` at 0:20, it counts 3:00 and not 3:15.
7. **A history with an edit at every run gets slow.** With daily runs that each find one, a year takes 0.1 s, five years 4 s, and twenty years 66 s and 2.6 GB. A seasonal worker is unlikely to get there.
