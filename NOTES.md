# Notes

## Open questions about the spec
- Should a shift that was clocked at another store count as overlapping a rostered one, when choosing which a lone punch was for? The ticket doesn't name the store. It's taken not to, since the rostered shift would still be said to have no punches.
- Should the question about work between two rostered shifts also be dropped if rounding takes all of that time away? It says "It's counted" too, which can be wrong if `longest_break` is shorter than two rounding steps. The ticket only names the unrostered shift's question, so this one still goes by exact times.

## Rules that must always hold
1. Every minute that I worked is counted once, in one pay category, even across midnight or between stores.
2. Time only counts if it lies between two of my punches. Every missing punch gets a question, and is never filled in from the roster.
3. A punch that I've seen is never lost, whatever the server does later, and even if a run fails.
4. I'm told about every punch that was changed, removed or backdated since my last run.
5. Overtime and rounding follow my rules, and rounding never moves a punch by a whole step.
6. Only my own records are asked for, shown or saved, and each password only goes to its own service.
7. A punch that any run saw more than five minutes early is asked about for as long as the clock has it at that time, however old the history is.
8. With payslips, every expected minute is under exactly one period or under "Not on any payslip", in the same category as in the weekly table.
9. Every payslip's hours are counted once, in its own period.
10. Payslips never change the rest of the report or what's saved.
11. Every figure that's shown with `--since` is the same as it is without it, even where rounding carries a hidden shift past the cutoff.
12. `--since` never changes what's fetched or saved.

## Other rules that a user would notice
- The expected hours follow the clock's current punches, since an edit may be a fair correction.
- The pay categories are regular, overtime and double time. There's no holiday rate.
- Punches are compared as instants, whatever zone a store is in. Days and weeks follow the one zone in the rules.
- Seconds are dropped from a punch before it's rounded, and a time that's halfway between two steps goes to the later one.
- Overtime is worked out from rounded time, over all stores together. Paid breaks count toward it, and travel between stores doesn't.
- If the clocks show `day_starts_at` twice, the workday begins the first time. If they skip it, it begins when they would have shown it.
- A break's length is taken without seconds and before rounding, both for the paid limit and for `longest_break`. One that's over the paid limit is wholly unpaid.
- In a shift with a missing punch, the stretches that have both of their punches still count.
- After two clock-ins in a row, time counts from the second. After two clock-outs, it counts up to the first.
- A clock-in at one store and a clock-out at another are two shifts that each lack a punch, so they're asked about and not counted.
- Punches with the same store and time are put in the order that fits the shift so far. Their ids and the later punches play no part. So with a clock-in and a clock-out at 13:00 and a clock-out at 17:00, the afternoon is asked about and not counted.
- The latest shift is the one that began last, at any store. Until it's older than `longest_shift`, the question about its missing clock-out asks "Were you still at work on" the time in "Records as of", in place of "When was it?". So does one that stops at a break start.
- A punch that's dated after the run began is asked about, and isn't counted until a run after that time. Its shift lacks it meanwhile, and that's asked about too.
- From then on, it's asked about if a saved run saw its present id and exact time more than five minutes early, whatever its kind and store were. A run's time is when it began, and the first such run to be saved is named.
- A question counts in the week and the workday of the time that it's about. At equal times, those about a long break, work between rostered shifts and an early punch come last, in that order.
- Time that's clocked counts whether or not it was rostered. A shift that isn't on the roster is asked about if, taken alone, it counts for at least a minute after rounding. Extra time before or after one that is rostered isn't.
- The time between two of your rostered shifts at a store is asked about if none of yours there covers any of it, it's longer than `longest_break`, and it's all within one stretch of work there, from one punch to the next. That goes by exact times, before rounding. The time still counts.
- Rostered time before a clock-in or after a clock-out is asked about even if the shift lacks another punch, unless the missing one could explain it.
- A clocked shift is set beside every rostered one that it overlaps at its store. It runs from its first punch to its last, and touching isn't overlapping, so a lone punch overlaps nothing.
- If it overlaps none, it's set beside one there that's within two hours, and that it could have reached but for a missing punch. Yours come first, then one that no other clocked shift overlaps, then the nearest, and then the earliest.
- Only an approved swap moves a shift, and it moves the whole of it. A rostered shift is only asked about once it's over.
- A shift has its published times. One that wasn't published for you has those in its swaps, going by approved ones first, and then the earliest and longest.
- A new punch is reported as added afterward if its time isn't later than the previous run. So a store's clock that uploads late looks the same as a manager's addition.
- A change to the roster is reported if the shift was yours, and had begun by the time that the change was noticed.
- Edits stay in every later report. Their effect is worked out with today's rules.
- Every run fetches all of the worker's records. If a service drops old punches, they're reported as removed.
- If either service fails, there's no report and nothing is saved.
- A folder holds one worker's history, and is refused for another. A history that can't be read, or has no runs, is never overwritten.
- Times outside the years 1 to 9998 are refused.
- A setting that can't be used is named in the message. Each service's settings are checked just before signing in to it, the time clock first.
- A payslip's figure needs digits on both sides of a point, and two after a colon. So ".5", "5.", "7:5", a "+", a space, a JSON number and a null are refused.
- The limit of 10,000 hours is on each figure as it's written, with either sign. Figures go to the nearest minute before they're added together, and their sum has no limit.
- Two payslips that are exactly alike are both counted.
- A period is over from the moment that the workday after its last one begins.
- The payslips are read after the rules, and before the history.
- With `--since`, "Edits since the last run" lists every edit to a punch, by rule 4. Its edits to the roster and its lines about hours follow the cutoff, and so does an edit to a punch once it's under "Earlier edits".
- With `--since`, a punch that a run saw more than five minutes early is asked about in any week, by rule 7, even if it's still to come. That doesn't bring back its week's row or its shift.
- `--since` shows any other question of an earlier week just if a time in its text is at or after the cutoff. That includes the roster's times, and the one after "Were you still at work on". Shown or not, it counts in its own week and in the payslips' sections, and it doesn't bring back that week's row or a shift.
- A time that's exactly at the cutoff isn't before it, even if it's the end of a shift.
- The date after `--since` is a workday's own date, whenever that workday begins. It's checked before any file is read, and its week may begin in the year 0.
