# Notes

## Rules that must always hold
1. Every minute that I worked is counted once, in one pay category, even across midnight or between stores.
2. Time only counts if it lies between two of my punches. Every missing punch gets a question, and is never filled in from the roster.
3. A punch that I've seen is never lost, whatever the server does later, and even if a run fails.
4. I'm told about every punch that was changed, removed or backdated since my last run.
5. Overtime and rounding follow my rules, and rounding never moves a punch by a whole step.
6. Only my own records are asked for, shown or saved, and each password only goes to its own service.
7. A punch that any run saw more than five minutes early is asked about for as long as the clock has it at that time, however old the history is.
8. With payslips, every expected minute is under exactly one period or under "Not on any payslip", in the same category as in the weekly table. Every payslip's hours are counted once, in its own period.
9. `--payslips` only adds its own sections, and `--since` only chooses what's shown. Neither changes what's fetched or saved, or any figure, even where rounding carries a hidden shift past the cutoff.

## Other rules that a user would notice

### Hours
- The expected hours follow the clock's current punches, since an edit may be a fair correction. Time that's clocked counts whether or not it was rostered.
- Punches are compared as instants, whatever zone a store is in.
- Seconds are dropped from a punch before it's rounded, and a time that's halfway between two steps goes to the later one.
- Overtime is worked out from rounded time, over all stores together. Paid breaks count toward it, and travel between stores doesn't. There's no holiday rate.
- If the clocks show `day_starts_at` twice, the workday begins the first time. If they skip it, it begins when they would have shown it.
- A break's length is taken without seconds and before rounding, both for the paid limit and for `longest_break`. One that's over the paid limit is wholly unpaid.

### Missing and tied punches
- In a shift with a missing punch, the stretches that have both of their punches still count. After two clock-ins in a row, time counts from the second. After two clock-outs, it counts up to the first.
- A clock-in at one store and a clock-out at another are two shifts that each lack a punch, so they're asked about and not counted.
- Punches with the same store and time are put in the order that fits the shift so far. Their ids and the later punches play no part. So with a clock-in and a clock-out at 13:00 and a clock-out at 17:00, the afternoon is asked about and not counted.
- The latest shift is the one that began last, at any store. Until it's older than `longest_shift`, the question about its missing clock-out asks "Were you still at work on" the time in "Records as of", in place of "When was it?". So does one that stops at a break start.

### The roster
- Only an approved swap moves a shift, and it moves the whole of it.
- A shift has its published times. One that wasn't published for you has those in its swaps, going by approved ones first, and then the earliest and longest.
- A clocked shift is set beside every rostered one that it overlaps, and it only overlaps those at its own store. It runs from its first punch to its last, and touching isn't overlapping, so a lone punch overlaps nothing.
- If it overlaps none, the guess that README.md describes is among those at its store that are within two hours, and that it could have reached but for a missing punch. A tie goes to the earliest.

### Questions
- A question counts in the week and the workday of the time that it's about. At equal times, those about a long break, work between rostered shifts and an early punch come last, in that order.
- A rostered shift is only asked about once it's over. Its time before a clock-in or after a clock-out is asked about even if the shift lacks another punch, unless the missing one could explain it.
- Extra time before or after a rostered shift isn't asked about. The time between two of yours at a store is, if none of yours there covers any of it, it's longer than `longest_break`, and it's all within one stretch of work there, from one punch to the next. That goes by exact times, before rounding.
- A punch that's dated after the run began isn't counted until a run after that time. Its shift lacks it meanwhile, and that's asked about too.
- A run saw a punch early if it saw its present id and exact time, whatever its kind and store were. The question names the first such run to be saved.

### Edits and the history
- Every run fetches all of the worker's records.
- A change to the roster is reported if the shift was yours, and had begun by the time that the change was noticed.
- Edits stay in every later report. Their effect is worked out with today's rules.
- A folder holds one worker's history, and is refused for another. A history that can't be read, or has no runs, is never overwritten.

### Input
- The date after `--since` is checked first, and then the rules, the payslips and the history are read, in that order. Each service's settings are checked just before signing in to it, the time clock first, and one that can't be used is named in the message.
- Times outside the years 1 to 9998 are refused.
- A payslip's figure needs digits on both sides of a point, and two after a colon. So ".5", "5.", "7:5", a "+", a space, a JSON number and a null are refused.
- The limit of 10,000 hours is on each figure as it's written, with either sign. Figures go to the nearest minute before they're added together, and their sum has no limit. Two payslips that are exactly alike are both counted.
- The date after `--since` is a workday's own date, whenever that workday begins, and its week may begin in the year 0.
- A time that's exactly at the cutoff isn't before it, even if it's the end of a shift. The time after "Were you still at work on" is one of a question's times.
