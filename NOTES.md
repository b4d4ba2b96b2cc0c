# Notes

## Open questions about the spec
- **Which services?** The spec names no product, so the program defines a small API of its own, which README.md describes. A real employer's services will need an adapter.
- **Which version of an edited punch counts?** The expected hours follow the clock's current punches, since an edit may be a fair correction. The hours before any edits are shown beside them.
- **Is there a holiday rate?** The spec only speaks of overtime and rounding, so the pay categories are regular, overtime and double time.
- **Can a shift begin at one store and end at another?** It's taken as two shifts that each lack a punch, so it's asked about and not counted.
- **Can stores be in different time zones?** Their punches are compared as instants, but days and weeks follow the one zone in the rules.

## Rules that must always hold
1. Every minute that I worked is counted once, in one pay category, even across midnight or between stores.
2. Time only counts if it lies between two of my punches. A missing punch becomes a question, and is never filled in from the roster.
3. A punch that I've seen is never lost, whatever the server does later, and even if a run fails.
4. I'm told about every punch that was changed, removed or backdated since my last run.
5. Overtime and rounding follow my rules, and rounding never moves a punch by a whole step.
6. Only my own records are asked for, shown or saved, and each password only goes to its own service.
