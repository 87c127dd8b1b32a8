# Notes

## Rules that must always hold
1. Every plan is priced on the same readings. For the batches that were taken, a call's bills are the same however the upload was batched, whenever the call was opened, and whatever other calls asked for.
2. A month that I've been shown never changes, so a late batch that would change it is refused as a `conflict`.
3. A late batch is taken whole or not at all, and never alters a reading that the meter already gave. Its `filled` is exactly the number of half hours that stopped being missing.
4. I'm told of every half hour that has no reading, and of no other.
5. An estimate never replaces a reading or passes for one: I'm told of every half hour that was estimated, and of no other.
6. A month whose total was used is billed, with nothing moved, for exactly that many watt-hours under every plan.
7. Each bill's parts add up to its total to the cent, and my bills add up to the annual cost.
8. Every plan that I ask about is ranked once, and never below a dearer one.
9. Moving an appliance neither makes nor loses a watt-hour.
10. An appliance that's moved runs wholly within the hours that I allow, and a night belongs to the day on which it begins.
11. My advice is never dearer than moving nothing, or than either order of placing would give by itself. It never moves an appliance that could have stayed where it was at no extra cost.
12. The runs that I'm advised to move are the ones that were priced.
13. The order in which I list appliances changes nothing but the order of their reports.
14. No other connection can see my readings or disturb my calls.
15. A connection is never ended as `idle` while the server has work to do for it.

## Other rules that a user would notice

### The year and its clock
- A year is twelve calendar months on the household's clock, and can't begin in the middle of one.
- A year whose clocks change by something other than whole half hours is refused.
- If the clocks go back over a month's first midnight, the repeated half hours are billed in the new month, but add no standing charge to it.
- Times in replies have the household's offset, or are in UTC if that offset isn't in whole minutes.

### Bills and rankings
- A day with neither a reading nor an estimate has no standing charge.
- Each part of a bill is rounded once a month, and half a cent goes away from zero. A part whose quantity is zero is left out.
- A bill may be negative. Credit isn't capped or carried over, and imports and exports aren't netted. Rates are taken to include any tax.
- Plans in one call need different names. Those that share a rank stay in the order given.

### Late readings
- A late batch with no `export_wh` exports nothing, so it conflicts with a reading that has exports.
- A late batch that runs past the upload is `invalid` even if only its `null`s run over, or it has a conflict too. Its message gives its first half hour that the upload hasn't passed. `"late": null` is invalid.
- Estimates that were shown count as changed if any half hour's would differ or be added, under the `within_weeks` and total of any call that showed the month. A late reading is taken if they'd all come out the same.

### Estimates
- An `estimate` of `null` is the same as none. Its `totals` may be empty and in any order, but not `null`.
- A scaled estimate may be above the limit on a half hour's reading.
- Where a clock change repeats a time and only the second is missing, it looks in other weeks like any other half hour, and doesn't copy the first from an hour before.
- The weeks that a month with a gap waits for are on the household's clock, so a clock change can make them an hour longer or shorter. It waits for them even if nearer readings have already settled its estimates.

### Finding an appliance's runs
- A run is found only if every half hour of it has a reading or an estimate whose imports cover its draw, after the loads that are before it in the first order have taken theirs. So a run that's already on solar power, even in part, isn't moved, and any saving from it is left out.
- If a clock change skips an appliance's usual start, it starts at that day's next half hour. If the day has none left, as for 23:30 in Greenland, there's no run, though the energy is still billed. If a change repeats the start, it starts the first time.
- Appliances may share a name.

### Moving them
- Allowed hours only say where a run may be moved to. One whose usual time is outside them needn't move.
- Where a clock change skipped a whole date, a night's "previous date" is the one on which that night really began. So in Samoa, which had no Friday, December 30, 2011, the small hours of Saturday go by Thursday.
- A run is never moved into a half hour that's unpriced, out of the year, or on top of another run of the same appliance, whether at that run's usual time or its new one. Different appliances may run together, and a run may move earlier in its day, or into another month.
- Of equally cheap times, a run takes the nearest to its usual one, and then the earlier.
- For the second order, every allowed half hour counts once, even if it's missing or on a day with no run.
- Within one order, a trial prices up to four schedules and starts from the cheapest. Appliances whose moves don't pay are put back one at a time, starting with the one that loses the most, and then in the order that placed them. The others keep their new times.
- A single run or month needn't pay. A run that has to stay, as on the year's last night or beside a gap, can keep up its month's peak, and that month's other moves are still advised.
- `moved_to` lists the commonest start first, and then the earlier on the clock.
- A run touches an estimate even in a half hour where its profile draws nothing.

### Calls and connections
- A request within the limits is carried out however long it takes.
- `id_in_use` refuses only the new request. The open call with that id goes on.
- An app that closes its sending side still gets every reply that its readings allow. A last line with no newline is ignored.
- The hour for reading replies also holds after `malformed` or `too_long`. A connection that's ending keeps its place on the server until its machine has received its replies, or it has gone.
- At a shutdown, calls that have their readings get up to ten seconds to finish. A connection that's still busy then is reset, with no `shutting_down`.
