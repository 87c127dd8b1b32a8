# Notes

## Open questions
- **Should an unfinished line cut off a running call?** The ticket on `idle` keeps the two minutes for a line, but also says that a connection is never ended as `idle` while the server has work to do for it. Where they clash, the work is finished first, and the connection ends then if the line still hasn't arrived.
- **Has an app gone if its device drops off the network without a word?** One that closes its connection or exits gives up its place promptly. But until TCP gives up on a silent device, the server can't tell it from one that's reading late, so it keeps its place while replies are waiting for it. The alternative is a short limit on late reading.

## Rules that must always hold
1. Every plan is priced on the same readings, and a month that I've been shown never changes.
2. I'm told of every half hour that has no reading, and of no other.
3. Each bill's parts add up to its total to the cent, and my bills add up to the annual cost.
4. Every plan that I ask about is ranked once, and never below a dearer one.
5. Moving an appliance neither makes nor loses a watt-hour.
6. An appliance that's moved runs wholly within the hours that I allow, and a night belongs to the day on which it begins.
7. I'm never advised to move appliances for a year that costs me more, or to move one that could have stayed where it was at no extra cost.
8. The runs that I'm advised to move are the ones that were priced.
9. No other connection can see my readings or disturb my calls.
10. An estimate never replaces a reading or passes for one: I'm told of every half hour that was estimated, and of no other.
11. For the batches that were taken, a call's bills are the same however the upload was batched, whenever the call was opened, and whatever other calls asked for.
12. A month whose total was used is billed, with nothing moved, for exactly that many watt-hours under every plan.
13. A late batch never alters a reading that the meter already gave.
14. A late batch is taken whole or not at all, and `filled` is exactly the number of half hours that stopped being missing.
15. A connection is never ended as `idle` while the server has work to do for it.
16. My advice is never dearer than either order of placing would give by itself.
17. The order in which I list appliances never changes the result.
18. A late batch that would change a month that I've been shown is refused, as a `conflict`.

## Other rules that a user would notice
- A year is twelve calendar months on the household's clock, and can't begin in the middle of one. It ends with its connection, so an app that reconnects uploads again.
- A month has been shown once any call on the connection has sent its bills, even if that call has since ended or been canceled. A trial's first outcome shows all twelve. An open call that hasn't sent them yet, and the coverage in `finished`, show nothing.
- A month's estimates are part of what was shown. So a late reading in a later month is refused if it would change one of them or add one, under the `within_weeks` and total of any call that showed the month. It's taken if they'd all come out the same, half hour by half hour.
- A late batch that isn't wholly before the upload is `invalid`, even if only its `null`s run over, or it has a conflict too. Its message gives its first half hour that the upload hasn't passed. `"late": null` is invalid.
- A late batch with no `export_wh` exports nothing, so it conflicts with a reading that has exports.
- Missing periods are estimated only for a call that asks. A half hour with neither a reading nor an estimate costs nothing under any plan, and a day with neither has no standing charge. A half hour with a `null` export is missing, so the import that was sent for it isn't billed or copied.
- Where a clock change repeats a time and only the second is missing, it looks in other weeks like any other half hour, and doesn't copy the first from an hour before.
- The weeks that a month with a gap waits for are on the household's clock, so a clock change can make them an hour longer or shorter. It waits for all of them, even if nearer readings have already settled its estimates, unless late readings leave it with no gap.
- An `estimate` of `null` is the same as none. Its `totals` may be empty and in any order, but not `null`.
- A scaled estimate may be above the limit on a half hour's reading.
- A tier adds to the band's rate, or takes from it, for the part of the month's imports that falls in that tier.
- Each part of a bill is rounded once a month to the nearest cent, with halves going away from zero. A part whose quantity is zero is left out.
- A bill may be negative. Credit isn't capped or carried over, and imports and exports aren't netted. Rates are taken to include any tax.
- Plans that cost the same share a rank, and stay in the order given. Plans in one call need different names.
- A trial needn't find the cheapest schedule. A much cheaper one may exist, which can change the ranking. For each of two orders of placing, it prices up to four good ones, starts from the cheapest, and puts back the moves that don't pay. It then gives the cheaper advice, or the first order's if they cost the same.
- Where a clock change skipped a whole date, a night's "previous date" is the one on which that night really began. So in Samoa, which had no Friday, December 30, 2011, the small hours of Saturday go by Thursday.
- Allowed hours only say where a run may be moved to. One whose usual time is outside them needn't move.
- The first order places appliances by their highest half hour's draw, largest first, and then by name. Names are compared character by character, by Unicode code point, and one comes before any longer name that begins with it. Appliances may share a name. Their order in the request only decides the order of their reports.
- The second order places them by how many of the year's half hours each is allowed, fewest first, and then by the first order. Every allowed half hour counts once, even if it's missing or on a day with no run.
- A run is found only if every half hour of it has a reading or an estimate whose imports cover its draw, after the loads that are before it in the first order have taken theirs, whichever order places it. So a run that's already on solar power, even in part, isn't moved, and any saving from it is left out.
- A run is never moved into a half hour that's unpriced, out of the year, or on top of another run of the same appliance, whether at that run's usual time or its new one. Different appliances may run together, and a run may move into another month.
- An appliance's moves have to pay over the year, but a single run or month needn't. A run that has to stay, as on the year's last night or beside a gap, can keep up its month's peak, and that month's other moves are still advised.
- Appliances whose moves don't pay are put back one at a time, starting with the one that loses the most, and then in the order that placed them. The others keep their new times.
- Of equally cheap times, a run takes the nearest to its usual one, and then the earlier.
- A run touches an estimate even in a half hour where its profile draws nothing.
- `moved_to` lists the commonest start first, and then the earlier on the clock.
- If a clock change skips an appliance's usual start, it starts at that day's next half hour. If the day has none left, as for 23:30 in Greenland, there's no run, though the energy is still billed. If a change repeats the start, it starts the first time.
- If the clocks go back over a month's first midnight, the repeated half hours are billed in the new month, but add no standing charge to it.
- A year whose clocks change by something other than whole half hours is refused.
- Times in replies have the household's offset, or are in UTC if that offset isn't in whole minutes.
- The limits are far above a household's needs, and a request within them is carried out however long it takes. README.md gives what they can cost.
- `id_in_use` refuses only the new request. The open call with that id goes on.
- An app that closes its sending side still gets every reply that its readings allow. A last line with no newline is ignored.
- A connection may be silent for an hour after its last request or the last reply to it, whichever is later. A call that's only waiting for readings doesn't keep it alive.
- A connection may leave its replies unread for an hour, even after it has closed its sending side, or been ended as `malformed` or `too_long`. It keeps its place on the server until its machine has received them, or it has gone.
- A line has two minutes to arrive, or until the server has no work left for its connection, if that's later.
- At a shutdown, calls that have their readings get up to ten seconds to finish. A connection that's still busy then is reset, with no `shutting_down`.
