# Reviews

## 2027-01-08, after late readings (965408d)
**I found no bug.** All of this was tried on the built server.

- **About 230 random years against a model of my own,** in 15 time zones, with clock changes at midnight, by half an hour and by a whole day. Each mixed uploads, late batches, comparisons, trials, estimates, totals and cancels. Bills, gaps, estimates, `filled`, and each refusal's code and half hour agreed, and no shown month changed. Havana and Casablanca differed in 2026, where my time zone data is older than the server's, and agreed in 2020 and 2023.
- **About 100 odd requests:** repeated and unknown fields, odd numbers, names and times, deep nesting, and the first and last years.
- **Connections:** a whole year sent late, backwards and one half hour at a time with no reply read (3.5 s), a closed sending side, a line that's too long, a shutdown, and a household beside twelve heavy trials (answered within 10 ms).
- **Trials:** the largest readings, rates and loads, and 100 households with peak charges against a search of fixed timers. In the 60 that I looked at closely, the advice was never more than 230 cents a year dearer.

I didn't wait out the one-hour timeouts, or run the server out of memory.

### For the owner to decide
README.md or NOTES.md allows each of these, but each could hurt a user. Years are from 2026-01 in UTC, at 100 Wh a half hour.

1. **An open comparison refuses the late readings that the ticket is about, near a month's end.** Open a comparison, upload January 1 to 29 and February 2, and send January 30 to February 1 late. That's a `conflict`, and January stays two days short until the app reconnects. After `finish`, an open comparison blocks every gap in the year. A month that hasn't been shown can be blocked too: with January 19, January 26 and February 2 missing, once January is shown with `within_weeks` 1, February 2 is refused. Should a new call be able to show a corrected month? This is the open question in NOTES.md.
2. **The same lines can be taken or refused, depending on their timing.** Open a comparison, and send the year with March 10 missing, and then the ticket's late batch. In one write, it had `filled` 2, ten times out of ten. With 0.2 s between the two, it was a `conflict` every time, since March had gone out by then. So an app can work in testing and fail on a slower link. Is that acceptable?
3. **A total is ignored with no reason given.** In README.md's estimate example, January costs 4,560 cents. Upload 1,151 readings in place of 1,152, and one half hour has nothing to copy, so the whole total is dropped and January costs 3,718. A total that's typed in kWh (182) is dropped too. The only sign is that `scaled_months` leaves the month out. Should the reply say which totals weren't used, and why?
4. **A late batch that forgets `export_wh` can't be corrected.** It fills a solar household's gap with no exports, and the same batch with its exports is then a `conflict`. Should it be refused where the year has exports?
5. **Gaps can change the winner, even with estimates.** Take 20 a kWh and 100 a day, against 40 a kWh and 10 a day. The first wins the whole year, by 71,540 to 73,730. With 00:00 to 03:00 missing every night there's nothing to copy, and the second wins, by 64,970 to 67,160. The gaps are stated. Should a ranking also warn that they could decide it?
6. **A run that's one watt-hour under its profile isn't found.** With `profile_wh` [1000, 1000] and readings of 999 and 1,000, all 365 runs are `not_found` and the saving is 0. That matters where an appliance is nearly all of a half hour's use. Should there be some tolerance?
