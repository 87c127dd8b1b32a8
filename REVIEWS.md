# Reviews

## 2027-01-08, after late readings (965408d)
**I found no bug.** All of this was tried on the built server.

- **About 230 random years against a model of my own,** in 15 time zones, with clock changes at midnight, by half an hour and by a whole day. Each mixed uploads, late batches, comparisons, trials, estimates, totals and cancels. Bills, gaps, estimates, `filled`, and each refusal's code and half hour agreed, and no shown month changed. Havana and Casablanca differed in 2026, where my time zone data is older than the server's, and agreed in 2020 and 2023.
- **About 100 odd requests:** repeated and unknown fields, odd numbers, names and times, deep nesting, and the first and last years.
- **Connections:** a whole year sent late, backwards and one half hour at a time with no reply read (3.5 s), a closed sending side, a line that's too long, a shutdown, and a household beside twelve heavy trials (answered within 10 ms).
- **Trials:** the largest readings, rates and loads, and 100 households with peak charges against a search of fixed timers. In the 60 that I looked at closely, the advice was never more than 230 cents a year dearer.

I didn't wait out the one-hour timeouts, or run the server out of memory.

### For the owner to decide
README.md or NOTES.md allows each of these, but each could hurt a user. Years are from 2026-01 in UTC, at 100 Wh a half hour.

1. **An open comparison refuses the late readings that the ticket is about, near a month's end.** Open a comparison, upload January 1 to 29 and February 2, and send January 30 to February 1 late. That's a `conflict`, and January stays two days short until the app reconnects. After `finish`, an open comparison blocks every gap in the year. A month that hasn't been shown can be blocked too: with January 19, January 26 and February 2 missing, once January is shown with `within_weeks` 1, February 2 is refused. Should a new call be able to show a corrected month? This is the open question in NOTES.md.
2. **The same lines can be taken or refused, depending on their timing.** Open a comparison, and send the year with March 10 missing, and then the ticket's late batch. In one write, it had `filled` 2, ten times out of ten. With 0.2 s between the two, it was a `conflict` every time, since March had gone out by then. So an app can work in testing and fail on a slower link. Is that acceptable?
3. **A total is ignored with no reason given.** In README.md's estimate example, January costs 4,560 cents. Upload 1,151 readings in place of 1,152, and one half hour has nothing to copy, so the whole total is dropped and January costs 3,718. A total that's typed in kWh (182) is dropped too. The only sign is that `scaled_months` leaves the month out. Should the reply say which totals weren't used, and why?
4. **A late batch that forgets `export_wh` can't be corrected.** It fills a solar household's gap with no exports, and the same batch with its exports is then a `conflict`. Should it be refused where the year has exports?
5. **Gaps can change the winner, even with estimates.** Take 20 a kWh and 100 a day, against 40 a kWh and 10 a day. The first wins the whole year, by 71,540 to 73,730. With 00:00 to 03:00 missing every night there's nothing to copy, and the second wins, by 64,970 to 67,160. The gaps are stated. Should a ranking also warn that they could decide it?
6. **A run that's one watt-hour under its profile isn't found.** With `profile_wh` [1000, 1000] and readings of 999 and 1,000, all 365 runs are `not_found` and the saving is 0. That matters where an appliance is nearly all of a half hour's use. Should there be some tolerance?

## 2027-01-08, a second look (c492cbf)
**I found three bugs.** All of this was tried on the built server, where the last review didn't look.

- **Real waits:** silence, a part of a line, and replies left unread for 20 s to 58 minutes, with the sending side open and closed, and a trial of over an hour (bugs 2 and 3).
- **Trials:** appliances that tie (bug 1), and 400 noisy households, each against 25 narrower sets of allowed hours (point 1). About 4,900 random trials, with extreme rates, day-long loads and the oddest clock changes, had no panic, and their unshifted costs matched a comparison's.
- **All 598 time zones,** three years each, against Python for each hour's energy and each day's standing charge. All agreed but Moldova in 2024 and later, and Morocco, Western Sahara and parts of Canada from 2037. I put that down to Python's older time zone data, but couldn't check it.
- **Running out:** a full server, and memory at `STET_MEMORY=200M`. Only the large connections were reset, and a household beside them kept its year. A trial stopped within seconds of its app leaving, and a shutdown and restart during one went as NOTES.md says.

### Bugs
Years are from 2026-01 in UTC, and costs are in cents.

1. **Appliances that tie aren't always placed by name, and that can change the winner.** Every day imports 2,000 Wh at 18:00 and at 20:00, and nothing else. Send:

   ```json
   {"id":1,"call":"shift","plans":[{"name":"flat","cents_per_kwh":32},{"name":"night","cents_per_kwh":30,"bands":[{"name":"n","hours":{"to":"07:00"},"cents_per_kwh":10}],"peak_charges":[{"name":"p","cents_per_kw":500}]}],"loads":[{"name":"heater","profile_wh":[2000],"usual_start":"18:00","allowed":[{"from":"00:00","to":"00:30"}]},{"name":"heater 2","profile_wh":[2000],"usual_start":"20:00","allowed":[{}]}]}
   ```

   - **Right:** NOTES.md places appliances with the same highest draw "by name", so `heater` takes 00:00 and `heater 2` takes 00:30. `night` wins, by 38,680 to 46,720. That's the reply when the second is named `heater2`.
   - **Seen:** `heater 2` takes 00:00, and `heater` keeps all 365 runs. `night` costs 53,240, and `flat` wins. The name `heater (garage)` does the same. Where the readings cover only one of the two, it's `heater` that's `not_found`.

2. **An app that closes its sending side, and reads six minutes later, loses replies.** Upload the whole year at 100 Wh a half hour, and open a comparison of 100 plans, `{"name":"p0","cents_per_kwh":25}` to `p99`. Call `shutdown(SHUT_WR)`, wait 360 s, and read.
   - **Right:** twelve months and the ranking. NOTES.md says that such an app "still gets every reply that its readings allow", and that replies may be left unread for an hour.
   - **Seen:** six months, and then a reset, with no error and no ranking. It was the same in all five tries from 6 to 58 minutes. With 60 plans it got eleven months, with 150 four, and a trial of 100 plans gave 53 outcomes. Nothing was lost after four minutes, with the sending side left open, or with 30 plans or 200 and more. This was on Linux over loopback, so the sizes may differ elsewhere.

3. **A trial that's still running is ended as `idle` after an hour.** Upload the whole year at 100,000 Wh a half hour, open a trial of 1,000 plans, and read its replies as they come. Each plan had one band and 12 peak charges. There were 16 loads of 24 half hours, each allowed `{"from":"03:00","to":"03:30"}` 15 times and then `{}`. The server had one core, which two more such trials shared.
   - **Right:** 1,000 outcomes and the ranking. NOTES.md says that a request within the limits "is carried out however long it takes". It also limits silence to an hour, but this app was only waiting for its answer, and no page says that it has to keep talking.
   - **Seen:** eight outcomes about every 40 s, and then, after 672 of them and 61 minutes, `idle` ("the connection was silent for too long"). There was no ranking, and the year went with the connection. It takes a trial far beyond a household's needs, or a very busy server.

### For the owner to decide
README.md or NOTES.md allows each of these, but each could hurt a user. Every half hour imports 100 Wh, and the appliances add to that.

1. **Allowing an appliance more hours can make the advice much dearer, and not just in a close ranking.** A car draws [3500, 3500, 3500, 3500] at 19:00, and a heater draws [1500, 1500] at 17:00 and is allowed 22:00 to 02:00. `flat` is 20 a kWh. `night` is 30, with 8 until 07:00 and a peak charge of 700 a kW. With the car allowed 02:00 to 07:00, `night` wins, by 151,811 to 159,140. Allowed 18:00 to 07:00, the car takes the heater's only cheap hours, and `night` loses at 175,835. Of the 400 households, 8 missed over 1,000 a year, and the worst 13,257. Should a trial try other orders, or warn that it may be far from the cheapest?
2. **A run can be moved to before the appliance is there to run.** A car comes home and draws [3500] at 15:00, and is allowed 15:00 to 07:00. With a cheap band until 07:00, all 365 runs go to 06:30 of that same morning, since that's nearer than midnight. `moved_to` doesn't say which day is meant. Should a load be able to say "only later"?
3. **A plan with cheap weekends gets little credit from a trial.** A washer draws [1000] at 10:00 on Fridays and is allowed at any time. With weekends free, all 52 runs are kept and the saving is 0, since Saturday is over 12 hours away. Should a load be able to set its own reach?
4. **A band inside an earlier one is ignored with no warning.** With 23:00 to 07:00 at 10 listed before 02:00 to 05:00 at 1, the second prices nothing and is on no bill. Should a band that can never apply be refused, as a misspelled field is?
