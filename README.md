# One Year Many Tariffs

A TCP server that prices a year of a household's half-hourly electricity readings under many plans at once. It streams each month's bills while the upload is still arriving, ranks the plans by annual cost, and tries moving appliances to cheaper hours. If asked, it estimates the half hours that are missing.

    stet build
    tmp/main --listen 127.0.0.1:9000

It saves nothing, and has no sign-in or TLS, so run it on a network that you trust. Its time zone data is built in, so updating the machine's has no effect. If a zone's rules change, rebuild it with a newer Stet.

## Try it
In bash, with the server running:

```bash
plans='[{"name":"flat","cents_per_kwh":25},{"name":"night","cents_per_kwh":30,"bands":[{"name":"cheap","hours":{"from":"00:00","to":"05:00"},"cents_per_kwh":10}]}]'
exec 3<>/dev/tcp/127.0.0.1/9000
cat >&3 <<END
{"id":1,"call":"begin","first_month":"2026-01","time_zone":"Europe/London"}
{"id":2,"call":"compare","plans":$plans}
{"id":3,"call":"readings","from":"2026-01-31T23:00:00Z","import_wh":[1500,500,0,0]}
{"id":4,"call":"finish"}
{"id":5,"call":"shift","plans":$plans,"loads":[{"name":"dishwasher","profile_wh":[1500,500],"usual_start":"23:00","allowed":[{"from":"22:00","to":"07:00"}]}]}
END
grep -m2 ranking <&3
```

Call 2's ranking has `flat` at 50 cents and `night` at 60. In call 5's, which may arrive first, the dishwasher has moved to midnight, and `night` wins at 20.

## The protocol
Each request and reply is one line of JSON. A connection has one year, which no other can see. The year ends with the connection, so an app that reconnects uploads again. A request has an integer `id` and a `call`, and each of its replies has that `id` and a `reply`. Many calls can be open at once, and their replies are interleaved.

| Call | Fields | Replies |
|-|-|-|
| `begin` | `first_month`, and an IANA `time_zone` | `begun`, with the year's `from`, `to` and `half_hours` |
| `readings` | `from` (RFC 3339), `import_wh`, and optionally `export_wh` and `late` | `accepted`, with the `next` half hour, the number of `finished_months`, and for a late batch the number `filled` |
| `finish` | | `finished`, with the year's coverage |
| `compare` | `plans`, and optionally `estimate` | `opened`, a `month` as each is finished, and a `ranking` |
| `shift` | `plans`, `loads`, and optionally `estimate` | `opened`, and once the year is finished, an `outcome` for each plan and a `ranking` |
| `cancel` | `target`, an open call's id | `ok`, after that call's error `canceled` |

**Readings** are whole watt-hours for consecutive half hours, and batches come in order of time, unless they're [late](#late-readings). A half hour is missing if it's skipped, or is `null` in either list. A month is finished when the upload reaches its end. `finish` leaves the rest of the year missing, and isn't needed after the last half hour.

**A plan** needs only `name` and `cents_per_kwh`. Rates may have four decimal places, and all but a peak charge's may be negative. This one has every field (send it on one line):

```json
{"name": "everything", "cents_per_day": 45.5, "cents_per_kwh": 30,
 "bands": [{"name": "night", "hours": {"from": "23:00", "to": "07:00"}, "cents_per_kwh": 12.25}],
 "tiers": [{"name": "heavy use", "above_kwh": 300, "extra_cents_per_kwh": 5}],
 "peak_charges": [{"name": "winter", "hours": {"months": [12, 1, 2]}, "cents_per_kw": 400}],
 "export_cents_per_kwh": 8,
 "export_bands": [{"name": "weekend", "hours": {"days": ["sat", "sun"]}, "cents_per_kwh": 3}]}
```

- A half hour is priced by the first band that covers it, or else at the plan's own rate. Exports are credited in the same way.
- A tier covers the month's imports from its threshold up to the next tier's, and its rate is on top of the band's.
- A peak charge is on the month's highest half hour of imports within its hours, where 1 kWh counts as 2 kW.
- Hours are on the household's clock, in whole half hours, from `from` up to `to`, and may run through midnight. A field that's left out doesn't narrow them, so `{}` is always.

**A load** has a `name`, a `profile_wh` with what it draws in each half hour of a run, a `usual_start`, and a list of `allowed` hours. It runs daily, unless it has `days` or `months`, which name the dates of its usual starts. Under each plan, each run is moved whole to the cheapest allowed time within 12 hours of its usual one, or else stays. Where that raises a half hour's use above what was metered, the extra comes first from solar power that would have been exported. An appliance is only moved if the year would cost at least a cent more with all of its runs back at their usual times, and the others moved as advised. The order in which loads are listed doesn't change the result.

**A trial tries two orders,** since runs are placed one at a time and can affect each other, as through a peak charge:

1. The appliance with the highest half hour's draw goes first. Ties go by name, compared by Unicode code point, with a name before any longer one that begins with it.
2. The appliance that's allowed the fewest of the year's half hours goes first. Ties go by the first order.

It gives whichever advice is cheaper once the moves that don't pay have been put back, or the first order's if they cost the same. Where the readings can't show every appliance's run, the first order always decides which are found. **A much cheaper schedule may still exist,** so allowing more hours can still give dearer advice, and another winner.

**A plan's hours and a load's differ after midnight.** They're written alike, but take `{"from": "22:00", "to": "07:00", "days": ["fri"]}`:

- In a load's `allowed`, that's Friday night, from 22:00 until 07:00 on Saturday. A night belongs to the day on which it begins, so its half hours after midnight go by the previous date, for both `days` and `months`. The year's first morning goes by the day before the year.
- In a plan's bands, export bands and peak charges, it's Friday until 07:00 and Friday from 22:00, and none of Saturday. Each half hour goes by its own date, as on a tariff sheet.

| Reply | Holds |
|-|-|
| `month` | `month`, the coverage of its `readings`, and `bills`, with one for each plan |
| `outcome` | `plan`, `unshifted_cents`, `annual_cents`, `saving_cents`, twelve `bills`, and `loads`. Each load counts its runs as `moved`, `kept` or `not_found` in the readings, and gives `moved_wh` and the new start times in `moved_to` |
| `ranking` | The coverage of the uploaded `readings`, and `plans`, each with `rank`, `plan`, `annual_cents` and `monthly_cents` |
| `error` | A `code` and a `message`. With no `id`, it ends the connection |

With `estimate`, a `month` and a `ranking` also have `estimated`, and each load has `moved_on_estimates` (see [Estimates](#estimates)).

Coverage is `import_wh`, `export_wh`, `missing_half_hours` and a list of the `missing` stretches. A bill has a `plan`, a `month`, `parts` and `total_cents`. A part has a `kind`, a `quantity`, a `rate`, whole `cents`, and the `name` of its band, tier or charge. The quantity is in days for `standing`, watts for `peak`, and watt-hours for `energy`, `tier` and `export`.

A request is refused, and changes nothing, with `invalid` (which covers unknown fields), `not_begun`, `already_begun`, `out_of_order`, `conflict`, `id_in_use`, `too_many_plans` or `no_such_call`. An open call ends early with `canceled` or `unfinished_upload`. A connection ends with `malformed`, `too_long`, `idle`, `full` or `shutting_down`.

**Waiting.** A connection ends with `idle` an hour after its last request or the last reply to it, whichever is later, or if a line takes over two minutes to arrive. That never happens while the server has work to do for it, but a call that's only waiting for readings isn't work.

An app may leave its replies unread for an hour, even after it has closed its sending side, and is then reset. But after `idle` or a shutdown, the server no longer holds the connection, and Linux keeps unread replies for only a few minutes. So an app should finish each line that it begins, and send again any call whose ranking it didn't get.

An app that closes its connection or exits gives up its place within a second, or once its call's turn is over. A device that drops off the network with replies on their way looks like a late reader. It keeps its place until TCP gives up on it, which by Linux's defaults is 15 to 30 minutes, and for an hour at most.

**Limits.** A line has up to 1 MiB, and a connection's open calls up to 1,000 plans in all. A plan has up to 100 bands of each kind, 20 tiers and 12 peak charges. A trial has up to 16 loads, each up to a day long and with up to 16 sets of allowed hours. A name has up to 100 bytes. A half hour has up to 1,000,000 Wh, and a rate is within 100,000 cents of zero.

**What the limits cost.** These are the most that were measured, with inputs made for the purpose.
- **A cancel can wait about two minutes** behind the largest trial on four cores, or five on one. That's twice the most that was measured for one order, since trying both takes about twice as long, unless they're the same. A trial works on eight plans in a turn, and its connection reads one request between turns. So that connection's other calls wait as long, and each request that's ahead of a cancel adds another turn. With four ordinary appliances, a turn takes under 100 ms on four cores.
- **A connection can hold about 150 MB:** 140 MB with 1,000 of the largest trials open, and up to 8 MiB of requests that it has read ahead. The server admits connections as if each held 4 MB, and resets a large one when memory runs out.
- **Estimates add up to about 6 ms to a call,** for a year that's all missing and `within_weeks` 52. A trial makes them again in each turn, so an open call holds none.
- **A late batch can take about two seconds** after 1,000 calls have shown part of the year with different totals, and longer after more. Until the whole year has been shown, a connection remembers each different `estimate`. After one, a batch takes under 10 ms, and after none, about 0.2 ms.

## Late readings
A batch with `"late": true` fills half hours that the upload has left missing. Here the meter was offline for March 10, and later delivers two of its half hours:

```bash
exec 3<>/dev/tcp/127.0.0.1/9000
cat >&3 <<END
{"id":1,"call":"begin","first_month":"2026-01","time_zone":"UTC"}
{"id":2,"call":"readings","from":"2026-03-11T00:00:00Z","import_wh":[100,100]}
{"id":3,"call":"readings","late":true,"from":"2026-03-10T06:00:00Z","import_wh":[300,null,300]}
END
grep -m1 filled <&3
```

```json
{"reply":"accepted","id":3,"next":"2026-03-11T01:00:00+00:00","finished_months":2,"filled":2}
```

It must lie wholly before the `next` half hour, or it's `invalid`, and it doesn't move the upload on. Late batches may come in any order, and after the upload is finished. A half hour that's filled is read like any other. A `null` in either list leaves its half hour as it is, and a reading that's the same as the one there is ignored, so a whole day can be sent again.

A batch is refused whole as a `conflict`, with the first half hour that stood in the way, if:
- a reading differs from the one that's there,
- it would fill a half hour in a month whose bills any call on the connection has sent, or
- it would change the estimates that were sent for such a month, which may have been copied from later weeks.

**A month that has been shown never changes, so send late readings before asking for its bills.** An open comparison sends a month as soon as it can, and a trial's first outcome has all twelve. To correct a month after that, reconnect and upload again.

**While a call is open, timing alone can decide whether a late batch is taken.** The same lines may be taken if they arrive together, and refused if a pause lets the month's bills go out first. So an app that works in testing can get a `conflict` on a slower link, unless it sends its late batches before it opens the call.

## Estimates
A gap costs nothing, unless a `compare` or a `shift` has an `estimate`, which is for that call alone. Here January's last week is missing, and the paper bill says that the month imported 182.4 kWh:

```bash
exec 3<>/dev/tcp/127.0.0.1/9000
cat >&3 <<END
{"id":1,"call":"begin","first_month":"2026-01","time_zone":"Europe/London"}
{"id":2,"call":"readings","from":"2026-01-01T00:00:00Z","import_wh":[$(yes 100 | head -1152 | paste -sd, -)]}
{"id":3,"call":"finish"}
{"id":4,"call":"compare","plans":[{"name":"flat","cents_per_kwh":25}],"estimate":{"within_weeks":1,"totals":[{"month":"2026-01","import_wh":182400}]}}
END
grep -m1 estimated <&3
```

The week copies 100 Wh a half hour from the week before, and the total doubles that. January costs 4,560 cents, where its readings alone cost 2,880. Its `readings` still lists the week as missing, and beside that is:

```json
"estimated": {"half_hours": 336, "import_wh": 67200, "export_wh": 0, "scaled_months": ["2026-01"],
 "stretches": [{"from": "2026-01-25T00:00:00+00:00", "to": "2026-02-01T00:00:00+00:00", "half_hours": 336}]}
```

**A copy knows nothing of the seasons, so a long gap needs totals, and exports are never scaled.** A winter that's copied from autumn has autumn's heating until a total corrects it, and has autumn's solar exports even then.

`within_weeks` is required, from 1 to 52. `totals` is optional. Each is a whole number from 0 to 1,000,000,000, for a different month of the year.

- **Copying.** A missing half hour copies the import and export that were read on the same weekday, at the same time on the household's clock, in the nearest week that has that reading. It looks up to `within_weeks` weeks each way, within the year, and the earlier wins a tie. Estimates are never copied, and nor is the second of a time that a clock change repeats. With nothing to copy, the half hour stays unpriced.
- **Totals.** A month's copied imports are scaled in proportion, so that with its readings they make exactly its total. In order of time, their running sum is the exact one rounded down. A total is ignored if the month has a half hour that stays unpriced, if its copied imports add up to zero, or if they'd be scaled by less than a tenth or more than ten. `scaled_months` lists, in order, the months whose totals were used.
- **Bills.** An estimate is priced just like a reading, and gives its day a standing charge.
- **Streaming.** A month with a gap waits until the upload is `within_weeks` weeks past its end, or is finished, or until late readings leave it with no gap. The call's later months wait behind it, and other calls don't.
- **Trials.** Estimates are made before anything is moved, and a trial treats them as readings, for `unshifted_cents` too. A load's `moved_on_estimates` counts its moved runs that touch an estimated half hour, at the usual time or the new one.

## What's proved
The rules below are proved for every input, apart from what's marked as only tested. They all share these gaps:
- A panic isn't ruled out. It would end that one connection.
- Reading a request's JSON is only tested, and so are writing and sending the replies.
- Working out dates and times on the household's clock is only tested. That includes where each month begins, which half hour a batch starts at, and the times in replies.
- The steps between a request and the proved work are only tested: passing on a batch's readings to be stored, deciding when a call is ready, and passing its turn to the comparison or trial.

**Readings**
- No request changes a reading that the meter gave, and only a late batch fills a half hour that the upload has passed. A comparison or a trial leaves the readings exactly as they were for the next call.
- The gaps cover every half hour that has no reading, and no other. They're in order and apart, and their lengths add up to `missing_half_hours`.

**Late readings**
- A late batch that's refused changes nothing. Once one is taken, every reading in it is there, no other half hour has changed, and the upload hasn't moved. `filled` is the number of half hours that stopped being missing.
- Once a call has sent a month's bills, no request changes that month's readings, its gaps or the estimates that the call made for it. For estimates, that holds because they're checked on every late batch, which is refused if they'd differ.
- Until estimates have been shown, a well-formed late batch is taken unless it runs past the upload, has a different reading, or would fill a month that's marked as shown. That a month is never marked before its bills are sent is only tested.
- Once estimates have been shown, it's only tested that a harmless batch is still taken. Each refusal's code and half hour are only tested too.

**Estimates**
- An estimate is made only for a half hour that has no reading, and never replaces one. A call's `readings` is the same with or without them.
- The estimates that a call reports are the ones that every plan is priced on, and a month has the same ones in the year as by itself. The `stretches` cover every estimated half hour and no other, and their lengths add up to `half_hours`.
- A copy is of the nearest week's reading for that time, and the earlier on a tie. A missing half hour gets none only if no other week in reach has one.
- A total is used in just the cases given under [Estimates](#estimates). Scaling rounds each running sum down, and changes no export. A comparison, and a trial with nothing moved, then bills that month for exactly its total under every plan. The order of `scaled_months` is only tested.
- Once a month's estimates have been made, going on with the upload wouldn't change them. A month with nothing missing needs no later readings, and a finished upload is enough for any month. That a month with a gap waits just long enough is only tested. That no estimate looks past the upload is checked on every call.
- `moved_on_estimates` counts from the schedule that was priced. Which runs touch an estimate is only tested.

**Bills**
- A year's twelve months are in order, and each half hour is in just one.
- Under any plan, a bill's energy and export parts are for exactly the month's watt-hours, with any estimates.
- A bill's total is the sum of its parts, and an annual cost is the sum of its monthly totals.
- Pricing a quantity at a rate is right to the nearest cent. That each band, tier, peak charge and standing charge is on the bill, with the right quantity and rate, is only tested.

**Calls and rankings**
- A comparison gives each month once and in order, with a bill for every plan that was asked about. A trial gives one outcome for each plan, in order.
- The ranking comes after those, and lists each of those plans once, with the totals of the very bills that the call gave. A cheaper plan is always listed and ranked ahead of a dearer one, equal costs share a rank, and rank 1 goes to just the cheapest. The other ranks' numbers and the order of ties are only tested.
- A call's months, outcomes and ranking have its own id, and it stays open until it's ranked or canceled. Ending it with its connection is only tested.
- A request that's refused changes nothing. For one that can't be read, or whose id is in use, that's only tested.

**Trials** (here, any estimates count as readings)
- Moving appliances neither makes nor loses energy: over the year, imports less exports stay the same to the watt-hour.
- An outcome's bills and its `loads` come from one schedule. The bills price the readings with just those runs moved, and `moved`, `kept`, `moved_wh` and `moved_to` count those same runs.
- A half hour's exports fall only if its use rises, and by that much until they run out. So moves that leave its use as it was leave its reading as it was.
- Every half hour of a moved run is within that appliance's allowed hours, with a night going by the day on which it begins. Use never rises at a time when no appliance is allowed, and the same half hours stay missing.
- No run is counted twice or moved by more than 12 hours, and a moved run overlaps no other run that was found for its appliance. Finding the runs, and keeping clear of one that's `not_found`, are only tested.
- An outcome costs just what the cheaper of the two orders gives by itself, and the other rules here hold whichever it is. The first order goes by draw and then by name, and the second by the count of allowed half hours. The second's ties, placing the runs in each order, and which advice is given when both cost the same are only tested.
- No proof says that a saving is found, and the schedule isn't always the cheapest. The search for one run's start picks the open time with the lowest forecast cost, then the nearest, and then the earlier. Forecasting that cost, working out the room between runs, and building the schedule from those picks are only tested.
- An outcome's annual cost is never above that of the same plan with nothing moved, and nothing is moved unless the year gets cheaper. That holds because each schedule is priced, and dropped unless it's cheaper.
- If any run of an appliance is moved, the year would cost at least a cent more with that appliance back at its usual times and the others as advised. That holds because each such year is priced, and the appliance is put back unless it's dearer. Putting one back never raises the annual cost. Which goes back first is only tested.

## What's checked in other ways
- **At run time:** that no shifted reading goes below zero, that no run is put in a missing half hour, and the limits on requests.
- **By the compiler:** that a connection's code uses only tasks, the clock and network connections, so it has no state in common with another. A test also compares a household's replies with and without a neighbor. How long replies take isn't hidden.
- **Against an independent model in Python,** on random years with gaps and clock changes: every part of every bill, the coverage and the rankings (test/bills.py), each trial's counts, new start times and shifted bills (test/advice.py), late batches after months have been shown (test/late.py), and estimates in both kinds of call, with different batches, opening times and other calls (test/estimates.py). The model places runs by the same method and orders as the server, so it doesn't show that the method is a good one.
- **On generated households:** that the order of the loads changes nothing, that ignoring the reported times for any one appliance costs more, that an appliance saves no less when it's listed with others that can't move, and that where every day is alike, the advice for one appliance is as good as a timer (src/outcome.tests).
- **By other tests:** the calendar and odd clock changes, generated allowed hours across those changes, the protocol, timeouts and shutdown, the largest inputs over real sockets (test/connections.py), that a connection is held until its replies are delivered and no longer (test/delivery.py, and with a real wait in slow/late_reader.py), and that a long call or late batch doesn't hold up other connections (test/neighbors.py).
