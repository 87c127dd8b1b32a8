# One Year Many Tariffs

This server helps an energy adviser find the electricity plan that suits a household best. Her app uploads a year of the household's half-hourly meter readings over TCP. The server works out every month's bill under each plan, and ranks the plans by what the year would have cost. It can also try moving appliances, such as a dishwasher, to cheaper hours.

Start with [the example](#compare-two-plans), and then read [what's proved](#whats-proved-and-whats-only-tested). The rest is for looking things up: [the warnings](#warnings), [the limits](#limits) and [the protocol](#the-protocol). NOTES.md has the rules for rarer cases.

## Compare two plans
Build the server and start it:

    stet build
    tmp/main --listen 127.0.0.1:9000

Then paste this into bash in another terminal:

```bash
# The household uses 200 Wh each half hour, and more when its dishwasher runs at 23:00.
day=$(yes 200 | head -46 | paste -sd, -),1700,700
year=$(yes $day | head -365 | paste -sd, -)

# One plan costs 25 cents a kWh. The other costs 10 cents until 07:00, and then 32.
flat='{"name":"flat","cents_per_kwh":25}'
night='{"name":"night","cents_per_kwh":32,"bands":[{"name":"cheap","hours":{"from":"00:00","to":"07:00"},"cents_per_kwh":10}]}'

# Connect, and say which year the readings are for.
exec 3<>/dev/tcp/127.0.0.1/9000
echo '{"id":1,"call":"begin","first_month":"2026-01","time_zone":"UTC"}' >&3

# Upload the readings.
echo '{"id":2,"call":"readings","from":"2026-01-01T00:00:00Z","import_wh":['"$year"']}' >&3

# Ask for a comparison. Each month's bills come first, and this prints only the last reply.
echo '{"id":3,"call":"compare","plans":['"$flat,$night"']}' >&3
grep -m1 ranking <&3
```

The answer is one line, which is wrapped here:

```json
{"reply":"ranking","id":3,
 "readings":{"import_wh":4234000,"export_wh":0,"missing_half_hours":0,"missing":[]},
 "plans":[
  {"rank":1,"plan":"flat","annual_cents":105850,"monthly_cents":[8990,8120,…]},
  {"rank":2,"plan":"night","annual_cents":113007,"monthly_cents":[9598,8669,…]}]}
```

`plans` has the cheapest first. The year would cost 105,850 cents on `flat`, of which January is 8,990, and 113,007 cents on `night`. `readings` says what those costs are based on: the household used 4,234 kWh, and no half hour is missing. Always look at `missing_half_hours`, since a missing half hour costs nothing under any plan.

## Try moving an appliance
Would `night` win if the dishwasher ran later? In the same terminal, ask for a trial:

```bash
# It draws 1,500 Wh and then 500, and may run at any time from 22:00 to 07:00.
dishwasher='{"name":"dishwasher","profile_wh":[1500,500],"usual_start":"23:00","allowed":[{"from":"22:00","to":"07:00"}]}'
echo '{"id":4,"call":"shift","plans":['"$flat,$night"'],"loads":['"$dishwasher"']}' >&3

# Print the outcome for the night plan, without its twelve bills.
grep -m1 '"plan":"night"' <&3 | sed 's/,"bills".*/}/'
```

```json
{"reply":"outcome","id":4,"plan":"night",
 "unshifted_cents":113007,"annual_cents":96991,"saving_cents":16016,
 "loads":[{"name":"dishwasher","moved":364,"kept":1,"not_found":0,"moved_wh":728000,
  "moved_to":[{"start":"00:00","runs":364}]}]}
```

The advice is to start the dishwasher at midnight. That saves 16,016 cents, so `night` now beats `flat`, at 96,991. One run is `kept` where it was, because the year ends before its cheap hours begin. A trial gives such an outcome for each plan, and then a ranking like the one above.

## What's proved, and what's only tested
The compiler proves the rules below for every input, apart from those that are marked as only tested.

**Bills.** Every plan is billed for exactly the energy that was read or estimated. A bill's parts add up to its total, and the twelve totals add up to the annual cost. A quantity is priced at its rate to the nearest cent. That each band, tier and charge gets the right quantity and rate is only tested.

**Rankings.** A comparison gives each month once and in order, with a bill for every plan. A trial gives one outcome for each plan, in order. The ranking lists each plan once, with the totals of those very bills. A cheaper plan is always ahead of a dearer one, and plans that cost the same share a rank. The order of ties, and the numbers of the ranks after the first, are only tested.

**Readings.** No request changes a reading that the meter gave. Every half hour that has no reading is reported as missing, and no other is. A request that's refused changes nothing, though that's only tested for one that can't be read or whose id is in use.

**Late readings.** A late batch is taken whole or not at all, and `filled` counts the half hours that stopped being missing. Once a month's bills have been sent, its readings and estimates never change. For estimates, that holds because they're checked on every late batch. That a harmless batch is always taken, and which reason a refusal gives, are only tested.

**Estimates.** An estimate never replaces a reading, and the estimates that are reported are the ones that were priced. They're copied and scaled by [the rules below](#estimates), and going on with the upload never changes them. With nothing moved, a month whose total was used is billed for exactly that total. That a month with a gap waits just long enough, and the order of `scaled_months`, are only tested.

**Trials.** Moving appliances neither makes nor loses a watt-hour. A moved run is wholly within its allowed hours and within 12 hours of its usual time, and the runs that are reported are the ones that were priced. The advice never costs more than moving nothing, or than either [order of placing](#trials) would give, and each appliance that's moved saves at least a cent. Those rules on cost hold because every trial prices the alternatives and checks them. Finding an appliance's runs, placing them in each order, finding good times for them, and which runs touch an estimate are only tested.

**What's around those rules is only tested.** That covers reading and writing JSON, dates and clock changes, passing a request on to the proved code, deciding when a call is ready, and the connection itself, with its timeouts and shutdown. The limits on requests are checked on every call. A panic isn't ruled out, and would end that one connection. The compiler checks that connections share no state, though one can affect how long another's replies take.

To run the proofs and the tests, use `stet prove --thorough` and then `stet test --thorough --scripts`. `stet prove --list-claims` lists everything that's proved.

- The tests in src/ try chosen cases and generated households, and run the server on a simulated network and clock.
- In test/, bills.py, advice.py, estimates.py and late.py compare the server with independent models in Python, on random years with gaps and clock changes. The model of a trial uses the server's method, so it doesn't show that the method is a good one.
- The other scripts there use real sockets, for the largest inputs, the delivery of replies, and answering one app while another keeps the server busy. slow/late_reader.py takes six minutes, and is run by hand.

## Warnings
- **There's no sign-in or TLS,** so run the server on a network that you trust.
- **Nothing is saved.** A year ends with its connection, so an app that reconnects uploads again.
- **Time zone data is built in,** so updating the machine's has no effect. If a zone's rules change, rebuild the server with a newer Stet.
- **A trial may miss a much cheaper schedule.** So allowing more hours can give dearer advice, and another winner.
- **A plan's hours and an appliance's differ after midnight,** though they're written alike. See [Hours](#hours).
- **A month that has been shown never changes,** so send late readings before asking for its bills. To correct a month after that, reconnect and upload again.
- **While a call is open, timing alone can decide whether a late batch is taken.** The same lines may be taken if they arrive together, and refused if a pause lets the month's bills go out first. So an app that works in testing can get a `conflict` on a slower link, unless it sends its late batches before it opens the call.
- **An estimate knows nothing of the seasons,** so a long gap needs totals from paper bills. A winter that's copied from autumn has autumn's heating until a total corrects it, and has autumn's solar exports even then.
- **After `idle` or a shutdown, unread replies last only a few minutes.** So an app should finish each line that it begins, and send again any call whose ranking it didn't get.

## Limits
| What | Its limit |
|-|-|
| A line | 1 MiB |
| A connection's open calls | 1,000 plans in all |
| A plan | 100 bands, 100 export bands, 20 tiers and 12 peak charges |
| A rate | Within 100,000 cents of zero, with four decimal places. A peak charge's can't be negative |
| A trial | 16 loads |
| A load | 48 half hours long, with 16 sets of allowed hours |
| A name | 100 bytes |
| A half hour | 1,000,000 Wh |

Those limits are far above a household's needs, and requests near them can be costly. These figures come from inputs that were made for the purpose.

- **A cancel can wait about two minutes** behind the largest trial on four cores, or five on one. That's twice the most that was measured for one of its two orders. A trial works on eight plans in a turn, and its connection reads one request between turns. So that connection's other calls wait as long, and each request that's ahead of a cancel adds another turn. With four ordinary appliances, a turn takes under 100 ms on four cores.
- **A connection can hold about 150 MB:** 140 MB with 1,000 of the largest trials open, and up to 8 MiB of requests that it has read ahead. The server admits connections as if each held 4 MB, and resets a large one when memory runs out.
- **Estimates add up to about 6 ms to a call,** for a year that's all missing and `within_weeks` 52. A trial makes them again in each turn, so an open call holds none.
- **A late batch can take about two seconds** after 1,000 calls have shown part of the year with different totals, and longer after more. Until the whole year has been shown, a connection remembers each different `estimate`. After one, a batch takes under 10 ms, and after none, about 0.2 ms.

## The protocol
Each request and reply is one line of JSON. A connection has one year, which no other can see. A request has an integer `id` and a `call`, and each of its replies has that `id` and a `reply`. Many calls can be open at once, and their replies are interleaved. A call may be opened while the upload is still arriving.

The sections below cover [calls](#calls), [replies](#replies), [errors](#errors), [readings](#readings), [plans](#plans), [hours](#hours), [trials](#trials), [late readings](#late-readings), [estimates](#estimates) and [waiting](#waiting).

### Calls
| Call | Fields | Replies |
|-|-|-|
| `begin` | `first_month`, and an IANA `time_zone` | `begun`, with the year's `from`, `to` and `half_hours` |
| `readings` | `from` (RFC 3339), `import_wh`, and optionally `export_wh` and `late` | `accepted`, with the `next` half hour, the number of `finished_months`, and for a late batch the number `filled` |
| `finish` | | `finished`, with the year's coverage |
| `compare` | `plans`, and optionally `estimate` | `opened`, a `month` as each is finished, and a `ranking` |
| `shift` | `plans`, `loads`, and optionally `estimate` | `opened`, and once the year is finished, an `outcome` for each plan and a `ranking` |
| `cancel` | `target`, an open call's id | `ok`, after that call's error `canceled` |

### Replies
| Reply | Holds |
|-|-|
| `month` | `month`, the coverage of its `readings`, and `bills`, with one for each plan |
| `outcome` | `plan`, `unshifted_cents`, `annual_cents`, `saving_cents`, twelve `bills`, and `loads`. Each load counts its runs as `moved`, `kept` or `not_found` in the readings, and gives `moved_wh` and the new start times in `moved_to` |
| `ranking` | The coverage of the uploaded `readings`, and `plans`, each with `rank`, `plan`, `annual_cents` and `monthly_cents` |
| `error` | A `code` and a `message`. With no `id`, it ends the connection |

With `estimate`, a `month` and a `ranking` also have `estimated`, and each load has `moved_on_estimates` (see [Estimates](#estimates)).

Coverage is `import_wh`, `export_wh`, `missing_half_hours` and a list of the `missing` stretches, in order. A bill has a `plan`, a `month`, `parts` and `total_cents`. A part has a `kind`, a `quantity`, a `rate`, whole `cents`, and the `name` of its band, tier or charge. The quantity is in days for `standing`, watts for `peak`, and watt-hours for `energy`, `tier` and `export`.

### Errors
| What happens | Codes |
|-|-|
| A request is refused, and changes nothing | `invalid` (which covers unknown fields), `not_begun`, `already_begun`, `out_of_order`, `conflict`, `id_in_use`, `too_many_plans`, `no_such_call` |
| An open call ends early | `canceled`, `unfinished_upload` |
| The connection ends | `malformed`, `too_long`, `idle`, `full`, `shutting_down` |

### Readings
Imports are energy from the grid, and exports are energy sent to it, as from solar panels. Readings are whole watt-hours for consecutive half hours, and batches come in order of time, unless they're [late](#late-readings). A half hour is missing if it's skipped, or is `null` in either list. A month is finished when the upload reaches its end. `finish` leaves the rest of the year missing, and isn't needed after the last half hour.

### Plans
A plan needs only `name` and `cents_per_kwh`. This one has every field (send it on one line):

```json
{"name": "everything", "cents_per_day": 45.5, "cents_per_kwh": 30,
 "bands": [{"name": "night", "hours": {"from": "23:00", "to": "07:00"}, "cents_per_kwh": 12.25}],
 "tiers": [{"name": "heavy use", "above_kwh": 300, "extra_cents_per_kwh": 5}],
 "peak_charges": [{"name": "winter", "hours": {"months": [12, 1, 2]}, "cents_per_kw": 400}],
 "export_cents_per_kwh": 8,
 "export_bands": [{"name": "weekend", "hours": {"days": ["sat", "sun"]}, "cents_per_kwh": 3}]}
```

- A half hour is priced by the first band that covers it, or else at the plan's own rate. Exports are credited in the same way.
- A tier covers the month's imports from its threshold up to the next tier's, and its rate is on top of the band's.
- A peak charge is on the month's highest half hour of imports within its hours, where 1 kWh counts as 2 kW.

### Hours
Hours are on the household's clock, in whole half hours, from `from` up to `to`, and may run through midnight. A field that's left out doesn't narrow them, so `{}` is always.

A plan's hours and a load's differ after midnight. Take `{"from": "22:00", "to": "07:00", "days": ["fri"]}`:

- In a load's `allowed`, that's Friday night, from 22:00 until 07:00 on Saturday. A night belongs to the day on which it begins, so its half hours after midnight go by the previous date, for both `days` and `months`. The year's first morning goes by the day before the year.
- In a plan's bands, export bands and peak charges, it's Friday until 07:00 and Friday from 22:00, and none of Saturday. Each half hour goes by its own date, as on a tariff sheet.

### Trials
A `shift` call is a trial, and each of its appliances is a load. A load has a `name`, a `profile_wh` with what it draws in each half hour of a run, a `usual_start`, and a list of `allowed` hours. It runs daily, unless it has `days` or `months`, which name the dates of its usual starts.

Under each plan, each run is moved whole to the cheapest allowed time within 12 hours of its usual one, or else stays. Where that raises a half hour's use above what was metered, the extra comes first from solar power that would have been exported. An appliance is only moved if the year would cost at least a cent more with all of its runs back at their usual times, and the others moved as advised.

A trial tries two orders of placing, since runs are placed one at a time and can affect each other, as through a peak charge:

1. The appliance with the highest half hour's draw goes first. Ties go by name, compared by Unicode code point, with a name before any longer one that begins with it.
2. The appliance that's allowed the fewest of the year's half hours goes first. Ties go by the first order.

It gives whichever advice is cheaper once the moves that don't pay have been put back, or the first order's if they cost the same. Where the readings can't show every appliance's run, the first order always decides which are found.

### Late readings
A batch with `"late": true` fills half hours that the upload has left missing. Here the meter was offline for March 10, and later delivers two of its half hours:

```bash
exec 3<>/dev/tcp/127.0.0.1/9000
cat >&3 <<END
{"id":1,"call":"begin","first_month":"2026-01","time_zone":"UTC"}
{"id":2,"call":"readings","from":"2026-03-11T00:00:00Z","import_wh":[100,100]}
{"id":3,"call":"readings","late":true,"from":"2026-03-10T06:00:00Z","import_wh":[300,null,300]}
END
grep -m1 filled <&3
```

```json
{"reply":"accepted","id":3,"next":"2026-03-11T01:00:00+00:00","finished_months":2,"filled":2}
```

It must lie wholly before the `next` half hour, or it's `invalid`, and it doesn't move the upload on. Late batches may come in any order, and after the upload is finished. A half hour that's filled is read like any other. A `null` in either list leaves its half hour as it is, and a reading that's the same as the one there is ignored, so a whole day can be sent again.

A batch is refused whole as a `conflict`, with the first half hour that stood in the way, if:
- a reading differs from the one that's there,
- it would fill a half hour in a month whose bills any call on the connection has sent, or
- it would change the estimates that were sent for such a month, which may have been copied from later weeks.

Such a month has been *shown*, even if its call has since ended or been canceled. An open comparison sends a month as soon as it can, and a trial's first outcome has all twelve. The coverage in `finished` shows no month.

### Estimates
A gap costs nothing, unless a `compare` or a `shift` has an `estimate`, which is for that call alone. Here January's last week is missing, and the paper bill says that the month imported 182.4 kWh:

```bash
exec 3<>/dev/tcp/127.0.0.1/9000
cat >&3 <<END
{"id":1,"call":"begin","first_month":"2026-01","time_zone":"Europe/London"}
{"id":2,"call":"readings","from":"2026-01-01T00:00:00Z","import_wh":[$(yes 100 | head -1152 | paste -sd, -)]}
{"id":3,"call":"finish"}
{"id":4,"call":"compare","plans":[{"name":"flat","cents_per_kwh":25}],"estimate":{"within_weeks":1,"totals":[{"month":"2026-01","import_wh":182400}]}}
END
grep -m1 estimated <&3
```

The week copies 100 Wh a half hour from the week before, and the total doubles that. January costs 4,560 cents, where its readings alone cost 2,880. Its `readings` still lists the week as missing, and beside that is:

```json
"estimated": {"half_hours": 336, "import_wh": 67200, "export_wh": 0, "scaled_months": ["2026-01"],
 "stretches": [{"from": "2026-01-25T00:00:00+00:00", "to": "2026-02-01T00:00:00+00:00", "half_hours": 336}]}
```

`within_weeks` is required, from 1 to 52. `totals` is optional. Each is a whole number from 0 to 1,000,000,000, for a different month of the year.

- **Copying.** A missing half hour copies the import and export that were read on the same weekday, at the same time on the household's clock, in the nearest week that has that reading. It looks up to `within_weeks` weeks each way, within the year, and the earlier wins a tie. Estimates are never copied, and nor is the second of a time that a clock change repeats. With nothing to copy, the half hour stays unpriced.
- **Totals.** A month's copied imports are scaled in proportion, so that with its readings they make exactly its total. Exports are never scaled. In order of time, their running sum is the exact one rounded down. A total is ignored if the month has a half hour that stays unpriced, if its copied imports add up to zero, or if they'd be scaled by less than a tenth or more than ten. `scaled_months` lists, in order, the months whose totals were used.
- **Bills.** An estimate is priced just like a reading, and gives its day a standing charge.
- **Streaming.** A month with a gap waits until the upload is `within_weeks` weeks past its end, or is finished, or until late readings leave it with no gap. The call's later months wait behind it, and other calls don't.
- **Trials.** Estimates are made before anything is moved, and a trial treats them as readings, for `unshifted_cents` too. A load's `moved_on_estimates` counts its moved runs that touch an estimated half hour, at the usual time or the new one.

### Waiting
A connection ends with `idle` an hour after its last request or the last reply to it, whichever is later, or if a line takes over two minutes to arrive. That never happens while the server has work to do for it, but a call that's only waiting for readings isn't work.

An app may leave its replies unread for an hour, even after it has closed its sending side, and is then reset.

An app that closes its connection or exits gives up its place within a second, or once its call's turn is over. A device that drops off the network with replies on their way looks like a late reader. It keeps its place until TCP gives up on it, which by Linux's defaults is 15 to 30 minutes, and for an hour at most.
