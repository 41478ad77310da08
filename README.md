# Log Loads by Sample

This is an HTTP service for a log yard that weighs every truck, but measures the wood on only a few. It turns those weights into timber volume, and the volume into the yard's stock and the haulers' pay. It keeps its data in Postgres.

The service picks the loads to be measured at random. Those samples set the ratio of cubic metres to tonnes for each *group*, which is one species from one cutting area in one season. The ratio gives the volume of each pile and the pay of each hauler, and both are revised as samples come in.

## Try it
This takes one load from the scale to its final statement. It needs Stet, Postgres 14 or later, curl 7.82 or later, and a free port 8080. Paste it into a shell in the project's folder. It builds the server, starts it on a new development database, waits until it's up, and stops it at the end.

    stet build
    export ADMIN_TOKEN=$(openssl rand -hex 16)
    DATABASE_URL= DATA=$(mktemp -d) kit/bin/with-database tmp/main 2> tmp/server.log &
    server=$!
    curl -s --retry 60 --retry-delay 1 --retry-connrefused 127.0.0.1:8080/healthz; echo

    get() { curl -s "127.0.0.1:8080$1" -H "Authorization: Bearer $ADMIN_TOKEN"; echo; }
    post() { curl -s "127.0.0.1:8080$1" -H "Authorization: Bearer $ADMIN_TOKEN" --json "$2"; echo; }

    post /accounts '{"name": "Tremblay Transport", "role": "hauler"}'
    post /piles '{"name": "North"}'
    post /seasons '{"name": "Winter 2027"}'
    post /seasons/1/open '{}'
    post /groups '{"season_id": 1, "species": "spruce", "cutting_area": "CP-7", "dollars_per_m3": 20,
      "fallback_m3_per_tonne": 1.2, "min_samples": 1, "sample_one_in": 1}'

    post /loads '{"ticket": "T-1", "species": "spruce", "cutting_area": "CP-7", "hauler_id": 2, "pile_id": 1}'
    post /loads/1/weight '{"gross_kg": 58000, "tare_kg": 18000}'
    post /seasons/1/pay-runs '{}'
    post /loads/1/measurement '{"m3": 50}'
    get /stock
    post /seasons/1/close '{}'
    post /seasons/1/finalize '{}'
    kill $server

The load weighs 40 tonnes, and its `sample` is `awaiting`, since this group selects every load. The group has no sample yet, so the pay run uses the fallback of 1.2, and pays 960.00 for 48 m³. Once the load is measured, the stock is 50.000 m³. The final statement then has an adjustment of 40.00, and 1000.00 owed in all.

## Running it for a yard
Set `DATABASE_URL`, and an `ADMIN_TOKEN` of at least 16 bytes, and run tmp/main by itself. It creates its own tables, and several copies can share a database. It listens on `HOST` and `PORT` (127.0.0.1:8080), and `HOSTS` lists the names that it answers to.

Anyone may call `GET /healthz`, which says that the server is up. It doesn't check the database.

If you upgrade from a build from before trucks were weighed in, stop every copy of it first, since it would show haulers their selections too soon. That build won't start again afterward.

## Calling the API
Send a bearer token, and JSON bodies. A manager can use every route, and the tables below say who else can. "Staff" means operators and scalers. An error has an `error` message, and often a `code`. NOTES.md has the rules that must always hold, and the finer points that this page leaves out.

A list of `items` has up to 100, or up to `?limit=`, which is from 1 to 100. If it has a `next`, pass that as `?after=`. An empty `after` asks for the first page.

A `GET` gets 400, with a message that names the parameter, if its route doesn't take that parameter or if a filter is empty. The only filters are those in the tables. A 401 or a 403 comes first, and `/healthz` ignores its query.

Send an `Idempotency-Key` header with a write, so that it's safe to retry. Only a write that was saved gets its first reply on a retry, within a day. A refused one is run again. If the first reply was over 1 MiB, the retry gets 409 `already_done` instead. A request for a token ignores the key, and always makes a new one.

## Setting up
| Route | Who else may use it | What it takes or does |
|-|-|-|
| `GET`, `POST /accounts` | | `name`, and `role`: `hauler`, `scaler`, `operator` or `manager` |
| `POST`, `DELETE /accounts/:id/token` | | Replaces or revokes the account's token |
| `GET /haulers` | staff | Lists the haulers' accounts |
| `POST /seasons` | | `name`. It starts closed |
| `POST /seasons/:id/open`, `/close` | | New loads go to the open season. Opening one closes the last |
| `POST /groups` | | `season_id`, `species`, `cutting_area`, and the terms: `fallback_m3_per_tonne`, `min_samples`, `dollars_per_m3`, `sample_one_in` |
| `PATCH /groups/:id` | | Any of the terms. While the group has loads that are weighed or in the yard, only `sample_one_in` |
| `GET /seasons`, `/groups`, `/groups/:id` | everyone | A group shows its samples' totals and its ratio, and only to a manager its `sample_one_in`. Filter groups by `season_id` |
| `POST /piles` | operator | `name` |

**Tokens.** `ADMIN_TOKEN` is the only token of account 1, a manager, and only changing that setting ends it. Revoking a manager's token leaves the accounts that they made, and those accounts' tokens.

**Names.** The name of a new ticket, truck, species, cutting area, pile, season or hauler may have only letters, accents, numbers, punctuation and symbols, as Unicode 17 classes them, and single plain spaces. Any other character is *blank*, and gets 400. So are those that Unicode calls default-ignorable, and six that are drawn empty: U+2800, U+FFFC, U+13441, U+13442, U+16FE4 and U+1D159. An accent has to be composed with its letter where it can be (NFC). **The rule doesn't know your fonts.** A character that one of them lacks or draws empty still passes, and so do look-alikes, such as O and 0 or two kinds of hyphen. Names that are already saved stay valid, and are found by the same spelling.

A new hauler gets 409 `name_taken` if another hauler has that name, without regard to case, even one with no token. An older name with blanks in it is held as a ticket is, which the next section explains. Accounts of other roles may share a name.

## Weighing
An operator records a load, and then weighs it, either at once or in two steps as its truck comes in and leaves.

| Route | Who else may use it | What it takes or does |
|-|-|-|
| `POST /loads` | operator | `ticket`, `species`, `cutting_area`, `hauler_id`, `pile_id`. A manager may add `season_id` |
| `POST /loads/:id/weight` | operator | `gross_kg` and `tare_kg` at once. The reply's `sample` is `awaiting` or `not_selected` |
| `POST /loads/:id/weigh-in` | operator | `gross_kg`, `truck`. The reply has `sample`, and any `usual_tare_kg` |
| `POST /loads/:id/weigh-out` | operator | `tare_kg`, or else `"use_usual": true`. A manager may add `confirm` with a `reason` |
| `GET /loads`, `/loads/:id` | staff, its hauler | Filter loads by `season_id`, `group_id`, `hauler_id`, `pile_id`, `period`, `ticket`, `truck`, `in_yard` or `sample` |

**The season.** A load goes to the open season, unless a manager gives its `season_id`. That season may be open or closed, and stays as it is. An operator who names one gets 403, an unknown one gets 422 `unknown_season`, and a final one 409 `season_final`.

**The ticket.** A ticket that an unvoided load has in any season, even a final one, gets 409 `ticket_taken`. So a yard whose ticket numbers start over needs a prefix, as in `2027-1042`. An older ticket with blanks in it also holds each ticket that it could be read as, with a space or nothing for each of its blanks and spaces.

**The gross weight.** A gross weight over 250,000 kg gets 400, from anyone, at `/weight` and at `/weigh-in`. Nothing is saved, and no draw is made. **A smaller slip still passes,** such as 84,000 for 48,000.

**Selection.** When a load's gross weight is saved, it has a one in `sample_one_in` chance of being selected, whatever happened to earlier loads. Only managers see those odds. They are trusted with them, and can change them at any time, even to 1. Others can still estimate them from past loads.

**In the yard.** From its weigh-in until it's weighed out or voided, a load is `in_yard`. It adds nothing to stock or pay, and measuring, remeasuring or waiving it gets 409 `in_yard`. Staff see its `sample` at once, and its hauler only once it's weighed out. Weighing in gets 409 `already_weighed` if the load has a gross weight, or else 409 `truck_in_yard` if the truck is there with another load. Weighing out gets 409 `not_weighed_in` if it has no gross weight, and 409 `already_weighed` if it has a tare. The load is paid in the period that it's weighed out in.

**The usual tare.** It's the median of the truck's last five scale tares on unvoided loads, by order of weighing out, or of as many as it has. With an even count, it's the lower middle one. It's fixed at the weigh-in. A truck is known by its hauler and its name, across seasons. **A truck with no scale tare has no usual tare, and goes unchecked.** That's so on its first visit, or under a new name. A load that's sent to `/weight` has no truck, and goes unchecked too.

**Odd tares.** A tare that's more than 500 kg above or below the load's `usual_tare_kg` gets 422 `unlikely_tare`. If it's real, a manager sends it with `"confirm": true` and a `reason`, which is logged among the load's corrections as `confirm_tare`. Anyone else who confirms gets 403.

**Using the usual tare.** `use_usual` is for a truck that left without crossing the scale, and gets 409 `no_usual_tare` if it has none. The load's `tare_source` is then `usual`, and otherwise `scale`. Only scale tares, confirmed ones included, enter later medians.

`use_usual` gets 409 `few_tares` if the load has a usual tare, but its truck has fewer than three scale tares on unvoided loads at the weigh-out. The load stays in the yard. A manager can still send it with `confirm` and a `reason`, which is logged as `confirm_tare` too. **Two slips can still set a usual tare,** as they do when they're two of a truck's three.

## Measuring
A scaler measures the wood on each load that was selected. `GET /loads?sample=awaiting` lists those.

| Route | Who else may use it | What it takes or does |
|-|-|-|
| `POST /loads/:id/measurement` | scaler | `m3`, for a load that's `awaiting`. A manager may add `confirm` |

**The ratio.** A group's ratio is its samples' total volume over their total net weight, to six places. With fewer than `min_samples`, it's the declared fallback, and the group, its piles and its statement lines are marked `provisional`.

**Odd volumes.** A measurement or remeasurement that's under half, or over double, the load's net tonnes times its group's fallback gets 422 `unlikely_volume`, even if the group has enough samples. If it's real, a manager sends it with `"confirm": true`. Anyone else who sends that gets 403. Over 10 m³ a tonne is 422 `impossible_volume`, and can't be confirmed.

## Mending
Each of these changes to a load is logged among its corrections, with who made it and why.

| Route | Who else may use it | What it takes or does |
|-|-|-|
| `POST /loads/:id/void` | operator, until it has a gross weight | `reason`. The load no longer counts for anything |
| `POST /loads/:id/waive` | | `reason`. Gives up a lost or spoiled sample. The load is still paid |
| `POST /loads/:id/remeasure` | | `m3`, `reason`, and maybe `confirm`. Replaces a measurement or a waiver |
| `GET /loads/:id/corrections` | staff, its hauler | Lists the load's log |

Voiding a measured load drops its sample, and the load gets a new draw if it's recorded and weighed again. To keep the sample, a manager sets the group's `sample_one_in` to 1 while the load is weighed again, and it's then measured again.

## Stock
| Route | Who else may use it | What it takes or does |
|-|-|-|
| `GET /piles`, `/piles/:id`, `/stock`, `/withdrawals` | staff | One pile's stock, or the whole yard's. Filter withdrawals by `pile_id` |
| `POST /withdrawals` | operator | `pile_id`, `group_id`, `kg`, for wood that leaves a pile |
| `POST /withdrawals/:id/void` | | Puts that wood back |

The stock of each group on a pile is the weight that's left times the group's ratio, to the litre.

## Pay
| Route | Who else may use it | What it takes or does |
|-|-|-|
| `POST /seasons/:id/pay-runs` | | Ends the pay `period`, and issues statements for it |
| `POST /seasons/:id/finalize` | | The last pay run, once the season is closed and no load waits to be weighed, weighed out or measured. A season that never had a load, even a voided one, gets 409 `season_empty` |
| `GET /statements`, `/statements/:id` | its hauler | One statement has a line for each group, and lists its `loads`. Filter statements by `season_id` or `hauler_id` |
| `GET /seasons/:id/earnings/:hauler_id` | that hauler | What's owed at today's ratios, and what the next statement would add |

**What's owed.** For each group, a hauler is owed their total weight times the ratio times the rate, rounded once to the cent. Halves round up.

**Statements.** A pay run gives a statement to each hauler for whom something has changed. Its `payment` is for new loads. Its `sample_adjustment` and `void_adjustment` are for loads on earlier statements, and may be negative. `owed` is the season's total so far. Statements are `provisional` until the `final` one.

**A statement's loads.** `GET /statements/:id` has `loads`, which are those that its `payment` is for, by load number. They all come in that one reply, and the list is empty if there are none. Each has its `id`, `ticket`, `group_id`, `weighed_at`, `net_kg`, any `truck`, and `m3`. That's its net weight times the ratio on the statement's line for its group, to the litre with halves up, even if the load was measured. Each is rounded by itself, so they needn't add up exactly to the line's volume. A line is also for the season so far, and the listed weights add up to its `new_kg`. A load has no dollars, since pay is rounded once for each group. The list never changes, even if a load on it is voided later. Statements from before there were lists have them too.

**A long season.** Pay runs slow down as a season's statements pile up. Changes take turns, so the scale and every other change wait meanwhile. A request has 30 seconds, and a pay run or a finalizing that needs longer fails.

## What's proved, and what isn't
Some rules are proved of the code for every input, some are checked by the database on every write, and the rest are only tested. `stet prove` runs the proofs, and `stet test --scripts` runs the tests.

### Proved
These are about the calculations, for up to ten billion tonnes in a group. What they leave out is said after the list.
- **Selection.** A weighing or a weigh-in draws one fresh random number, at its group's odds, and that alone decides the selection. Nothing else makes a draw. This trusts that the system's random numbers can't be foretold.
- **Hiding it.** A hauler's view of a load has no selection until the load has its tare. That each route shows that view, and that no filter gives the selection away, is only tested.
- **Usual tare.** It's the median of the truck's earlier tares, or the lower middle one. Picking the last five is only tested.
- **Odd tares.** A tare is judged likely just when it's within 500 kg of the load's usual tare, or the load has none. A weigh-out takes any other only from a manager, and only after logging a `confirm_tare` for that load.
- **Few tares.** A weigh-out takes the usual tare only after finding three scale tares for that truck, or from a manager after logging a `confirm_tare` for that load. That the search finds the right tares is only tested, and checked by the database.
- **Odd volumes.** A measurement is judged impossible just when it's over 10 m³ a tonne. Any other is judged likely just when it's from half to double the weight times the fallback. So a likely volume is no longer likely if its decimal point slips. Refusing the request is only tested.
- **Ratio.** A group with too few samples uses its fallback and is marked provisional. Any other uses its samples' ratio, to the nearest millionth. Statement lines and piles use that same ratio, and name the group that it came from.
- **Volume.** A weight's volume is right to the nearest litre, on a pile, on a statement's line and in its list of loads. A pile's volume is the sum of its groups', and it's provisional if any of them is. The same goes for the yard and its piles.
- **Pay.** Whatever a hauler has been paid for a group, the next statement line brings that to what their weight is worth, to the nearest cent. Its adjustments alone do the same for their earlier loads.
- **Payments and adjustments.** A payment is never negative. A sample adjustment never goes against the way that the ratio moved. There's no void adjustment if the earlier loads that still count are worth, at the last statement's ratio, just what was paid.
- **Statements.** A statement's payment and each of its adjustments are the sums of its lines'. A line with a new load, or with money owed either way, is marked as needing a statement. That the pay run then issues one is only tested.
- **Taking turns.** A change that waits for its turn looks at no season, group, pile, load, withdrawal or statement first. That the turns keep two changes apart is only tested.

**What goes into those calculations, and what's done with their answers, isn't proved.** That means telling a caller's role, finding and adding up the right loads, samples, terms and earlier payments, matching them to their hauler and group, and saving and showing the results. So the rule that a hauler's payments plus adjustments equal what they're finally owed is proved for one line at a time. For a whole season, the database checks it.

### Checked by the database
These are checked at run time, whichever route makes the write, and a write that breaks one is rolled back. They're in src/database.stet.
- **Loads.** A load has no selection until it has a gross weight, and neither changes afterward, nor does its tare. A new gross weight is at most 250,000 kg. A load is never deleted, moved to another hauler, pile or group, or changed once it's void. It gets its tare in the pay period that's under way in its own season, and stays there. The log of corrections is only added to.
- **Trucks.** A truck is in the yard with one load at most, which isn't measured or paid, and is only waived by being voided. A load's truck, usual tare and `tare_source` never change. Its tare is within 500 kg of its usual tare, unless its log has a manager's `confirm_tare` with a reason, and equals it if its source is `usual`. Without such a reason, it only takes its usual tare while its truck has three scale tares on unvoided loads.
- **Tickets.** A new load never has the ticket of a load that isn't void, in any season.
- **Haulers.** A new hauler never has another hauler's name, without regard to case.
- **Terms.** A group's fallback, `min_samples` and rate don't change while it has unvoided loads with a gross weight.
- **Statements.** A statement and its lines are only written by the transaction that ends their pay period, and are never changed, added to or deleted. Its amounts are the sums of its lines', and its `owed` equals the hauler's payments plus adjustments for the season. A line's `owed` is its weight times its ratio and rate.
- **Settling.** A season only becomes final if a load was recorded in it, no load waits to be weighed, weighed out or measured, and each hauler's payments plus adjustments equal what their loads are worth, to the cent. The database works that out afresh from the loads and samples.
- **Final seasons.** One never reopens, takes no new load, group or statement, and its loads and groups are never edited.
- **Piles.** No withdrawal or void leaves a pile with less than nothing of a group.
- **The admin.** Account 1 has no stored token.

### Only tested
Tests check these, and nothing proves them:
- That a provisional statement agrees with the loads and samples, that each hauler who should get a statement does, and that each amount is under the right heading. Random requests in two overlapping seasons are compared with a plain model, along with every pile, usual tare and refusal.
- That a statement lists just the loads that it paid for, all of them its hauler's and none on another statement, and that later samples and voids don't change the list. The random requests check that too. The list isn't stored, but is worked out from each load's period, the log of voids and the statement's lines.
- That a valid request is accepted, and that the selection which was drawn is the one that's saved.
- Who may see and do what, and that no reply to a hauler depends on the weight of another's unsampled load, on the pay for it, or on whose load a sample was. NOTES.md says what a hauler can still infer.
- That no reply to a hauler, operator or scaler depends on a group's odds until a load is weighed or weighed in at them, and that no reply to a hauler depends on the selection of a load that has no tare.
- That a new ticket or name has no blank character, which is tried with every character, and that an older ticket or hauler's name with blanks holds the plain one.
- That each `GET` takes its own parameters, and refuses any other and any empty filter.
- That a change is refused if its token ended while it waited. That's checked on every change, as it takes the yard's lock.
- That today's build reads and goes on with the rows that older builds wrote.
- That races, retries and crashes lose nothing and do nothing twice.
- That large yards work. test/busy_season.py runs 200,000 loads on two copies of the server, test/long_statement.py reads a statement of 100,000, and test/many_names.py compares a new name with 50,000.
