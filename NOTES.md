# Notes

## Rules that must always hold
1. A load gets one draw, and neither the draw nor a saved weight ever changes. Beyond what they know of its group's odds, nobody can tell the result before the gross weight is saved, nor its hauler before the tare is. Nor does anything that an operator or a scaler can read show that the odds have changed until a load has its gross weight, or anything that a hauler can read until one has its tare.
2. A group with too few samples uses its declared fallback ratio and is marked provisional. Any other uses the ratio of its samples.
3. A hauler's payments plus adjustments equal what they're finally owed, to the cent, however their loads were weighed, and including loads entered after the season closed.
4. A statement that has been issued never changes, nor does its list of loads, and once a season is final, neither does anyone's pay for it.
5. No load is paid twice or listed on two statements, and none is left out.
6. No hauler sees another's loads or pay, and a statement lists only its own hauler's loads.
7. A pile never gives out more wood than was put on it.
8. Once a token has been revoked or replaced, nothing more is saved with it.
9. No new load gets a ticket that an unvoided load has, in any season, or one that differs from it only by a blank character.
10. Unless a manager gave a logged reason, a tare is within 500 kg of any usual tare fixed at weigh-in, and no load is newly weighed out on a usual tare while its truck has fewer than three scale tares.
11. No new hauler gets another hauler's name.

## Other rules
These are the ones that neither SPEC.md nor README.md gives.

### Requests and names
- `after` and `limit` get 400 on a route that has no pages. A parameter with no `=` is empty. A write ignores its query string.
- `?in_yard=false` lists the loads that aren't in the yard. `?truck=` lists every hauler's truck of that name, of those that the caller may see.
- Names and tickets have up to 100 characters, with no space at either end, and a reason has up to 1,000.
- Tickets, species, cutting areas, and the names of trucks, seasons and piles are compared without regard to case, as far as the database's locale knows it. A single plain space counts, so `Z 1` and `Z1` are different tickets.
- A rate is up to $10,000 a cubic metre, a fallback up to 10 m³ a tonne, and `min_samples` and `sample_one_in` up to 1,000,000. A tare is up to 500,000 kg.

### Weighing and measuring
- A load belongs to the season that was open when it was recorded, and can be weighed and measured after that closes. A manager may name one that was never opened. A `season_id` of null is like leaving it out.
- A new load is refused for its season first, then its group, its hauler, its pile, and last its ticket.
- A weigh-out is refused for its sender first (403), then for fields that don't go together (400), then for the load's state (409), and last for the tare itself. So an operator who confirms gets 403 even with no reason.
- `use_usual` gets 400 `no_net_weight` if the usual tare isn't under the gross weight, though `few_tares` comes first.
- A manager may confirm a weigh-out that didn't need it, even with `use_usual`, and that's logged too.
- A scaler who sends `"confirm": true` gets 403 whatever the volume, even a likely or an impossible one.

### Mending
- A load's hauler, pile, group, truck and weights can't be edited. To mend one, void it and record it again, which makes a new draw. If its season is closed, a manager records it with that `season_id`.
- A load with a net weight can't be voided if its pile holds less of its group than the load weighed. Void a withdrawal first, or record the replacement under another ticket.
- Voiding a load that waits to be measured marks its sample as waived.
- A load that's voided in the yard keeps its gross weight, and never shows its hauler a `sample`. They can read the reason, so a manager shouldn't give the selection away there.
- One manager can waive or replace a measurement, with a reason, which of the haulers only that load's can read. That moves the whole group's pay, and can put the group back on its fallback.

### Stock and pay
- A withdrawal goes by the weight that the wood had on delivery, with no allowance for drying.
- A season can be settled while a group has too few samples. The final pay uses the fallback, and the group stays marked provisional.
- A sampled load is paid by its group's ratio like any other, and not by its own measured volume.
- The service moves no money. If a statement's total is negative, collecting it is the company's job.
- A load that's voided after its pay run has no mark on that statement's list, and the statement that takes its pay back doesn't list it. If it's recorded again, that's a new load, so its ticket can be on two statements.

### What a hauler can see
- A hauler sees their load's `usual_tare_kg`, even while it's in the yard.
- Everyone who's signed in sees each group's fallback, `min_samples`, rate and samples' totals, so that a hauler can check their pay. Those totals can show a sample's weight and volume, and so what it's worth, but not whose load it was.
- A hauler can infer how many loads and statements went to others from the gaps in their numbers, though not whose they were.

### Older databases
- One may have a ticket on loads in several seasons, each of which is paid. The ticket is only free once all of them are void.
- One may have several haulers with one name. Each can be given loads, and none can be renamed.
- A truck whose name has a blank character can be weighed out, but can't be weighed in again under that name. Its tares don't count for the plain name.
