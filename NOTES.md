# Notes

## Open questions
- Should `after` and `limit` be refused on a route that has no pages, as in `/stock?limit=1`? The ticket says both that they work as today, when such a route ignored them, and that a parameter which a route doesn't take gets 400. They get 400 there, since the answer wouldn't be limited.

## Rules that must always hold
1. A load gets one draw. Beyond what they know of its group's odds, nobody can tell its result before the gross weight is saved, nor its hauler before the tare is. Neither the draw nor a saved weight ever changes.
2. A group with too few samples uses its declared fallback ratio and is marked provisional. Any other uses the ratio of its samples.
3. My payments plus my adjustments equal what I'm finally owed, to the cent, however my loads were weighed, and including loads entered after the season closed.
4. A statement that I've been given never changes, nor does its list of loads, and once a season is final, neither does my pay for it.
5. No load is paid twice, and none is left out.
6. No other hauler sees my loads or my pay.
7. A pile never gives out more wood than was put on it.
8. Once a token has been revoked or replaced, nothing more is saved with it.
9. No new load gets a ticket that an unvoided load has, in any season, or one that differs from it only by a blank character.
10. Nothing that an operator or a scaler can read shows that a group's odds have changed until a load has its gross weight, and nothing that a hauler can read until one has its tare.
11. Unless a manager gave a logged reason, a tare is within 500 kg of any usual tare fixed at weigh-in.
12. My statement lists nobody's loads but mine.
13. No load is listed on two statements.
14. Unless a manager gave a logged reason, no load is newly weighed out on a usual tare while its truck has fewer than three scale tares.
15. No new hauler gets another hauler's name.

## Other rules
- A season can be settled while a group has too few samples. The final pay uses the fallback, and the group stays marked provisional.
- A sampled load is paid by its group's ratio like any other, and not by its own measured volume.
- A load that's voided in the yard keeps its gross weight, frees its truck, and never shows its hauler a `sample`. They can read the reason, so a manager shouldn't give the selection away there.
- A hauler sees their load's `usual_tare_kg`, even while it's in the yard.
- A parameter with no `=` is empty. A write ignores its query string.
- `?in_yard=false` lists the loads that aren't in the yard. `?truck=` lists every hauler's truck of that name, of those that the caller may see.
- A weigh-out is refused for its sender first (403), then for fields that don't go together (400), then for the load's state (409), and last for the tare itself. So an operator who confirms gets 403 even with no reason.
- `use_usual` gets 400 `no_net_weight` if the usual tare isn't under the gross weight, though `few_tares` comes first. A manager may confirm a weigh-out that didn't need it, even with `use_usual`, and that's logged too.
- A hauler can infer how many loads and statements went to others from the gaps in their numbers, though not whose they were. A group's totals can show a sample's weight and volume, and so what it's worth.
- The service moves no money. A payment is what a statement grants for loads that no earlier one covered. If a statement's total is negative, collecting it is the company's job.
- A listed load's `m3` is at the ratio on that statement's line, whatever samples come later.
- A load that's voided after its pay run stays on that statement's list, with no mark. The statement that takes its pay back doesn't list it. If it's recorded again, that's a new load, so its ticket can be on two statements.
- A group has one rate, in dollars per cubic metre, for all haulers.
- A withdrawal goes by the weight that the wood had on delivery, with no allowance for drying.
- One manager can waive or replace a measurement, with a reason, which of the haulers only that load's can read. That moves the whole group's pay, and can put the group back on its fallback.
- A load belongs to the season that was open when it was recorded, unless a manager named another, which may be one that was never opened. A `season_id` of null is like leaving it out. A load can be weighed and measured after its season closes.
- An older database may have one ticket in several seasons. Those loads can still be weighed, measured, paid and voided, and the ticket is only free once all of them are void.
- An older database may have several haulers with one name. Each can still be given loads, and none can be renamed.
- Tickets, species, cutting areas, and the names of trucks, seasons and piles are compared without regard to case, as far as the database's locale knows it.
- A load's hauler, pile, group, truck and weights can't be edited. To mend one, void it and record it again, which makes a new draw. If its season is closed, a manager records it with that `season_id`.
- A load with a net weight can't be voided if its pile holds less of its group than the load weighed. Void a withdrawal first, or record the replacement under another ticket.
- Voiding a load that waits to be measured marks its sample as waived.
- Everyone who's signed in sees each group's fallback, `min_samples`, rate and samples' totals, so that a hauler can check their pay. They aren't told whose loads those were.
- Names and tickets have up to 100 characters, with no space at either end, and a reason has up to 1,000.
- A single plain space isn't a blank character, so `Z 1` and `Z1` are different tickets.
- An older truck whose name has a blank character can be weighed out, but can't be weighed in again under that name. Its tares don't count for the plain name.
- A tare is up to 500,000 kg, and a rate is up to $10,000 a cubic metre. A fallback or a measurement of over 10 m³ a tonne is refused as a slip.
- A scaler who sends `"confirm": true` gets 403 whatever the volume, even a likely or an impossible one.
- A measurement that's already saved counts, however far it is from the fallback.
- An empty season that an older build finalized stays final.
- Changes take turns, so the scale and changes to accounts wait while a pay run is being saved.
