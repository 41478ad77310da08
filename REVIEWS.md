# Reviews

## 2027-01-07, at 47340a6
One bug, which takes an unusual character to set off. None was found in ratios, stock, pay, a statement's list of loads, or who may see what.

Unless it says otherwise, each case has a group with a fallback of 1.2, $20 a cubic metre, and `min_samples` and `sample_one_in` of 1. A load weighs 58,000 kg gross and 18,000 tare, so it's worth $960.

### Bugs
**1. Some invisible characters get into a ticket, so one ticket is paid twice.**
- **Input.** An operator records and weighs ticket `"Z-1"`, and then `"Z-1\u2800"` for the same hauler. U+2800 is the blank Braille pattern, which shows as a space. A manager runs the pay.
- **Right answer.** The second `POST /loads` is refused, and the payment is 960.00. NOTES.md says that a new ticket is refused "if its name has an invisible character", and README.md that one "isn't accepted twice for a difference that can't be seen".
- **What it did.** It gave 201, and paid 1920.00. The statement lists both loads, and `GET /loads?ticket=Z-1` finds only the first, so a search for the duplicate misses it.
- **Also seen.** Tickets that end in U+FFF9, U+13430 or U+1D159, which have no mark of their own either, get 201 beside their plain twin, and so does a ticket of U+2800 alone. Piles, seasons, species and cutting areas take U+2800 too. So do trucks: `"K7\u2800"` left at 22,000 kg unchecked, where `"K7"`, with a usual tare of 18,000, got 422.

### For the owner to decide
These aren't counted as bugs, since README.md or NOTES.md allows each. But each was tried, and could hurt someone. The first three move money with no warning.
1. **A new spelling of a truck's name escapes the tare check, and moves everyone's pay.** `K7` usually weighs 18,000 kg. As `K 7`, with a sampled load, it left at 22,000 with no confirmation. The load measured 48 m³, and another hauler's $960 became $1,066.67. `/weight` has no check either, and one operator both sees the selection and types the name. Should a sampled load with no usual tare need a manager?
2. **The usual tare can be walked up.** A truck that left 500 kg over its usual tare each time went from 18,000 to 20,500 kg in 13 visits, and was never refused.
3. **A slip in a gross weight is paid.** 480,000 kg in place of 48,000 was accepted, and paid $11,088 for a $720 load. Volumes and tares are checked for being likely, but a gross weight only against the limit of 500,000.
4. **Tickets that look alike are different tickets.** `Y-1`, the same with a non-breaking hyphen (U+2011), `Y1` and `Y-01` were all paid, $3,840 in all.
5. **A statement that takes pay back doesn't say for which ticket.** With V-1 and V-2 paid and then V-1 voided, the next statement has a `void_adjustment` of -960.00 and an empty `loads`. The first still lists V-1 with no mark, so the hauler has to look through `GET /loads`.
6. **One ticket can be on two statements.** X-1 was paid, voided and recorded again, and both statements list it. The money is right, but a hauler who checks by ticket sees it twice.
7. **One manager can drop a sample after seeing it.** Waiving a measurement of 60 m³ took $240 from each of two haulers. The one whose load it wasn't gets 404 for the reason. The season was then finalized on the fallback. A reason of one soft hyphen (U+00AD), which shows as nothing, was enough.
8. **A group's totals show another hauler's sample.** After the only sample was measured, a hauler with no load in the group read its 37,123 kg and 45 m³, and the rate. They aren't told whose it was.
9. **Revoking a manager leaves the accounts that they made.** A manager made a second manager and took its token. That token still worked after their own was revoked. README.md and NOTES.md don't mention this.

### What was tried
All of it was on the built server, with Postgres 15.
- **Pay, stock and lists.** 30 seasons of 500 random requests, half of them from 8 callers at once, with voids, waivers, withdrawals and changes of terms. Final pay, each pile and each statement's list matched a separate calculation in exact fractions, and no statement changed.
- **Restarts and repeats.** 1,500 loads from 8 callers who retried under their keys, while the server was killed 40 times. Each was paid and listed once. A weighing that waited 30 s for its turn got 503 and saved nothing. One that lost its database connection got 503, and its retry worked.
- **Access.** Reads by a stranger and each role, another hauler's earnings and corrections, a token revoked while its write waited, and a hauler's filters on a load that's in the yard or was voided there.
- **Edges.** Each side of the limits on tares and volumes, odd numbers and JSON, odd text in names and reasons, and bad filters and cursors.
- **Size.** With a million older loads, added by SQL, a pay run for 100 haulers in 60 groups took 0.5 s. With 100 haulers each in 2,000 groups it took 5 s, and finalizing took 14 s, during which no other change can be saved. 60 callers read a statement of 30,000 loads at once in 2.5 s, with the server under 110 MB.

## 2027-01-07, second review, at c10805d
No new bug was found. The bug above is still open: `"Z-1\u2800"` gets 201 beside `"Z-1"`. This review looked where that one didn't, and its cases have the same group and load.

### For the owner to decide
Each was tried, and could hurt someone. The first four move money with no warning.
1. **A slip in a truck's first tare is paid again.** `K7` first left at 1,800 kg in place of 18,000, which paid $1,348.80 for a $960 load. Its next tare, of 18,000, was refused until a manager confirmed it. The usual tare was then still 1,800, as the lower of the two. So on the third visit an operator's `use_usual` paid $1,348.80 again. Should `use_usual` need more than one or two tares behind it?
2. **Mending a sampled load's pile throws its measurement away.** A load measured 60 m³, and two haulers were paid $1,200 each. It was on the wrong pile, so it was voided and recorded again, as NOTES.md says to. The new draw, at long odds, didn't select it, and even a manager got 409 for entering the 60 m³. Both haulers ended the season with $960. A wrong hauler or truck is mended the same way.
3. **A scaler's swapped digits pass as likely.** 84 m³ in place of 48 is under double the fallback, so it needed no manager. As the only sample, it took another hauler's $960 to $1,680.
4. **A ticket that's recorded early keeps the old season's rate.** An operator recorded a load, and weighed it after the next season had opened at $10 a cubic metre. It paid $960, where the same load recorded then paid $480. This lasts until the old season is final.
5. **A slip in a group's rate can only be mended by voiding all of its loads.** At $200 in place of $20, one load paid $9,600, and `PATCH` got 409 `terms_fixed`. Its wood had left the pile, so the withdrawal had to be voided first. Any samples would be lost, as in 2.
6. **A season with a very long history can't be finalized.** Every statement repeats all of its hauler's groups, each pay run is slower than the last, and a request has 30 s. The scale waits all that time.
   - With 100 haulers, 200 groups, 200,000 loads and a pay run on each of 260 days, pay runs grew from 0.6 s to 11 s, and finalizing took 17 s.
   - With 150 haulers each in all 200 groups, and 365 pay runs, the next run took 28 s and held a weighing for 27 s. Finalizing got 503 in three tries out of three, and the season stayed closed. With 100 such haulers it just passed, in 29 s.
   - It isn't counted as a bug, since those two histories were copied from one pay run by SQL, and are beyond a likely yard. README.md gives no such limit.
7. **A retry of a refused write is carried out.** README.md says that a retry under one `Idempotency-Key` "gets the first reply". That's only so of a write that was saved. Finalizing got 409 `load_unfinished`, and once the load was measured, its retry made the season final. A refused withdrawal did likewise. Nothing was done twice. Also, the retry of a pay run for 6,000 haulers got 409 `already_done`, since its reply was too large to keep.
8. **Two haulers can have one name.** `Tremblay` was accepted twice, and again with a soft hyphen in it. `GET /haulers` shows an operator nothing else but their ids, so a load could be paid to the wrong one.
9. **A withdrawal is voided with no reason and no name.** It puts wood back in stock, and the withdrawal shows only when. A voided load's log has who and why.
10. **A filter that's unknown or empty is ignored.** `/stock?season_id=1`, `/statements?period=1` and `/withdrawals?group_id=1` aren't filters, yet get 200. `/loads?ticket=` lists loads as if it weren't there.
11. **Duplicates from the first build are still paid.** It took `T-1` in two seasons, and today's build paid both. It also took `"T-2\u200b"`, and today's accepts `T-2` beside that. Nothing points these out at an upgrade.
12. **`/healthz` says `ok` with the database stopped,** while `GET /seasons` gets 503.

### What was tried
All of it was on the built server, with Postgres 15. A database with another locale or encoding wasn't tried.
- **Upgrades.** The builds at d528ce6 and 1f26e1a each wrote a season of 400 random steps, with voids on both sides of pay runs. Three copies of today's build then started on it at once. Statements, stock and a saved key's reply were unchanged, each list had just the loads that it paid for, and the season went on and was finalized. The old builds wouldn't start again. A dump and restore lost nothing.
- **Repeats.** 18 writes, each sent six times at once under one key and then again, got one reply each. Also one key with another body, route or caller, and odd keys.
- **Reads during writes.** 12,900 reads of earnings during 1,200 pay runs all added up, with no false void adjustment.
- **Selection.** 960 of 4,000 draws at one in four were selected, and being selected didn't foretell the next. Conditional, range and other headers didn't undo a weigh-in after its draw.
- **One caller holding up the rest.** A copy of the server that was frozen during its turn held another up for 3 s, and saved nothing. 40 half-sent weighings held up nobody. With one hauler reading a statement on 200 connections, a weighing took 0.2 s.
- **Size.** A new season that Postgres hadn't analyzed, beside 300,000 older loads, was paid and finalized in under a second each. `/stock` took 4 s for 400,000 lots, and a pay run 6 s for 6,000 haulers.
