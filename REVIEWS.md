# Reviews

## 2027-01-07, at 47340a6
One bug, which takes an unusual character to set off. None was found in ratios, stock, pay, a statement's list of loads, or who may see what.

Unless it says otherwise, each case has a group with a fallback of 1.2, $20 a cubic metre, and `min_samples` and `sample_one_in` of 1. A load weighs 58,000 kg gross and 18,000 tare, so it's worth $960.

### Bugs
**1. Some invisible characters get into a ticket, so one ticket is paid twice.**
- **Input.** An operator records and weighs ticket `"Z-1"`, and then `"Z-1\u2800"` for the same hauler. U+2800 is the blank Braille pattern, which shows as a space. A manager runs the pay.
- **Right answer.** The second `POST /loads` is refused, and the payment is 960.00. NOTES.md says that a new ticket is refused "if its name has an invisible character", and README.md that one "isn't accepted twice for a difference that can't be seen".
- **What it did.** It gave 201, and paid 1920.00. The statement lists both loads, and `GET /loads?ticket=Z-1` finds only the first, so a search for the duplicate misses it.
- **Also seen.** Tickets that end in U+FFF9, U+13430 or U+1D159, which have no mark of their own either, get 201 beside their plain twin, and so does a ticket of U+2800 alone. Piles, seasons, species and cutting areas take U+2800 too. So do trucks: `"K7\u2800"` left at 22,000 kg unchecked, where `"K7"`, with a usual tare of 18,000, got 422.

### For the owner to decide
These aren't counted as bugs, since README.md or NOTES.md allows each. But each was tried, and could hurt someone. The first three move money with no warning.
1. **A new spelling of a truck's name escapes the tare check, and moves everyone's pay.** `K7` usually weighs 18,000 kg. As `K 7`, with a sampled load, it left at 22,000 with no confirmation. The load measured 48 m³, and another hauler's $960 became $1,066.67. `/weight` has no check either, and one operator both sees the selection and types the name. Should a sampled load with no usual tare need a manager?
2. **The usual tare can be walked up.** A truck that left 500 kg over its usual tare each time went from 18,000 to 20,500 kg in 13 visits, and was never refused.
3. **A slip in a gross weight is paid.** 480,000 kg in place of 48,000 was accepted, and paid $11,088 for a $720 load. Volumes and tares are checked for being likely, but a gross weight only against the limit of 500,000.
4. **Tickets that look alike are different tickets.** `Y-1`, the same with a non-breaking hyphen (U+2011), `Y1` and `Y-01` were all paid, $3,840 in all.
5. **A statement that takes pay back doesn't say for which ticket.** With V-1 and V-2 paid and then V-1 voided, the next statement has a `void_adjustment` of -960.00 and an empty `loads`. The first still lists V-1 with no mark, so the hauler has to look through `GET /loads`.
6. **One ticket can be on two statements.** X-1 was paid, voided and recorded again, and both statements list it. The money is right, but a hauler who checks by ticket sees it twice.
7. **One manager can drop a sample after seeing it.** Waiving a measurement of 60 m³ took $240 from each of two haulers. The one whose load it wasn't gets 404 for the reason. The season was then finalized on the fallback. A reason of one soft hyphen (U+00AD), which shows as nothing, was enough.
8. **A group's totals show another hauler's sample.** After the only sample was measured, a hauler with no load in the group read its 37,123 kg and 45 m³, and the rate. They aren't told whose it was.
9. **Revoking a manager leaves the accounts that they made.** A manager made a second manager and took its token. That token still worked after their own was revoked. README.md and NOTES.md don't mention this.

### What was tried
All of it was on the built server, with Postgres 15.
- **Pay, stock and lists.** 30 seasons of 500 random requests, half of them from 8 callers at once, with voids, waivers, withdrawals and changes of terms. Final pay, each pile and each statement's list matched a separate calculation in exact fractions, and no statement changed.
- **Restarts and repeats.** 1,500 loads from 8 callers who retried under their keys, while the server was killed 40 times. Each was paid and listed once. A weighing that waited 30 s for its turn got 503 and saved nothing. One that lost its database connection got 503, and its retry worked.
- **Access.** Reads by a stranger and each role, another hauler's earnings and corrections, a token revoked while its write waited, and a hauler's filters on a load that's in the yard or was voided there.
- **Edges.** Each side of the limits on tares and volumes, odd numbers and JSON, odd text in names and reasons, and bad filters and cursors.
- **Size.** With a million older loads, added by SQL, a pay run for 100 haulers in 60 groups took 0.5 s. With 100 haulers each in 2,000 groups it took 5 s, and finalizing took 14 s, during which no other change can be saved. 60 callers read a statement of 30,000 loads at once in 2.5 s, with the server under 110 MB.
