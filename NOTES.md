# Notes

## Open questions
The spec is a short brief. These are the readings that the program follows until the owner says otherwise.

- **Can a season be settled while a group still has too few samples?** Yes. The final pay uses the fallback ratio, and the group stays marked provisional, so that it's clear the ratio was never measured.
- **Is a sampled load paid by its own measured volume?** No. Every load goes by its group's ratio, so a hauler is paid the same whichever truck was picked.
- **When is a load "weighed"?** When both its gross and its tare weight are in. A tare that came after the selection could be bent on sample loads, so a yard that weighs trucks out has to send each truck's known tare.
- **What is a "payment"?** What a statement grants for loads that no earlier statement covered. The service moves no money. If a statement's total is negative, the hauler owes it back, and collecting it is the company's job.
- **What sets the pay?** One rate for each group, in dollars per cubic metre, the same for all haulers.
- **Does wood leave the yard?** The spec doesn't say, but stock that only grows is no use. Withdrawals are recorded by the weight that the wood had on delivery, with no allowance for drying.

## Rules that must always hold
1. Nobody can tell whether a load will be sampled until it has been weighed. After that, neither its weight nor its selection changes.
2. A group with too few samples uses its declared fallback ratio and is marked provisional. Any other uses the ratio of its samples.
3. My payments plus my adjustments equal what I'm finally owed, to the cent.
4. A statement that I've been given never changes, and once a season is final, neither does my pay for it.
5. No load is paid twice, and none is left out.
6. No other hauler sees my loads or my pay.
7. A pile never gives out more wood than was put on it.
