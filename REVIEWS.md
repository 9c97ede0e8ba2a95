# Reviews

## 2027-01-06, at 5dff1f4, after undoing was added

One small bug, which moves no price. No committed price broke a rule, no data was lost, and nothing
panicked. Amounts below are cents, in a new shop, and every floor is 25%.

### What was tried, on the built server

- About 149,000 random steps, compared with a separate model of the rules: submitting, reworking,
  suggesting, accepting, rejecting, undoing, entering, deleting and changing the policy, with 135 kills
  and restarts. Blocked families and suggestions were checked by exhaustive search where that was small.
- Strangers, merchandisers and a removed manager. Odd names, misspelled and repeated fields, bad
  numbers and versions, paging, and repeats with an `Idempotency-Key`.
- Eight undos at once, and 200 races between an undo and an acceptance. Just one won each time.
- A kill during 9,999 undos, which were then retried. Each family was undone whole, and once. A journal
  that's cut short and a second server on the same data are both refused at the start.
- Data from the release before undoing, the full quota of repricings, and catalogs of 100,000 items.
  An ordinary one was repriced in 2 s. A contrived one took 99 s of the 120 allowed: a 15% sale on
  families of 80 grades and 20 bundles of them all, with one bundle's cost raised, every ending and a
  100% nudge.

### Bugs

1. **A proposal that moved no price can be undone after its family has newer prices.**
   - Input: `pot` is 999 and costs 600. A sends just the cost 620, and is accepted. +10% is accepted at
     1099, and then −9% at 999. D asks for +10%, and is pending. Undo A.
   - Right answer: 409 `stale`, with D still pending. README.md gives that for a family that has newer
     prices, and NOTES.md counts them "even if they've since come back to the same amounts".
   - What it did: 200 `undone`, and accepting D then got 409 `stale`. `pot` stayed at 999 and 620. While
     `pot` was 1099, the same undo did get 409. Such an undo also gets 200 if the family has been
     deleted and entered again at the same price.

### Gaps for the owner to decide

Each of these is as README.md or NOTES.md says, and could hurt.

1. **An undo puts an old price on a pack whose size has changed.** A pack of 250 at 999 is repriced to
   1999. A manager enters it again as a pack of 500 at 1999 that costs 600. The undo gets 200, and the
   500 now sells for 999. Should a new size make an undo stale?
2. **Prices that the earlier release moved can be undone out of order.** Under it, A takes `jar` from 999
   to 1099, B to 999, and C to 1099. After the upgrade, undoing A gets 200, and replaces C's price with
   999, though C still shows as accepted. That's an exception to rule 5 in NOTES.md.
3. **Some sales can never be ended by an undo.** −15% is accepted at 849, and a manager then adds an item
   to the family. The undo gets 409 `stale`, saying that the prices have changed, though none has moved.
   So does the undo of a sale whose family was repriced again, once that later repricing is deleted.
   And deleting the sale's own repricing, as the quota asks, loses its old prices with no warning.
4. **A wrongly accepted cost can't be backed out.** An item at 999 that costs 600 is accepted at 1499
   with the cost 950. The undo gets 422 `margin_floor`, until a manager enters the old cost by hand.
5. **Changing just a category ends a cost's wait.** An item is 999 and costs 600, and the cost 950 waits.
   A manager enters the family again with another category. −15% is then accepted at 849, at a loss and
   with no warning.
6. **A multipack can be a worse deal than a smaller pack.** With a can at 149 and a *pack* of 6 at 599, a
   *bundle* of 12 cans at 1699 is entered.
