# Reviews

## 2027-01-06, at 5dff1f4, after undoing was added

One small bug, which moves no price. No committed price broke a rule, no data was lost, and nothing
panicked. Amounts below are cents, in a new shop, and every floor is 25%.

### What was tried, on the built server

- About 149,000 random steps, compared with a separate model of the rules: submitting, reworking,
  suggesting, accepting, rejecting, undoing, entering, deleting and changing the policy, with 135 kills
  and restarts. Blocked families and suggestions were checked by exhaustive search where that was small.
- Strangers, merchandisers and a removed manager. Odd names, misspelled and repeated fields, bad
  numbers and versions, paging, and repeats with an `Idempotency-Key`.
- Eight undos at once, and 200 races between an undo and an acceptance. Just one won each time.
- A kill during 9,999 undos, which were then retried. Each family was undone whole, and once. A journal
  that's cut short and a second server on the same data are both refused at the start.
- Data from the release before undoing, the full quota of repricings, and catalogs of 100,000 items.
  An ordinary one was repriced in 2 s. A contrived one took 99 s of the 120 allowed: a 15% sale on
  families of 80 grades and 20 bundles of them all, with one bundle's cost raised, every ending and a
  100% nudge.

### Bugs

1. **A proposal that moved no price can be undone after its family has newer prices.**
   - Input: `pot` is 999 and costs 600. A sends just the cost 620, and is accepted. +10% is accepted at
     1099, and then −9% at 999. D asks for +10%, and is pending. Undo A.
   - Right answer: 409 `stale`, with D still pending. README.md gives that for a family that has newer
     prices, and NOTES.md counts them "even if they've since come back to the same amounts".
   - What it did: 200 `undone`, and accepting D then got 409 `stale`. `pot` stayed at 999 and 620. While
     `pot` was 1099, the same undo did get 409. Such an undo also gets 200 if the family has been
     deleted and entered again at the same price.

### Gaps for the owner to decide

Each of these is as README.md or NOTES.md says, and could hurt.

1. **An undo puts an old price on a pack whose size has changed.** A pack of 250 at 999 is repriced to
   1999. A manager enters it again as a pack of 500 at 1999 that costs 600. The undo gets 200, and the
   500 now sells for 999. Should a new size make an undo stale?
2. **Prices that the earlier release moved can be undone out of order.** Under it, A takes `jar` from 999
   to 1099, B to 999, and C to 1099. After the upgrade, undoing A gets 200, and replaces C's price with
   999, though C still shows as accepted. That's an exception to rule 5 in NOTES.md.
3. **Some sales can never be ended by an undo.** −15% is accepted at 849, and a manager then adds an item
   to the family. The undo gets 409 `stale`, saying that the prices have changed, though none has moved.
   So does the undo of a sale whose family was repriced again, once that later repricing is deleted.
   And deleting the sale's own repricing, as the quota asks, loses its old prices with no warning.
4. **A wrongly accepted cost can't be backed out.** An item at 999 that costs 600 is accepted at 1499
   with the cost 950. The undo gets 422 `margin_floor`, until a manager enters the old cost by hand.
5. **Changing just a category ends a cost's wait.** An item is 999 and costs 600, and the cost 950 waits.
   A manager enters the family again with another category. −15% is then accepted at 849, at a loss and
   with no warning.
6. **A multipack can be a worse deal than a smaller pack.** With a can at 149 and a *pack* of 6 at 599, a
   *bundle* of 12 cans at 1699 is entered.

## 2027-01-06, at bae7c1c, a second look

One bug, in the causes that a manager is shown. It moves no price. The code is as it was for the review
above, so that one's bug and gaps are still open. Amounts are cents, in a new shop, every floor is 25%,
and an item costs 0 unless its cost is given.

### What was tried, on the built server

- Whether a nudge's causes lead back to what forced it, in about 29,000 proposals for random families.
- Data from two earlier releases, fac633f and d80a8bf, whose proposals were then accepted, reworked and
  undone. Going back to either release is refused at the start.
- Deleting, entering and accepting families while a repricing of 100,000 items was being worked out.
  Their proposals were stale. Six such repricings at once with one `Idempotency-Key` saved one, and
  after each of eight kills during one, it was there whole or not at all.
- Twenty repricings of 17 MB, with a change and a cost for each of 100,000 items, half of them bundles
  of 50 parts. Each took under 4 s, as did a restart, and the server used 1.7 GB. Also twelve of them at
  once, and paging through 10,000 proposals by `?status=`.
- A journal that can't grow gets 507, and loses nothing. Data can be reached through a link. If its
  folder is replaced while in use, writes get 503 within 2 s. One before that went to the old folder.
- Staff names that differ by case or a space are refused. A new password ends the old sessions, and a
  logout outlasts a restart.

### Bugs

1. **Two nudged items can each be shown as the other's cause, and the real cause isn't shown at all.**
   - Input: `jar` is a pack of 450 and `pound` one of 454, both at 1949. `fine` is a pack of 450 of
     grade 1, at 1999. Ask for −3% on `fine`, which rounds to 1949.
   - Right answer: `jar` goes to 1899 for `grade`, related to `fine`, as it does in a family without
     `pound`. Then `pound` follows it for `unit_price`. SPEC.md says that a manager sees each adjustment
     with its cause, as does rule 6 in NOTES.md, and README.md says that each nudge "names a true cause".
   - What it did: both go to 1899, but `jar` shows `pack_price`, related to `pound`, and `pound` shows
     `unit_price`, related to `jar`. Neither rule was broken with both at 1949. No adjustment names
     `grade` or is related to `fine`, so the manager isn't told why two prices were cut unasked.
   - It hides a unit price too. Add a bundle `giftbox` of one `large`, at 2149, to README.md's tea, and
     ask for +6%. Both come down from 2299 to 2249, for `bundle_part` and `bundle_saving`, naming each
     other. Nothing says that two of `small` would have been cheaper.
   - And it happens on the way up. In place of `fine`, have a bundle `duo` of one `jar` and one `pound`,
     at 3849 and costing 2880, and ask for −3% on the family. Its floor holds `duo` at 3849, and that
     lifts both packs from 1899 to 1949. They name each other, and neither names `duo`.
   - Of 9,705 random proposals that had a nudge, at least 91 had such a circle. Those families often had
     close sizes, or a bundle of one.

### Gaps for the owner to decide

1. **A rejected cost can let a sale at a loss through.** An item is 999 and costs 600, and the cost 950
   waits, so accepting −15% gets 409 `waiting_cost`. Someone then sends the cost 95 by mistake, and a
   manager rejects it. The sale is now accepted at 849, with no warning, since the newest cost counts
   even when it's rejected. Any merchandiser may send a cost, so any of them can lift the hold.
2. **A cost that has been corrected can still be committed.** An item costs 600. A sends 60 by mistake,
   and B sends 600, which NOTES.md says "overrides an older slip". But A stays pending, and accepting it
   commits 60, which the floor is then measured from. B still shows as `unchanged`, so it isn't among
   the pending proposals.
3. **A proposal left pending by fac633f is accepted with that release's faults.** With `endings` of
   `[99]`, it took 1049 to 1099 for −0.01%, and an item that no change covered from 149 to 199. After
   the upgrade, accepting each gets 200. Today's rounding would give 999 and 149. The manager is shown
   those prices, but the first is an exception to rule 7 that NOTES.md doesn't mention.
4. **Reworking a proposal from fac633f drops its cost,** since that doesn't wait. An item is 999 and
   costs 600, and a margin of 30% with the cost 950 is pending at 1399. After the upgrade, an empty
   rework makes that 899 at the cost 600, and it's accepted, below what the supplier charges.
5. **Forbidding an ending stops the rework of repricings that never named it.** A repricing that was
   sent without `endings` is blocked, and the shop then goes from `[49, 99]` to `[99]`. Even a rework to
   exactly 899 gets 422, "The shop doesn't permit the ending 49." It has to be submitted again.

## 2027-01-07, at 33b8d5e, a third look

One very small bug, in a figure that a blocked family shows. No committed price broke a rule, no data
was lost, and nothing panicked. The code is as it was for the two reviews above, so their bugs and gaps
are still open. Amounts are cents, in a new shop, every floor is 25%, and an item costs 0 unless its
cost is given.

### What was tried, on the built server

- 5,760 proposals for random families, half of them with 20 to 100 items, against a separate model that
  compares every pair. It agreed on each price and each blocked family. So it did on 1,149 suggestions,
  whose prices also came back unchanged from a rework.
- A SKU twice in `costs` or in a bundle, amounts with a point or an exponent, and a third decimal place
  in a percentage. Each gets 400. Family ids with `%`, `?`, `\`, spaces and accents were repriced, paged
  through and accepted. A cursor from another list starts at the first page.
- Removing a merchandiser while their repricing was being worked out, which got 401 and saved nothing.
  Lowering the nudge during one, whose acceptance then got 422. SIGTERM during one, which saved nothing.
- The largest families and proposals at `?limit=200`, 32 callers at once, a repricing of 21 MB, and 263
  staff. With `STET_MEMORY=150M`, a repricing got 503, but accepting, undoing, deleting and a restart
  all worked.
- 1,000 families of 8 grades by 8 sizes with 36 bundles each, which were repriced in about 2 s.

### Bugs

1. **A blocked family's `limit` is rounded when it comes from the margin floor.**
   - Input: README.md's jam, where `jar` is a pack of 250 at 399 and `tub` one of 500 at 749. Ask for
     +6%, and send the cost 590 for `tub`.
   - Right answer: blocked by `unit_price`, with `needed` 749 and `limit` 787, the floor at that cost.
     README.md says that for sizes, grades and bundles, "`limit` isn't rounded".
   - What it did: `limit` was 799. It's also 799 at the cost 570, where the floor and the nudge both stop
     at 760. The family is rightly blocked, so it may be just that sentence that's wrong.

### Gaps for the owner to decide

1. **A part's new cost doesn't reach its bundles, which can then sell at a loss.** `can` is 149 and costs
   60, and a bundle of 12 is 1299 and costs 720. A repricing sends the cost 100 for `can`, and asks for a
   30% margin on the family. It's accepted with no warning, and cuts the bundle to 1049, though its cans
   now cost 1200. A bundle's floor uses just its own `cost`, and neither README.md nor NOTES.md says that
   this has to be sent too.
2. **Leaving out or misspelling `product` turns a ladder off.** In README.md's tea, give `small` the
   product `tea`, and `large` none, or `Tea`, or `tea` with a space after it. +6% is accepted at 1149 and
   2299, so the large box is a worse deal than two small ones, with no warning.
3. **A repricing can make a double gift set a worse deal than two single ones.** `tea` and `mug` are two
   products at 249. `duo` is one of each at 399, and `quad` is two of each at 749. +6% leaves `duo` at 399
   and is accepted with `quad` at 799, since mixed bundles aren't compared, even in the same proportions.
4. **A blocked family doesn't say when a floor is what stops it.** In the bug's input, `blocked_by` names
   just `unit_price`, and no cost. A merchandiser who sends its `needed` of 749 as an exact price is
   blocked again, now by `margin_floor` with `needed` 799. The suggestion does find 449 and 799.
5. **A rise can be accepted at a loss.** An item is 999 and costs 600, and the cost 1100 waits. +5% is
   accepted at 1049 with no warning, since a waiting cost holds up only a cut.
6. **A proposal can end up far from what was asked.** Each of these shows its adjustments, but is counted
   and accepted like any other pending proposal:
   - A 40% margin takes an item whose cost was entered as 0 from 1949 to 49.
   - With `endings` of `[99]`, −1% takes 149 to 99. And +1% on README.md's `large` cuts it from 2149 to
     2099, by a nudge.
   - If `large` costs 1260, a 40% margin on the tea nudges it to 2049, which is a margin of 38.5%.
7. **A refused write is tried afresh under the same `Idempotency-Key`.** An acceptance gets 409
   `waiting_cost`, that cost's repricing is deleted, and the same request with the same key then commits
   the prices. That's the server library's way, but README.md says that a repeat gets its first reply.
8. **A catalog within the limits can be too slow to reprice at once,** though only a contrived one. It
   has 1,000 families of 80 grades and 20 bundles of them all, as in the first review. Here the best 27
   grades are listed first, from the top down, and then the others from the bottom up. The same sale got
   503 after 120 s, where README.md's slowest takes 99 s. Nothing was saved, and reads were still
   answered within 0.02 s.
9. **Two people can't be told apart in a proposal's record.** The manager `ann` accepts a proposal and is
   removed. A new account gets the name `ann`, and undoes it. `reviewed` and `undone` both show just `ann`.
