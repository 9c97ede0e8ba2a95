# Notes

## Rules that must always hold

1. We never sell anything below its margin floor, at its committed cost.
2. Every price in the catalog has one of the shop's endings.
3. A larger pack of a product never costs more per unit than a smaller one, by any fraction of a
   cent, unless it's a better grade. Nor is a larger multipack ever made a worse deal than a smaller
   one. Grades and bundles stay in order too.
4. No price is nudged further than we allow, and an exact price isn't moved at all. A family that
   can't be repaired within that keeps all of its old prices.
5. Prices and costs change only when a manager enters a family, or accepts or undoes the version of
   its proposal that they named. The family changes whole or not at all, to exactly what the manager
   sent or was shown. An undo is done just once, and puts back every old price and no cost. Neither
   accepting nor undoing ever overwrites newer prices.
6. Every cent between an old price and a proposed one is shown with its cause. A manager can follow
   every nudge back to the rule that forced it, but for the limit on different endings that README.md
   gives.
7. Rounding never turns a percentage cut into a rise, or a rise into a cut.
8. Accepting or undoing never cuts a price to below its floor at the waiting cost that counts. Neither
   a rejected cost nor an entry that keeps the item at its cost lifts that hold.
9. Reworking never brings back a cost that has stopped waiting.
10. No new repricing raises a pack's cost without naming the cost of each bundle that holds it.

## Other rules

- A nudge is measured from the rounded price, and a lift to the margin floor counts toward it. So a
  deep discount that the floor would undo blocks its family.
- A new shop permits 49 and 99, and a nudge of 5%. On a cheap item that may be less than one step
  between endings, and the item then can't be nudged.
- A percentage is worked out to the nearest cent, and then goes to the nearest permitted price: for a
  cut one that's no higher than the old price, and for a rise one that's no lower. Ties go up, and
  nothing rounds to zero. So a small change may leave a price where it was. A lift or a nudge may
  then move it either way.
- A target margin is neither a cut nor a rise, and is rounded up to a permitted price so that the
  margin is met. So with `[99]`, a margin that asks for 10.57 takes 10.79 to 10.99. A nudge may then
  take the price below that margin, but not below its floor.
- An exact price may be any distance from the old one, since it isn't a nudge. If it's the obstacle,
  `needed` has one of the shop's endings, whatever the repricing's are.
- An item that no change covers aims to keep its price, but may be nudged with its family. It's then
  given one of the repricing's endings, or the one that it had.
- The repair lowers prices where it can, and raises one only where lowering the others wouldn't do.
  If there's a choice, as among a bundle's parts, each item in the family's order is raised as little
  as it can be, so the rise falls on those listed last.
- Packs of the same size and grade, such as flavors, aren't compared with each other.
- A family that's entered by hand has to keep every rule already. It's refused, and never repaired.
- An ending can't be forbidden while a committed price has it. Reprice with `endings` first.
- A proposal has to meet the policy as it is when it's accepted. If it doesn't, it stays pending.
- A proposal that the policy and a waiting cost both forbid gets the policy's 422.
- A cost is committed only by accepting the proposal that it came with. One that equals the committed
  cost waits too, even if its proposal is `unchanged`, so sending it overrides an older slip.
- A repricing is as new as the moment that it's saved. So if its family is entered by hand while it's
  being worked out, its proposal is stale, but its costs wait, and rule 10 goes by what was entered.
- Only a pending proposal goes stale. A blocked or unchanged one stays so until it's reworked,
  whatever its family does.
- A rework that leaves out `changes` is an empty one. It takes no `costs` or `endings`. Its repricing
  still shows the `policy` that it was submitted under.
- An item that leaves a family and comes back keeps its target, unless the proposal was reworked while
  it was away.
- A rework doesn't name a version. Of two at once, both are done, and the later starts from the
  targets that the earlier left.
- A rework's refusals come in this order: 400, 404, `accepted`, `rejected` or `undone`, `too_old`,
  `no_match`, `ending`, and the quota below.
- A family has newer prices once a later proposal or an entry by hand has moved one, or added or
  removed an item, even if they've since come back to the same amounts. That goes for undoing a
  proposal that moved no price too. Undoing the later proposal clears the way again. A change to just
  costs, floors, sizes, the category or the items' order makes no price newer.
- A manager may accept their own repricing or rework, and undo what anyone accepted.
- An owner who leaves keeps full access, unless they hand over their password to be changed.
- A repricing is refused whole if one of its changes or costs covers nothing, or two have one scope.
- A family's id is part of a path, so it can't have a slash, or be `.` or `..`.
- Prices are 1 to 1,000,000,000 cents, margins are 0 to 99.99%, and changes are −99.99% to 10,000%.
  Percentages have two decimal places, sizes are whole numbers, and names are at most 64 bytes.
- A family has at most 100 items, and the catalog 10,000 families and 100,000 items. At most 10,000
  repricings are kept, with 2,000,000 items in all, and then a manager has to delete some. A
  proposal counts the items of its latest version, so a rework of a family that has grown needs room.
