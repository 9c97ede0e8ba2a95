# Notes

## Open questions

- **Is the size rule meant across grades?** Here packs are compared per unit only within one product
  and grade. Otherwise a large premium pack couldn't cost more per unit than a small basic one.
- **What is a nudge measured from?** Here it's a percentage of the rounded price, and a lift to the
  margin floor counts toward it. So a deep discount that the floor would undo blocks its family.
- **Is a margin a share of the price or of the cost?** Here it's (price − cost) / price.
- **May a bundle span families?** Not here, since each family is accepted on its own.

## Rules that must always hold

1. We never sell anything below its margin floor.
2. Every price in the catalog has one of the shop's endings.
3. A larger pack never costs more per unit than a smaller one, by any fraction of a cent, and grades
   and bundles stay in order too.
4. No price is nudged further than we allow. A family that can't be repaired within that keeps all
   of its old prices.
5. Prices change only when a manager says so, a whole family at a time, and to exactly what the
   manager was shown. An old proposal never overwrites newer prices.
6. Every cent between an old price and a proposed one is shown with its cause.
