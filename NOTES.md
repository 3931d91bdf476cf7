# Notes

## Open questions about the spec

The spec is a short brief. Each of these was decided for now, and is the owner's to confirm.

- **Which formulas?** It gives none. README.md has the simple ones that are used, for a 30° incline. They are no substitute for a safety standard's calculation.
- **Which way does a fully loaded escalator run?** Up for the turning force, and down for the stopping distance. A loaded escalator that's going up stops sooner than an empty one, and that case isn't held to the shortest allowed distance.
- **What ranks one combination above another?** The lower total price, so parts have prices. A tie goes by the motor's, the gearbox's and then the brake's part number.
- **Is an approved order still open?** Yes, until it's completed or canceled, since it still needs its parts.
- **Who approves?** Any engineer.

## Rules that must always hold

1. A combination is offered or approved only if its brake stops the escalator within the allowed range, both empty and fully loaded.
2. A combination is offered or approved only if its mounting codes match exactly, and it's strong enough to carry the load at the ordered speed.
3. No combination that passes is overlooked, and none is ranked below a dearer one.
4. Purchasing is told of every open order that would have no option without a part, and of no false ones.
5. An approval keeps the part revisions and figures on which it was approved, whatever changes later.
6. An engineer approves only what they saw: never a part, a coefficient or an order that has changed since, nor a discontinued part. An order has at most one approval in force, and it's for the escalator that the order describes.
7. Only engineers change ratings and coefficients or approve, and only sales staff change orders.
