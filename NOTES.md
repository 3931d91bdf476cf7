# Notes

## Open questions about the spec

- **Should a removal refuse the rest of its query?** The ticket refuses `DELETE /parts/B3?revision=2` for having no `seen`. With `seen` added it would still take the whole part, which is the same fault. So a removal gets 400 if its query has any other name. Other routes ignore such names.

## Rules that must always hold

1. A combination is offered or approved only if its brake stops the escalator within the allowed range, both empty and fully loaded.
2. A combination is offered or approved only if its mounting codes match exactly, and it's strong enough to carry the load at the ordered speed.
3. No combination that passes is overlooked, and none is ranked below a dearer one.
4. Purchasing is told of every open order that would have no option without a part, and of no false ones.
5. An approval keeps the part revisions and figures on which it was approved, whatever changes later, and whether completion succeeds or is refused.
6. An engineer approves only what they saw, for the order that they saw it for: never a part, a coefficient or an order that has changed since, nor a discontinued or removed part, nor another that has taken its number. Once such a change has been answered, no approval that it makes stale is saved, even one that was sent earlier. An order has at most one approval in force, and it's for the escalator that the order describes.
7. Only engineers change ratings and coefficients, preview such a change, remove a part, or approve or replace an approval, and only sales staff change orders.
8. Once a token's replacement or revocation has been answered, no new request can use it.
9. An order is completed only if its approved parts pass at that moment, by their latest ratings and the coefficients in force. Once a revision of a part or of the coefficients has been answered, no completion that it makes fail is saved, even one that was sent earlier.
10. An open order whose approved parts pass is never refused completion because something has changed, even if one of them is discontinued.
11. A preview changes nothing, and says exactly what saving that revision at that moment would do. So it also refuses whatever the revision would refuse.
12. The report of failing approvals lists an order exactly when completing it would get `approval_fails`. A replacement that it suggests is accepted as it stands, until something changes.
13. Replacing an approval happens whole or not at all. Nobody sees the order unapproved in between, a refusal leaves the old approval in force, and of two engineers who replace the same approval only one succeeds. Rule 6 holds for the new approval.
14. Once a removal has been answered, no new request lists, offers or suggests the removed part, and a part that takes its number shows none of its revisions.
15. Removing a part changes no other part.
16. A revision, a removal or a withdrawal is saved only if what its sender saw is still current, even in a race. Of several that name the same revision or approval, at most one is saved.
17. A repeated write never shows a removed part, and is never carried out twice while its key lasts.

## Other rules

- A fully loaded escalator runs up for the turning force, and down for the stopping distance. A loaded stop is judged going down only, though one going up is shorter than an empty one's.
- The speed's tolerance applies to the speed that's shown, so 0.5254 m/s passes as 0.525 for an order of 0.5 m/s ± 5%.
- Combinations are ranked by total price. A tie goes by the motor's, the gearbox's and then the brake's part number.
- There are no built-in coefficients. Until an engineer enters some, options and reports get 409.
- An order that's faster than the last stop range is accepted, and has no option.
- The ends of an allowed range are allowed. Needed torque and the loaded stop are rounded up, delivered torque and the empty stop are rounded down, and the verdict goes by those figures. So a motor with less than 0.1 N·m to spare can be refused.
- A stopping distance is null if the escalator never stops, or is still moving after a kilometer.
- A number with more decimal places than its field has is refused, not rounded.
- A `seen` that's sent twice, or has over 5,000 digits, gets 400.
- Mounting codes are compared as they were typed, so case and spaces count.
- A part's number has up to 40 letters, digits, hyphens or underscores, and can't differ from another only by case. A part keeps its number and its kind until it's removed.
- Up to 200 parts of each kind can be in production at once. Discontinued ones don't count.
- Options and reports go by the latest revisions and coefficients, even for an order that was approved on older ones.
- Revising or discontinuing a part doesn't withdraw an approval that has it. If that approval now fails, the report of failing approvals lists its order.
- A suggested replacement keeps an approved part if it has the same part number, at whatever revision. A discontinued part is in no option, so it's never kept.
- Before there are coefficients, a preview that the revision itself would refuse gets that refusal, and not `no_coefficients`. The first coefficients can't be previewed.
- Each page of a report or a preview is as of its own moment, so a change between two pages only shows in the later one.
- Any engineer may approve, or replace another's approval. An approved order stays open until it's completed or canceled, since it still needs its parts.
- An approved order's duty can't change until an engineer withdraws the approval. Only an approved order can be completed. A completed or canceled order, and its approval, are final.
- A completion keeps no figures of its own. Only the approval's are on record, even if the completion was judged by later revisions.
- An order's reference is unique, and never changes.
- The admin manages accounts and can read everything, but their own token can't do another role's job. The admin is trusted, and by replacing a token can act in anyone's name. An account's role never changes.
- A write that's under way when its token is replaced or revoked can still be saved, until that request's time limit of 30 seconds.
- A write that keeps colliding with others gets 503, saves nothing and can be sent again. That includes a completion, but it takes hundreds of revisions a second.
- A read that's under way when a part is removed is as of the moment that it began, so it can still show the part.
- Nothing is ever deleted but a removed part and its revisions. Only its number and the number of its last revision are kept, and no route shows them.
