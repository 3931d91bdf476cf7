# Notes

## Rules that must always hold

1. A combination is offered or approved only if its mounting codes match exactly, it's strong enough to carry the load at the ordered speed, and its brake stops the escalator within the allowed range, both empty and fully loaded.
2. No combination that passes is overlooked, and none is ranked below a dearer one.
3. Purchasing is told of every open order that would have no option without a part, and of no false ones.
4. An approval keeps the part revisions and figures on which it was approved, whatever happens later.
5. An engineer approves only what they saw, for the order that they saw it for: never a part, a coefficient or an order that has changed since, nor a discontinued or removed part, nor another that has taken its number. Once such a change has been answered, no approval that it makes stale is saved, even one that was sent earlier. That goes for a replacement too.
6. An order has at most one approval in force, and it's for the escalator that the order describes. Replacing it happens whole or not at all, so nobody sees the order unapproved in between, and a refusal leaves the old approval in force.
7. An open order can be completed exactly when its approved parts pass at that moment, by their latest ratings and the coefficients in force, even if one of them is discontinued. Once a revision has been answered, no completion that it makes fail is saved, even one that was sent earlier.
8. The report of failing approvals lists an order exactly when completing it would get `approval_fails`. A replacement that it suggests is accepted as it stands, until something changes.
9. A preview changes nothing, and says exactly what saving that revision at that moment would do. So it also refuses whatever the revision would refuse.
10. Removing a part changes no other part. Once a removal has been answered, no new request or repeated write shows the removed part, and a part that takes its number shows none of its revisions.
11. A revision, a removal, a withdrawal or a replacement is saved only if what its sender saw is still current, even in a race. Of several that name the same revision or approval, at most one is saved.
12. A repeated write is never carried out twice while its key lasts.
13. Only engineers change ratings and coefficients, preview such a change, remove a part, or approve or replace an approval, and only sales staff change orders.
14. Once a token's replacement or revocation has been answered, no new request can use it.

## Other rules

Judging a combination:
- The ends of an allowed range are allowed. Needed torque and the loaded stop are rounded up, and delivered torque and the empty stop are rounded down. A combination is judged by those rounded figures.
- A stopping distance is null if the escalator never stops, or is still moving after a kilometer.
- An order that's faster than the last stop range is accepted, and has no option.
- Mounting codes are compared as they were typed, so case and spaces count.
- A tie in price goes by the motor's, the gearbox's and then the brake's part number, in ASCII order.
- Options and reports go by the latest revisions and coefficients, even for an order that was approved on older ones.

Parts and coefficients:
- There are no built-in coefficients. Until an engineer enters some, options get 409.
- A number with more decimal places than its field has is refused, not rounded.
- A part's number has up to 40 letters, digits, hyphens or underscores, and can't differ from another only by case. A part keeps its number and its kind until it's removed.
- Up to 200 parts of each kind can be in production at once. Discontinued ones don't count.
- Nothing is ever deleted but a removed part and its revisions. Only its number and the number of its last revision are kept, and no route shows them.

Orders and approvals:
- An order's reference is unique, and never changes.
- Any engineer may approve, or replace another's approval. An approved order stays open until it's completed or canceled, since it still needs its parts.
- An approved order's duty can't change until an engineer withdraws the approval. A completed or canceled order, and its approval, are final.
- A completion keeps no figures of its own. Only the approval's are on record, even if the completion was judged by later revisions.

Reports and previews:
- A suggested replacement keeps an approved part if it has the same part number, at whatever revision. A discontinued part is in no option, so it's never kept.
- Before there are coefficients, a preview that the revision itself would refuse gets that refusal, and not `no_coefficients`. The first coefficients can't be previewed.

Requests and accounts:
- A read, or one page of a report or a preview, is as of the moment that it began. So it can still show a part that's removed meanwhile, and a change between two pages only shows in the later one.
- A `seen` that's sent twice, or has over 5,000 digits, gets 400.
- Every route but a part's removal ignores names in its query that it doesn't know.
- A write that keeps colliding with others gets 503, saves nothing and can be sent again. That includes a completion, but it takes hundreds of revisions a second.
- A write that's under way when its token is replaced or revoked can still be saved, until that request's time limit of 30 seconds.
- The admin manages accounts and can read everything, but their own token can't do another role's job. The admin is trusted, and by replacing a token can act in anyone's name. An account's role never changes.
