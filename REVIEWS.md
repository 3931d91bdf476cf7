# Reviews

## 2027-01-07, of b060141

**No bug found.** All of this ran against the built server, on Postgres:
- Each kind of write and report with no token, a wrong one and each role. Odd text, numbers and queries, a page whose cursor names a removed part, and repeats under an `Idempotency-Key`.
- 1,500 combinations from the ends and the middle of each range, against README.md's formulas in exact fractions. Every figure and fault agreed, and just the 210 that pass could be approved.
- 1,500 random steps with many ties, removals and reused numbers. The options, all three reports and the previews of parts agreed with a brute-force search.
- Two servers on one database, with up to 64 writers, and 400 races of an approval against removals, revisions, completions and changes of duty. None got a 5xx, and the limit of 200 parts held.
- A kill during 400 keyed writes, each of which was saved once after a retry. Dropped database connections, a token revoked during a slow upload, and SQL that goes around the service.
- 600 varied parts and 1,000 orders. Purchasing's reports took under a second, and the report of 982 failing approvals took 11 s. One contrived order took 3.5 s in the sole-parts report, where README.md gave about a second as the worst. With 48 of those at once, 23 got 504.

### For the owner to decide

README.md and NOTES.md allow each of these, but it could hurt a user. They start from README.md's example, with Mall approved on M1, G1 and B1.

1. **A loaded stop going up isn't judged.** Mall is approved with stops of 0.223 m and 0.593 m, in a range of 0.2 to 1 m. By README.md's formula with the passengers' pull reversed, it stops in 0.146 m when it's full and going up. That's shorter than the 0.147 m for which B2 is refused as too strong. SPEC.md says "both empty and fully loaded", and an order has no direction. Should that stop count?
2. **A late removal deletes the corrected part, for good.** Eve adds B3 as a motor, removes it, and adds it as a brake. Another engineer, who saw the motor, then sends `DELETE /parts/B3`. It gets 204, and the brake is gone. Should a removal name the revision that was seen?
3. **A revision can undo a colleague's without warning.** Eve re-rates B2 from 160 to 100 N·m. Another engineer, who read it earlier, sends a new price with the old rating. That gets 201, and B2 is at 160 N·m again. The history has both. Should a revision name the one that it follows?
4. **`needs_new_approval` isn't enforced.** With another brake that passes, B1's discontinuation report gives Mall that effect. Discontinue B1, and Mall isn't among the failing approvals, and completing it gets 200. Rule 10 asks for that, but purchasing may take the effect to mean that no more B1s will be needed.
5. **A mistake that was ever approved can't be removed.** It gets 409 `part_approved`, though the ticket makes no exception, so its number stays taken. This is NOTES.md's first open question.

## 2027-01-07, of 073031c

**One minor bug found.** This review looked where the one above didn't, on the built server and Postgres:
- An upgrade from 4f18f6a with data, both builds serving at once, a dump and restore, a change of `ADMIN_TOKEN`, and four servers starting on an empty schema.
- 13,000 orders entered by the routes, of which 11,809 stayed open. For 25 revisions of the coefficients, both pages of the preview's effects and faults, and of the failing approvals' faults, agreed with README.md's formulas in exact fractions.
- Each list past its first page, part numbers such as `null`, `007` and `preview`, odd references, and repeated JSON members.
- A database 2 or 10 ms away while revisions streamed in, and one that went silent for up to 35 s. No approval or completion was starved, and each retried replacement, new part and removal was saved once.
- 100 races each of a number in four spellings, one removal's key sent eight times, one reference, canceling against completing, and two replacements of a token. Each left just one part, removal, order, closing or working token.
- 5,000 parts with 100,000 revisions, where the calls that were timed took under 0.1 s. Sales' calls were as quick during eight of the slowest reports.

### Bug

**A write from before the upgrade can repeat a removed part's reply.** It's minor: nothing wrong is saved, and a key only lasts a day.
- **Input:** on 4f18f6a, the build before removal, add B3 as a motor under `Idempotency-Key: k1`. Stop it, and start this build on the same database. Remove B3, add B3 as a brake, and repeat the first request.
- **Right answer:** 409. README.md says that a repeat "gets 409 if its reply had a part that has since been removed". It does get that if this build took the first request, or until the number is reused.
- **What it did:** 201, with the removed motor at revision 1 and in production, though B3 is a brake at revision 2.

### For the owner to decide

The five questions above still stand. These start from the same example.

6. **A removal that names one revision removes them all.** Add B3 and revise it. `DELETE /parts/B3?revision=2` gets 204, and B3 and its whole history are gone for good. A body or an `If-Match` header is ignored too. README.md offers none of those. Should a removal refuse what it doesn't understand?
7. **A late withdrawal takes away a colleague's new approval.** Eve replaces Mall's approval. Another engineer, who saw the old one, then sends `DELETE /orders/1/approval`. It gets 204, and completing Mall gets 409 `not_approved`. Should a withdrawal name its approval, as a replacement does?
8. **The admin can approve in an engineer's name.** `POST /accounts/2/token` hands the admin Eve's new token, and an approval that's made with it has `approved_by: 2` for good. Eve only sees that her old token has stopped working. NOTES.md says that the admin can't do another role's job. Is the admin trusted that far?
9. **A revoked token's write can land well after "a few seconds".** With another session holding a lock on the parts for 25 s, an engineer sent a removal, and the admin revoked their token. The removal got 204, 24 s after the revocation's. Rule 8 holds, since it wasn't a new request. Should the write be refused, or NOTES.md give the request's limit of 30 s?
10. **A completion doesn't record what it was judged by.** Revise B1 to 95 N·m and 4500.00. Mall is completed on a loaded stop of 0.771 m, with parts that now cost 8900.00. Its only record is the approval, with 0.593 m and 4850.00, and no route shows when it was completed or by whom. Rules 5 and 10 allow that. Should a completion keep its own revisions and figures?

## What the owner decided

All ten questions are closed. Questions 2, 3, 6 and 7 were faults, and are fixed, as is the bug above. The other six stand as built, and NOTES.md or README.md says each.
