# Reviews

## 2027-01-07, of b060141

**No bug found.** All of this ran against the built server, on Postgres:
- Each kind of write and report with no token, a wrong one and each role. Odd text, numbers and queries, a page whose cursor names a removed part, and repeats under an `Idempotency-Key`.
- 1,500 combinations from the ends and the middle of each range, against README.md's formulas in exact fractions. Every figure and fault agreed, and just the 210 that pass could be approved.
- 1,500 random steps with many ties, removals and reused numbers. The options, all three reports and the previews of parts agreed with a brute-force search.
- Two servers on one database, with up to 64 writers, and 400 races of an approval against removals, revisions, completions and changes of duty. None got a 5xx, and the limit of 200 parts held.
- A kill during 400 keyed writes, each of which was saved once after a retry. Dropped database connections, a token revoked during a slow upload, and SQL that goes around the service.
- 600 varied parts and 1,000 orders. Purchasing's reports took under a second, and the report of 982 failing approvals took 11 s. One contrived order took 3.5 s in the sole-parts report, where README.md gave about a second as the worst. With 48 of those at once, 23 got 504.

### For the owner to decide

README.md and NOTES.md allow each of these, but it could hurt a user. They start from README.md's example, with Mall approved on M1, G1 and B1.

1. **A loaded stop going up isn't judged.** Mall is approved with stops of 0.223 m and 0.593 m, in a range of 0.2 to 1 m. By README.md's formula with the passengers' pull reversed, it stops in 0.146 m when it's full and going up. That's shorter than the 0.147 m for which B2 is refused as too strong. SPEC.md says "both empty and fully loaded", and an order has no direction. Should that stop count?
2. **A late removal deletes the corrected part, for good.** Eve adds B3 as a motor, removes it, and adds it as a brake. Another engineer, who saw the motor, then sends `DELETE /parts/B3`. It gets 204, and the brake is gone. Should a removal name the revision that was seen?
3. **A revision can undo a colleague's without warning.** Eve re-rates B2 from 160 to 100 N·m. Another engineer, who read it earlier, sends a new price with the old rating. That gets 201, and B2 is at 160 N·m again. The history has both. Should a revision name the one that it follows?
4. **`needs_new_approval` isn't enforced.** With another brake that passes, B1's discontinuation report gives Mall that effect. Discontinue B1, and Mall isn't among the failing approvals, and completing it gets 200. Rule 10 asks for that, but purchasing may take the effect to mean that no more B1s will be needed.
5. **A mistake that was ever approved can't be removed.** It gets 409 `part_approved`, though the ticket makes no exception, so its number stays taken. This is NOTES.md's first open question.
