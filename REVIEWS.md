# Reviews

## 2027-01-08, a second review, of db90583

No new bug was found. The code is the same as in the review below, and that one's bug still happens.

### For the owner to decide

1. **Should an amendment be refused if the order has changed since it was read?** An amendment sends every line, so it can undo a colleague's correction with no warning. Take a limit of 6,000 g, an empty carton of 800 g, single-size cartons of 10, and an order for 20 S and 20 M at 400 g. Pack 10 S, and correct S to 900 g: shipping gets 409, as it should. Then raise M to 30, from a copy of the order that was read before the correction. That gets 200, S is back at 400 g, and the carton of 9,800 g ships. An order has no version or `ETag`, and `If-Match` is ignored.
2. **Should NOTES.md's limits include the size of a list?** An order can be within all of them, and still be too large to pack whole. Take 100 colors of 50 sizes, with 160 of each ordered and finished at 100 g, a limit of 1,000 kg, and 8 dimensions whose values have 33 characters. Each of 50 assortments has 100 pieces of its own size, and one of every other. The order and its counts are accepted, but the plan and the preview get 507 `over_memory`, and packing gets 413. With 69 colors it packs, with a reply of 64 MB, and with 70 it doesn't. I don't count it as a bug, since no real buyer has such a scheme, nothing is saved, and one color can still be packed by itself.

### What else was tried, on the built server, with nothing wrong

- Data saved by the builds of eab8cf8 and 79441fa, which were then killed. Orders, lists, previews, sessions and a retry came back the same. Lists that those builds had canceled were restored and shipped, and a new `ADMIN_NAME` outranked the old admins. The old builds refuse to start once there's an interim list.
- About 8,000 random orders of one to four dimensions, with ratios that name any of them, missing lines and lines of 0. Half were checked for a carton that could still be made, for `unmatched_rules`, and for parts that add up to the whole. Half were packed daily, with cancels and restores, and checked against rule 11. About 12,000 suggestions were finished, and each made its assortment.
- A server of 1 GB, filled to its 507 by 391 lists of 5,000 lines. It still shipped, canceled and restored, and started again after a stop and a kill. With 500 lists and about 700 MB in use, it answered 60 previews and plans at once.
- 60,000 counts on an order of 1,000 lines, each with its own `Idempotency-Key`. The server's memory levelled off at half of its 1 GB, and the total was right after a restart.
- Shipping, canceling, restoring, lowering the order and taking a count back, all at once, 300 times.
- The data folder removed, or swapped for a copy, while in use. Writes then get 503. In three of seven swaps, one count sent at that very moment got 200 and wasn't in the copy. In the two of those where I looked, it was in the old folder.
- Odd tolerances and counts, repeated JSON keys, 24 odd queries, options in form, multipart and chunked bodies, names that look alike, and cursors from another listing.
- Changing a password, logging out before a kill, and odd account names.
- 5,000 lines under 50 mixed rules, 5,000 listed destinations, and totals of 500 billion cartons.

## 2027-01-08, of 0b74728

One bug was found. In the cases below, color is kept apart and size may mix, the limit is 6,000 g, the empty carton is 800 g, and each piece is Navy and weighs 400 g. The rules are assortment A (4 S, 6 M) and then "solid" (single-size, of 10).

### Bug: once an order is closed with some surplus, an interim list that's canceled by mistake can't be restored

**Input.** Add a last rule "mix" (mixed, of 1 to 10), and set `over_percent` to 10. Order 20 S and 30 M, and finish 22 S and 33 M. Then:
1. `POST /orders/:id/lists?interim=true` makes list 1, with cartons 1 to 5 of A.
2. `POST /orders/:id/lists` makes list 2, with carton 6, a mix of 2 S and 3 M. Nothing is left over or short.
3. Cancel list 1, and restore it at once.

**Right answer.** 200, with cartons 1 to 5. The ticket is for just this mistake, and says that the list "needn't be the order's newest". The restore only puts the order back as it was a moment ago: complete, within its surplus, and with no carton waiting for a piece. Rule 10 doesn't forbid it, since A is the plan's first row. Nor does rule 11, which is for orders with no surplus and no ordinary list.

**What it did.** 409 `needed_by_plan`, "The plan now needs some of that interim list's pieces for other cartons." Yet the preview offers the very same five cartons of A, as numbers 7 to 11, so the floor has to mark them all again. Canceling list 2, restoring list 1 and then restoring list 2 gets around it, but nothing says so. If list 2 has shipped, that's not possible, and finishing more pieces doesn't help.

**How often.** This is the way of working that README.md recommends. I made 200 orders under these three rules, of 200 to 600 S and 400 to 900 M with `over_percent` 3. Each was sewn 0 to 3% over, packed by interim lists on five evenings, and closed with an ordinary list. Each interim list was then canceled and at once restored. Of 981 restores, 946 were refused, in 198 of the orders.

The refusal does follow the wording of NOTES.md's line on `needed_by_plan`. I count it as a bug because it defeats the ticket, and protects neither of the rules that the line gives as its reason. The open question in NOTES.md doesn't mention this case.

### For the owner to decide

These follow README.md and NOTES.md, but could hurt someone. In the first three, the order is for 20 S and 50 M, with no tolerance.

1. **Should a restore straight after its cancel always work?** Finish 9 S and 42 M, and pack an interim list (2 A, 1 solid). Then either pack an ordinary list (2 solid), or raise the order to 24 S and 56 M. Cancel list 1, and its restore gets 409 `needed_by_plan`. Unlike in the bug, the plan really could use those pieces for more assortments, but a sealed carton would have to be opened.
2. **Should a list that was packed again be restorable?** Finish 9 S and 25 M, pack, cancel, pack again as list 2, and ship that. Restoring list 1 is refused, but gets 200 once 8 more S and 22 more M are finished, and it then ships. The counts add up, but loose pieces now count as sealed cartons 1 to 3, with no warning. A slip in the list's number is enough.
3. **Should a list with an old ratio be restored without a warning?** Pack and cancel the same first list, and move the order to a scheme where A is 2 S and 8 M, and solid holds 6. The list is restored with no `unfit_cartons`, and ships 4 S and 6 M as "A", and a solid carton of 10.
4. **Is it acceptable that one large order holds up the others?** With 5,000 colors that may mix, each of its own weight, and 50 rules, packing, canceling and restoring each took about 7 s. A count for another order waited 6.7 s behind the packing. Three other orders of 5,000 lines took at most 1.2 s a call.
5. **Is it still right to keep every list in memory, now that there's one each evening?** On an order of 5,000 lines, 200 interim lists of one carton each added 165 MB, and no route frees it. I didn't go on to the 507 that README.md describes.

### What else was tried, on the built server, with nothing wrong

- About 1,600 random histories of counts, corrections, amendments, new schemes, all kinds of list, shipping, canceling and restoring, beside a separate model of the cartons, the plan and the counts. About 800 of them also checked rule 11. This model allowed `needed_by_plan` for any interim list with a carton that wasn't ready.
- Each role, a stranger, and demoted and disabled accounts.
- Repeats with an `Idempotency-Key`, and one key on two different requests.
- Eight callers restoring, packing and taking back the same pieces at once, 100 times. Just one won each time.
- Ten kills during counts, cancels and restores, with the counts retried. None was lost or doubled.
- A second server on the same data, data reached through a link, and a log cut short. A torn end is set aside and logged, and a deeper cut keeps the server from starting.
- Odd list numbers, misspelled and repeated fields, Bengali names, values such as `A&B`, `50%` and `null`, and pages of one item.
- Orders of 5,000 lines and 50 rules, with replies of over 10 MB, and a restart after them.
