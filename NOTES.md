# Notes

## Rules that must always hold
1. No piece is lost or made up: packed and leftover pieces equal the finished count, for every combination.
2. An assortment carton holds exactly its ratio.
3. No carton is packed over its weight limit, counting the carton itself.
4. No carton is packed with a mix of what the buyer keeps apart.
5. All of an order's shipments together never exceed the allowed surplus.
6. No two cartons of an order have the same number, and a list's cartons never change once it's made.
7. Only merchandisers decide what a buyer ordered and how it's packed.
8. No list is shipped with a carton that, by its order's terms at that moment, is over the weight limit or mixes what the buyer keeps apart.
9. A packed list ships exactly when its `unfit_cartons` is empty.
10. When it's first packed, an interim list has only cartons that are in the plan, and takes no piece that an earlier row of the plan still needs.
11. If an unamended order is finished exactly as ordered, and packed only by interim lists until none is possible, those not canceled hold the same cartons as one ordinary list at the end would, however the counts arrived.
12. A list for one part holds no piece of another.
13. A restored list has exactly the cartons and carton numbers that it had before it was canceled.
14. A shipped list stays shipped.
15. A restore that's refused changes nothing.
16. Of two lists that clash, at least one is always canceled. They clash for good if one was made while the other was canceled, and their cartons have a combination in common. A cancel that an earlier build undid makes no clash.
17. Canceling a list and restoring it, with nothing in between, works and leaves the order as it was, unless the server's memory is full.
18. A change that gives an out-of-date version is never saved.

## Other rules
- Everyone who is signed in sees every buyer and order. Nobody signs up by themselves.
- An admin sets first passwords and resets lost ones, so could sign in as that person.
- An account that `ADMIN_NAME` makes outranks the other admins, and may disable, enable or demote them, or reset their password. Its role shows as `admin`. Nobody can change it through /people, itself included, or give its rank there. Other admins can't change any admin. A saved account keeps its rank when the server starts.
- An order keeps the scheme that it was placed under, until a merchandiser moves it to the current one.
- The over and short tolerances are for each combination, and both are rounded in the buyer's favor.
- A shortage doesn't stop a shipment, since an order may go out on several lists. Each list says which combinations were short when it was packed. If an earlier list is then canceled, only the order and its preview show the new shortage.
- A list counts toward the surplus from when it's packed, except while it's canceled.
- A carton is unfit if it's over the weight limit or mixes what's kept apart, by the order's piece weights today and the scheme that the order is under. Exactly the limit is fit. A changed ratio, rule or number of pieces doesn't make a carton unfit.
- An amendment is accepted even if it makes cartons unfit, and a list's rows keep the weights that they were packed with.
- A canceled list stays on record, and its list and carton numbers go to no other list. It holds no piece back from a later list, a count or an amendment, so those can keep it from being restored.
- A restore that doesn't clash gets 409 `not_left_over` if any of the list's pieces is no longer left over, or its line is gone (rule 1). Otherwise it gets 409 `beyond_surplus` if the order no longer allows that many (rule 5).
- Restoring packs no new carton, so rules 2 to 4 and 10 go by when the list was first packed. A list is restored even if it's unfit today, and whatever today's plan needs.
- If no carton can be filled, no list is made, and the reply is 409 `nothing_to_pack`.
- A single-size carton holds one combination, even if the buyer lets colors mix.
- A rule fills each carton as far as it can, and doesn't spread its pieces so that fewer are left. So 23 pieces in cartons of 4 to 10 leave 3.
- A carton is full only at `max_pieces`, and not at the weight limit. If just 5 of 10 coats fit, a rule with no `min_pieces` packs none, and is named in `overweight_rules`.
- A mixed carton takes the lightest pieces first, and among equals goes by the order's lines. That can leave heavy ones that can't make its minimum within the weight limit.
- An assortment doesn't apply to a color or destination for which one of its shares has no line in the order. If it applies to no part of the order, it's named in `unmatched_rules`, whatever the counts and weights. That's only a warning, and a saved list gives it by the terms that it was packed under.
- On an ordinary list, the pieces for another assortment are counted from the real leftovers, after the later rules have packed theirs. So a scheme whose last rule packs everything always asks for a whole ratio.
- Of assortments that would use the same combination, an ordinary list suggests only the one that needs the fewest pieces. None is suggested that would be too heavy or pass the surplus, or whose missing pieces an earlier rule would take. Each suggestion is for when the list has been packed, and just those pieces are added.
- A mixed rule is in `overweight_rules` if one piece of some line is too heavy for it, even with the lightest pieces that may join it making up the carton's minimum. It's also there if enough pieces are left over for that minimum, within the surplus, and even the lightest of them are too heavy together.
- The plan is for what's ordered and not yet packed, so it never reaches into the surplus. It isn't saved, and holds no piece back from an ordinary list or from a count that takes pieces back.
- An interim list leaves out a suggestion if any earlier row of the plan, of whatever kind of rule, is still short of one of the missing combinations.
- An interim list, or one for a part, gives `leftovers`, `short` and `overweight_rules` by what's really left in the whole order once it's packed, and not by what a whole ordinary list would leave.
- The preview and a new list refuse an option that's blank or given twice, and take only `true` or `false` for `interim`. They accept a body only if it holds nothing: it's blank, `{}`, `[]` or `null`.
- A request's counts are applied in order, and are saved all together or not at all. Only leftover pieces can be taken back.
- A `version` that's null, or too large for 64 bits, gets 400. A stale one is refused before the lines or the scheme are checked against the dimensions, so it gets 409 even if those would get 400.
- An order's `version` doesn't cover its buyer, so `use_current_scheme` takes the buyer's scheme as it is at that moment.
- An amendment can't drop a line that has finished pieces, or allow less than is packed. So an order with finished pieces can't move to a scheme with other dimensions.
- Buyers' names, and one buyer's order references, are unique whatever their case.
- Dimensions and their values are compared exactly. "m" isn't "M", and the two ways to type a Bengali letter such as য় differ too. A count in the other spelling is refused. So is a ratio in it, if the dimension lists its `values`. Otherwise its assortment is skipped, and named in `unmatched_rules`.
- Buyers, orders and lists are never removed. Lists are kept in memory, and README.md gives the limit that this puts on them.
- The limits are 8 dimensions, 50 rules, 50 shares in a ratio, 10,000 pieces in a share or a carton's `max_pieces`, 1,000 kg, 5,000 lines, 100 million pieces in a line, 80 characters in a name or value, and 2 MB in a request. A tolerance is 0 to 100%, to two places. README.md gives the limit on the size of one list.
