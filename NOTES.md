# Notes

## Rules that must always hold
They hold within the limits that README.md gives.

1. No piece is lost or made up: packed and leftover pieces equal the finished count, for every combination.
2. An assortment carton holds exactly its ratio, as that was when it was first packed.
3. No carton is over its weight limit, counting the carton itself, or mixes what the buyer keeps apart. That goes by its order's terms when it's first packed, and again when it ships.
4. A packed list ships exactly when its `unfit_cartons` is empty, and then stays shipped.
5. All of an order's shipments together never exceed the allowed surplus.
6. No two cartons of an order have the same number. A list's cartons and their numbers never change, even if it's canceled and restored.
7. Only merchandisers decide what a buyer ordered and how it's packed.
8. When it's first packed, an interim list has only cartons that are in the plan, and takes no piece that an earlier row of the plan still needs.
9. If an unamended order is finished exactly as ordered, and packed only by interim lists until none is possible, those not canceled hold the same cartons as one ordinary list at the end would, however the counts arrived.
10. A list for one part holds no piece of another.
11. Of two lists that clash, at least one is always canceled.
12. Canceling a list and restoring it, with nothing in between, always works and leaves the order as it was.
13. A restore that's refused changes nothing.
14. A change that gives an out-of-date version is never saved.

## Other rules

### People
- Everyone who is signed in sees every buyer and order. Nobody signs up by themselves: an admin sets first passwords and resets lost ones, so could sign in as that person.
- An account that `ADMIN_NAME` makes shows as `admin`, and its rank can't be given through /people.

### Buyers and orders
- Buyers, orders and lists are never removed, and a canceled list's number goes to no other.
- Buyers' names, and one buyer's order references, are unique whatever their case.
- Dimensions and their values are compared exactly. "m" isn't "M", and the two ways to type a Bengali letter such as য় differ too. A count in the other spelling is refused. So is a ratio in it, if the dimension lists its `values`.
- The over and short tolerances are for each combination, and both are rounded in the buyer's favor. A shortage doesn't stop a shipment, since an order may go out on several lists.
- An order keeps the scheme that it was placed under. `use_current_scheme` takes the buyer's as it is at that moment, since an order's `version` doesn't cover its buyer.
- A `version` that's null, or too large for 64 bits, gets 400. A stale one gets 409 even if the lines or the scheme don't fit the dimensions.
- An amendment can't drop a line that has finished pieces, or allow less than is packed. So an order with finished pieces can't move to a scheme with other dimensions.
- A request's counts are applied in order, and are saved all together or not at all. Only leftover pieces can be taken back.

### Packing
- A rule doesn't spread its pieces so that fewer are left. So 23 pieces in cartons of 4 to 10 leave 3.
- A mixed carton takes the lightest pieces first, and among equals goes by the order's lines. That can leave heavy ones that can't make its minimum within the weight limit.
- An assortment skips a color or destination for which one of its shares has no line in the order.
- If no carton can be filled, no list is made, and the reply is 409 `nothing_to_pack`.
- A carton at exactly the weight limit is fit. A changed ratio, rule or number of pieces doesn't make one unfit.
- The plan holds no piece back from an ordinary list, or from a count that takes pieces back.
- The preview and a new list refuse an option that's blank or given twice, and take only `true` or `false` for `interim`. Their body may be blank, `{}`, `[]` or `null`.

### Suggestions and warnings
- A list's suggestions are for when it has been packed, and just those pieces are added. An ordinary list counts from what's left after every rule, so a scheme whose last rule packs everything always asks for a whole ratio.
- Of assortments that would use the same combination, an ordinary list suggests only the one that needs the fewest pieces. None is suggested that would be too heavy or pass the surplus, or whose missing pieces an earlier rule would take.
- An interim list, or one for a part, gives `leftovers`, `short` and `overweight_rules` by what it really leaves, and not by what a whole ordinary list would.
- A mixed rule is in `overweight_rules` if one piece of some line is too heavy for it, even with the lightest pieces that may join it making up the carton's minimum. It's also there if enough pieces are left over for that minimum, within the surplus, and even the lightest of them are too heavy together.
