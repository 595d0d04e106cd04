# Notes

## Open questions
SPEC.md leaves these open. Each has the answer that the program uses today.

- **Are the over and short tolerances for each combination, or for the whole order?** For each combination, which is stricter. Both are rounded in the buyer's favor.
- **Should a shortage stop a shipment?** No. An order may go out on several lists, so each list says which combinations are still short of the tolerance.
- **Are the pieces for another assortment counted before or after the later rules have packed theirs?** After, from the real leftovers. So a scheme whose last rule packs everything always asks for a whole ratio.
- **Does a changed scheme apply to orders that are under way?** No. An order keeps the scheme that it was placed under, until a merchandiser moves it to the current one.

## Rules that must always hold
1. No piece is lost or made up: packed and leftover pieces equal the finished count, for every combination.
2. An assortment carton holds exactly its ratio.
3. No carton is over its weight limit, counting the carton itself.
4. No carton mixes what the buyer keeps apart.
5. All of an order's shipments together never exceed the allowed surplus.
6. No two cartons of an order have the same number, and a list's cartons never change once it's made.
7. Only merchandisers decide what a buyer ordered and how it's packed.
