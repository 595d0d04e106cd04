# Buyer Packing Schemes

An HTTP service where merchandisers define each buyer's order dimensions and carton rules, and finished garment counts become numbered packing lists.

## Running it

    stet build
    ADMIN_NAME=boss ADMIN_PASSWORD='a long password' tmp/main

One server is for one factory. It listens on `HOST` and `PORT` (127.0.0.1:8080), and keeps its data in the folder `DATA` (data/). The two `ADMIN_` settings make the first account. If it's reached by a domain name, list that in `HOSTS`.

The account that `ADMIN_NAME` makes outranks the other admins, so it can shut out one who has left. Nobody can change it through /people, not even an account from another `ADMIN_NAME`, so keep its password safe. Accounts that an earlier build saved stay as they are, and its first account is an ordinary admin. To give such a factory an account that outranks them, start the server with a new `ADMIN_NAME`, which no account has yet.

Memory limits how many lists a server can hold. Every list stays in memory for good, with a copy of its order, even once it's shipped or canceled. One takes about 0.2 MB for an order of 500 lines, and 2 MB for 5,000. Once three quarters of the server's memory is used, new lists get 507, and so can other writes for any order, even a cancel or a restore. With 1 GB, that's after about 330 lists of 5,000 lines. An interim list, or one for a part, keeps a copy of the whole order too.

One list, preview or plan can be about 64 MB of JSON at most, so an order that's within every other limit can be too large to pack whole. Its plan and preview then get 507 `over_memory`, and packing gets 413 and saves nothing. It takes a great many different cartons, as with 100 colors that each fill 50 assortments of 50 sizes, in 8 dimensions whose values have 33 characters. Such an order can be previewed and packed one part at a time, such as one color, with `dimension` and `value` (see Packing lists). That needs a dimension that its scheme keeps apart, and the plan can't be shown by part.

## An example

Log in, and define a buyer whose cartons may mix sizes but not colors:

```sh
field() { sed "s/.*\"$1\":\"\([^\"]*\)\".*/\1/"; }
TOKEN=$(curl -s 127.0.0.1:8080/login --json '{"name": "boss", "password": "a long password"}' | field token)
post() { curl -s "127.0.0.1:8080$1" -H "Authorization: Bearer $TOKEN" --json "$2"; }

BUYER=$(post /buyers '{"name": "Nordic", "scheme": {
  "dimensions": [{"name": "color"}, {"name": "size", "values": ["S", "M"], "may_mix": true}],
  "max_gross_grams": 6000, "empty_carton_grams": 800, "over_percent": 3, "short_percent": 2,
  "rules": [
    {"type": "assortment", "name": "A", "ratio": [
      {"of": {"size": "S"}, "pieces": 4}, {"of": {"size": "M"}, "pieces": 6}]},
    {"type": "single_size", "name": "solid", "max_pieces": 10}]}}' | field id)
```

Place an order, enter the finished counts, and pack them:

```sh
ORDER=$(post /buyers/$BUYER/orders '{"reference": "PO-1", "lines": [
  {"combination": {"color": "Navy", "size": "S"}, "ordered": 50, "piece_grams": 400},
  {"combination": {"color": "Navy", "size": "M"}, "ordered": 60, "piece_grams": 450}]}' | field id)

post /orders/$ORDER/counts '{"counts": [
  {"combination": {"color": "Navy", "size": "S"}, "pieces": 50},
  {"combination": {"color": "Navy", "size": "M"}, "pieces": 58}]}'

post /orders/$ORDER/lists ''
```

Cartons 1 to 9 are assortment A, and carton 10 holds ten small. Four small and four medium are left over, and two more medium would complete another A.

## Packing day by day

An ordinary list runs every rule, so if it's made each evening, the lesser rules take pieces that tomorrow's would have made into assortments. An interim list packs to the order's plan instead. Place another order, and see its plan of 5 A and 2 solid cartons:

```sh
ORDER=$(post /buyers/$BUYER/orders '{"reference": "PO-2", "lines": [
  {"combination": {"color": "Navy", "size": "S"}, "ordered": 20, "piece_grams": 400},
  {"combination": {"color": "Navy", "size": "M"}, "ordered": 59, "piece_grams": 450}]}' | field id)

curl -s 127.0.0.1:8080/orders/$ORDER/plan -H "Authorization: Bearer $TOKEN"
```

Pack an interim list each evening, and close the order with an ordinary one:

```sh
finish() { post /orders/$ORDER/counts '{"counts": [
  {"combination": {"color": "Navy", "size": "S"}, "pieces": '$1'},
  {"combination": {"color": "Navy", "size": "M"}, "pieces": '$2'}]}'; }

finish 9 42
post "/orders/$ORDER/lists?interim=true" ''

finish 11 18
post "/orders/$ORDER/lists?interim=true" ''

post /orders/$ORDER/lists ''
```

The first list has 2 A and 1 solid, and leaves 20 medium for the cartons to come. The second has the other 3 A and 1 solid. That leaves the 9 medium that the plan had no carton for, and one that was sewn over, which the ordinary list packs as carton 8.

## Routes

A merchandiser may do all that a supervisor may, and an admin all that either may.

| Route | Who | What it takes or does |
|-|-|-|
| `POST /login` | anyone | `name`, `password`. Returns a `token` |
| `GET /healthz` | anyone | Says that the server is up |
| `POST /logout` | supervisor | Ends the session |
| `PUT /me/password` | supervisor | `old_password`, `new_password` |
| `GET /people`, `POST /people` | admin | `name`, `password`, `role` |
| `PATCH /people/:id` | admin | Any of `role`, `disabled`, `password`. Only an account from `ADMIN_NAME` may change an admin |
| `GET /buyers`, `GET /buyers/:id` | supervisor | Lists buyers, or shows one's scheme |
| `POST /buyers`, `PUT /buyers/:id` | merchandiser | `name`, `scheme`, and in a `PUT` the `version` that was read |
| `GET /buyers/:id/orders`, `GET /orders/:id` | supervisor | Shows what's ordered, finished and packed |
| `POST /buyers/:id/orders` | merchandiser | `reference`, `lines` |
| `PUT /orders/:id` | merchandiser | The same, the `version` that was read, and `use_current_scheme` to take up the buyer's changes |
| `POST /orders/:id/counts` | supervisor | Adds `counts` to the finished pieces. A negative one takes back a miscount |
| `GET /orders/:id/plan` | supervisor | Shows the cartons for all that's still to pack |
| `GET /orders/:id/preview` | supervisor | Shows the next list, and saves nothing. The query may have `interim`, `dimension` and `value` |
| `POST /orders/:id/lists` | supervisor | Packs the leftovers into the next list, with the same options |
| `GET /orders/:id/lists`, `GET /orders/:id/lists/:number` | supervisor | Shows the saved lists |
| `POST /orders/:id/lists/:number/ship` | supervisor | Makes a list final, unless it has unfit cartons |
| `POST /orders/:id/lists/:number/cancel` | merchandiser | Returns an unshipped list's pieces to the leftovers |
| `POST /orders/:id/lists/:number/restore` | merchandiser | Turns a canceled list back into a packed one, with the same cartons and numbers |

Since counts add up, send an `Idempotency-Key` header with each write, so that a retry within a day isn't counted twice. If the write was saved, a retry gets the first reply, or 409 `already_done` if that was too large to keep.

Send `version` with each `PUT` of an order or a buyer. A `PUT` replaces everything, so one that's made from an older copy would silently undo a colleague's change, such as a corrected weight. Wherever an order or a buyer is shown in full, it has a `version`, which starts at 1. Each accepted `PUT` adds 1, and nothing else changes it. If the one that you send isn't the current one, the reply is 409 `stale_version`, ahead of any other 409, and nothing changes: read it again, and make your change to that. A `PUT` with no `version` isn't checked.

Buyers, orders and lists come in pages of `items`: pass a page's `next` as `?from=`. An error has an `error` code, a `message`, and where it helps a `field`.

## Schemes

A dimension is kept apart unless it has `"may_mix": true`, and takes any value unless it lists its `values`. The `rules` are in order of preference, and each fills one carton after another until it can't make any more. Then the next has a turn.

| Rule | Its cartons hold |
|-|-|
| `assortment` | Exactly its `ratio`. A share may name several dimensions, such as size and leg length, and the pieces agree in all the others |
| `single_size` | One combination, from `min_pieces` to `max_pieces` |
| `mixed` | Any combinations that may mix, within the same limits |

If `min_pieces` is left out, it's the same as `max_pieces`. A carton is filled as far as the weight limit allows, and isn't made if that's below `min_pieces`.

## The plan

The plan is what the order's scheme would make of the pieces that are ordered and not yet packed, whatever is finished. It isn't saved, so it follows amendments and cancellations.

| Field | What it has |
|-|-|
| `rows` | The rows that a list of those pieces would have, in order: the `rule`, one carton's `contents`, how many `cartons`, and how many of them are `ready` |
| `unplanned` | The pieces that this would leave over |

The real leftovers are dealt to the rows in order. Of each combination, a row gets what all its cartons need, or as many as remain. `ready` is how many whole cartons those fill. The row holds the rest, and no later row gets them.

## Packing lists

With no options, a list or a preview packs all that the scheme allows. These may be used alone or together:

| Query | What it packs |
|-|-|
| `interim=true` | Just the plan's ready cartons. Pieces beyond the plan wait for an ordinary list. `next_assortments` has what each assortment row lacks for one more carton, unless an earlier row would be dealt any of those pieces |
| `dimension=destination&value=DE` | Just the `cartons` and `next_assortments` that the whole list would have for lines with that value. The leftovers, shortages and warnings still cover the whole order. The order's scheme must keep the dimension apart, and some line must have the value |

A slip would pack everything, so an unknown option, a bad value, or a body with any field gets 400, and saves nothing.

| Field | What it has |
|-|-|
| `interim`, `part` | The options that it was packed with, which its summary has too. `part` is null, or like `{"destination": "DE"}` |
| `cartons` | A row for each run of identical cartons, numbered `first` to `last`, with one carton's contents and weights |
| `totals` | The list's cartons, pieces and weights |
| `leftovers` | Finished pieces that are in no carton, and how many of them are `beyond_surplus` |
| `next_assortments` | The pieces that are `missing` from another assortment, nearest first |
| `short` | The pieces still to pack before each combination is within the short tolerance |
| `overweight_rules` | Rules that the weight limit keeps from packing some part of the order |
| `unmatched_rules` | Assortments that apply to no part of the order, because no color, destination or the like has a line for every share. It's only a warning, but may point to a mistyped ratio |
| `unfit_cartons` | Each row that's unfit by the order's terms today, in order: its `first`, `last`, one carton's `gross_grams` today, and the `reasons`, which are `overweight`, `kept_apart` or both. It's empty for a shipped or canceled list, and a preview doesn't have it |

Apart from `unfit_cartons`, a saved list shows the order as it stood when that list was packed. For what's left over or short today, see the order or its preview.

Correcting a weight, or moving the order to a new scheme, can leave a packed carton over the weight limit or mixing what's now kept apart. Shipping its list then gets 409 `unfit_cartons`, and changes nothing. Cancel the list and pack again, or ship it once the order's terms make it fit.

## Restoring a canceled list

A restored list is a packed list again, with its own number, cartons and carton numbers, and its pieces count as packed. It needn't be the newest, and may be canceled and restored any number of times. It's restored even if it now has `unfit_cartons`, and whatever today's plan needs. Straight after a cancel, a restore always works and leaves the order as it was.

A canceled list holds none of its pieces back, so restore it before packing again. These refusals are 409, and change nothing. The first that applies is sent.

| Error | Why |
|-|-|
| `already_packed`, `already_shipped` | The list isn't canceled |
| `packed_again` | It clashes with a list that's packed or shipped. The message gives the lowest such list's number |
| `not_left_over` | Some of its pieces have since been taken back. Correct the count |
| `beyond_surplus` | With its other lists, the order would have more than it allows today |

Nobody can tell whether a canceled list's cartons were opened. So two lists of an order *clash* if one was made while the other was canceled, and their cartons have a combination in common. They then clash for good, and either can be restored only while the other is canceled. If an earlier build left a list canceled, every higher-numbered list counts as made while it was canceled.

## What's proved, and what's tested

Proved of the saved data, for every route (src/state.stet, src/state_promises.stet and src/clash_promises.stet):
- No two lists of an order share a carton number, even if one was canceled.
- An order's packed count of each combination is what's on its lists that aren't canceled. Together those never hold more than was finished, or than the order's surplus allows.
- Every saved carton was within its weight limit, mixed nothing that the buyer keeps apart and followed its rule, by the order's terms when it was packed. An assortment carton holds exactly its ratio. Any other has from its rule's minimum to its maximum, and a single-size one has one combination.
- A list for one part holds no piece of another.
- No list is shipped with a carton that, by its order's terms at that moment, is over the weight limit or mixes what the buyer keeps apart.
- Of two lists that clash, at least one is always canceled. A list counts as made while another was canceled just if it was, and that never changes.
- A list's cartons and its copy of the order never change, so a restored list has the cartons and carton numbers that it had. A packed list may be shipped or canceled, a canceled one may only become packed, and a shipped one stays shipped.
- Packing, shipping, canceling, restoring and amending leave every combination's finished count as it was.
- An order or a buyer starts at version 1. Whatever changes a buyer, or an order's reference, scheme, lines, quantities or weights, adds 1 to its version.
- No order has two lines for one combination, whatever order its dimensions are sent in.

Proved of a `PUT` of an order or a buyer (src/order_routes.stet and src/buyer_routes.stet):
- One that gives a `version` is saved only if that's the current one. Each that's saved adds 1, and a refusal changes nothing.

Proved of entering counts (src/order.stet):
- Each combination's finished count moves by just what's entered for it.
- Counts are refused only if one isn't in the order, takes back more than is left over, or passes the limit on a line. Those always are.

Proved of what a list or a preview shows, as of when it's made (src/packing_list.stet and src/sheet_promises.stet):
- For every combination, the pieces in its cartons, its leftovers and what was packed before add up to the finished count.
- Each row keeps the promises about cartons above, under the rule that it names. Its weights are those of its contents, and the totals are those of the rows.
- The rows use each of the list's carton numbers once.
- `beyond_surplus` and `short` are exact, and no combination that's short is left out.

Proved of an interim list, as of when it's made (src/packing_list.stet and src/plan_promises.stet):
- Each of its rows has the rule and contents of a row of the plan, and no more cartons than that row.
- None of its rows takes a piece that an earlier row of the plan still needs.
- The whole list packs no more of a line than is ordered and not yet packed.

Proved of shipping, and of a saved list whenever it's shown (src/list_routes.stet and src/fitness_promises.stet):
- A packed list ships exactly when its `unfit_cartons` is empty, and a refusal changes nothing.
- `unfit_cartons` has each unfit row and no other, with its numbers, its weight today and its reasons. It's empty for a shipped or canceled list.

Proved of canceling and restoring (src/list_routes.stet and src/order.stet):
- Only a canceled list is restored, and no other list changes. A refusal changes nothing.
- A canceled list is restored whenever it clashes with no packed or shipped list, and its pieces are left over and within the surplus.
- Any packed list can be canceled, and a restore straight after that is never refused.

Where the proofs stop:
- They cover calls that return. One that panics, or that the server hasn't the memory for, gets an error and saves nothing.
- They say what a list may hold. They don't say that any carton is packed.
- Those about the plan take it as the server works it out, and compare one row of a list with it at a time. That the plan is right, and that a list's rows together leave it what it needs, is only tested.
- They take the store's tables on trust. Those about all the saved data show that an empty server meets them and that each change keeps them. Data that an earlier build saved isn't checked against them.
- They leave out reading a request and writing its reply. It's only tested that each route uses the counts, terms and options that were sent, picks the list that was asked for, and writes the right JSON.

Checked on every change, which isn't saved otherwise, but not proved:
- Supervisors don't change buyers or an order's terms.

Only tested:
- That the rules go in order of preference and each goes on until it can't make another carton, and that an assortment's pieces agree in the dimensions that may mix but that its ratio doesn't name.
- `overweight_rules`, `unmatched_rules` and `next_assortments`, including that finishing the pieces that one asks for makes that assortment.
- That the plan has the rows of an ordinary list of the pieces still to pack, with the right `ready` and `unplanned`, and that an interim list has all of its ready cartons, in order.
- That an order that's finished as ordered and packed only by interim lists ends with the cartons of one ordinary list, however the counts arrive and whichever lists are canceled or restored.
- Which error a refused restore gets, and which list `packed_again` names.
- That after a cancel and its restore, every route shows the order as it did before.
- That a list that an earlier build left canceled clashes with later ones.
- That a list for one part has all of the whole list's cartons for it, and that bad options are refused.
- That `unfit_cartons` has its rows and their reasons in order, and each just once.
- That a `PUT` with the current `version` or none isn't called stale, that `stale_version` comes before any other 409, and that no other route changes a version.
- That a valid order or amendment is accepted, and that a bad scheme is refused, such as one with two rules of one name or the same share twice.
- That each line of an order has an allowed value for each of the buyer's dimensions. The proof about mixing compares the values that the lines have.
- Who may use each route or change an account, people acting at the same time, and crashes, a bad disk and retries.
- The largest orders, on the built server, and that large orders' lists are packed, canceled and restored in under 2 s.

Generated orders are also counted, corrected, amended, packed with and without the options, shipped, canceled and restored beside a slow model (src/model.tests), both directly and through the routes. They have to agree on what's refused, and on each field in the tables of the plan and a packing list above.
