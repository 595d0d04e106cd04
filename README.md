# Buyer Packing Schemes

This HTTP service makes a garment factory's packing lists. Each buyer describes orders in their own dimensions, such as color, size or destination, and has their own rules for what goes in a carton. A merchandiser enters those once, as the buyer's *scheme*, and then places orders, with a line for each *combination*, such as Navy in size M.

Floor supervisors enter how many pieces are finished. The service fills cartons from them, and returns a numbered list, the leftovers, and the pieces that would complete another *assortment*, which is a carton with a fixed ratio of sizes.

## Running it

    stet build
    ADMIN_NAME=boss ADMIN_PASSWORD='a long password' tmp/main

One server is for one factory. It listens on `HOST` and `PORT` (127.0.0.1:8080), and keeps its data in the folder `DATA` (data/). The two `ADMIN_` settings make the first account. If it's reached by a domain name, list that in `HOSTS`.

## An example

With the server running, log in from another shell, and define a buyer whose cartons may mix sizes but not colors:

```sh
field() { sed "s/.*\"$1\":\"\([^\"]*\)\".*/\1/"; }
TOKEN=$(curl -s 127.0.0.1:8080/login --json '{"name": "boss", "password": "a long password"}' | field token)
post() { curl -s "127.0.0.1:8080$1" -H "Authorization: Bearer $TOKEN" --json "$2"; }

BUYER=$(post /buyers '{"name": "Nordic", "scheme": {
  "dimensions": [{"name": "color"}, {"name": "size", "values": ["S", "M"], "may_mix": true}],
  "max_gross_grams": 6000, "empty_carton_grams": 800, "over_percent": 3, "short_percent": 2,
  "rules": [
    {"type": "assortment", "name": "A", "ratio": [
      {"of": {"size": "S"}, "pieces": 4}, {"of": {"size": "M"}, "pieces": 6}]},
    {"type": "single_size", "name": "solid", "max_pieces": 10}]}}' | field id)
```

Place an order, enter the finished counts, and pack them:

```sh
ORDER=$(post /buyers/$BUYER/orders '{"reference": "PO-1", "lines": [
  {"combination": {"color": "Navy", "size": "S"}, "ordered": 50, "piece_grams": 400},
  {"combination": {"color": "Navy", "size": "M"}, "ordered": 60, "piece_grams": 450}]}' | field id)

post /orders/$ORDER/counts '{"counts": [
  {"combination": {"color": "Navy", "size": "S"}, "pieces": 50},
  {"combination": {"color": "Navy", "size": "M"}, "pieces": 58}]}'

post /orders/$ORDER/lists ''
```

Cartons 1 to 9 are assortment A, and carton 10 holds ten small. Four small and four medium are left over, and two more medium would complete another A.

## Packing day by day

An ordinary list runs every rule, so if it's made each evening, the lesser rules take pieces that tomorrow's would have made into assortments. An interim list packs to the order's plan instead. Place another order, and see its plan of 5 A and 2 solid cartons:

```sh
ORDER=$(post /buyers/$BUYER/orders '{"reference": "PO-2", "lines": [
  {"combination": {"color": "Navy", "size": "S"}, "ordered": 20, "piece_grams": 400},
  {"combination": {"color": "Navy", "size": "M"}, "ordered": 59, "piece_grams": 450}]}' | field id)

curl -s 127.0.0.1:8080/orders/$ORDER/plan -H "Authorization: Bearer $TOKEN"
```

Pack an interim list each evening, and close the order with an ordinary one:

```sh
finish() { post /orders/$ORDER/counts '{"counts": [
  {"combination": {"color": "Navy", "size": "S"}, "pieces": '$1'},
  {"combination": {"color": "Navy", "size": "M"}, "pieces": '$2'}]}'; }

finish 9 42
post "/orders/$ORDER/lists?interim=true" ''

finish 11 18
post "/orders/$ORDER/lists?interim=true" ''

post /orders/$ORDER/lists ''
```

The first list has 2 A and 1 solid, and leaves 20 medium for the cartons to come. The second has the other 3 A and 1 solid. That leaves the 9 medium that the plan had no carton for, and one that was sewn over, which the ordinary list packs as carton 8.

## What's proved, and what's tested

`stet prove` proves the following for every input, and `stet test --scripts` runs the tests.

- **No piece is lost or made up.** For each combination, a list's cartons, its leftovers and what was packed before add up to the finished count. That count moves by just what's entered, and packing, shipping, canceling, restoring and amending leave it alone.
- **Each carton is one that the buyer accepts,** by the order's terms when it was packed. It's within the weight limit, and mixes nothing that's kept apart. An assortment holds exactly its ratio, any other carton is within its rule's minimum and maximum, and a single-size one has one combination.
- **The buyer never gets too much.** An order's packed and shipped lists together never hold more than was finished, or than the surplus allows.
- **A carton that has become unfit doesn't ship.** A packed list ships exactly when none of its cartons is too heavy or wrongly mixed by the order's terms at that moment. `unfit_cartons` shows just the rows that are.
- **A carton's number always means the same carton.** No two cartons of an order share a number, even if a list was canceled. A list's cartons never change, and a shipped list stays shipped.
- **A list's figures are exact,** as of when it's made. That covers its weights, totals, `beyond_surplus` and `short`.
- **A mistaken cancel can be undone.** Any packed list can be canceled. It's restored whenever it clashes with no packed or shipped list, and its pieces are left over and within the surplus, which is so straight after the cancel. Of two lists that clash, at least one is always canceled (see Restoring a canceled list).
- **Packing early or by part takes only what it should.** Each row of an interim list is from the plan, and takes no piece that an earlier row of the plan needs. The list packs no more than is still ordered. A list for one part, such as one destination, holds no piece of another.
- **A colleague's change isn't overwritten,** if a `PUT` gives its `version`. Every change to a buyer or an order's terms adds 1 to that, and a `PUT` with an older one is never saved.

The proofs cover calls that return. One that panics or passes one of the server's limits gets an error, and saves nothing. They take the store's tables on trust, and leave out reading a request and writing its reply. They show that an empty server keeps these promises and that each change does too, so data that an earlier build saved isn't checked against them. The proof about mixing compares the values that the lines have.

That supervisors don't change buyers or an order's terms isn't proved, but is checked before every change is saved.

These are only tested:
- The rules go in order of preference, and each packs all that it can. The proofs say what a list may hold, and not that any carton is packed.
- An assortment's pieces agree in the dimensions that may mix but that its ratio doesn't name.
- The suggestions in `next_assortments`, and the two warnings about rules, are right.
- The plan is right, and an interim list has all of its ready cartons and leaves it what it needs. An order that's finished as ordered and packed only by interim lists ends with the cartons of one ordinary list.
- A list for one part has all of the whole list's cartons for it.
- After a cancel and its restore, every route shows the order as it did before.
- Valid requests are accepted, bad schemes, lines and options are refused, and each refusal has the right error.
- Each route lets in the right people, acts on what was sent, and replies with the right JSON, in the right order.
- Nothing is lost or doubled by people acting at once, crashes, a bad disk or retries with a key.
- The largest orders work on the built server, and large orders' lists are packed, canceled and restored in under 2 s.

The tests also take generated orders through whole histories beside a slow model (src/model.tests). The two have to agree on what's refused, and on the plan and each list.

## Routes

A merchandiser may do all that a supervisor may, and an admin all that either may.

| Route | Who | What it takes or does |
|-|-|-|
| `POST /login` | anyone | `name`, `password`. Returns a `token` |
| `GET /healthz` | anyone | Says that the server is up |
| `POST /logout` | supervisor | Ends the session |
| `PUT /me/password` | supervisor | `old_password`, `new_password` |
| `GET /people`, `POST /people` | admin | `name`, `password`, `role` |
| `PATCH /people/:id` | admin | Any of `role`, `disabled`, `password`. Only an account from `ADMIN_NAME` may change an admin |
| `GET /buyers`, `GET /buyers/:id` | supervisor | Lists buyers, or shows one's scheme |
| `POST /buyers`, `PUT /buyers/:id` | merchandiser | `name`, `scheme`, and in a `PUT` the `version` that was read |
| `GET /buyers/:id/orders`, `GET /orders/:id` | supervisor | Shows what's ordered, finished and packed |
| `POST /buyers/:id/orders` | merchandiser | `reference`, `lines` |
| `PUT /orders/:id` | merchandiser | The same, the `version` that was read, and `use_current_scheme` to take up the buyer's changes |
| `POST /orders/:id/counts` | supervisor | Adds `counts` to the finished pieces. A negative one takes back a miscount |
| `GET /orders/:id/plan` | supervisor | Shows the cartons for all that's still to pack |
| `GET /orders/:id/preview` | supervisor | Shows the next list, and saves nothing. The query may have `interim`, `dimension` and `value` |
| `POST /orders/:id/lists` | supervisor | Packs the leftovers into the next list, with the same options |
| `GET /orders/:id/lists`, `GET /orders/:id/lists/:number` | supervisor | Shows the saved lists |
| `POST /orders/:id/lists/:number/ship` | supervisor | Makes a list final, unless it has unfit cartons |
| `POST /orders/:id/lists/:number/cancel` | merchandiser | Returns an unshipped list's pieces to the leftovers |
| `POST /orders/:id/lists/:number/restore` | merchandiser | Turns a canceled list back into a packed one, with the same cartons and numbers |

Since counts add up, send an `Idempotency-Key` header with each write, so that a retry within a day isn't counted twice. If the write was saved, a retry gets the first reply, or 409 `already_done` if that was too large to keep.

Send `version` with each `PUT` of an order or a buyer. A `PUT` replaces everything, so one that's made from an older copy would silently undo a colleague's change, such as a corrected weight. Wherever an order or a buyer is shown in full, it has a `version`, which starts at 1. Each accepted `PUT` adds 1, and nothing else changes it. If the one that you send isn't the current one, the reply is 409 `stale_version`, ahead of any other 409, and nothing changes: read it again, and make your change to that. A `PUT` with no `version` isn't checked.

Buyers, orders and lists come in pages of `items`. A page takes a `limit` of 1 to 200, with 50 as the default. To go on, pass its `next` as `from`, until that's null. A `from` that no page gave returns the first page.

An error has an `error` code, a `message`, and where it helps a `field`.

The account that `ADMIN_NAME` makes outranks the other admins, so it can shut out one who has left. Nobody can change it through /people, not even an account from another `ADMIN_NAME`, so keep its password safe. A saved account keeps its rank when the server starts, and the earliest builds made their first account an ordinary admin. To give such a factory an account that outranks them, start the server with a new `ADMIN_NAME`, which no account has yet.

## Schemes

A dimension is kept apart unless it has `"may_mix": true`, and takes any value unless it lists its `values`. The `rules` are in order of preference, and each fills one carton after another until it can't make any more. Then the next has a turn.

| Rule | Its cartons hold |
|-|-|
| `assortment` | Exactly its `ratio`. A share may name several dimensions, such as size and leg length, and the pieces agree in all the others |
| `single_size` | One combination, from `min_pieces` to `max_pieces` |
| `mixed` | Any combinations that may mix, within the same limits |

If `min_pieces` is left out, it's the same as `max_pieces`. A carton is filled as far as the weight limit allows, and isn't made if that's below `min_pieces`.

## The plan

The plan is what the order's scheme would make of the pieces that are ordered and not yet packed, whatever is finished. It isn't saved, so it follows amendments and cancellations.

| Field | What it has |
|-|-|
| `rows` | The rows that a list of those pieces would have, in order: the `rule`, one carton's `contents`, how many `cartons`, and how many of them are `ready` |
| `unplanned` | The pieces that this would leave over |

The real leftovers are dealt to the rows in order. Of each combination, a row gets what all its cartons need, or as many as remain. `ready` is how many whole cartons those fill. The row holds the rest, and no later row gets them.

## Packing lists

With no options, a list or a preview packs all that the scheme allows. These may be used alone or together:

| Query | What it packs |
|-|-|
| `interim=true` | Just the plan's ready cartons. Pieces beyond the plan wait for an ordinary list. `next_assortments` has what each assortment row lacks for one more carton, unless an earlier row would be dealt any of those pieces |
| `dimension=destination&value=DE` | Just the `cartons` and `next_assortments` that the whole list would have for lines with that value. The leftovers, shortages and warnings still cover the whole order. The order's scheme must keep the dimension apart, and some line must have the value |

A slip would pack everything, so an unknown option, a bad value, or a body with any field gets 400, and saves nothing.

| Field | What it has |
|-|-|
| `interim`, `part` | The options that it was packed with, which its summary has too. `part` is null, or like `{"destination": "DE"}` |
| `cartons` | A row for each run of identical cartons, numbered `first` to `last`, with one carton's contents and weights |
| `totals` | The list's cartons, pieces and weights |
| `leftovers` | Finished pieces that are in no carton, and how many of them are `beyond_surplus` |
| `next_assortments` | The pieces that are `missing` from another assortment, nearest first |
| `short` | The pieces still to pack before each combination is within the short tolerance |
| `overweight_rules` | Rules that the weight limit keeps from packing some part of the order |
| `unmatched_rules` | Assortments that apply to no part of the order, because no color, destination or the like has a line for every share. It's only a warning, but may point to a mistyped ratio |
| `unfit_cartons` | Each row that's unfit by the order's terms today, in order: its `first`, `last`, one carton's `gross_grams` today, and the `reasons`, which are `overweight`, `kept_apart` or both. It's empty for a shipped or canceled list, and a preview doesn't have it |

Apart from `unfit_cartons`, a saved list shows the order as it stood when that list was packed. For what's left over or short today, see the order or its preview.

Correcting a weight, or moving the order to a new scheme, can leave a packed carton over the weight limit or mixing what's now kept apart. Shipping its list then gets 409 `unfit_cartons`, and changes nothing. Cancel the list and pack again, or ship it once the order's terms make it fit.

## Restoring a canceled list

A restored list is a packed list again, with its own number, cartons and carton numbers, and its pieces count as packed. It needn't be the newest, and may be canceled and restored any number of times. It's restored even if it now has `unfit_cartons`, and whatever today's plan needs. Straight after a cancel, none of the refusals below applies, and a restore leaves the order as it was.

A canceled list holds none of its pieces back, so restore it before packing again. These refusals are 409, and change nothing. The first that applies is sent.

| Error | Why |
|-|-|
| `already_packed`, `already_shipped` | The list isn't canceled |
| `packed_again` | It clashes with a list that's packed or shipped. The message gives the lowest such list's number |
| `not_left_over` | Some of its pieces have since been taken back, or their line is gone. Correct the count or the order |
| `beyond_surplus` | With its other lists, the order would have more than it allows today |

Nobody can tell whether a canceled list's cartons were opened. So two lists of an order *clash* if one was made while the other was canceled, and their cartons have a combination in common. They then clash for good, and either can be restored only while the other is canceled.

## Limits

An order may have 5,000 lines, each of up to 100 million pieces. A scheme may have 8 dimensions and 50 rules, and a ratio 50 shares. A share or a `max_pieces` is at most 10,000 pieces, a weight 1,000 kg, a name or a value 80 characters, and a request 2 MB. A tolerance is 0 to 100%, to two places.

Memory limits how many lists a server can hold. Every list stays in memory for good, with a copy of its whole order, even once it's shipped or canceled. One takes about 0.2 MB for an order of 500 lines, and 2 MB for 5,000. Once three quarters of the server's memory is used, new lists get 507. So may a cancel or a restore, like any other write. With 1 GB, that's after about 330 lists of 5,000 lines.

One list, preview or plan can be about 64 MB of JSON at most, so an order that's within every other limit can be too large to pack whole. Its plan and preview then get 507 `over_memory`, and packing gets 413 and saves nothing. It takes a great many different cartons, as with 100 colors that each fill 50 assortments of 50 sizes, in 8 dimensions whose values have 33 characters. If its scheme keeps some dimension apart, such an order can be previewed and packed one part at a time, with `dimension` and `value`. Its plan can't be shown by part.

Data that an earlier build saved still opens, but going back to that build takes a backup from before the upgrade. The builds from before `packed_again` didn't record when a list was canceled. If one of them left a list canceled, every higher-numbered list counts as made while it was canceled. A cancel that one of them undid makes no clash.
