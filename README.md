# Repricing with price ladders

An HTTP service that reprices one shop's catalog in bulk. A merchandiser submits percentage changes
or target margins. The service rounds them to the shop's endings, and nudges related prices to keep
sizes, grades and bundles in order. A manager sees each adjustment with its cause, and accepts one
product family at a time.

## Run it

    stet build
    ADMIN_NAME=root ADMIN_PASSWORD='a long password' tmp/main

It listens on `HOST` and `PORT` (127.0.0.1:8080), and keeps its data in `DATA` (data/). Prices and
costs are whole cents. This example, which needs curl and jq, raises a category by six percent:

    url=127.0.0.1:8080
    token=$(curl -s $url/login --json '{"name":"root","password":"a long password"}' | jq -r .token)
    api() { path=$1; shift; curl -s -H "Authorization: Bearer $token" "$url$path" "$@"; }

    api /policy -X PUT --json '{"endings":[49,99],"max_nudge":5}'
    api /families/tea -X PUT --json '{"category":"drinks","items":[
      {"sku":"small","price":1099,"cost":600,"min_margin":25,"pack":{"size":250}},
      {"sku":"large","price":2149,"cost":1200,"min_margin":25,"pack":{"size":500}}]}'
    id=$(api /repricings --json '{"title":"Spring","changes":[{"category":"drinks","percent":6}]}' | jq -r .id)
    api /repricings/$id/families/tea | jq -c '.items[1].adjustments[] | del(.message)'
    api /repricings/$id/families/tea/accept -X POST

The small box rounds to 11.49. The large one rounds to 22.99, a cent more than two small ones, so it
comes down a step:

    {"cause":"request","from":2149,"to":2278,"related":[]}
    {"cause":"ending","from":2278,"to":2299,"related":[]}
    {"cause":"unit_price","from":2299,"to":2249,"related":["small"]}

## Routes

The roles are `merchandiser`, `manager`, `admin` and `owner`, and each may do all that the ones before
it may. The account that `ADMIN_NAME` adds is an owner, and only an owner may remove an admin. No route
makes or removes an owner. An existing shop gets one by starting with a new `ADMIN_NAME`, which no
account has had, and an `ADMIN_PASSWORD`. Its first account stays an admin.

| Route | Role | What it does |
|-|-|-|
| `POST /login` | anyone | Takes `name` and `password`, and returns a bearer `token` |
| `POST /logout`, `POST /password` | any | Ends the session, or takes `old_password` and `new_password` |
| `GET`, `POST /staff`, `DELETE /staff/:id` | admin | Lists, adds (`name`, `password`, `role`) and removes staff |
| `GET /policy`, `/families`, `/families/:id` | any | Shows the policy and the committed prices |
| `PUT /policy` | manager | Sets `endings`, and `max_nudge` as a percentage |
| `PUT`, `DELETE /families/:id` | manager | Enters or removes a family. To replace one, send its `revision` too |
| `POST /repricings` | any | Works out a proposal for each family that it touches |
| `GET /repricings`, `/repricings/:id` | any | Lists repricings, or counts one's proposals by status |
| `GET /repricings/:id/families`, `…/:family` | any | Shows the proposals. The list takes `?status=` |
| `POST …/:family/accept`, `…/:family/reject` | manager | Decides one pending proposal |
| `DELETE /repricings/:id` | manager | Deletes it with its proposals. Accepted prices stay, and its costs stop waiting |

Lists of families and repricings take `?limit=`, and `?from=` with the `next` of the page before. An
error is `{"error":code,"message":…}`, and a broken pricing rule gets 422. A write to the shop that's
sent again with the same `Idempotency-Key` header gets its first reply, and isn't done twice.

**An item** has either `"pack":{"size":500,"grade":1,"product":"tea"}`, where only the size is
required and a higher grade is better, or `"bundle":{"small":2,"pot":1}`, which counts packs of the
same family by SKU. Within a family:

| Cause | Rule |
|-|-|
| `margin_floor` | (price − cost) / price is at least the item's `min_margin` percent |
| `ending` | A price's last two digits are among the shop's endings |
| `unit_price` | A larger pack of a product costs no more per unit, unless it's a better grade |
| `pack_price` | In one product and grade, a larger pack costs no less in all |
| `grade` | A better grade of a product costs more, unless its pack is smaller |
| `bundle_saving`, `bundle_part` | A bundle costs no more than its parts together, and no less than any one |

Bundles that hold just one SKU, the same one, are *multipacks*. They're a size ladder by their counts,
so `unit_price` and `pack_price` apply between them too. Equal counts and mixed bundles aren't
compared, and a bundle is compared with no pack but its parts.

**A repricing** has a `title` and `changes`. Each change has a `percent` or a `margin`, for one
`sku`, `family` or `category`, or for the whole catalog if it names none. The narrowest one wins. It
may also have `costs`, such as `{"small":650}`, which are committed with the new prices, and
`endings`, to round to just some of the shop's. An item that no change covers isn't rounded.

**A cost waits** from when it's sent until it or a newer one for that SKU is committed, its repricing
is deleted, or its family is entered or deleted by hand. Rejecting its proposal doesn't end the wait,
and of several the newest counts. Proposals are worked out without it, but accepting one is refused if
that would lower a price and leave it below its floor at the waiting cost. The reply is 409
`waiting_cost`, with the first such item's `sku`, that `cost` and the `repricing` that sent it. The
proposal stays pending.

**A proposal** is `pending`, `accepted`, `rejected`, `unchanged`, `stale` (the family has changed
since) or `blocked`. A blocked one has `blocked_by`, which names the rule, the item, the price that
it `needed` and the `limit` that it couldn't pass. For sizes, grades and bundles, that means that the
item had to cost `needed` or less, and couldn't cost less than `limit`. There `needed` is rounded
down to an ending that the item may have, and is 0 if there's no such price. `limit` isn't rounded.
A cut is blocked by `ending` if every price with one of the repricing's endings is above the old one.
Then `needed` is the lowest such price, and `limit` is the old price.

## What's proved, and what isn't

Proved of the stored data, for every route, on the assumption that Stet's store works:

- No stored family has a price below its margin floor, or a size, grade or bundle out of order. Unit
  prices are compared without rounding. The check refuses no family that keeps those rules, if its
  SKUs are distinct and its bundles are made of its packs.
- Two of those rules are proved just as a family is entered or accepted: a larger pack costs no more
  per unit than a smaller one of a better grade, and multipacks are in order. A family that an
  earlier release saved may break them.
- No change to the catalog or the policy leaves a committed price with a forbidden ending.
- A family changes only by `PUT` or `DELETE /families/:id`, or as its proposal is accepted, and then
  to exactly the proposed prices and costs. So submitting, rejecting or deleting a repricing never
  changes one. Every write is also checked for this as it's saved. That those two routes change the
  family in their path, to what was sent, is only tested.
- Accepting never cuts a price to below its floor at its waiting cost, which is the newest of the
  stored costs that wait for that item. Every write is also checked for this as it's saved. That a
  repricing's costs are stored, and that entering a family ends their wait, is only tested.
- No route edits a proposal, or decides one twice.

Proved of the functions that the routes call, for every input on which they don't panic. How the
routes join them up, and the JSON that's read and sent, are only tested.

- Accepting works only on an undecided, unblocked proposal for the family's current revision. It
  gives every item the proposed price and cost, each price within the allowed nudge of its rounded
  one. It sets the family's revision, ends the wait of its costs and of older ones for those items,
  marks the proposal as accepted, and changes nothing else, such as the category. If it's refused,
  nothing changes at all. A pending proposal is refused only if its prices would break a rule, or a
  waiting cost forbids one. Rejecting marks a pending proposal as rejected, and changes nothing else.
- Pricing a family gives up only if no prices within the nudge, with the endings that each item may
  have, would keep its rules, if one of them rounds to more than 1,000,000,000 cents, or if a cut has
  no price to go to. That a repricing blocks just those families is only tested.
- A percentage change is rounded to the cent, and then to the nearest permitted price that doesn't
  turn a rise into a cut or a cut into a rise, whatever the repricing's endings are. Rounding never
  falls short of a target margin. A lift to the margin floor goes no further than it has to. A nudge
  may then move the price, even below its target margin, but not below its floor.
- An item that no change covers keeps its price, unless it's nudged or lifted to its floor. The limit
  on that is measured from its old price, whatever the repricing's endings are.
- A proposal is drafted from its own family, item for item, and names that family's revision.
- A proposal is shown with every item's SKU, and its old and new price and cost, as they're stored.
  An item's adjustments lead from its old price to its new one with no gaps, each under the cause
  that's stored for it, and even those that cancel out are listed.
- A family's items are entered as they're sent, and shown as they're stored.

Checked on every call, and not proved:

- The repair's answer keeps the rules above. That's checked when it's proposed, and again when it's
  accepted. That it uses just the repricing's endings is checked when it's proposed.
- Only a manager changes the catalog or the policy, or decides a proposal. A changed family gets a
  new revision, and no two families share a SKU.

Only tested:

- No nudge is needless, and each names a true cause. So does `blocked_by`, with its `needed` and
  `limit`. A price is raised only where lowering the others wouldn't do. Those are compared with an
  exhaustive search, on 65,000 small families that have up to four bundles. The causes are also
  checked on 1,000 families of up to 33 items.
- The routes and their JSON. Through 2,100 random steps, the server's catalog matches a manager's own
  copy, which is kept from just what they sent and were shown. So does each `waiting_cost` refusal,
  with the item, cost and repricing that it names.
- Which change applies to which item, who may add or remove whom, races, retries and crashes.
- Size. test/full_catalog.py reprices 100,000 items in about a second. The slowest catalog that we
  could contrive (99 grades to a family, every ending, and a 100% nudge) took 29 s of the 120 allowed.
  slow/multipacks_and_costs.py, which is run by hand, tries ladders of 99 multipacks, and accepts a
  family that has a million waiting costs in about 0.1 s.
