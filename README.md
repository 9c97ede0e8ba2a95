# Repricing with price ladders

An HTTP service that reprices one shop's catalog in bulk. A merchandiser submits percentage changes,
target margins or exact prices. The service rounds the first two to the shop's endings, and nudges
related prices to keep sizes, grades and bundles in order. A manager sees each adjustment with its
cause, and accepts one product family at a time, which they can later undo.

## Run it

    stet build
    ADMIN_NAME=root ADMIN_PASSWORD='a long password' tmp/main

It listens on `HOST` and `PORT` (127.0.0.1:8080), and keeps its data in `DATA` (data/). Prices and
costs are whole cents. This example, which needs curl and jq, raises a category by six percent:

    url=127.0.0.1:8080
    token=$(curl -s $url/login --json '{"name":"root","password":"a long password"}' | jq -r .token)
    api() { path=$1; shift; curl -s -H "Authorization: Bearer $token" "$url$path" "$@"; }

    api /policy -X PUT --json '{"endings":[49,99],"max_nudge":5}'
    api /families/tea -X PUT --json '{"category":"drinks","items":[
      {"sku":"small","price":1099,"cost":600,"min_margin":25,"pack":{"size":250}},
      {"sku":"large","price":2149,"cost":1200,"min_margin":25,"pack":{"size":500}}]}'
    id=$(api /repricings --json '{"title":"Spring","changes":[{"category":"drinks","percent":6}]}' | jq -r .id)
    api /repricings/$id/families/tea | jq -c '.items[1].adjustments[] | del(.message)'
    api /repricings/$id/families/tea/accept -X POST

The small box rounds to 11.49. The large one rounds to 22.99, a cent more than two small ones, so it
comes down a step:

    {"cause":"request","from":2149,"to":2278,"related":[]}
    {"cause":"ending","from":2278,"to":2299,"related":[]}
    {"cause":"unit_price","from":2299,"to":2249,"related":["small"]}

## Settle a blocked family

Going on from there, six percent blocks this family:

    api /families/jam -X PUT --json '{"category":"food","items":[
      {"sku":"jar","price":399,"cost":100,"min_margin":25,"pack":{"size":250}},
      {"sku":"tub","price":749,"cost":200,"min_margin":25,"pack":{"size":500}}]}'
    id=$(api /repricings --json '{"title":"Jam","changes":[{"family":"jam","percent":6}]}' | jq -r .id)
    jam=/repricings/$id/families/jam
    api $jam | jq -c '.blocked_by | del(.message)'

The jar rounds back to 3.99, so the tub can't cost more than 7.49. But it rounds to 7.99, and a 5%
nudge stops at 7.60:

    {"cause":"unit_price","sku":"tub","related":["jar"],"needed":749,"limit":760}

Ask for a way out:

    api $jam/suggestion

A nudge of 6.26% would do, and would give these prices:

    {"max_nudge":6.26,"changes":[{"sku":"jar","price":399},{"sku":"tub","price":749}]}

To take them, send those `changes` as a rework. They're exact prices, so the shop's nudge can stay as
it is. Here they're just the old prices, so name a higher one for the jar instead. The tub keeps its 6%:

    api $jam/rework --json '{"changes":[{"sku":"jar","price":449}]}' |
      jq -c '{status, version, prices: [.items[].new_price]}'

That replaces the proposal:

    {"status":"pending","version":2,"prices":[449,799]}

A manager then accepts the version that they read, and the catalog has 4.49 and 7.99:

    api "$jam/accept?version=2" -X POST
    api /families/jam | jq -c '[.items[].price]'

If that was a mistake, one call puts back 3.99 and 7.49:

    api "$jam/undo?version=2" -X POST

## Routes

The roles are `merchandiser`, `manager`, `admin` and `owner`, and each may do all that the ones before
it may. The account that `ADMIN_NAME` adds is an owner, and only an owner may remove an admin. No route
makes or removes an owner. An existing shop gets one by starting with a new `ADMIN_NAME`, which no
account has had, and an `ADMIN_PASSWORD`. Its first account stays an admin.

| Route | Role | What it does |
|-|-|-|
| `POST /login` | anyone | Takes `name` and `password`, and returns a bearer `token` |
| `POST /logout`, `POST /password` | any | Ends the session, or takes `old_password` and `new_password` |
| `GET`, `POST /staff`, `DELETE /staff/:id` | admin | Lists, adds (`name`, `password`, `role`) and removes staff |
| `GET /policy`, `/families`, `/families/:id` | any | Shows the policy and the committed prices |
| `PUT /policy` | manager | Sets `endings`, and `max_nudge` as a percentage |
| `PUT`, `DELETE /families/:id` | manager | Enters or removes a family. To replace one, send its `revision` too |
| `POST /repricings` | any | Works out a proposal for each family that it touches |
| `GET /repricings`, `/repricings/:id` | any | Lists repricings, or counts one's proposals by status |
| `GET /repricings/:id/families`, `…/:family` | any | Shows the proposals. The list takes `?status=` |
| `GET …/:family/suggestion` | any | Finds the smallest nudge that would repair it, and the prices that follow |
| `POST …/:family/rework` | any | Takes `changes`, and replaces the proposal with its next version |
| `POST …/:family/accept`, `…/:family/reject` | manager | Decides one pending proposal, at `?version=` |
| `POST …/:family/undo` | manager | Puts back the old prices of one accepted proposal, at `?version=` |
| `DELETE /repricings/:id` | manager | Deletes it with its proposals. Accepted prices stay, and its costs stop waiting |

Lists of families and repricings take `?limit=`, and `?from=` with the `next` of the page before. An
error is `{"error":code,"message":…}`, and a broken pricing rule gets 422. A write to the shop that's
sent again with the same `Idempotency-Key` header gets its first reply, and isn't done twice.

**An item** has either `"pack":{"size":500,"grade":1,"product":"tea"}`, where only the size is
required and a higher grade is better, or `"bundle":{"small":2,"pot":1}`, which counts packs of the
same family by SKU. Within a family:

| Cause | Rule |
|-|-|
| `margin_floor` | (price − cost) / price is at least the item's `min_margin` percent |
| `ending` | A price's last two digits are among the shop's endings |
| `unit_price` | A larger pack of a product costs no more per unit, unless it's a better grade |
| `pack_price` | In one product and grade, a larger pack costs no less in all |
| `grade` | A better grade of a product costs more, unless its pack is smaller |
| `bundle_saving`, `bundle_part` | A bundle costs no more than its parts together, and no less than any one |

Bundles that hold just one SKU, the same one, are *multipacks*. They're a size ladder by their counts,
so `unit_price` and `pack_price` apply between them too. Equal counts and mixed bundles aren't
compared, and a bundle is compared with no pack but its parts.

**A repricing** has a `title` and `changes`. Each change has a `percent` or a `margin`, for one
`sku`, `family` or `category`, or for the whole catalog if it names none. The narrowest one wins. It
may also have `costs`, such as `{"small":650}`, which are committed with the new prices, and
`endings`, to round to just some of the shop's. An item that no change covers isn't rounded.

**A bundle's floor** uses just its own cost, and never its parts'. So a repricing that sends a pack a
cost above its committed one has to send a cost for each bundle that holds that pack, and any cost will
do. Otherwise it's refused whole with 422 `bundle_cost`, whose `skus` is a sorted list of all the
bundles that lack one. Any other 400 or 422 comes first. Saved proposals, their reworks and entry by
hand aren't checked for this.

**An exact price** is a change with a `sku` and a `price`, which needs any of the shop's endings,
whatever the repricing's are. It's never rounded, lifted or nudged, so sending the old price holds an
item. Its family is nudged around it, or blocked. If it's the obstacle, `limit` is that price.

**A cost waits** from when it's sent until it or a newer one for that SKU is committed, its repricing
or its family is deleted, or an entry by hand changes that item's cost, or adds or removes the item.
It never holds up an entry. A newer cost overrides the older ones, unless its proposal is rejected, and
then they all wait. So of an item's waiting costs, take the newest that isn't rejected, and the rejected
ones that are newer than it. The highest of those *counts*, and of equal ones the newest.

Proposals are worked out without waiting costs, but accepting one is refused if that would lower a
price and leave it below its floor at the cost that counts. The reply is 409 `waiting_cost`, with the
first such item's `sku`, that `cost` and the `repricing` that sent it. The proposal stays pending.

**A proposal** is `pending`, `accepted`, `undone`, `rejected`, `unchanged`, `stale` (the family has
changed since) or `blocked`. A blocked one has `blocked_by`, which names the rule, the item, the price
that it `needed` and the `limit` that it couldn't pass. For sizes, grades and bundles, that means that
the item had to cost `needed` or less, and couldn't cost less than `limit`. There `needed` is rounded
down to an ending that the item may have, and is 0 if there's no such price. `limit` is rounded up to
such an ending if it comes from the margin floor, and isn't rounded if it comes from the nudge. A cut is
blocked by `ending` if every price with one of the repricing's endings is above the old one. Then
`needed` is the lowest such price, and `limit` is the old price.

**A nudge** names a rule that one step back would break, and in `related` the items on its other side.
Following `related` leads to a nudge whose rule was broken before anything was nudged. Where that needs
it, a part that's raised for `bundle_saving` names the parts that fell, after the bundle. And if the part
can't move without other items, it may be their step back together that would break the bundle's rule.

There's one limit. Items with different endings, as when one that no change covers keeps its own, can
push each other further than the first rule needed. That rule then no longer holds either of them where
it is, so they name just each other. Proposals that an earlier release saved keep their causes.

**A rework** works an undecided proposal out again, and returns it with 200, even if it's blocked. Each
of its `changes`, which may be empty, names one of the family's SKUs, or no scope for all of them.
Other items keep their latest targets in this proposal, and one that's new to the family has none. It
starts from the family as it's now committed, so reworks don't compound, and a stale proposal becomes
current. It uses the shop's present nudge and the repricing's endings. It keeps those of its costs
that still wait, which become no newer, and other items have their committed costs. A refused rework
changes nothing:

| Refusal | When |
|-|-|
| 409 `accepted`, `rejected`, `undone` | The proposal has been decided |
| 409 `too_old` | A release without reworking blocked it. Submit a new repricing |
| 422 `no_match` | The family has been deleted, or a SKU isn't one of its own |
| 422 `ending` | The shop now forbids one of the repricing's endings, or that of an exact price |

**An undo** takes each item back to the `old_price` that its accepted proposal shows, with no rounding
or nudge. Costs stay as they are. The family gets a new revision even if no price moves, so its pending
proposals go stale. The proposal is then `undone` for good, and its field `undone` shows who did that,
and when. A refused undo changes nothing, and the refusals come in this order:

| Refusal | When |
|-|-|
| 409, with the proposal's status | It isn't `accepted` |
| 409 `stale` | The family has newer prices, or has been deleted. Undo any later repricing first |
| 422, with the rule | An old price would be out of order or below its floor at today's cost, or its ending is now forbidden |
| 409 `waiting_cost` | It would lower a price, and leave it below its floor at a waiting cost |

**A version** starts at 1, and rises by one with each rework. `reworked` shows who did the last one,
and when. Accepting, rejecting and undoing take `?version=`, which is 1 if it's left out. Any but the
current one gets 409 `wrong_version`, ahead of any other 409 or 422.

**A suggestion** has the smallest `max_nudge`, in steps of 0.01 from the shop's up to 100, under which
an empty rework wouldn't be blocked. Its `changes` have the price that such a rework would give each
item. If no nudge would do, it gets 422 `no_repair`. It's also refused wherever an empty rework would be.

## What's proved, and what isn't

Proved of the stored data, for every route, on the assumption that Stet's store works. All but the
first of these are also checked on every write, as it's saved.

- No stored family has a price below its margin floor, or a size, grade or bundle out of order. Unit
  prices are compared without rounding. The check refuses no family that keeps those rules, if its
  SKUs are distinct and its bundles are made of its packs.
- A family that an earlier release saved is the exception, until it's next entered or repriced. Its
  multipacks may be out of order, and a larger pack may cost more per unit than a smaller one of a
  better grade. No entry, acceptance or undo leaves a family like that.
- No change to the catalog or the policy leaves a committed price with a forbidden ending.
- A family changes only by `PUT` or `DELETE /families/:id`, or as its proposal is accepted or undone.
  So submitting, rejecting or deleting a repricing never changes one. That those two routes change the
  family in their path, to what was sent, is only tested.
- Accepting commits exactly the proposed prices and costs.
- An undo takes every item from the proposal's new price to its old one, and changes no cost.
- Accepting or undoing never cuts a price to below its floor at a stored cost that waits for that item,
  unless a newer one waits that wasn't rejected. That a repricing's costs are stored, and that deleting
  the family or the repricing ends their wait, is only tested.
- An entry by hand starts or ends no wait for an item whose cost it keeps. That it ends the others' is
  only tested.
- No new repricing stores a higher cost for a pack without storing one for each bundle that holds it.
  That others aren't refused for this, and the list in `skus`, are only tested.
- No route edits a version of a proposal, or decides or undoes a proposal twice. An undecided one can
  only be decided, replaced with its next version or deleted. A decided one can only be deleted, or
  undone if it was accepted. Which proposals go when a repricing is deleted is only tested.
- A rework is made from the family's current revision. Each of its costs is the committed one, or one
  that the proposal already had and that still waits.

Proved of the functions that the routes call, for every input on which they don't panic. How the
routes join them up, and the JSON that's read and sent, are only tested.

- Accepting, rejecting and undoing work only on the version that they're given, and refuse any other
  before they look at anything else about the proposal.
- A refused acceptance, rejection, undo or rework changes nothing.
- Accepting works only on an undecided, unblocked proposal for the family's current revision. Each
  price that it commits is within the allowed nudge of its rounded one. It ends the wait of its costs,
  and of older ones for those items. The family's category, floors and sizes stay as they are, and so
  do the other families and proposals.
- Accepting a pending proposal's current version is refused only if its prices would break a rule, or a
  waiting cost forbids one. Rejecting marks a pending proposal as rejected, and changes nothing else.
- Undoing leaves the other families and proposals as they are, and starts or ends no cost's wait.
- Undoing an accepted proposal's current version is refused only if its family has newer prices, has
  gained or lost an item or is gone, if the old prices would break a rule, or if a waiting cost forbids
  one.
- No proposal is undone, even one that moved no price, while its family records newer prices, and
  accepting a proposal that moves a price records that. That an entry by hand records it too is only
  tested. A release without undoing recorded nothing, so an undo can overwrite prices that it moved away
  and back to the same amounts.
- An exact price is proposed to the cent, unless its family is blocked, and accepting commits it to
  the cent. Like any price, it's committed only with its floor, a permitted ending and its ladders.
- Reworking gives each item its new target or else its latest one, and its repricing's cost if that
  still waits, or else the committed one. No cost starts or stops waiting, or becomes any newer. The
  catalog, the policy and the other proposals stay as they are. When it's refused, and which nudge and
  endings it uses, are only tested.
- Pricing a family gives up only if no prices within the nudge, with the endings that each item may
  have and with its exact prices, would keep its rules, if one of them rounds to more than
  1,000,000,000 cents, or if a cut has no price to go to. That a repricing or a rework blocks just
  those families is only tested.
- No nudge that's smaller than a suggestion's, from the shop's up, would repair the family. If none is
  found, no nudge would. That the suggested nudge does repair it, and that its prices are an empty
  rework's and come back unchanged as exact prices, is only tested.
- A percentage change is rounded to the cent, and then to the nearest permitted price that doesn't
  turn a rise into a cut or a cut into a rise, whatever the repricing's endings are. Rounding never
  falls short of a target margin, but that it goes no higher than it has to is only tested.
- A lift to the margin floor goes no further than it has to. Lifts and nudges come after rounding, so
  they can still turn a rise into a cut or a cut into a rise. A nudge can also take a price below its
  target margin, but not below its floor.
- An item that no change covers keeps its price, unless it's nudged or lifted to its floor. The limit
  on that is measured from its old price, whatever the repricing's endings are.
- A proposal is drafted from its own family, item for item, and names that family's revision.
- A proposal is shown with every item's SKU, and its old and new price and cost, as they're stored.
  An item's adjustments lead from its old price to its new one with no gaps, each under the cause
  that's stored for it, and even those that cancel out are listed.
- A family's items are entered as they're sent, and shown as they're stored.

Checked on every call, and not proved:

- The repair's answer keeps the rules above. That's checked when it's proposed, and again when it's
  accepted. That it uses just the repricing's endings is checked when it's proposed.
- Only a manager changes the catalog or the policy, or decides or undoes a proposal. A changed family
  gets a new revision, and no two families share a SKU.

Only tested:

- No nudge is needless, and each names a true cause. So does `blocked_by`, with its `needed` and
  `limit`. A price is raised only where lowering the others wouldn't do. Those are compared with an
  exhaustive search, on 85,000 small families that have up to four bundles. The causes are also
  checked on 1,000 families of up to 33 items, and on 30,000 whose items often have to move together.
  In all of them, each nudge has to lead back to a rule that was broken, but for the limit above.
- The routes and their JSON. Through 7,600 random steps, the server's catalog matches a manager's own
  copy, which is kept from just what they sent and were shown. So does each `waiting_cost` refusal,
  with the item, cost and repricing that it names. Each rework there matches a new repricing that has
  its latest targets, and its costs that still wait. Each undo is done or refused as that copy says.
- Which of a repricing's changes and costs applies to which item, who may add or remove whom, races,
  retries and crashes.
- Size. test/full_catalog.py reprices 100,000 items in about a second. The slowest catalog that we
  could contrive (80 grades and 20 bundles to a family, every ending, and a 100% nudge) took 99 s of
  the 120 allowed. slow/multipacks_and_costs.py, which is run by hand, tries ladders of 99 multipacks,
  and accepts a family that has a million waiting costs in about 0.1 s, or 0.3 s if all were rejected.
  For the slowest families that we found, a rework took 0.2 s, which other writers wait for, and a
  suggestion 0.7 s. test/largest_families.py settles and undoes some like them.
  test/bundle_costs_and_causes.py is refused for 50,000 bundles in 2 s, and traces 99,000 nudges in 5 s.
