# Repricing with price ladders

This is an HTTP service that reprices one shop's catalog in bulk. Raising a whole category by six
percent can leave the large box a worse deal than two small ones, and the service prevents that.

A merchandiser submits percentage changes, target margins or exact prices, which is called a
*repricing*. The service rounds the new prices to the shop's endings, such as 49 or 99 cents, and then
*nudges* related prices to keep sizes, grades and bundles in order. Related items make up a *family*,
and each family gets its own *proposal*. A manager sees each adjustment with its cause, and accepts one
family at a time, which they can later undo.

This page has two examples, and then [the routes](#routes), [the rules](#how-prices-are-worked-out),
[the limits](#limits) and [what's proved](#whats-proved-and-whats-only-tested).

## Run it

Build the server, and start it with a name and a password for its first account:

    stet build
    ADMIN_NAME=root ADMIN_PASSWORD='a long password' tmp/main

It listens on 127.0.0.1:8080 and keeps its data in data/, unless you set `HOST`, `PORT` or `DATA`.

The examples need a new shop, jq, and curl 7.82 or later. In another terminal, log in:

    url=127.0.0.1:8080
    token=$(curl -s $url/login --json '{"name":"root","password":"a long password"}' | jq -r .token)
    api() { route=$1; shift; curl -s -w '\n' -H "Authorization: Bearer $token" "$url$route" "$@"; }

Prices and costs are whole cents. Set the shop's endings and its largest nudge, enter a family of two
boxes of tea, and raise their category by six percent:

    api /policy -X PUT --json '{"endings":[49,99],"max_nudge":5}'
    api /families/tea -X PUT --json '{"category":"drinks","items":[
      {"sku":"small","price":1099,"cost":600,"min_margin":25,"pack":{"size":250}},
      {"sku":"large","price":2149,"cost":1200,"min_margin":25,"pack":{"size":500}}]}'
    id=$(api /repricings --json '{"title":"Spring","changes":[{"category":"drinks","percent":6}]}' | jq -r .id)
    api /repricings/$id/families/tea | jq -c '.items[1].adjustments[] | del(.message)'

The last command shows what would happen to the large box. The small one rounds to 11.49. The large one
rounds to 22.99, which is a cent more than two small ones, so it comes down a step:

    {"cause":"request","from":2149,"to":2278,"related":[]}
    {"cause":"ending","from":2278,"to":2299,"related":[]}
    {"cause":"unit_price","from":2299,"to":2249,"related":["small"]}

Nothing has changed in the catalog yet. Accept the proposal, and it has 11.49 and 22.49:

    api /repricings/$id/families/tea/accept -X POST | jq .status
    api /families/tea | jq -c '[.items[].price]'

## Settle a blocked family

A family that no allowed nudge would put in order is *blocked*, and keeps its old prices. Going on from
the first example, six percent blocks this one:

    api /families/jam -X PUT --json '{"category":"food","items":[
      {"sku":"jar","price":399,"cost":100,"min_margin":25,"pack":{"size":250}},
      {"sku":"tub","price":749,"cost":200,"min_margin":25,"pack":{"size":500}}]}'
    id=$(api /repricings --json '{"title":"Jam","changes":[{"family":"jam","percent":6}]}' | jq -r .id)
    jam=/repricings/$id/families/jam
    api $jam | jq -c '.blocked_by | del(.message)'

The jar rounds back to 3.99, so the tub can't cost more than 7.49. But it rounds to 7.99, and a 5%
nudge stops at 7.60:

    {"cause":"unit_price","sku":"tub","related":["jar"],"needed":749,"limit":760}

Ask for a way out:

    api $jam/suggestion

A nudge of 6.26% would do, and would give these prices:

    {"max_nudge":6.26,"changes":[{"sku":"jar","price":399},{"sku":"tub","price":749}]}

To take them, send those `changes` as a rework. They're exact prices, so the shop's nudge can stay as
it is. Here they're just the old prices, so name a higher one for the jar instead. The tub keeps its 6%:

    api $jam/rework --json '{"changes":[{"sku":"jar","price":449}]}' |
      jq -c '{status, version, prices: [.items[].new_price]}'

That replaces the proposal:

    {"status":"pending","version":2,"prices":[449,799]}

A manager then accepts the version that they read, and the catalog has 4.49 and 7.99:

    api "$jam/accept?version=2" -X POST | jq .status
    api /families/jam | jq -c '[.items[].price]'

If that was a mistake, one call puts back 3.99 and 7.49:

    api "$jam/undo?version=2" -X POST | jq .status

## Routes

The roles are `merchandiser`, `manager`, `admin` and `owner`, and each may do all that the ones before
it may. The account that `ADMIN_NAME` adds is an owner, and only an owner may remove an admin. No route
makes or removes an owner.

| Route | Role | What it does |
|-|-|-|
| `POST /login` | anyone | Takes `name` and `password`, and returns a bearer `token` |
| `POST /logout`, `POST /password` | any | Ends the session, or takes `old_password` and `new_password` |
| `GET`, `POST /staff`, `DELETE /staff/:id` | admin | Lists, adds (`name`, `password`, `role`) and removes staff |
| `GET /policy`, `/families`, `/families/:id` | any | Shows the policy and the committed prices |
| `PUT /policy` | manager | Sets `endings`, and `max_nudge` as a percentage |
| `PUT`, `DELETE /families/:id` | manager | Enters or removes a family. To replace one, send its `revision` too |
| `POST /repricings` | any | Works out a proposal for each family that it touches |
| `GET /repricings`, `/repricings/:id` | any | Lists repricings, or counts one's proposals by status |
| `GET /repricings/:id/families`, `…/:family` | any | Shows the proposals. The list takes `?status=` |
| `GET …/:family/suggestion` | any | Finds the smallest nudge that would repair it, and the prices that follow |
| `POST …/:family/rework` | any | Takes `changes`, and replaces the proposal with its next version |
| `POST …/:family/accept`, `…/:family/reject` | manager | Decides one pending proposal, at `?version=` |
| `POST …/:family/undo` | manager | Puts back the old prices of one accepted proposal, at `?version=` |
| `DELETE /repricings/:id` | manager | Deletes it with its proposals. Accepted prices stay, and its costs stop waiting |

Lists of families and repricings take `?limit=`, and `?from=` with the `next` of the page before. An
error is `{"error":code,"message":…}`, and a broken pricing rule gets 422. If a write to the shop
succeeded, sending it again within a day with the same `Idempotency-Key` header gets its first reply,
and doesn't do it twice.

## How prices are worked out

**An item** has either `"pack":{"size":500,"grade":1,"product":"tea"}`, where only the size is
required and a higher grade is better, or `"bundle":{"small":2,"pot":1}`, which counts packs of the
same family by SKU. These rules hold within a family:

| Cause | Rule |
|-|-|
| `margin_floor` | (price − cost) / price is at least the item's `min_margin` percent |
| `ending` | A price's last two digits are among the shop's endings |
| `unit_price` | A larger pack of a product costs no more per unit, unless it's a better grade |
| `pack_price` | In one product and grade, a larger pack costs no less in all |
| `grade` | A better grade of a product costs more, unless its pack is smaller |
| `bundle_saving`, `bundle_part` | A bundle costs no more than its parts together, and no less than any one |

Bundles that hold just one SKU, the same one, are *multipacks*. They're a size ladder by their counts,
so `unit_price` and `pack_price` apply between them too, unless their counts are equal.

**A repricing** has a `title` and `changes`. Each change has a `percent` or a `margin`, for one
`sku`, `family` or `category`, or for the whole catalog if it names none. The narrowest one wins. It
may also have `costs`, such as `{"small":650}`, which are committed with the new prices, and
`endings`, to round to just some of the shop's. An item that no change covers isn't rounded.

**A bundle's floor** uses just its own cost, and never its parts'. So a repricing that sends a pack a
cost above its committed one has to send a cost for each bundle that holds that pack, and any cost will
do. Otherwise it's refused whole with 422 `bundle_cost`, whose `skus` is a sorted list of all the
bundles that lack one. Any other 400 or 422 comes first.

**An exact price** is a change with a `sku` and a `price`, which needs any of the shop's endings,
whatever the repricing's are. It's never rounded, lifted or nudged, so sending the old price holds an
item. Its family is nudged around it, or blocked. If it's the obstacle, `limit` is that price.

**A proposal** is `pending`, `accepted`, `undone`, `rejected`, `unchanged`, `stale` (the family has
changed since) or `blocked`. A blocked one has `blocked_by`, which names the rule, the item, the price
that it `needed` and the `limit` that it couldn't pass. For sizes, grades and bundles, that means that
the item had to cost `needed` or less, and couldn't cost less than `limit`. There `needed` is rounded
down to an ending that the item may have, and is 0 if there's no such price. `limit` is rounded up to
such an ending if it comes from the margin floor, and isn't rounded if it comes from the nudge. A cut is
blocked by `ending` if every price with one of the repricing's endings is above the old one. Then
`needed` is the lowest such price, and `limit` is the old price.

**A nudge** names a rule that one step back would break, and in `related` the items on its other side.
Following `related` leads to a nudge whose rule was broken before anything was nudged, with one
exception that's under Limits. Where that needs it, a part that's raised for `bundle_saving` names the
parts that fell, after the bundle. And if the part can't move without other items, it may be their step
back together that would break the bundle's rule.

## Deciding, reworking and undoing

**A version** starts at 1, and rises by one with each rework. `reworked` shows who did the last one,
and when. Accepting, rejecting and undoing take `?version=`, which is 1 if it's left out. Any but the
current one gets 409 `wrong_version`, ahead of any other 409 or 422.

**A cost waits** from when it's sent until it or a newer one for that SKU is committed, its repricing
or its family is deleted, or an entry by hand changes that item's cost, or adds or removes the item.
It never holds up an entry. A newer cost overrides the older ones, unless its proposal is rejected. So
of an item's waiting costs, take the newest that isn't rejected, and the rejected ones that are newer
than it. The highest of those *counts*, and of equal ones the newest.

Proposals are worked out without waiting costs, but accepting one is refused if that would lower a
price and leave it below its floor at the cost that counts. The reply is 409 `waiting_cost`, with the
first such item's `sku`, that `cost` and the `repricing` that sent it. The proposal stays pending.

**A rework** works an undecided proposal out again, and returns it with 200, even if it's blocked. Each
of its `changes`, which may be empty, names one of the family's SKUs, or no scope for all of them.
Other items keep their latest targets in this proposal, and one that's new to the family has none. It
starts from the family as it's now committed, so reworks don't compound, and a stale proposal becomes
current. It uses the shop's present nudge and the repricing's endings. It keeps those of its costs
that still wait, which become no newer, and other items have their committed costs. A refused rework
changes nothing:

| Refusal | When |
|-|-|
| 409 `accepted`, `rejected`, `undone` | The proposal has been decided |
| 409 `too_old` | Its targets weren't kept. See [Data from earlier releases](#data-from-earlier-releases) |
| 422 `no_match` | The family has been deleted, or a SKU isn't one of its own |
| 422 `ending` | The shop now forbids one of the repricing's endings, or that of an exact price |

**A suggestion** has the smallest `max_nudge`, in steps of 0.01 from the shop's up to 100, under which
an empty rework wouldn't be blocked. Its `changes` have the price that such a rework would give each
item. If no nudge would do, it gets 422 `no_repair`. It's also refused wherever an empty rework would be.

**An undo** takes each item back to the `old_price` that its accepted proposal shows, with no rounding
or nudge. Costs stay as they are. The family gets a new revision even if no price moves, so its pending
proposals go stale. The proposal is then `undone` for good, and its field `undone` shows who did that,
and when. A refused undo changes nothing, and the refusals come in this order:

| Refusal | When |
|-|-|
| 409, with the proposal's status | It isn't `accepted` |
| 409 `stale` | The family has newer prices, or has been deleted. Undo any later repricing first |
| 422, with the rule | An old price would be out of order or below its floor at today's cost, or its ending is now forbidden |
| 409 `waiting_cost` | It would lower a price, and leave it below its floor at a waiting cost |

## Limits

Some prices aren't compared with each other:

- Packs are compared only if their `product` is spelled exactly the same. So a large box of `Tea` can
  become a worse deal than two small boxes of `tea`, with no warning.
- Mixed bundles aren't compared, even if one has twice as much of everything as the other.
- A bundle is compared with no pack but its parts. So a bundle of twelve cans can be a worse deal than
  two packs of six.

Some costs don't protect a price as you might expect:

- A waiting cost holds up only a cut. A rise is accepted even if it leaves the price below that cost.
- Correcting a cost doesn't withdraw the proposal that had the mistake. If a manager accepts that one,
  it commits the wrong cost, and the correction goes on waiting. So reject the mistake too.
- A stale proposal can't be rejected, so a mistaken cost that came with it goes on overriding older ones.
  Give it an empty rework and reject that version, or delete its repricing.
- Only a new repricing has to send its bundles' costs. A rework or an entry by hand doesn't. So if a
  family gains a bundle while a pack's higher cost waits, a rework can commit that cost and leave the
  bundle's as it was.

An undo doesn't always follow what has been entered since:

- If a pack has been entered again in another size at the same price, an undo puts the old price on the
  new size.
- Once an item has been added to a family, an undo gets 409 `stale`, even if no price has moved.

There are three other limits:

- Only a write that succeeded gets its first reply again. One that was refused is tried afresh under the
  same `Idempotency-Key`, and may then succeed.
- Items with different endings, as when one that no change covers keeps its own, can push each other
  further than the first rule needed. That rule then no longer holds either of them where it is, so
  their nudges name just each other.
- A repricing that takes more than 120 s gets 503, and saves nothing. An ordinary catalog of 100,000
  items takes a second or two, but a contrived one has run out of time. It had 1,000 families of 80
  grades and 20 bundles each, with every ending and a 100% nudge.

## Data from earlier releases

A new shop can skip this section. Older data still opens, with these differences:

- A family may have multipacks that are out of order, or a large pack that costs more per unit than a
  small one of a better grade. It keeps its prices until it's next repriced or entered. To find them
  all, submit a change of 0%, and look at the families that are pending or blocked.
- A saved proposal keeps the prices and the causes that its release gave it, and isn't checked for its
  bundles' costs.
- A proposal that was blocked before there were reworks gets 409 `too_old` from a rework or a
  suggestion, since its targets weren't kept. Submit a new repricing instead.
- A cost that was sent before costs could wait doesn't wait, so a rework drops it. Nor does a cost wait
  again if an earlier release ended its wait at an entry by hand.
- Before there were undos, nothing recorded what moved a price. So an undo can overwrite prices that
  were then moved away and back to the same amounts.
- A shop that has no owner gets one by starting with an `ADMIN_PASSWORD` and an `ADMIN_NAME` that no
  account has had. Its first account stays an admin.

## What's proved, and what's only tested

`stet prove --thorough` checks the proofs, and `stet test --thorough --scripts` runs the tests.

### Proved of the stored data

These hold whichever route is called, on the assumption that Stet's store works.

- No family is saved with a price below its margin floor, or with a size, grade or bundle out of order.
  Unit prices are compared without rounding.
- No change to the catalog or the policy leaves a committed price with a forbidden ending.
- A family changes only when it's entered or deleted by hand, or as its proposal is accepted or undone.
- Accepting commits exactly the proposed prices and costs. An undo takes every item from the proposal's
  new price to its old one, and changes no cost.
- Accepting or undoing never cuts a price to below its floor at the stored cost that counts. An entry by
  hand starts or ends no wait for an item whose cost it keeps, and a rework never brings back a cost that
  has stopped waiting.
- No new repricing stores a higher cost for a pack without storing one for each bundle that holds it.
- A version of a proposal is never edited, and no proposal is decided twice or undone twice.

### Proved of the functions that the routes call

These hold for every input on which the function doesn't panic.

- A percentage change goes to the nearest permitted price that doesn't turn a rise into a cut or a cut
  into a rise. Rounding never falls short of a target margin, and a lift to the margin floor goes no
  further than it has to.
- An exact price is proposed and committed to the cent, unless its family is blocked. An item that no
  change covers keeps its price, unless it's nudged or lifted to its floor.
- Pricing gives up on a family only if no prices that are within the nudge, with the endings that each
  item may have, would keep its rules, if one rounds to more than 1,000,000,000 cents, or if a cut has no
  price to go to.
- No nudge that's smaller than a suggestion's, from the shop's up, would repair the family. If none is
  found, no nudge would.
- A proposal is made from its own family, and is shown with its stored prices and costs. Each item's
  adjustments lead from its old price to its new one with no gaps.
- Accepting, rejecting and undoing work only on the version that they're given. If one of them or a
  rework is refused, nothing changes.
- A proposal is accepted only if its family hasn't changed since, and each price is within the allowed
  nudge. A pending one's current version is refused only if its prices would break a rule, or a waiting
  cost forbids one.
- No proposal is undone while its family records newer prices, and accepting one that moves a price
  records that. Undoing an accepted proposal's current version is refused only if its family has newer
  prices, has gained or lost an item or is gone, or if a rule or a waiting cost forbids an old price.
- A rework gives each item its new target or else its latest one, and no cost starts or stops waiting.

### Checked on every call

The server tests these as it runs, and saves nothing if one fails.

- The nudged prices keep their family's rules, and have the endings that they may have.
- Only a manager changes the catalog or the policy, or decides or undoes a proposal.
- A changed family gets a new revision, no two families share a SKU, and the shop is within its quotas.

### Only tested

These have tests, but no proofs.

- **The choice of prices, and the reasons that are given.** No nudge is needless, a price is raised only
  where lowering the others wouldn't do, and a target margin is rounded no higher than it has to be. Each
  nudge and each `blocked_by` names a true cause. All of that is compared with an exhaustive search on
  85,000 small families, and the causes are checked on 31,000 more.
- **Suggestions.** The suggested nudge does repair the family, and its prices work as exact ones.
- **The routes and their JSON.** That includes which change or cost applies to which item, that just the
  families that pricing gives up on are blocked, that a repricing's costs are stored, and that the right
  family or proposals are entered or deleted. It also includes when a rework is refused, which nudge and
  endings it uses, and that `bundle_cost` refuses no more than it should.
- **What entries and deletions do to costs and undos.** Changing a cost by hand ends its item's waits,
  and deleting a family or a repricing ends theirs. Moving a price by hand makes it newer. Through 7,600
  random steps, the server has to agree with a manager's own copy of the shop.
- **Staff, races, retries and crashes.** The tests run the real server on a simulated disk and network.
- **Size.** The scripts in test/ reprice catalogs of 100,000 items, and rework the slowest families that
  we found, each in about 0.2 s, which other writers wait for. slow/multipacks_and_costs.py is run by
  hand, and accepts a family that has a million waiting costs in about 0.1 s.
