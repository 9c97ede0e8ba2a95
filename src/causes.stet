// Chooses the cause that each nudge is shown with.
//
// Several rules may each hold a price where it is, and the tightest may just be with an item that
// moved along with it. So a nudge has to be *traced*: either its rule was broken before anything
// was nudged, or it's related to a nudge that's traced. It keeps the repair's own cause if that is.
import ./family { Item }
import ./links { Link, links_of }
import ./money { Price }
import ./pricing { Nudge }
import ./repair { Repaired, Window }
import ./rounding

// Returns a nudge for each item that the repair has moved.
pub fn nudges_of(items: [Item], windows: [Window], repaired: [Repaired]) -> List<Nudge?> {
  moves = Moves {
    windows,
    before: windows.map(window => window.preferred),
    after: repaired.map(each => each.price),
  }

  var trails = Trails {
    causes: List.filled_by(items.size, item => match repaired[item].cause {
      some(link) => [moves.cause(item, link)]
      none => []
    }),
    traced_by: List.filled(items.size, none),
  }

  trails.follow()
  if trails.has_gap() {
    // Where endings differ, the cause may be further along a ladder than the next size.
    links = links_of(items, all_pairs: true)
    ends = links_by_item(links, items.size)
    trails.fill_gaps(item => moves.own_causes(item, links, ends[item]))
    pulls = List.filled_by(items.size, item => moves.pulled_by(item, trails.causes[item]))
    trails.fill_gaps(item => moves.shared_causes(item, links, ends[item], pulls))
  }

  // Items with different endings can push each other past where any other rule holds them. Their
  // nudges aren't traced, and keep their first causes.
  List.filled_by(items.size, item => trails.causes[item].get(trails.traced_by[item] else 0)?.nudge)
}

// For each item, the positions of the links that it's at either end of.
fn links_by_item(links: [Link], item_count: Size) -> List<List<Size>> {
  var ends = List.filled(item_count, List<Size>())
  for at, link in links {
    ends[link.capped].push(at)
    for support in link.supports { ends[support.item].push(at) }
  }

  ends
}

data Cause { nudge: Nudge, was_broken: Bool }

// For each item, true causes of its nudge with the best first, and the position of the one that
// traces it.
type Trails { causes: List<List<Cause>>, traced_by: List<Size?> }

fn Trails.is_gap(self, item: Size) -> Bool {
  @traced_by[item] is none and not @causes[item].is_empty()
}

fn Trails.has_gap(self) -> Bool {
  any item in 0..@causes.size { @is_gap(item) }
}

// Traces every nudge that its causes can.
fn Trails.follow(edit self) {
  var has_grown = true
  while replace(edit has_grown, false) {
    for item in 0..@causes.size {
      if not @is_gap(item) { continue }
      @traced_by[item] = @causes[item].find_where(cause => {
        cause.was_broken or cause.nudge.related.any(other => @traced_by[other] is not none)
      })

      if not @is_gap(item) { has_grown = true }
    }
  }
}

// Tries more causes for the nudges that aren't traced yet.
fn Trails.fill_gaps(edit self, causes_of: fn(Size) -> List<Cause>) {
  for item in 0..@causes.size {
    if @is_gap(item) { @causes[item].append(causes_of(item)) }
  }

  @follow()
}

// The prices before and after the nudges.
type Moves { windows: [Window], before: List<Price>, after: List<Price> }

fn Moves.is_raised(self, item: Size) -> Bool { @after[item] > @before[item] }

fn Moves.cause(self, item: Size, link: Link) -> Cause {
  nudge = Nudge { rule: link.rule, related: link.others(item) }
  Cause { nudge, was_broken: not link.holds(@before) }
}

// The prices if each of these nudged items went one step back.
fn Moves.stepped_back(self, items: [Size]) -> List<Price> {
  var prices = copy @after
  for item in items {
    endings = @windows[item].endings
    prices[item] = if @is_raised(item) {
      rounding.down(@after[item] - 1, endings)
    } else {
      rounding.up(@after[item] + 1, endings)
    }
  }

  prices
}

// The links that would break if just this item went one step back. `own` has its links' positions.
fn Moves.own_causes(self, item: Size, links: [Link], own: [Size]) -> List<Cause> {
  prices = @stepped_back([item])
  own.filter(at => not links[at].holds(prices)).map(at => @cause(item, links[at]))
}

// The raised items that would have to follow if this raised one went one step back.
fn Moves.pulled_by(self, item: Size, own_causes: [Cause]) -> List<Size> {
  if not @is_raised(item) { return [] }
  own_causes.map(cause => cause.nudge.related[0]).filter(other => @is_raised(other))
}

// A bundle rests on all of its parts. So one may be raised with others that can't move without it,
// where the bundle needs just one of them to be. Or it may make up for parts that fell, and it then
// names those too, since the bundle may not have moved.
fn Moves.shared_causes(
  self,
  item: Size,
  links: [Link],
  own: [Size],
  pulls: [List<Size>],
) -> List<Cause> {
  bundles = own.filter(at => links[at].rule is :bundle_saving and links[at].capped != item)
  if bundles.is_empty() or not @is_raised(item) { return [] }

  prices = @stepped_back(with_followers(item, pulls))
  var causes = List<Cause>()
  for at in bundles {
    link = links[at]
    if link.ceiling(prices) >= @after[link.capped] { continue }
    var cause = @cause(item, link)
    causes.push(cause)
    cause.nudge.related.append(
      link.others(link.capped).filter(part => @after[part] < @before[part])
    )
    causes.push(cause)
  }

  causes
}

// The item, those that it pulls, and so on from there.
fn with_followers(item: Size, pulls: [List<Size>]) -> List<Size> {
  var found: List<Size> = [item], is_found = List.filled_by(pulls.size, at => at == item), done = 0
  while found.get(done) is some(leader) {
    for follower in pulls[leader] {
      if not replace(edit is_found[follower], true) { found.push(follower) }
    }

    done += 1
  }

  found
}
