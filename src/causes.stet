// Chooses the cause that each nudge is shown with.
//
// Several rules may each hold a price where it is, and the tightest may just be with an item that
// moved along with it. So a nudge has to be *traced*: either its rule was broken before anything
// was nudged, or it's related to a nudge that's traced. Its *candidates* are tried in three rounds,
// and a later round is only for the nudges that are still untraced.
//
// 1. One link that the repair used, which is nearly always enough.
// 2. Every link that it would break by going one step back alone.
// 3. The bundles whose rule it would break by going one step back with others.
import ./family { Item }
import ./links { Link, links_of }
import ./money { Price }
import ./pricing { Nudge }
import ./repair { Window }
import ./rounding

// Takes the repair's `links`, `windows` and `prices`, and returns a nudge for each item that it
// moved.
pub fn nudges_of(items: [Item], links: [Link], windows: [Window], prices: [Price]) -> List<Nudge?> {
  moves = Moves { windows, before: windows.map(window => window.preferred), after: prices }
  if moves.before == prices { return List.filled(items.size, none) }

  var trails = Trails {
    is_nudged: List.filled_by(items.size, item => prices[item] != moves.before[item]),
    candidates: List.filled(items.size, []),
    traced_by: List.filled(items.size, none),
  }

  neighbors = LinksByItem.new(links, items.size)
  trails.try_round(item => [moves.first_candidate(item, neighbors)])
  if trails.has_gap() {
    // Where endings differ, the cause may be further along a ladder than the next size.
    all_links = links_of(items, all_pairs: true)
    all_pairs = LinksByItem.new(all_links, items.size)
    trails.try_round(item => moves.own_candidates(item, all_pairs))
    pulls = List.filled_by(items.size, item => moves.pulled_by(item, trails.candidates[item]))
    trails.try_round(item => moves.shared_candidates(item, all_pairs, pulls))
  }

  // Items with different endings can push each other past where any other rule holds them. Their
  // nudges aren't traced, and keep their first candidates.
  List.filled_by(
    items.size,
    item => trails.candidates[item].get(trails.traced_by[item] else 0)?.nudge,
  )
}

// For each item, `positions` has those of the links that it's at either end of.
type LinksByItem { links: [Link], positions: List<List<Size>> }

fn LinksByItem.new(links: [Link], item_count: Size) -> LinksByItem {
  var positions = List.filled(item_count, List<Size>())
  for at, link in links {
    positions[link.capped].push(at)
    for support in link.supports { positions[support.item].push(at) }
  }

  LinksByItem { links, positions }
}

// A true cause that a nudge could be shown with, and whether its rule was broken to begin with.
data Candidate { nudge: Nudge, was_broken: Bool }

fn Candidate.also_naming(self, others: [Size]) -> Candidate {
  Candidate { ..self, nudge: Nudge { ..@nudge, related: @nudge.related + others } }
}

// For each item, its candidates with the best first, and the position of the one that traces it.
type Trails { is_nudged: List<Bool>, candidates: List<List<Candidate>>, traced_by: List<Size?> }

fn Trails.is_gap(self, item: Size) -> Bool { @is_nudged[item] and @traced_by[item] is none }

fn Trails.has_gap(self) -> Bool {
  any item in 0..@candidates.size { @is_gap(item) }
}

// Gives the untraced nudges more candidates, and then traces every one that it can.
fn Trails.try_round(edit self, candidates_of: fn(Size) -> List<Candidate>) {
  for item in 0..@candidates.size {
    if @is_gap(item) { @candidates[item].append(candidates_of(item)) }
  }

  var has_grown = true
  while replace(edit has_grown, false) {
    for item in 0..@candidates.size {
      if not @is_gap(item) { continue }
      @traced_by[item] = @candidates[item].find_where(it => {
        it.was_broken or it.nudge.related.any(other => @traced_by[other] is not none)
      })

      if not @is_gap(item) { has_grown = true }
    }
  }
}

// The prices before and after the nudges.
type Moves { windows: [Window], before: List<Price>, after: [Price] }

fn Moves.is_raised(self, item: Size) -> Bool { @after[item] > @before[item] }
fn Moves.is_lowered(self, item: Size) -> Bool { @after[item] < @before[item] }

fn Moves.candidate(self, item: Size, link: Link) -> Candidate {
  nudge = Nudge { rule: link.rule, related: link.others(item) }
  Candidate { nudge, was_broken: not link.holds(@before) }
}

// The prices if each of these nudged items went one step back.
fn Moves.stepped_back(self, items: [Size]) -> List<Price> {
  var prices = copy @after
  for item in items {
    endings = @windows[item].endings
    prices[item] = if @is_raised(item) {
      rounding.down(@after[item] - 1, endings)
    } else {
      rounding.up(@after[item] + 1, endings)
    }
  }

  prices
}

// The lowest ceiling on a lowered price, or the first one that a raised price holds up.
fn Moves.first_candidate(self, item: Size, by_item: LinksByItem) -> Candidate {
  (links, own) = (by_item.links, by_item.positions[item])
  if @is_lowered(item) {
    at = own.filter(at => links[at].capped == item).min_by(at => links[at].ceiling(@after))
      else panic("only a ceiling lowers a price")
    return @candidate(item, links[at])
  }

  prices = @stepped_back([item])
  at = own.first_where(at => links[at].capped != item and not links[at].holds(prices))
    else panic("a price stays raised only to hold up a ceiling")
  @candidate(item, links[at])
}

// The links that would break if just this item went one step back.
fn Moves.own_candidates(self, item: Size, by_item: LinksByItem) -> List<Candidate> {
  (links, own) = (by_item.links, by_item.positions[item])
  prices = @stepped_back([item])
  own.filter(at => not links[at].holds(prices)).map(at => @candidate(item, links[at]))
}

// The raised items that would have to follow if this raised one went one step back.
fn Moves.pulled_by(self, item: Size, own: [Candidate]) -> List<Size> {
  if not @is_raised(item) { return [] }
  own.map(candidate => candidate.nudge.related[0]).filter(other => @is_raised(other))
}

// A bundle rests on all of its parts. So one may be raised with others that can't move without it,
// where the bundle needs just one of them to be. Or it may make up for parts that fell, and it then
// names those too, since the bundle may not have moved.
fn Moves.shared_candidates(
  self,
  item: Size,
  by_item: LinksByItem,
  pulls: [List<Size>],
) -> List<Candidate> {
  (links, own) = (by_item.links, by_item.positions[item])
  bundles = own.filter(at => links[at].rule is :bundle_saving and links[at].capped != item)
  if bundles.is_empty() or not @is_raised(item) { return [] }

  prices = @stepped_back(with_followers(item, pulls))
  var candidates = List<Candidate>()
  for at in bundles {
    link = links[at]
    if link.ceiling(prices) >= @after[link.capped] { continue }
    just_the_bundle = @candidate(item, link)
    fallen = link.others(link.capped).filter(part => @is_lowered(part))
    with_fallen_parts = just_the_bundle.also_naming(fallen)

    // The order is a preference, so the fallen parts are named only if the trail needs them.
    candidates.append([just_the_bundle, with_fallen_parts])
  }

  candidates
}

// The item, those that it pulls, and so on from there.
fn with_followers(item: Size, pulls: [List<Size>]) -> List<Size> {
  var found: List<Size> = [item], is_found = List.filled_by(pulls.size, at => at == item), done = 0
  while found.get(done) is some(leader) {
    for follower in pulls[leader] {
      if not replace(edit is_found[follower], true) { found.push(follower) }
    }

    done += 1
  }

  found
}
