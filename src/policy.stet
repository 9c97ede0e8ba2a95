// The shop's pricing policy: how prices may end, and how far one may be nudged.
import json { Json }
import ./family { Family, Fault }
import ./money { Price, whole }

// The last two digits of a price in cents.
pub type Ending = Int where 0 <= it <= 99

pub type Endings = List<Ending> where 1 <= it.size <= 100, "must list 1 to 100 endings"

// A percentage of a rounded price.
pub type MaxNudge = Decimal(2) where 0 <= it <= 100

pub data Policy is Json { endings: Endings, max_nudge: MaxNudge }

pub const first_policy = Policy { endings: [49, 99], max_nudge: 5 }

// Names the first item whose price has an ending that the policy forbids.
pub fn Policy.fault_in(self, family: Family) -> Fault? {
  claim (result is none) == every item in family.items { @endings.has(item.price % 100) }

  item = try family.items.first_where(item => not @endings.has(item.price % 100))
  Fault { rule: :ending, sku: item.sku }
}

// How many cents a rounded price may be nudged by, in either direction.
pub fn Policy.allowance(self, rounded: Price) -> Int {
  claim result * 10_000 <= rounded * @max_nudge.units < (result + 1) * 10_000

  rounded * @max_nudge.units / whole
}
