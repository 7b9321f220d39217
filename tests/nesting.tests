// How inputs move when groups lie inside groups.

import math { pi }
import uncertain { Direction, Group, Quantity, group }
import ./helpers { always_happens, bell, sum_reaches }

test "two inputs have the correlation of the innermost group that holds both" {
  site = group("site", 0.2)
  (concrete, steel) = (group("concrete", 0.8, inside: site), group("steel", 0.5, inside: site))
  slab = bell("slab", concrete.member())
  expect sum_reaches(slab, bell("footing", concrete.member()), 3.121)
  expect sum_reaches(slab, bell("beams", steel.member()), 2.548)
  expect sum_reaches(slab, bell("permits", site.member()), 2.548)
  expect sum_reaches(slab, bell("tax"), 2.326)
  expect sum_reaches(slab, bell("beams", steel.member(:against)), 2.081)
}

test "groups can be nested deeper than the stack" {
  outermost = group("level 0", 1)
  var innermost = outermost
  for level in 1..100_000 { innermost = group("level {level}", 1, inside: innermost) }
  expect always_happens(bell("a", innermost.member()).is_exactly(bell("b", outermost.member())), 64)
}

// A plain model, which knows the rule of the innermost group and nothing of how scores are drawn

type Slot = Int where 0 <= it < 6
type Quarters = Int where 0 <= it <= 4

// Each of these is inside the group in that slot, or in none if there's no such group before it.
type GroupPlan { inside: Slot, rise: Quarters }
type BellPlan { inside: Slot, direction: Direction }

// A group or a bell, with the slots of the groups that hold it, from the outermost in.
type PlacedGroup { group: Group, correlation: F64, path: List<Int> }
type PlacedBell { bell: Quantity, sign: F64, path: List<Int> }

fn make_groups(plans: [GroupPlan]) -> List<PlacedGroup> {
  var made = List<PlacedGroup>()
  for slot, plan in plans {
    outer = made.get(plan.inside)
    least = outer?.correlation else 0.0
    correlation = least + (1.0 - least) * F64(plan.rise) / 4.0
    made.push(PlacedGroup {
      group: group("{slot}", correlation, inside: outer?.group),
      correlation,
      path: (outer?.path else []) + [slot],
    })
  }

  made
}

fn make_bell(name: Str, plan: BellPlan, groups: [PlacedGroup]) -> PlacedBell {
  place = groups.get(plan.inside) else return PlacedBell { bell: bell(name), sign: 1, path: [] }
  PlacedBell {
    bell: bell(name, place.group.member(plan.direction)),
    sign: if plan.direction == :against { -1.0 } else { 1.0 },
    path: place.path,
  }
}

fn expected_correlation(a: PlacedBell, b: PlacedBell, groups: [PlacedGroup]) -> F64 {
  innermost = a.path.last_where(slot => b.path.has(slot)) else return 0.0
  a.sign * b.sign * groups[innermost].correlation
}

// The limits are six standard errors or more, so chance alone won't pass them.
fn check_pair(a: PlacedBell, b: PlacedBell, groups: [PlacedGroup], worlds: Int, seed: Int) {
  expected = expected_correlation(a, b, groups)
  products = a.bell.times(b.bell).sample(worlds, seed).values
  expect (products.sum() / F64(worlds) - expected).abs() < 8.5 / F64(worlds).sqrt()

  // This is how often two bells with that correlation are on the same side of 0.
  same_side = F64(products.count(product => product > 0.0)) / F64(worlds)
  expect (same_side - (0.5 + expected.asin() / pi)).abs() < 3.0 / F64(worlds).sqrt()
}

test "in any nesting, two bells move together as the model says" (
  plans: [GroupPlan; 5],
  a: BellPlan,
  b: BellPlan,
  seed: Int,
) {
  groups = make_groups(plans)
  check_pair(make_bell("0", a, groups), make_bell("1", b, groups), groups, 10_000, seed)
}

// Generated nestings are seldom deep. Here 0 holds 1 and 3, 1 holds 2, and 4 stands alone.
test "each pair of places in a deep nesting agrees with the model" {
  groups = make_groups([5, 0, 1, 0, 5].map(inside => GroupPlan { inside, rise: 1 }))
  a = make_bell("a", BellPlan { inside: each(0..6), direction: :along }, groups)
  b = make_bell("b", BellPlan { inside: each(0..6), direction: each(Direction.all) }, groups)
  check_pair(a, b, groups, 100_000, 0)
}
