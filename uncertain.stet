// Builds formulas from uncertain inputs, and answers questions about them by sampling.
//
// An input is known by its name, and takes one value in each world. So two things that can turn
// out differently need two names. Inputs are independent, unless a group holds them together.

pub module

must not panic
must terminate

part laws

import ./core/decision
import ./core/distribution { Bell, Distribution, Range, Triangle }
import ./core/evidence
import ./core/graph { Node, has_no_collision }
import ./core/group as groups
import ./core/histogram
import ./core/input as inputs
import ./core/meaning { has_problem }
import ./core/operation { Binary, Unary }
import ./core/problem
import ./core/samples
import ./core/sampling

pub type Problem = problem.Problem
pub type BadInput = problem.BadInput
pub type BadGroup = problem.BadGroup
pub type TooRare = problem.TooRare
pub type Direction = groups.Direction
pub type Samples = samples.Samples
pub type Histogram = histogram.Histogram
pub type Bin = histogram.Bin
pub type Decision = decision.Decision
pub type Answer = evidence.Answer

// A number that may differ from one world to the next. It's cheap to copy.
pub type Quantity { node: Frozen<Node> }

// Something that happens in some worlds and not in others. It's cheap to copy.
pub type Event { node: Frozen<Node> }

// Wherever an operation takes a Quantity, an F64 will do too, as in `x.plus(1200.0)`. An integer
// mustn't, since `x.times(1 / 2)` would then compile, and multiply by 0.
pub trait Operand { quantity(self) -> Quantity uses nothing }

pub Quantity is Operand {
  fn quantity(self) -> Quantity { self }
}

pub F64 is Operand {
  fn quantity(self) -> Quantity { exactly(self) }
}

// Inputs

// A number that's the same in every world.
pub fn exactly(value: F64) -> Quantity { Quantity { node: graph.node(:constant(value)) } }

// An input that's equally likely to be anywhere from low to high.
pub fn uniform(name: Str, low: F64, high: F64, member: Membership? = none) -> Quantity
    fails Problem {
  Quantity { node: input(name, :uniform(Range { low, high }), member) }
}

// An input that's always from low to high, and more often near its likeliest value.
pub fn triangular(
  name: Str,
  low: F64,
  likeliest: F64,
  high: F64,
  member: Membership? = none,
) -> Quantity fails Problem {
  Quantity {
    node: input(name, :triangular(Triangle { range: Range { low, high }, likeliest }), member),
  }
}

// An input on a bell curve, with this mean and standard deviation.
pub fn normal(name: Str, mean: F64, deviation: F64, member: Membership? = none) -> Quantity
    fails Problem {
  Quantity { node: input(name, :normal(Bell { mean, deviation }), member) }
}

// An input that's from low to high nine times in ten. It's log-normal, so like most costs and
// durations it's never negative, and can overrun by more than it can fall short.
pub fn roughly(name: Str, low: F64, high: F64, member: Membership? = none) -> Quantity
    fails Problem {
  Quantity { node: input(name, :log_normal(Range { low, high }), member) }
}

// An input that's equally likely to be each item of a list, such as past measurements.
pub fn one_of(name: Str, values: [F64], member: Membership? = none) -> Quantity fails Problem {
  Quantity { node: input(name, :one_of(values), member) }
}

// An input that happens with this probability, from 0 to 1.
pub fn chance(name: Str, probability: F64, member: Membership? = none) -> Event fails Problem {
  Event { node: input(name, :chance(probability), member) }
}

fn input(name: Str, take shape: Distribution, member: Membership?) -> Frozen<Node> fails Problem {
  graph.node(match member {
    none => :input(Frozen.of(inputs.Input(name, shape)))
    some(place) => :member(
      Frozen.of(inputs.Input(name, shape.with_sorted_list())),
      place.direction,
      place.group.node,
    )
  })
}

// Groups

// Inputs that move together. A group is known by its name, which an input may have too. It's cheap
// to copy.
pub type Group { node: Frozen<Node> }

// A group and a direction. An input takes one as it's made, so nothing else can be a member.
pub type Membership { group: Group, direction: Direction }

// Makes a group whose members have this correlation, from 0 to 1. If it's inside another group, it
// can't be below that one's, which is what its members have with the rest of that one.
pub fn group(name: Str, correlation: F64, inside: Group? = none) -> Group fails Problem {
  claim succeeds
    == (0.0 <= correlation <= 1.0
      and if inside is some(other) { not correlation < other.node.term.correlation() })
  claim if succeeds { result.node.term.correlation() == correlation }
  claim if fails problem { problem is :bad_group(refused) and refused.name == name }

  outer = inside?.node else graph.no_group()
  inner = groups.GroupDefinition(name, correlation, outer.term.correlation())
  Group { node: graph.node(:group(Frozen.of(inner), outer)) }
}

// Pass this as an input's last argument, as in `normal("steel", 90, 5, site.member())`. The input
// then moves with this group, or `:against` it, and its own distribution stays as it is.
pub fn Group.member(self, direction: Direction = :along) -> Membership {
  Membership { group: self, direction }
}

// Arithmetic

pub fn Quantity.plus(self, other: any Operand) -> Quantity { @binary(:add, other) }
pub fn Quantity.minus(self, other: any Operand) -> Quantity { @binary(:subtract, other) }
pub fn Quantity.times(self, other: any Operand) -> Quantity { @binary(:multiply, other) }
pub fn Quantity.over(self, other: any Operand) -> Quantity { @binary(:divide, other) }
pub fn Quantity.pow(self, exponent: any Operand) -> Quantity { @binary(:power, exponent) }
pub fn Quantity.min(self, other: any Operand) -> Quantity { @binary(:min, other) }
pub fn Quantity.max(self, other: any Operand) -> Quantity { @binary(:max, other) }

pub fn Quantity.negated(self) -> Quantity { @unary(:negate) }
pub fn Quantity.abs(self) -> Quantity { @unary(:abs) }
pub fn Quantity.sqrt(self) -> Quantity { @unary(:sqrt) }
pub fn Quantity.exp(self) -> Quantity { @unary(:exp) }
pub fn Quantity.ln(self) -> Quantity { @unary(:ln) }
pub fn Quantity.floor(self) -> Quantity { @unary(:floor) }
pub fn Quantity.ceil(self) -> Quantity { @unary(:ceil) }

// The nearest decimal with this many places, from 0 to 15. A half goes away from zero, but a value
// that's within a rounding error of one may go either way.
pub fn Quantity.round(self, places: Int = 0) -> Quantity fails Problem {
  claim succeeds == (0 <= places <= 15)

  if not 0 <= places <= 15 { fail :bad_places(places) }

  // The places go in as a second operand, so that the operation needn't hold a number of its own,
  // and a fingerprint covers them as it does any constant. As a power of ten, they're ready to use.
  scale = F64.from_decimal(1, places)
  @binary(:round, scale)
}

fn Quantity.unary(self, operator: Unary) -> Quantity {
  Quantity { node: graph.node(:unary(operator, @node)) }
}

fn Quantity.binary(self, operator: Binary, other: any Operand) -> Quantity {
  Quantity { node: graph.node(:binary(operator, @node, other.quantity().node)) }
}

// Comparisons

pub fn Quantity.is_below(self, other: any Operand) -> Event { compare(:less, self, other) }
pub fn Quantity.is_above(self, other: any Operand) -> Event { compare(:less, other, self) }
pub fn Quantity.is_at_most(self, other: any Operand) -> Event { compare(:at_most, self, other) }
pub fn Quantity.is_at_least(self, other: any Operand) -> Event { compare(:at_most, other, self) }
pub fn Quantity.is_exactly(self, other: any Operand) -> Event { compare(:equal, self, other) }

fn compare(operator: Binary, left: any Operand, right: any Operand) -> Event {
  Event { node: left.quantity().binary(operator, right).node }
}

// Logic and branches

pub fn Event.and_also(self, other: Event) -> Event {
  Event { node: graph.node(:binary(:both, @node, other.node)) }
}

pub fn Event.or_else(self, other: Event) -> Event {
  Event { node: graph.node(:binary(:either, @node, other.node)) }
}

pub fn Event.negated(self) -> Event { Event { node: graph.node(:unary(:opposite, @node)) } }

// A quantity that's `if_so` in the worlds where this event happens, and `if_not` in the others.
pub fn Event.choose(self, if_so: any Operand, if_not: any Operand) -> Quantity {
  Quantity { node: graph.node(:branch(@node, if_so.quantity().node, if_not.quantity().node)) }
}

// Conditions

// The same quantity, in only the worlds where the condition holds. The others are excluded from
// every formula that's built on the result, even where it's in a branch that isn't taken.
pub fn Quantity.given(self, condition: Event) -> Quantity {
  Quantity { node: graph.node(:given(@node, condition.node)) }
}

// The same event, in only the worlds where the condition holds. See `Quantity.given`.
pub fn Event.given(self, condition: Event) -> Event {
  Event { node: graph.node(:given(@node, condition.node)) }
}

// Questions

// Draws this many worlds, and returns the quantity's values in those that meet every condition.
pub fn Quantity.sample(self, worlds: Int = 10_000, seed: Int = 0) -> Samples fails Problem {
  claim if succeeds {
    result.excluded >= 0 and result.kept() == result.values.size == worlds - result.excluded
  }

  claim if succeeds and has_no_collision(@node) {
    sampling.is_drawn_from(result, @node, seed, worlds)
  }

  // It only fails for a good reason.
  claim (fails :bad_question(_)) == (worlds < 1)
  claim if fails problem and worlds >= 1 and has_no_collision(@node) {
    has_problem(@node, seed, worlds, problem)
  }

  if worlds < 1 { fail :bad_question("a sample must have at least 1 world") }

  sampling.draw(@node, worlds, seed)
}

// Draws worlds until this many meet every condition, and returns the quantity's values in those.
// The conditions may be impossible, so it gives up once `patience` worlds in a row are excluded.
pub fn Quantity.sample_until(
  self,
  kept: Int = 10_000,
  seed: Int = 0,
  patience: Int = 100_000_000,
) -> Samples fails Problem {
  claim if succeeds {
    result.values.size == kept and 0 <= result.excluded <= Int.max_value() - kept
  }

  // It's the seed's first worlds, and it couldn't have stopped any sooner.
  claim if succeeds and has_no_collision(@node) {
    sampling.is_drawn_from(result, @node, seed, kept + result.excluded)
      and sampling.goes_on_until(kept + result.excluded, @node, kept, seed, patience)
  }

  // No condition, however rare, keeps it drawing for longer than this.
  claim if succeeds { kept + result.excluded <= kept * patience }
  claim if fails :too_rare(rare) { rare.kept < kept and rare.drawn <= kept * patience }

  // It only fails for a good reason.
  claim (fails :bad_question(_)) == (kept < 1 or patience < 1)
  claim if fails problem and kept >= 1 and patience >= 1 and has_no_collision(@node) {
    sampling.is_stopped_by(problem, @node, kept, seed, patience)
  }

  if kept < 1 {
    fail :bad_question("the number of kept worlds must be at least 1")
  }

  if patience < 1 {
    fail :bad_question("a sample's patience must be at least 1 world")
  }

  sampling.draw_until(@node, kept, seed, patience)
}

// Asks whether this event's probability is above the threshold, among the worlds that meet every
// condition. It draws worlds in stages until that's settled, or it has drawn `budget` of them,
// counting those that were excluded. The chance of a wrong yes or no is at most `risk`.
pub fn Event.is_more_likely_than(
  self,
  threshold: F64,
  risk: F64 = 0.01,
  budget: Int = 100_000,
  seed: Int = 0,
) -> Decision fails Problem {
  claim if succeeds { result.happened + result.did_not + result.excluded <= budget }
  claim if succeeds and result.answer == :undecided {
    result.happened + result.did_not + result.excluded == budget
  }

  claim if succeeds {
    result.answer == evidence.judge(result.happened, result.did_not, threshold, risk)
  }

  // The counts are those of the worlds that it drew, and it drew no stage that it didn't need.
  claim if succeeds and has_no_collision(@node) {
    decision.is_counted_from(result, @node, seed)
      and decision.is_open_until(result.drawn(), @node, threshold, risk, seed)
  }

  // It only fails for a good reason.
  spec is_valid = 0.0 <= threshold <= 1.0 and 0.0 < risk < 1.0 and budget >= 0

  claim (fails :bad_question(_)) == not is_valid
  claim if fails problem and is_valid and has_no_collision(@node) {
    decision.is_stopped_by(problem, @node, threshold, risk, budget, seed)
  }

  if not 0.0 <= threshold <= 1.0 { fail :bad_question("a threshold must be from 0 to 1") }
  if not 0.0 < risk < 1.0 { fail :bad_question("a risk must be above 0 and below 1") }
  if budget < 0 { fail :bad_question("a budget must not be negative") }

  decision.decide(@node, threshold, risk, budget, seed)
}
