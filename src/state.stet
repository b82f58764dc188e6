// What the server saves, and the commands and queries that the state machine runs on it. Nothing
// here waits or uses a port, so running the logged commands again gives the same state.
part snapshots, promises

import bytes { Bytes }
import server/state_machine
import ./fleet { Fleet }
import ./hashing { KeyDigest }
import ./names { Names }
import ./node_ids { Name }
import ./plans { Plan }
import ./refusal { Refusal }
import ./steps { Basis, Step }
import ./tracking { TrackedKeys }

const steps_per_page = 100

pub shared port Engine = state_machine.Machine<State, Command, Query, Answer, Refusal, View>

pub type State {
  fleet: Fleet? = none,
  names: Names = Names.new(),
  tracked: TrackedKeys = TrackedKeys.new(),
  steps: List<Step> = [],
  plans_made: Size = 0,
  open_plan: Plan? = none,
  commits: Map<Size, Step> = Map(),  // the step that took each committed plan, by the plan's number
}
  // No two nodes have the same name, and each starts with the one that INIT gave it.
  claim if @fleet is some(fleet) { @names.are_unique(fleet) } else { @names.renamed.is_empty() }

  // An open plan can always be taken as the next step.
  claim if @open_plan is some(plan) {
    @fleet is some(fleet)
      and fleet.can_lower(plan.step.node, plan.step.to)
      and plan.step.number == @steps.size + 1
  }

pub type Command =
  | init(Fleet)
  | track(keys: List<List<u8>>)
  | untrack(keys: List<List<u8>>)
  | drain(Step)
  | plan(Plan)
  | commit(number: Size, step: Step)  // The step is the plan's, counted afresh.
  | cancel(number: Size)
  | rename(name: Name, new_name: Name)

// A step or a plan is `overtaken`, and does nothing, if its count is out of date.
pub type Answer = done | tracking(count: Size) | overtaken

pub type Query =
  | owner(key: List<u8>)
  | route(key: List<u8>)
  | fleet
  | tracking
  | basis
  | steps(after: Size)
  | open_plan
  | committed(number: Size)

// What may be large is Frozen, so that the caller's task needs no room for a copy of its own.
pub type View =
  | no_fleet
  | owner(Name)
  | route(owner: Name, next: Name?)
  | fleet(Frozen<Fleet>, Frozen<Names>)
  | tracking(count: Size)
  | basis(Frozen<Basis>)
  | steps(List<Step>, Frozen<Names>)
  | open_plan(Plan?, Frozen<Names>)

pub Command is Bytes

pub fn State.new() -> State { State {} }

pub fn may_grow(command: Command) -> Bool {
  // When memory is short, an operator can still drain nodes and make room, but can't use up more.
  claim if command is :drain(_) | :untrack(_) | :plan(_) | :commit(_, _) | :cancel(_) { not result }
  claim if command is :track(_) { result }

  // Each node has one name, so renaming can't use up memory either.
  claim if command is :rename(_, _) { not result }

  command is :track(_)
}

fn State.digests(self, keys: [List<u8>]) -> List<KeyDigest> {
  fleet = @fleet else fail Refusal.no_fleet
  keys.map(key => fleet.digest(key))
}

spec fn digests_of(fleet: Fleet, keys: [List<u8>]) -> [KeyDigest] {
  keys.map(key => fleet.digest(key))
}

spec fn State.accepts(self, command: Command) -> Bool {
  fleet = @fleet else return command is :init(_)
  match command {
    :init(_) => false
    :track(keys) => @tracked.size_with(digests_of(fleet, keys)) <= 1_000_000
    :untrack(_) => true
    :drain(step) =>
      @open_plan is none and (step.number != @steps.size + 1 or fleet.can_lower(step.node, step.to))
    :plan(plan) =>
      @open_plan is none and (not @is_next(plan) or fleet.can_lower(plan.step.node, plan.step.to))
    :commit(number, step) => @open_plan is some(plan)
      and plan.number == number
      and step.number == @steps.size + 1
      and step.node == plan.step.node
      and step.to == plan.step.to
    :cancel(number) => @open_plan is some(plan) and plan.number == number
    :rename(name, new_name) => any node, weight in fleet.weights {
      is_free = every other, _ in fleet.weights { @names.name_of(other) != new_name }
      @names.name_of(node) == name
        and (new_name == name or (is_free and (@open_plan is none or weight == 0)))
    }
  }
}

spec fn State.is_next(self, plan: Plan) -> Bool {
  plan.number == @plans_made + 1 and plan.step.number == @steps.size + 1
}

// The state machine doesn't roll back, so a command has to be refused before its first edit.
pub fn State.execute(edit self, command: Command) -> Answer {
  claim succeeds == (old self).accepts(command)
  claim if fails { identical(self, old self) }

  // Once there's a fleet, the only thing that ever changes it is a step that lowers one weight.
  claim if old @fleet is some(before) {
    @fleet is some(after)
      and (identical(after, before)
        or (command is :drain(step) | :commit(_, step)
          and after.is_lowered_from(before, step.node)))
  }

  // So while the number of steps is the same, a step's basis still has the current fleet.
  claim @steps.size >= old @steps.size
  claim if old @fleet is not none and @steps.size == old @steps.size {
    identical(@fleet, old @fleet)
  }

  claim if succeeds and command is :init(fleet) {
    result is :done and identical(self, State { ..old self, fleet })
  }

  claim if succeeds and command is :track(keys) and old @fleet is some(fleet) {
    @tracked.is_with(old @tracked, digests_of(fleet, keys))
  }

  claim if succeeds and command is :untrack(keys) and old @fleet is some(fleet) {
    @tracked.is_without(old @tracked, digests_of(fleet, keys))
  }

  claim if succeeds and command is :track(_) | :untrack(_) {
    result == :tracking(@tracked.digests.size)
      and identical(self, State { ..old self, tracked: @tracked })
  }

  // The next step sets the weight that it asks for, and is added to the list. Any other does
  // nothing.
  claim if succeeds and command is :drain(step) {
    if step.number == old @steps.size + 1 {
      result is :done
        and @fleet is some(after)
        and after.weights.get(step.node) == step.to
        and @steps == old @steps + [step]
        and identical(@tracked, old @tracked)
    } else {
      result is :overtaken and identical(self, old self)
    }
  }

  // Making or cancelling a plan changes nothing else, and a number is never used twice.
  claim if succeeds and command is :plan(plan) {
    if (old self).is_next(plan) {
      result is :done
        and identical(self, State { ..old self, plans_made: plan.number, open_plan: plan })
    } else {
      result is :overtaken and identical(self, old self)
    }
  }

  claim if succeeds and command is :cancel(_) {
    identical(self, State { ..old self, open_plan: none })
  }

  claim @plans_made >= old @plans_made

  // A commit takes the step and closes the plan.
  claim if succeeds and command is :commit(_, step) {
    @fleet is some(after)
      and after.weights.get(step.node) == step.to
      and @steps == old @steps + [step]
      and identical(self, State {
        ..old self,
        fleet: @fleet,
        steps: @steps,
        open_plan: none,
        commits: @commits,
      })
  }

  // A plan is put on record as committed by its own COMMIT and by nothing else, and it stays so.
  claim every asked: Size {
    if succeeds and command is :commit(number, step) and number == asked {
      @commits.get(asked) == step
    } else {
      @commits.get(asked) == (old @commits).get(asked)
    }
  }

  // A rename changes that one node's name and nothing else. No other command changes a name.
  claim if succeeds and command is :rename(name, new_name) and @fleet is some(fleet) {
    identical(self, State { ..old self, names: @names }) and every node, _ in fleet.weights {
      old_name = (old @names).name_of(node)
      @names.name_of(node) == if old_name == name { new_name } else { old_name }
    }
  }

  claim command is :rename(_, _) or identical(@names, old @names)

  match command {
    :init(fleet) => {
      if @fleet is not none { fail Refusal.fleet_exists }
      @fleet = fleet
      :done
    }
    :track(keys) => {
      @tracked.add(@digests(keys))
      :tracking(@tracked.digests.size)
    }
    :untrack(keys) => {
      @tracked.remove(@digests(keys))
      :tracking(@tracked.digests.size)
    }
    :drain(step) => {
      fleet = @fleet else fail Refusal.no_fleet
      if @open_plan is not none { fail Refusal.plan_open }
      if step.number != @steps.size + 1 { return :overtaken }
      @fleet = fleet.lowered(step.node, step.to)
      @steps.push(step)
      :done
    }
    :plan(plan) => {
      fleet = @fleet else fail Refusal.no_fleet
      if @open_plan is not none { fail Refusal.plan_open }
      if plan.number != @plans_made + 1 or plan.step.number != @steps.size + 1 { return :overtaken }
      _ = fleet.lowered(plan.step.node, plan.step.to)  // Only a step that can be taken is planned.
      @plans_made = plan.number
      @open_plan = plan
      :done
    }
    :commit(number, step) => {
      fleet = @fleet else fail Refusal.no_fleet
      plan = @open_plan else fail Refusal.no_plan
      if plan.number != number or not plan.is_taken_by(step) { fail Refusal.no_plan }
      @fleet = fleet.lowered(step.node, step.to)
      @steps.push(step)
      @commits[number] = step
      @open_plan = none
      :done
    }
    :cancel(number) => {
      if @fleet is none { fail Refusal.no_fleet }
      if @open_plan?.number != number { fail Refusal.no_plan }
      @open_plan = none
      :done
    }
    :rename(name, new_name) => {
      fleet = @fleet else fail Refusal.no_fleet
      node = @names.node_called(name, fleet) else fail Refusal.unknown_node
      if new_name == name { return :done }
      if @names.node_called(new_name, fleet) is not none { fail Refusal.duplicate_node }

      // ROUTE's answers can't change while a plan is open, and they may name any live node.
      if @open_plan is not none and fleet.weight(node) > 0 { fail Refusal.plan_open }
      @names.set(node, new_name)
      :done
    }
  }
}

pub fn State.look_up(self, query: Query) -> View {
  claim (result is :no_fleet) == (@fleet is none)
  claim if @fleet is some(fleet) {
    match query {
      // The owner is that of the whole key's digest, which is also what TRACK stores.
      :owner(key) =>
        result is :owner(name) and name == @names.name_of(fleet.owner(fleet.digest(key)))
      :route(key) => result is :route(owner, next)
        and owner == @names.name_of(fleet.owner(fleet.digest(key)))
        and next != owner
        and if @open_plan is some(plan) {
          if fleet.lowered(plan.step.node, plan.step.to) returns after
              and after.owner(fleet.digest(key)) returns last {
            (next else owner) == @names.name_of(last)
          }
        } else {
          next is none
        }
      :fleet =>
        result is :fleet(shown, names) and identical(shown, fleet) and identical(names, @names)
      :tracking => result is :tracking(count) and count == @tracked.digests.size

      // A step is counted on the current fleet, with each tracked key once.
      :basis => result is :basis(basis)
        and identical(basis.fleet, fleet)
        and identical(basis.names, @names)
        and basis.keys == @tracked.digests.keys()
        and basis.steps_taken == @steps.size
        and basis.plans_made == @plans_made
      :steps(after) => result is :steps(page, names)
        and identical(names, @names)
        and page.size == (@steps.size - after).clamp(0, 100)
        and every i, step in page { step == @steps[after + i] }
      :open_plan =>
        result is :open_plan(shown, names) and shown == @open_plan and identical(names, @names)
      :committed(number) => result is :steps(found, names)
        and identical(names, @names)
        and if @commits.get(number) is some(step) { found == [step] } else { found.is_empty() }
    }
  }

  fleet = @fleet else return :no_fleet
  match query {
    :owner(key) => :owner(@names.name_of(fleet.owner(fleet.digest(key))))
    :route(key) => {
      digest = fleet.digest(key)
      plan = @open_plan else return :route(@names.name_of(fleet.owner(digest)), none)
      (owner, next) = plan.route(fleet, digest)
      :route(@names.name_of(owner), next.map(node => @names.name_of(node)))
    }
    :fleet => :fleet(Frozen.of(fleet), Frozen.of(@names))
    :tracking => :tracking(@tracked.digests.size)
    :basis => :basis(Frozen.of(Basis {
      fleet,
      names: @names,
      keys: @tracked.digests.keys(),
      steps_taken: @steps.size,
      plans_made: @plans_made,
    }))
    :steps(after) =>
      :steps(copy @steps[min(after, @steps.size)..].first_items(steps_per_page), Frozen.of(@names))
    :open_plan => :open_plan(@open_plan, Frozen.of(@names))
    :committed(number) =>
      :steps(if @commits.get(number) is some(step) { [step] } else { [] }, Frozen.of(@names))
  }
}
