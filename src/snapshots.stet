// How the state is written to a snapshot and read back, including the form that earlier builds
// used.
part of state

const keys_per_row = 1_000

// Saved whole, the state would need several times its own memory, and the server would end if a
// step took that room meanwhile.
pub type Row =
  | fleet(Fleet)
  | keys(List<KeyDigest>)
  | step(Step)
  | plans_made(Size)
  | open_plan(Plan)
  | names(Names)
  | commit(number: Size, step: Step)

// Earlier builds saved the state whole, like this.
data WholeState {
  fleet: Fleet? = none,
  tracked: TrackedKeys = TrackedKeys.new(),
  steps: List<Step> = [],
}

pub Row is Bytes
WholeState is Bytes

pub State is state_machine.InRows {
  Row = Row

  fn each_row(self, save: fn(take Row)) {
    if @fleet is some(fleet) { save(:fleet(fleet)) }
    if not @names.renamed.is_empty() { save(:names(@names)) }
    digests = @tracked.digests
    for first in 0..digests.size by keys_per_row {
      count = min(keys_per_row, digests.size - first)
      save(:keys(List.filled_by(count, i => digests.key_at(first + i))))
    }

    for step in @steps { save(:step(step)) }
    for number, step in @commits { save(:commit(number, step)) }
    if @plans_made > 0 { save(:plans_made(@plans_made)) }
    if @open_plan is some(plan) { save(:open_plan(plan)) }
  }

  fn restore(edit self, row: Row) {
    if @open_plan is not none { panic("the open plan is the last row") }
    match row {
      :fleet(fleet) => {
        if @fleet is not none { panic("there's one fleet") }
        @fleet = fleet
      }
      :names(names) => {
        fleet = @fleet else panic("the fleet is the first row")
        if names.has_duplicate(fleet) { panic("each node was saved with a name of its own") }
        @names = names
      }
      :keys(keys) => @tracked.add(keys) catch _ { panic("the saved keys were within the limit") }
      :step(step) => @steps.push(step)
      :commit(number, step) => @commits[number] = step
      :plans_made(count) => @plans_made = count
      :open_plan(plan) => {
        fleet = @fleet else panic("the fleet is the first row")
        _ = plan.applied_to(fleet)
        if plan.step.number != @steps.size + 1 { panic("an open plan is for the next step") }
        @open_plan = plan
      }
    }
  }

  fn restore_whole(edit self, saved: [u8]) -> Bool {
    WholeState { fleet, tracked, steps } = bytes.try_decode<WholeState>(saved) else return false
    self = State { fleet, tracked, steps }
    true
  }
}
