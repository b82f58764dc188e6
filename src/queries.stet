// The questions that several of an operator's requests ask the saved state.
import server/state_machine
import ./names { Names }
import ./plans { Plan }
import ./refusal { Refusal }
import ./state { Engine }

pub fn open_plan() -> (Plan?, Frozen<Names>) {
  :open_plan(plan, names) = state_machine.look_up(Engine, :open_plan) else fail Refusal.no_fleet
  (plan, names)
}

pub fn tracked_count() -> Size {
  :tracking(count) = state_machine.look_up(Engine, :tracking) else fail Refusal.no_fleet
  count
}
