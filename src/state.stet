// What the server saves, and the commands and queries that the state machine runs on it. Nothing
// here waits or uses a port, so running the logged commands again gives the same state.
import bytes { Bytes }
import server/state_machine
import ./fleet { Fleet, Name }
import ./refusal { Refusal }
import ./scoring { Weight }

pub shared port Engine = state_machine.Machine<State, Command, Query, Answer, Refusal, View>

pub type State { fleet: Fleet? = none }

pub type Command = init(Fleet) | drain(node: Name, to: Weight)
pub type Answer = done

pub type Query = owner(key: List<u8>) | fleet
pub type View = no_fleet | owner(Name) | fleet(Fleet)

pub State is Bytes
pub Command is Bytes

pub fn State.new() -> State { State {} }

pub fn State.execute(edit self, command: Command) -> Answer {
  match command {
    :init(fleet) => {
      if @fleet is not none { fail Refusal.fleet_exists }
      @fleet = fleet
      :done
    }
    :drain(node, to) => {
      fleet = @fleet else fail Refusal.no_fleet
      @fleet = fleet.lowered(node, to)
      :done
    }
  }
}

pub fn State.look_up(self, query: Query) -> View {
  fleet = @fleet else return :no_fleet
  match query {
    :owner(key) => :owner(fleet.owner(fleet.digest(key)))
    :fleet => :fleet(fleet)
  }
}
