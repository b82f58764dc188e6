// Why a request wasn't carried out. The client gets `ERR` and the case's name, and nothing has
// changed.
pub type Refusal =
  | unknown_command
  | bad_token
  | not_operator
  | try_later
  | bad_arguments
  | bad_key
  | bad_name
  | bad_weight
  | duplicate_node
  | too_many_nodes
  | too_many_keys
  | unknown_node
  | name_changed
  | not_lower
  | no_live_node
  | no_fleet
  | fleet_exists
  | plan_open
  | no_plan
  | nothing_tracked
  | over_budget

// After an unknown command the client may be speaking another protocol, and after a wrong token it
// may be guessing. Either way, its later lines mustn't run.
pub fn Refusal.ends_connection(self) -> Bool { self is :unknown_command | :bad_token }
