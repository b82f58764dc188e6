// Why a request wasn't carried out. The client gets `ERR` and the case's name, and nothing has
// changed.
pub type Refusal =
  | unknown_command
  | bad_arguments
  | bad_name
  | bad_weight
  | duplicate_node
  | too_many_nodes
  | no_live_node
  | no_fleet
  | fleet_exists
