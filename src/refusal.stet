// Why a request was refused. The client gets "ERR" and the case's name, and nothing has changed.
pub type Refusal =
  | forbidden          // The request is for the other role.
  | cluster_exists     // A cluster already has that ID, and the load isn't an exact repeat of it.
  | duplicate_address  // An address is listed twice, or is already in another cluster.
  | office_full        // The office would have too many addresses.
  | settled            // The address is already resolved, or marked for proxy follow-up.
  | repeated_day_part  // The address has already been tried in that day-part.
  | no_such_cluster    // No cluster has that ID.
  | no_such_address    // No address has that ID.
  | not_held           // The cluster isn't open to the enumerator, or theirs to report on late.
  | no_work            // No cluster that fits the shift came free in the time that was allowed.
