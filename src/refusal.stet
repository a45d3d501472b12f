// Why a request was refused. The client gets "ERR" and the case's name, and nothing has changed.
pub type Refusal =
  | unknown    // There's no such command.
  | bad        // An argument is missing, extra or malformed.
  | denied     // The token is wrong, or the command is for the other kind of device.
  | throttled  // Too many wrong tokens have come from this address.
  | missing    // There's no such set or slot.
  | not_yours  // The set belongs to another customer.
  | stored     // The set is in the racks already.
  | full       // No slot is free.
