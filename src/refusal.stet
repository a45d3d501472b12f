// Why a request was refused. The client gets "ERR" and the case's name, and nothing has changed.
pub type Refusal =
  | unknown       // There's no such command.
  | bad           // An argument is missing, extra or malformed.
  | denied        // The token is wrong, or the command is for the other kind of device.
  | throttled     // Too many wrong tokens have come from this address.
  | missing       // There's no such set or slot.
  | not_yours     // The set belongs to another customer.
  | stored        // The set is in the racks already.
  | away          // The set isn't in the racks.
  | wanted        // The set has been checked out already, and is yet to be fetched.
  | not_wanted    // The set hasn't been checked out.
  | not_lost      // The set hasn't been reported lost, or has been found since.
  | not_fetched   // The set has never been fetched, so it has no slot to go back to.
  | swapping      // One of the two sets is in a swap already.
  | not_expected  // The set isn't the incoming one of a swap.
  | busy          // The set is being fetched, or the scanner has a job already.
  | no_work       // There's nothing for the scanner to do just now.
  | no_job        // The job has ended, or isn't this scanner's.
  | wrong_set     // The tag that was scanned isn't the job's.
  | wrong_slot    // The label that was scanned isn't the job's, or one of the lost set's.
  | full          // No slot is free.
