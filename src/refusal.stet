// Why a request was refused, in which case nothing was done. The client is sent the case's name.
pub type Refusal =
  | sign_in_first
  | bad_token
  | try_later             // Too many wrong tokens, or no room for the request.
  | too_many_connections  // The user already has as many as the limit.
  | unknown_command
  | bad_arguments
  | not_allowed     // It's for the other role.
  | reference_used  // The lodger has given it to a different lodgement or settlement.
  | not_found
  | not_yours      // Another conveyancer lodged it.
  | own_lodgement  // The examiner lodged it.
  | closed         // It has left the queue for good.
  | out_of_turn    // An earlier dealing on the parcel is still open.
  | caveated       // An earlier caveat on the parcel still stands.
  | overtaken      // A later lodgement is open, or has registered, on a correction's new parcel.
  | wrong_parcel   // A REGISTER doesn't name the parcels that it has to, or names others.
  | requisitioned  // The dealing is waiting for its fix.
  | not_requisitioned
  | too_many_corrections  // The dealing has been corrected five times.
  | bad_deadline          // It isn't in the future, or is over a year away.
  | not_a_dealing
  | not_a_caveat
  | not_due  // No deadline has come. Only the desk's own commands get this.
