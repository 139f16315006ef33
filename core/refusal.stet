import ./plan { Instrument }

// Why the store turned a call down. A call that's refused changes nothing, except that a receipt
// uses up its number.
pub type Refusal =
  | unsuitable_memory
  | no_such_instrument(Instrument)
  | empty
  | too_large
  | wrong_instrument
  | priority_too_low
  | over_limit
  | full
  | loss_log_full
  | no_such_loss(Size)
  | no_such_observation(Size)
  | beyond_end(Size)

pub Refusal is Shown {
  fn text(self) -> Text {
    match self {
      :unsuitable_memory => "the memory is too small for the plan, or has pages under 64 bytes"
      :no_such_instrument(instrument) => "the plan has no instrument {instrument}"
      :empty => "the observation has no bytes"
      :too_large => "the observation is larger than the plan's largest_observation"
      :wrong_instrument => "the observation doesn't have the instrument of the one that it replaces"
      :priority_too_low => "the observation needs a higher priority than the one that it replaces"
      :over_limit =>
        "the instrument is over its limit, and has too little of lower priority to give up"
      :full => "the store is full, and has too little data of lower priority to give up"
      :loss_log_full => "nothing can be evicted until losses are acknowledged (see max_losses)"
      :no_such_loss(number) => "there's no loss {number}"
      :no_such_observation(id) => "there's no observation {id}"
      :beyond_end(id) => "the receipt names bytes past the end of observation {id}"
    }
  }
}
