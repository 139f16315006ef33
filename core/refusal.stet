// Why the store turned a call down. A call that's refused changes nothing.
pub type Refusal = empty | too_large | full

pub Refusal is Shown {
  fn text(self) -> Text {
    match self {
      :empty => "the observation has no bytes"
      :too_large => "the observation is larger than the plan's largest_observation"
      :full => "the store is full"
    }
  }
}
