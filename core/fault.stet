// Something went wrong with the memory, or with what it holds.
pub type Fault =
  | memory_failed
  // The next frame of the observation with this id couldn't be read.
  | unreadable(Size)
  // A change couldn't be saved, so the store has to be opened again.
  | needs_reopening
  | not_formatted
  | damaged

pub Fault is Shown {
  fn text(self) -> Text {
    match self {
      :memory_failed => "the memory failed to read or write"
      :unreadable(id) => "part of observation {id} couldn't be read"
      :needs_reopening => "an earlier write failed, so the store has to be opened again"
      :not_formatted => "the memory holds no store"
      :damaged => "the store's records are damaged in a way that a reset can't explain"
    }
  }
}

// A change or a checkpoint that the store could never have made.
pub data Inconsistent {}
