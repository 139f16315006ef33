// Something went wrong with the memory, or with what it holds.
pub type Fault = memory_failed | not_formatted | damaged

pub Fault is Shown {
  fn text(self) -> Text {
    match self {
      :memory_failed => "the memory failed to read or write"
      :not_formatted => "the memory holds no store"
      :damaged => "the store's records are damaged in a way that a reset can't explain"
    }
  }
}

// A change or a checkpoint that the store could never have made.
pub data Inconsistent {}
