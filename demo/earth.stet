// The ground station. It knows only what the frames that reach it say.

import downlink { Frame, Id, Receipt, Span }

pub type Station {
  // The first byte of each observation that's past every frame so far.
  reached: Map<Id, Size> = Map(),
  draft: Receipt = Receipt { number: 0 },
}

pub fn Station.new() -> Station { Station {} }

// A frame that skips ahead shows that the bytes before it went missing. If it's the last frames
// that go missing, Earth can't tell, and the probe's timeout has to catch it.
pub fn Station.hear(edit self, frame: Frame) {
  edit reached = @reached.get_or_insert(frame.id, 0)
  if frame.offset > reached {
    @draft.missing.push(Span { id: frame.id, offset: reached, size: frame.offset - reached })
  }

  reached = max(reached, frame.offset + frame.size)
  @draft.confirmed.push(frame.span())
}

pub fn Station.next_receipt(edit self) -> Receipt {
  replace(edit @draft, Receipt { number: @draft.number + 1 })
}
