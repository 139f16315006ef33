// The changes that the journal holds, and their bytes. Each has what a call decided, such as its
// victims or the reports that it followed, so replay.stet can repeat it without deciding again.

import ./fault { Inconsistent }
import ./observation { Id, Priority }
import ./plan { Instrument }
import ./ranges { Range }
import ./receipt { Receipt, Span }
import ./wire {
  Reader, Writer, number_bytes, numbers_bytes, optional_bytes, runs_bytes, time_bytes,
}

// A new observation, whose bytes are already in the pages of `runs`. It gets the next id.
// Its victims are evicted in the same change, so a reset can't leave them lost for nothing.
pub data Admission {
  priority: Priority,
  size: Size,
  runs: List<Range>,
  victims: List<Id>,
  instrument: Instrument? = none,
}

// Every due byte of the observation before `end` was sent.
pub data Sending { id: Id, end: Size, time: Moment }

// The most bytes that a Sending is encoded as.
pub const largest_sending = 1 + 3 * wire.widest

pub type Change =
  | admitted(Admission)
  | sent(Sending)
  | received(Receipt)
  | losses_acknowledged(Size)
  | revised(Id, Priority)
  // The ids are listed, so that the journal's size bounds the work of replaying it.
  | revised_together(List<Id>, Priority)
  | timed_out(List<Id>)
  | limited(Instrument, Size?)

// Whether it's a receipt that confirms this byte, or an eviction of its observation.
pub spec fn Change.lets_go_of(self, id: Id, n: Int) -> Bool {
  (self is :received(taken) and taken.confirms(id, n))
    or (self is :admitted(admission) and admission.victims.has(id))
}

pub spec fn change_bytes(change: Change) -> List<u8> {
  match change {
    :admitted(admission) => match admission.instrument {
      none => ['A'] + admission_bytes(admission)
      some(instrument) => ['I', instrument] + admission_bytes(admission)
    }
    :sent(Sending { id, end, time }) =>
      ['S'] + number_bytes(id) + number_bytes(end) + time_bytes(time)
    :received(Receipt { number, confirmed, missing }) =>
      ['R'] + number_bytes(number) + spans_bytes(confirmed) + spans_bytes(missing)
    :losses_acknowledged(through) => ['L'] + number_bytes(through)
    :revised(id, priority) => ['P'] + number_bytes(id) + [priority]
    :revised_together(ids, priority) => ['G'] + numbers_bytes(ids) + [priority]
    :timed_out(ids) => ['T'] + numbers_bytes(ids)
    :limited(instrument, pages) => ['M', instrument] + optional_bytes(pages)
  }
}

pub fn Change.encode(self, edit out: Writer) {
  claim out.bytes == old out.bytes + change_bytes(self)

  match self {
    :admitted(admission) => {
      if admission.instrument is some(instrument) {
        out.byte('I')
        out.byte(instrument)
      } else {
        out.byte('A')
      }

      put_admission(edit out, admission)
    }
    :sent(sending) => {
      out.byte('S')
      out.number(sending.id)
      out.number(sending.end)
      out.time(sending.time)
    }
    :received(taken) => {
      out.byte('R')
      out.number(taken.number)
      put_spans(edit out, taken.confirmed)
      put_spans(edit out, taken.missing)
    }
    :losses_acknowledged(through) => {
      out.byte('L')
      out.number(through)
    }
    :revised(id, priority) => {
      out.byte('P')
      out.number(id)
      out.byte(priority)
    }
    :revised_together(ids, priority) => {
      out.byte('G')
      out.numbers(ids)
      out.byte(priority)
    }
    :timed_out(ids) => {
      out.byte('T')
      out.numbers(ids)
    }
    :limited(instrument, pages) => {
      out.byte('M')
      out.byte(instrument)
      out.optional(pages)
    }
  }
}

pub fn decode(edit input: Reader) -> Change {
  claim every change: Change {
    if (old input.rest).starts_with(change_bytes(change)) {
      succeeds and result == change and old input.rest == change_bytes(change) + input.rest
    }
  }

  match input.byte() {
    'A' => :admitted(get_admission(edit input, none))
    'I' => {
      instrument = input.byte()
      :admitted(get_admission(edit input, instrument))
    }
    'S' => :sent(Sending {
      id: input.number(),
      end: input.number(),
      time: input.time() else fail Inconsistent {},
    })
    'R' => :received(Receipt {
      number: u32.of(input.number()) else fail Inconsistent {},
      confirmed: get_spans(edit input),
      missing: get_spans(edit input),
    })
    'L' => :losses_acknowledged(input.number())
    'P' => :revised(input.number(), input.byte())
    'G' => :revised_together(input.numbers(), input.byte())
    'T' => :timed_out(input.numbers())
    'M' => :limited(input.byte(), input.optional())
    else => fail Inconsistent {}
  }
}

// All but its instrument, which goes with the tag.
spec fn admission_bytes(admission: Admission) -> List<u8> {
  [admission.priority]
    + number_bytes(admission.size)
    + runs_bytes(admission.runs)
    + numbers_bytes(admission.victims)
}

fn put_admission(edit out: Writer, admission: Admission) {
  claim out.bytes == old out.bytes + admission_bytes(admission)

  out.byte(admission.priority)
  out.number(admission.size)
  out.runs(admission.runs)
  out.numbers(admission.victims)
}

fn get_admission(edit input: Reader, instrument: Instrument?) -> Admission {
  claim every admission: Admission {
    if admission.instrument == instrument
        and (old input.rest).starts_with(admission_bytes(admission)) {
      succeeds and result == admission and old input.rest == admission_bytes(admission) + input.rest
    }
  }

  Admission {
    priority: input.byte(),
    size: input.number(),
    runs: input.runs(),
    victims: input.numbers(),
    instrument,
  }
}

spec fn span_bytes(span: Span) -> List<u8> {
  number_bytes(span.id) + number_bytes(span.offset) + number_bytes(span.size)
}

spec fn spans_bytes(spans: [Span]) -> List<u8> {
  number_bytes(spans.size) + spans.flat_map(span_bytes)
}

fn put_spans(edit out: Writer, spans: [Span]) {
  claim out.bytes == old out.bytes + spans_bytes(spans)

  out.number(spans.size)
  for i, span in spans {
    invariant out.bytes
      == old out.bytes + number_bytes(spans.size) + spans[..i].flat_map(span_bytes)

    out.number(span.id)
    out.number(span.offset)
    out.number(span.size)
  }
}

fn get_span(edit input: Reader) -> Span {
  claim every span: Span {
    if (old input.rest).starts_with(span_bytes(span)) {
      succeeds and result == span and old input.rest == span_bytes(span) + input.rest
    }
  }

  Span { id: input.number(), offset: input.number(), size: input.number() }
}

fn get_spans(edit input: Reader) -> List<Span> {
  claim every spans: List<Span> {
    if (old input.rest).starts_with(spans_bytes(spans)) {
      succeeds and result == spans and old input.rest == spans_bytes(spans) + input.rest
    }
  }

  count = input.number()
  var found = List<Span>()
  for i in 0..count {
    invariant every spans: List<Span> {
      if (old input.rest).starts_with(spans_bytes(spans)) {
        count == spans.size
          and found == spans[..i]
          and old input.rest == number_bytes(count) + spans[..i].flat_map(span_bytes) + input.rest
      }
    }

    found.push(get_span(edit input))
  }

  found
}
