// The changes that the journal holds. Recovery replays them through the code that first made them.

import ./fault { Inconsistent }
import ./observation { Id, Priority }
import ./ranges { Range }
import ./receipt { Receipt, Span }
import ./wire { Reader, Writer }

// A new observation, whose bytes are already in the pages of `runs`. It gets the next id.
// Its victims are evicted in the same change, so a reset can't leave them lost for nothing.
pub data Admission { priority: Priority, size: Size, runs: List<Range>, victims: List<Id> }

// Every due byte of the observation before `end` was sent.
pub data Sending { id: Id, end: Size, time: Moment }

// The most bytes that a Sending is encoded as.
pub const largest_sending = 1 + 3 * wire.widest

pub type Change =
  | admitted(Admission)
  | sent(Sending)
  | received(Receipt)
  | losses_acknowledged(Size)
  | revised(Id, Priority)
  | timed_out(List<Id>)

pub fn Change.encode(self, edit out: Writer) {
  match self {
    :admitted(admission) => {
      out.byte('A')
      out.byte(admission.priority)
      out.number(admission.size)
      out.runs(admission.runs)
      out.numbers(admission.victims)
    }
    :sent(sending) => {
      out.byte('S')
      out.number(sending.id)
      out.number(sending.end)
      out.time(sending.time)
    }
    :received(taken) => {
      out.byte('R')
      out.number(taken.number)
      out.list(taken.confirmed, put_span)
      out.list(taken.missing, put_span)
    }
    :losses_acknowledged(through) => {
      out.byte('L')
      out.number(through)
    }
    :revised(id, priority) => {
      out.byte('P')
      out.number(id)
      out.byte(priority)
    }
    :timed_out(ids) => {
      out.byte('T')
      out.numbers(ids)
    }
  }
}

pub fn decode(edit input: Reader) -> Change {
  match input.byte() {
    'A' => :admitted(Admission {
      priority: input.byte(),
      size: input.number(),
      runs: input.runs(),
      victims: input.numbers(),
    })
    'S' => :sent(Sending {
      id: input.number(),
      end: input.number(),
      time: input.time() else fail Inconsistent {},
    })
    'R' => :received(Receipt {
      number: u32.of(input.number()) else fail Inconsistent {},
      confirmed: input.list(get_span),
      missing: input.list(get_span),
    })
    'L' => :losses_acknowledged(input.number())
    'P' => :revised(input.number(), input.byte())
    'T' => :timed_out(input.numbers())
    else => fail Inconsistent {}
  }
}

fn put_span(edit out: Writer, span: Span) {
  out.number(span.id)
  out.number(span.offset)
  out.number(span.size)
}

fn get_span(edit input: Reader) -> Span {
  Span { id: input.number(), offset: input.number(), size: input.number() }
}
