// Chooses what is given up when the store is full or an instrument is at its limit.

import ./catalog { Catalog }
import ./change { Admission }
import ./index { Index, Rank, rank }
import ./observation { Id, Priority, pages_in }
import ./plan { Instrument }
import ./refusal { Refusal }

// The observation that needs room. `replaced` is the one that it replaces, if that's still held.
data Newcomer { priority: Priority, instrument: Instrument?, replaced: Id? }

// `is_own` says that it belongs to the instrument that's recording.
data Candidate { id: Id, pages: Size, is_own: Bool }

fn Candidate.own_pages(self) -> Size {
  if @is_own { @pages } else { 0 }
}

// The pages that have to be freed: anyone's for the room, and the instrument's own for its limit.
// A page of its own counts toward both.
data Need { for_room: Size, for_limit: Size }

// Decides where a new observation would go, and what would be evicted for it. Nothing that's saved
// changes until it's admitted.
pub fn propose(
  edit catalog: Catalog,
  priority: Priority,
  size: Size,
  instrument: Instrument? = none,
  replaces: Id? = none,
) -> Admission {
  claim if succeeds {
    result.size == size
      and result.instrument == instrument
      and takes_others_only_for_room(old catalog, result, replaces)
  }

  claim if succeeds and replaces is some(id) { is_replaced_by(old catalog, id, result) }

  if instrument is some(named) { catalog.check_instrument(named) }
  if size == 0 { fail Refusal.empty }
  if size > catalog.bounds.plan.largest_observation { fail Refusal.too_large }

  replaced = to_replace(catalog, replaces, priority, instrument)
  newcomer = Newcomer { priority, instrument, replaced }
  pages = catalog.bounds.pages_for(size)
  growth = pages - if replaced is some(id) { catalog.observations[id].page_count() } else { 0 }
  need = Need {
    for_room: max(growth - catalog.free_pages(), 0),
    for_limit: excess(catalog, instrument, growth),
  }

  own = gather(catalog, catalog.indexes.of(instrument), newcomer, need.for_limit)
    else fail Refusal.over_limit
  if Id.of(catalog.next_id + 1) is none { fail Refusal.full }
  candidates =
    gather(catalog, catalog.indexes.all, newcomer, need.for_room, own) else fail Refusal.full

  chosen = choose(candidates, need)
  var victims = chosen.map(victim => victim.id)
  prove describes(catalog, chosen, instrument)
  prove victims.sum(id => pages_held_by(catalog, id)) == chosen.sum(each => each.pages)
  prove every victim in chosen { victim.pages <= chosen.sum(each => each.pages) }

  if replaced is some(id) {
    place = victims.partition_point(victim => rank_of(catalog, victim) > rank_of(catalog, id))
    victims.insert(place, id)
  }

  if catalog.losses.size + victims.size > catalog.bounds.loss_log_size() {
    fail Refusal.loss_log_full
  }

  Admission { priority, size, runs: catalog.find_pages(pages), victims, instrument }
}

fn rank_of(catalog: Catalog, id: Id) -> Rank { rank(id, catalog.observations[id].priority) }

// Checks the observation that a new one names, and returns its id unless it has already gone.
fn to_replace(catalog: Catalog, replaces: Id?, priority: Priority, instrument: Instrument?) -> Id? {
  id = try replaces
  if id >= catalog.next_id { fail Refusal.no_such_observation(id) }

  held = try catalog.observations.get(id)
  if held.instrument != instrument { fail Refusal.wrong_instrument }

  // Even for a better version, unconfirmed data is only given up for a higher priority.
  if held.priority >= priority { fail Refusal.priority_too_low }
  id
}

// How many pages past its allowance an instrument would be if it grew by this many.
fn excess(catalog: Catalog, instrument: Instrument?, growth: Int) -> Size {
  most = catalog.allowance(instrument) else return 0
  max(catalog.indexes.of(instrument).pages + growth - most, 0)
}

// Adds an index's lower priorities to the `earlier` candidates, until they have this many pages.
// Returns them all, least valuable first, or none if they're too few. It leaves out the one that's
// replaced, whose pages have been counted already.
fn gather(
  catalog: Catalog,
  among: Index,
  newcomer: Newcomer,
  needed: Size,
  earlier: [Candidate] = [],
) -> List<Candidate>? {
  claim if result is some(all) and describes(catalog, earlier, newcomer.instrument) {
    describes(catalog, all, newcomer.instrument)
  }

  var found = earlier.sum(each => each.pages)
  if found >= needed { return some(copy earlier) }

  var taken = List<Candidate>(), rest = earlier
  for (_, id) in among.by_value.iter().descending() {
    invariant describes(catalog, taken, newcomer.instrument)

    held = catalog.observations[id]
    if held.priority >= newcomer.priority { break }
    if id == newcomer.replaced { continue }
    is_own = newcomer.instrument is not none and held.instrument == newcomer.instrument
    taken.push(Candidate { id, pages: held.page_count(), is_own })
    if rest.first()?.id == id { rest = rest[1..] } else { found += held.page_count() }
    if found >= needed { break }
  }

  if found < needed { return none }
  taken.extend(rest)
  taken
}

// Takes candidates, least valuable first, that together free what's needed. Spares as many as it
// can, starting with the most valuable, since a large one may make small ones unnecessary.
fn choose(candidates: [Candidate], need: Need) -> List<Candidate> {
  require candidates.sum(each => each.pages) >= need.for_room
  require candidates.sum(each => each.own_pages()) >= need.for_limit

  claim every victim in result { candidates.has(victim) }
  claim result.sum(each => each.pages) >= need.for_room
  claim result.sum(each => each.own_pages()) >= need.for_limit
  claim every victim in result {
    result.sum(each => each.pages) - victim.pages < need.for_room
      or (victim.is_own and result.sum(each => each.own_pages()) - victim.pages < need.for_limit)
  }

  var surplus = candidates.sum(each => each.pages) - need.for_room
  var own_surplus = candidates.sum(each => each.own_pages()) - need.for_limit
  var victims = List<Candidate>()
  for at, candidate in reverse candidates {
    invariant surplus >= 0 and own_surplus >= 0
    invariant victims.all(victim => victim.pages > surplus or victim.own_pages() > own_surplus)
    invariant candidates[..at].sum(each => each.pages) + victims.sum(each => each.pages)
      == need.for_room + surplus
    invariant candidates[..at].sum(each => each.own_pages()) + victims.sum(each => each.own_pages())
      == need.for_limit + own_surplus

    if candidate.pages <= surplus and candidate.own_pages() <= own_surplus {
      surplus -= candidate.pages
      own_surplus -= candidate.own_pages()
    } else {
      victims.push(candidate)
    }
  }

  victims.reverse()
  victims
}

// Whether each victim is the recorder's own, or the store would be short of room with it. With no
// instrument, only the one that it replaces is its own.
pub spec fn takes_others_only_for_room(
  catalog: Catalog,
  admission: Admission,
  replaces: Id?,
) -> Bool {
  freed = admission.victims.sum(id => pages_held_by(catalog, id))
  every id in admission.victims {
    catalog.observations.get(id) is some(held)
      and (((admission.instrument is not none or id == replaces)
          and held.instrument == admission.instrument)
        or catalog.free_pages() + freed - pages_in(held.extents)
          < catalog.bounds.pages_for(admission.size))
  }
}

// Whether the id has been given out, and if it's still held, is a victim with the same instrument.
// It's the only victim if the store isn't overfull, and its pages are enough for the new one.
pub spec fn is_replaced_by(catalog: Catalog, id: Id, admission: Admission) -> Bool {
  id < catalog.next_id
    and if catalog.observations.get(id) is some(held) {
      held.instrument == admission.instrument
        and admission.victims.has(id)
        and if catalog.free_pages() >= 0
            and catalog.bounds.pages_for(admission.size) <= pages_in(held.extents) {
              admission.victims == [id]
            }
    }
}

spec fn pages_held_by(catalog: Catalog, id: Id) -> Int {
  if catalog.observations.get(id) is some(held) { pages_in(held.extents) } else { 0 }
}

// Whether each candidate says truly how large it is, and isn't passed off as the instrument's.
spec fn describes(catalog: Catalog, candidates: [Candidate], instrument: Instrument?) -> Bool {
  every each in candidates {
    catalog.observations.get(each.id) is some(held)
      and each.pages == pages_in(held.extents)
      and if each.is_own { instrument is not none and held.instrument == instrument }
  }
}
