// The lemmas that the claims in outbox.stet need.

part of outbox

// Whether messages are numbered from 1, and at no point leave a flight with two slots to come.
spec fn is_sound(messages: [Message], flight: Text, now: Moment) -> Bool {
  (every i, message in messages { message.number == i + 1 })
    and (every count in 0..=messages.size {
      still_to_come(bookings([], messages[..count], flight), now).size <= 1
    })
}

// Bookings that are past make no difference to those that are to come.
proof fn past_slots_stay_apart(
  before: [Message],
  had: [Slot],
  after: [Message],
  flight: Text,
  now: Moment,
) {
  require still_to_come(bookings([], before, flight), now) == still_to_come(had, now)
  decreases after.size
  claim still_to_come(bookings([], before + after, flight), now)
    == still_to_come(bookings(had, after, flight), now)

  if after.is_empty() { return }
  all = before + after
  earlier = after[..after.size - 1]
  past_slots_stay_apart(before, had, earlier, flight, now)
  prove still_to_come(bookings([], all[..all.size - 1], flight), now)
    == still_to_come(bookings(had, earlier, flight), now)
  one_more_message([], all, flight, now)
  one_more_message(had, after, flight, now)
}

proof fn one_more_message(had: [Slot], messages: [Message], flight: Text, now: Moment) {
  require not messages.is_empty()

  spec last = messages[messages.size - 1]
  spec before = still_to_come(bookings(had, messages[..messages.size - 1], flight), now)
  claim still_to_come(bookings(had, messages, flight), now)
    == if last.flight != flight {
      before
    } else if last.kind == :confirm and last.slot.time >= now {
      before + [last.slot]
    } else if last.kind == :release {
      before.filter(slot => slot != last.slot)
    } else {
      before
    }

  release_ignores_time(bookings(had, messages[..messages.size - 1], flight), last.slot, now)
}

proof fn release_ignores_time(slots: [Slot], released: Slot, now: Moment) {
  decreases slots.size
  claim still_to_come(slots.filter(slot => slot != released), now)
    == still_to_come(slots, now).filter(slot => slot != released)

  if not slots.is_empty() { release_ignores_time(slots[..slots.size - 1], released, now) }
}

// The messages of all of an agent's periods are like those of one that never stopped.
proof fn periods_leave_no_seam(periods: [Outbox], flight: Text, now: Moment) {
  require is_run_of_periods(periods, now)
  decreases periods.size

  spec latest = periods[periods.size - 1]
  claim is_sound(posted_in(periods), flight, now)
  claim posted_in(periods).size == latest.last_number
  claim still_to_come(bookings([], posted_in(periods), flight), now)
    == still_to_come(latest.booked(flight), now)

  earlier = periods[..periods.size - 1]
  if periods.size > 1 { periods_leave_no_seam(earlier, flight, now) }
  before = posted_in(earlier)
  had = latest.start.booked(flight)
  prove still_to_come(bookings([], before, flight), now) == still_to_come(had, now)
  past_slots_stay_apart(before, had, latest.posted, flight, now)
  prove every count in 0..=posted_in(periods).size {
    still_to_come(bookings([], posted_in(periods)[..count], flight), now).size <= 1
  } by {
    if count > before.size {
      past_slots_stay_apart(before, had, latest.posted[..count - before.size], flight, now)
    }
  }
}

// A skipped confirm leaves the flight with no booking. Otherwise it has the same one as if nothing
// had been skipped, since every release gets through.
proof fn skipping_books_no_more(
  posted: [Message],
  count: Int,
  received: [Message],
  flight: Text,
  now: Moment,
) {
  require is_sound(posted, flight, now) and 0 <= count <= posted.size
  require is_delivery_of(received, posted[..count])
  decreases count

  spec counted = still_to_come(bookings([], received, flight), now)
  claim counted.is_empty() or counted == still_to_come(bookings([], posted[..count], flight), now)

  if count == 0 { return }

  latest = posted[count - 1]
  one_more_message([], posted[..count], flight, now)
  if received.last() == latest {
    one_more_message([], received, flight, now)
    skipping_books_no_more(posted, count - 1, received[..received.size - 1], flight, now)
  } else {
    skipping_books_no_more(posted, count - 1, received, flight, now)
  }
}
