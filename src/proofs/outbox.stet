// The lemmas that the claims in outbox.stet need.

part of outbox

// Whether messages are numbered from 1, and at no point leave a flight booked twice.
spec fn is_sound(messages: [Message], flight: Text) -> Bool {
  (every i, message in messages { message.number == i + 1 })
    and (every count in 0..=messages.size { bookings([], messages[..count], flight).size <= 1 })
}

// The messages of all of an agent's lives are like those of one that never stopped.
proof fn restarts_leave_no_seam(lives: [Outbox], flight: Text) {
  require is_run_of_restarts(lives)
  decreases lives.size

  spec latest = lives[lives.size - 1]
  claim is_sound(posted_in(lives), flight)
  claim posted_in(lives).size == latest.last_number
  claim bookings([], posted_in(lives), flight) == latest.booked(flight)

  earlier = lives[..lives.size - 1]
  if lives.size > 1 { restarts_leave_no_seam(earlier, flight) }
  before = posted_in(earlier)
  prove bookings([], before, flight) == latest.start.booked(flight)
  prove every count in 0..=posted_in(lives).size {
    bookings([], posted_in(lives)[..count], flight).size <= 1
  } by {
    if count > before.size {
      prove posted_in(lives)[..count] == before + latest.posted[..count - before.size]
    }
  }
}

// A skipped confirm leaves the flight with no booking. Otherwise it has the same one as if nothing
// had been skipped, since every release gets through.
proof fn skipping_books_no_more(posted: [Message], count: Int, received: [Message], flight: Text) {
  require is_sound(posted, flight) and 0 <= count <= posted.size
  require is_delivery_of(received, posted[..count])
  decreases count
  claim bookings([], received, flight).is_empty()
    or bookings([], received, flight) == bookings([], posted[..count], flight)

  if count == 0 { return }

  latest = posted[count - 1]
  if received.last() == latest {
    skipping_books_no_more(posted, count - 1, received[..received.size - 1], flight)
  } else {
    skipping_books_no_more(posted, count - 1, received, flight)
  }
}
