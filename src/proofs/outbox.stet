// The lemmas that the claims in outbox.stet need.

part of outbox

proof fn later_messages_are_a_suffix(messages: [Message], number_before: Int, last_sent: Int) {
  require every i, message in messages { message.number == number_before + i + 1 }

  spec sent = min(max(last_sent - number_before, 0), messages.size)
  claim messages.filter(message => message.number > last_sent) == messages[sent..]
}

// A skipped confirm leaves the flight with no booking. Otherwise it has the same one as if nothing
// had been skipped, since every release gets through.
proof fn skipping_books_no_more(outbox: Outbox, count: Int, received: [Message], flight: Text) {
  require 0 <= count <= outbox.posted.size
  require is_delivery_of(received, outbox.posted[..count])
  decreases count
  claim bookings(received, flight).is_empty()
    or bookings(received, flight) == bookings(outbox.posted[..count], flight)

  if count == 0 { return }

  latest = outbox.posted[count - 1]
  if received.last() == latest {
    skipping_books_no_more(outbox, count - 1, received[..received.size - 1], flight)
  } else {
    skipping_books_no_more(outbox, count - 1, received, flight)
  }
}
