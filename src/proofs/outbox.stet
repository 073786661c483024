// The lemmas that the claims in outbox.stet need.

part of outbox

proof fn later_messages_are_a_suffix(messages: [Message], number_before: Int, last_sent: Int) {
  require every i, message in messages { message.number == number_before + i + 1 }

  spec sent = min(max(last_sent - number_before, 0), messages.size)
  claim messages.filter(message => message.number > last_sent) == messages[sent..]

  filter_none(messages[..sent], message => message.number > last_sent)
  filter_all(messages[sent..], message => message.number > last_sent)
  filter_join(messages[..sent], messages[sent..], message => message.number > last_sent)
  prove messages[..sent] + messages[sent..] == messages
}

proof fn skipping_books_no_more(outbox: Outbox, count: Int, received: [Message], flight: Text) {
  require 0 <= count <= outbox.posted.size
  require is_delivery_of(received, outbox.posted[..count])
  decreases count
  claim bookings(received, flight).is_empty()
    or bookings(received, flight) == bookings(outbox.posted[..count], flight)

  if count == 0 {
    prove received.size == 0 by {
      if received.size > 0 { prove outbox.posted[..count].has(received[0]) }
    }

    return
  }

  earlier = outbox.posted[..count - 1]
  latest = outbox.posted[count - 1]
  prove outbox.posted[..count] == earlier + [latest]
  prove outbox.posted[..count][..count - 1] == earlier
  prove every message in earlier { message.number < latest.number }
  prove bookings(outbox.posted[..count], flight).size <= 1
  prove bookings(earlier, flight).size <= 1
  without_latest(received, earlier, latest)
  if received.last() == latest {
    skipping_books_no_more(outbox, count - 1, received[..received.size - 1], flight)
  } else {
    skipping_books_no_more(outbox, count - 1, received, flight)
  }
}

proof fn without_latest(received: [Message], earlier: [Message], latest: Message) {
  require is_delivery_of(received, earlier + [latest])
  require every message in earlier { message.number < latest.number }
  claim if received.last() == latest {
    is_delivery_of(received[..received.size - 1], earlier)
  } else {
    is_delivery_of(received, earlier) and latest.kind != :release
  }

  prove every message in received { message.number <= latest.number }
  prove every i in 0..received.size - 1 { received[i].number < latest.number }
}
