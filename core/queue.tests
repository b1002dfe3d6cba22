// There are few of these, so that ties are common.
type Thirds = Int where 0 <= it <= 20
type Step = add(Thirds, Thirds) | change(u8, Thirds) | remove(u8)
data Waiting { thirds: Int, serial: Int, ticket: Ticket }

fn deadline(thirds: Int, serial: Int) -> Deadline {
  Deadline { due: Time.seconds(thirds, 3), serial }
}

test "a queue agrees with a list that's sorted at the end" (steps: List<Step>) {
  var queue = Queue(), model = List<Waiting>(), serial = 0
  for step in steps {
    match step {
      :add(a, b) => for thirds in [a, b] {
        serial += 1
        model.push(Waiting { thirds, serial, ticket: queue.add(deadline(thirds, serial)) })
      }
      :change(pick, thirds) => if not model.is_empty() {
        edit waiting = model[pick % model.size]
        waiting.thirds = thirds
        queue.change(waiting.ticket, deadline(thirds, waiting.serial))
      }
      :remove(pick) => if not model.is_empty() {
        waiting = model.remove(pick % model.size)
        expect queue.remove(waiting.ticket) == deadline(waiting.thirds, waiting.serial)
      }
    }
  }

  for waiting in model.sorted_by(waiting => (waiting.thirds, waiting.serial)) {
    expected = deadline(waiting.thirds, waiting.serial)
    expect queue.first() == expected and queue.get(waiting.ticket) == expected
    _ = queue.remove(waiting.ticket)
  }

  expect queue.first() is none
}

test "tickets are reused, so a queue that stays short stays small" {
  var queue = Queue()
  for serial in 0..100 { _ = queue.remove(queue.add(deadline(1, serial))) }
  expect queue.positions.size == 1
}
