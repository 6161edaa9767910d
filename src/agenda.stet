// The simulation's clock, and the events that are still to come.

type Entry<T> { at: Duration, order: Size, event: T }

pub type Agenda<T> {
  pub readonly now: Duration = 0s,
  entries: Heap<Entry<T>> = Heap(),
  added_count: Size = 0,
}

pub fn Agenda.new() -> Agenda<T> { Agenda {} }

// The events that are still to come, in no particular order.
pub spec fn Agenda.events(self) -> [T] { @entries.items().map(entry => entry.event) }

// Events at the same time keep the order in which they were added, so that every run repeats.
fn is_before<T>(a: Entry<T>, b: Entry<T>) -> Bool { (a.at, a.order) < (b.at, b.order) }

pub fn Agenda.add(edit self, delay: Duration, take event: T) {
  require delay >= 0s
  claim is_permutation(@events(), old @events() + [event])

  @entries.push(Entry { at: @now + delay, order: @added_count, event }, (a, b) => is_before(a, b))
  @added_count += 1
}

// Moves the clock on to the next event, and returns it.
pub fn Agenda.advance(edit self) -> T? {
  claim if result is some(next) {
    is_permutation(@events() + [next], old @events())
  } else {
    @events().is_empty() and (old @events()).is_empty()
  }

  Entry { at, event, .. } = try @entries.pop((a, b) => is_before(a, b))
  @now = at
  event
}

test "events come in order of time, and then of adding" {
  var agenda = Agenda<Int>.new()
  agenda.add(2s, 1)
  agenda.add(1s, 2)
  agenda.add(2s, 3)
  expect agenda.advance() == 2 and agenda.now == 1s

  agenda.add(1s, 4)
  expect [agenda.advance(), agenda.advance(), agenda.advance()] == [1, 3, 4]
  expect agenda.advance() is none and agenda.now == 2s
}
