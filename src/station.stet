// The rules that a station follows. Each event returns what the station does about it. A station
// that's waiting for something asks again when the truck next uploads. Only alarms have a timer.
import ./alarms { Alarm, Rule }
import ./analysis { TripState, alarms_are_right }
import ./disk { Disk, Receipt }
import ./giving_way { GivingWay, Wait }
import ./history { History }
import ./ids { StationId, TripId, TruckId }
import ./memory { Memory }
import ./messages { Note, Preparation, Source, Status, Turn, Upload, Visit }
import ./outbox { Outbox }
import ./turns { Exit, Turns }

// One full upload has to be enough to start a save. Otherwise a backlog might never drain over a
// radio so poor that each session expires first.
pub type SaveEvery = Int where 1 <= it <= 60

pub data Policy {
  save_every: SaveEvery = 10,    // Readings between saves.
  copies: Size = 2,              // How many turns to prepare for.
  rules: List<Rule> = [],        // When to raise an alarm.
  wait_limit: Duration? = none,  // How long a truck waits for room before a session gives way.
}

pub type Action =
  | reply(TruckId, Status)
  | tell(StationId, Note)
  | write(TruckId, TripState)  // Whoever runs the station calls `finish_write` when it's done.
  | raise(Alarm)  // To the control room, now and each second while it's waiting in the outbox.

pub spec fn Action.is_true_to(self, history: History) -> Bool {
  match self {
    :reply(_, _) => true
    :raise(alarm) => history.calls_for(alarm)
    :tell(_, note) => note.is_true_to(history)
    :write(_, state) => state.is_true_to(history)
  }
}

pub spec fn Action.receipt(self) -> Receipt? {
  if self is :reply(_, status) { status.receipt } else { none }
}

pub spec fn raises(actions: [Action], alarm: Alarm) -> Bool {
  any action in actions { action is :raise(raised) and raised == alarm }
}

spec fn copied_along(actions: [Action]) -> [Exit] {
  actions.filter_map(action => match action {
    :tell(to, :prepare(preparation)) => some(Exit { to, times_seen: preparation.times_seen })
    else => none
  })
}

pub type Station {
  pub readonly id: StationId,
  pub readonly memory: Memory,
  pub readonly disk: Disk,
  pub readonly turns: Turns = Turns.new(),
  pub readonly outbox: Outbox = Outbox.new(),
  pub readonly giving_way: GivingWay,
  policy: Policy,
  newest_visits: Map<TruckId, Visit> = Map(),
  counted_turns: Map<TruckId, Visit> = Map(),  // Each truck's latest, since notes may be repeated.
  expired_at: Duration = 0s,
}
  // Nothing that happens to a station, even a power cut, takes back what a receipt has promised.
  claim every method {
    @disk.station == old @disk.station and every trip, saved in old @disk.states {
      @disk.states.get(trip) is some(later) and later.count >= saved.count
    }
  }

  // Its memory keeps its size, and its count of the copies that it has accepted.
  claim every method {
    @memory.capacity == old @memory.capacity
      and @memory.prepared_count >= old @memory.prepared_count
  }

  // Only news of a turn changes what it has learned. A power cut doesn't.
  claim every method except [hear_note, see_off] {
    identical(@turns, old @turns) and identical(@counted_turns, old @counted_turns)
  }

  // Each alarm on its disk is waiting to be answered, or has been. No power cut changes that.
  claim every alarm: Alarm {
    if @disk.has_alarm(alarm) { @outbox.knows(alarm) }
  }

  claim every method except [hear_answer] { identical(@outbox.answered, old @outbox.answered) }

  // Only an upload can begin a wait, and nothing changes how long one has to be.
  claim every method { @giving_way.wait_limit == old @giving_way.wait_limit }
  claim every method except [hear_upload, open_session, lose_power] {
    identical(@giving_way.waits, old @giving_way.waits)
  }

  // It forgets a save that it owes only when a fetched state comes, or the power is cut.
  claim every method except [hear_note, lose_power] {
    every trip in old @giving_way.owed_saves { @giving_way.owed_saves.has(trip) }
  }

  // It never makes up a reading. The methods that are given readings have claims of their own.
  claim every method except [hear_upload, feed_session, hear_note, catch_up, finish_write] {
    every history: History {
      if (old self).is_true_to(history) { @is_true_to(history) }
    }
  }

pub fn Station.new(id: StationId, capacity: Size, policy: Policy) -> Station {
  giving_way = GivingWay.new(policy.wait_limit)
  Station { id, memory: Memory.new(capacity), disk: Disk.new(id), giving_way, policy }
}

pub spec fn Station.is_true_to(self, history: History) -> Bool {
  @policy.rules == history.rules
    and @memory.is_true_to(history)
    and @disk.is_true_to(history)
    and @outbox.is_true_to(history)
}

// Each alarm that has begun to wait is sent.
pub spec fn Station.sends_new_alarms(self, before: Station, actions: [Action]) -> Bool {
  every alarm in @outbox.waiting { before.outbox.waiting.has(alarm) or raises(actions, alarm) }
}

// Nothing that it holds, sends or writes has a reading that no truck took.
pub spec fn Station.stays_true_to(self, history: History, actions: [Action]) -> Bool {
  @is_true_to(history) and every action in actions { action.is_true_to(history) }
}

pub spec fn Station.confirms_only_saved(self, actions: [Action]) -> Bool {
  every action in actions {
    if action.receipt() is some(receipt) { @disk.honors(receipt) }
  }
}

// Frees the memory that has been idle for too long. There's no timer, so every event but an
// alarm's answer begins with this. It looks at most once a second.
pub fn Station.expire(edit self, now: Duration) {
  if now - @expired_at < 1s { return }
  @expired_at = now
  @memory.expire(now)
}

// It keeps only its disk, its turn counts, the control room's answers and what the report needs.
pub fn Station.lose_power(edit self, now: Duration) {
  claim @giving_way.waits.is_empty() and @giving_way.owed_saves.is_empty()

  @expire(now)
  @memory.lose_power()
  @outbox.lose_power(@disk)
  @giving_way.lose_power()
  @newest_visits.clear()
}

// Notes that the truck has reached this visit. Returns false if it's known to have begun a later
// one.
fn Station.note_visit(edit self, truck: TruckId, visit: Visit) -> Bool {
  edit newest = @newest_visits.get_or_insert(truck, visit)
  newest = max(newest, visit)
  newest == visit
}

// It kept this truck out during this same visit, at least the limit ago.
pub spec fn Station.has_kept_waiting(self, upload: Upload, now: Duration) -> Bool {
  @giving_way.wait_limit is some(limit)
    and @giving_way.waits.get(upload.truck) is some(wait)
    and wait.visit == upload.visit
    and now - wait.since >= limit
}

pub fn Station.hear_upload(edit self, upload: Upload, now: Duration) -> List<Action> {
  claim @confirms_only_saved(result)
  claim @sends_new_alarms(old self, result)
  claim every history: History {
    if (old self).is_true_to(history) and upload.is_true_to(history) {
      @stays_true_to(history, result)
    }
  }

  // Only `finish_write` saves, so hearing readings isn't enough to earn a receipt for them.
  claim identical(@disk, old @disk)

  // A truck that's still being heard loses its room only to one that has waited, and is then owed a
  // save.
  claim every other, session in old @memory.sessions {
    if other != upload.truck and now - session.heard_at < 10s {
      @memory.sessions.has(other)
        or ((old self).has_kept_waiting(upload, now)
          and @giving_way.owed_saves.has(session.state.trip))
    }
  }

  // A wait is never backdated, and begins only when sessions keep its own truck out.
  claim every waiter, wait in @giving_way.waits {
    (old @giving_way.waits).get(waiter) == wait
      or (waiter == upload.truck
        and wait == Wait { visit: upload.visit, since: now }
        and not @memory.sessions.has(waiter)
        and @memory.sessions.size == @memory.capacity)
  }

  @expire(now)
  truck = upload.truck
  if not @note_visit(truck, upload.visit) { return [] }

  var actions = List<Action>()
  if @memory.session(truck)?.visit != upload.visit {
    if upload.turn is some(turn) { actions.push(:tell(turn.at, :turned(truck, turn))) }
    @open_session(upload, now)
  }

  actions + @feed_session(upload, now)
}

fn Station.feed_session(edit self, upload: Upload, now: Duration) -> List<Action> {
  claim @confirms_only_saved(result)
  claim @sends_new_alarms(old self, result)
  claim every history: History {
    if (old self).is_true_to(history) and upload.is_true_to(history) {
      @stays_true_to(history, result)
    }
  }

  claim every other, _ in old @memory.sessions {
    other == upload.truck or @memory.sessions.has(other)
  }

  truck = upload.truck

  // If there was no room, the truck keeps its readings and asks again.
  edit session = @memory.session(truck) else return []
  session.hear(upload, now)

  // This station's own receipt can be ahead of the session, if it's for an earlier session's save.
  if upload.receipt?.station == @id and @disk.states.get(upload.trip) is some(own) {
    _ = session.catch_up(own)
  }

  // An alarm doesn't wait for a save, or for a fetch.
  raised = raise_alarms(edit @outbox, session.state)
  if not session.is_behind() { return @serve(truck) + raised }

  // A session can only be behind a receipt, but this upload may be from before the truck had one.
  receipt = upload.receipt else return raised
  [Action.tell(receipt.station, :fetch(truck, upload.trip, @id))] + raised
}

// Sends those of the state's alarms that aren't already waiting or answered.
fn raise_alarms(edit outbox: Outbox, state: TripState) -> List<Action> {
  claim identical(outbox.answered, old outbox.answered)
  claim every alarm: Alarm {
    outbox.knows(alarm) == ((old outbox).knows(alarm) or state.has_alarm(alarm))
  }

  claim every alarm in outbox.waiting { (old outbox).waiting.has(alarm) or raises(result, alarm) }
  claim every action in result { action is :raise(alarm) and state.has_alarm(alarm) }
  claim every history: History {
    if state.is_true_to(history) and (old outbox).is_true_to(history) {
      outbox.is_true_to(history) and every action in result { action.is_true_to(history) }
    }
  } by {
    if state.is_true_to(history) { alarms_are_right(state, history) }
  }

  var actions = List<Action>()
  alarms = state.alarms()
  for done, alarm in alarms {
    invariant every other: Alarm {
      outbox.knows(other) == ((old outbox).knows(other) or alarms[..done].has(other))
    }

    if outbox.raise(alarm) { actions.push(:raise(alarm)) }
  }

  actions
}

// Unlike other events, this doesn't begin with `expire`. That would move the moments at which
// memory is freed, and alarms must change nothing else.
pub fn Station.hear_answer(edit self, alarm: Alarm) { @outbox.hear_answer(alarm) }

fn Station.open_session(edit self, upload: Upload, now: Duration) {
  // A trip that's under way is prepared for along as many of the likeliest turns as policy allows.
  claim if @memory.sessions.get(upload.truck) is some(session) {
    if upload.final_count is none {
      @turns.are_likeliest(session.guesses, upload.came_from, @policy.copies)
    } else {
      session.guesses.is_empty()
    }
  }

  claim every other, session in old @memory.sessions {
    @memory.sessions.has(other)
      or ((old self).has_kept_waiting(upload, now)
        and @giving_way.owed_saves.has(session.state.trip))
  }

  // A truck that has waited always gets a session, and getting one uses up its wait.
  claim if (old self).has_kept_waiting(upload, now) and @memory.capacity > 0 {
    @memory.sessions.has(upload.truck)
  }

  claim if @giving_way.wait_limit is not none {
    @giving_way.waits.has(upload.truck) != @memory.sessions.has(upload.truck)
  }

  (state, source) = @starting_state(upload)

  // A trip that has ended only has to be drained, so it isn't worth preparing for.
  copies = if upload.final_count is none { @policy.copies } else { 0 }
  guesses = @turns.likeliest(upload.came_from, copies)
  @giving_way.make_room(edit @memory, upload, now)
  has_room = @memory.open_session(upload, state, source, guesses, now)
  @giving_way.update_wait(upload, has_room, now)
}

// The state that's returned is behind the truck if it still has to be fetched.
fn Station.starting_state(edit self, upload: Upload) -> (TripState, Source) {
  found = @memory.take_copy(upload)
  if found is :usable(state) { return (state, :prepared) }

  own = @disk.states.get(upload.trip) else TripState.new(upload.trip, @policy.rules)
  has_to_fetch = own.count < upload.discarded()
  if has_to_fetch {
    return (own, if found is :stale { :stale } else { :fetched })
  }

  // This session needs no fetch, but its handover may have waited for one.
  (own, if @giving_way.has_interrupted_fetch(upload) { :fetched } else { :local })
}

spec fn Station.has_counted(self, truck: TruckId, turn: Turn) -> Bool {
  @counted_turns.get(truck) is some(latest) and turn.visit <= latest
}

pub fn Station.hear_note(edit self, note: Note, now: Duration) -> List<Action> {
  claim @confirms_only_saved(result)
  claim @sends_new_alarms(old self, result)
  claim every history: History {
    if (old self).is_true_to(history) and note.is_true_to(history) {
      @stays_true_to(history, result)
    }
  }

  claim identical(@disk, old @disk)

  // A fetched state whose trip is owed a save is written, whatever the truck's session is doing.
  // That settles just that one debt.
  claim if note is :fetched(truck, state) and (old @giving_way.owed_saves).has(state.trip) {
    any action in result { identical(action, Action.write(truck, state)) }
  }

  claim every trip: TripId {
    is_settled = note is :fetched(_, state) and state.trip == trip
    @giving_way.owed_saves.has(trip) == ((old @giving_way.owed_saves).has(trip) and not is_settled)
  }

  // A turn adds one to its own count, unless it or a later one of that truck's has been counted.
  claim if note is :turned(truck, turn) and not (old self).has_counted(truck, turn) {
    @has_counted(truck, turn) and @turns.has_one_more(old @turns, turn.from, turn.to)
  } else {
    identical(@turns, old @turns)
  }

  // It never forgets what it has counted, and never takes other news for counted.
  claim every truck: TruckId, turn: Turn {
    is_covered = note is :turned(sender, news) and sender == truck and turn.visit <= news.visit
    @has_counted(truck, turn) == ((old self).has_counted(truck, turn) or is_covered)
  }

  @expire(now)
  match note {
    :fetch(truck, trip, reply_to) => {
      state = @disk.states.get(trip) else panic("a fetch goes to the station on a receipt")
      [:tell(reply_to, :fetched(truck, state))]
    }
    :fetched(truck, state) => {
      var actions = @catch_up(truck, state)
      if @giving_way.take_owed_save(state.trip) { actions.push(:write(truck, state)) }
      actions
    }
    :turned(truck, turn) => @see_off(truck, turn)
    :prepare(preparation) => {
      if @move_on(preparation.truck, preparation.visit) { @memory.hold_copy(preparation, now) }
      []
    }
    :withdraw(truck, before) => {
      _ = @move_on(truck, before)
      []
    }
  }
}

// Takes over with a fetched state, if that's what the truck's session is waiting for.
fn Station.catch_up(edit self, truck: TruckId, state: TripState) -> List<Action> {
  claim @confirms_only_saved(result)
  claim @sends_new_alarms(old self, result)
  claim every history: History {
    if (old self).is_true_to(history) and state.is_true_to(history) {
      @stays_true_to(history, result)
    }
  }

  edit session = @memory.session(truck) else return []
  if not session.catch_up(state) { return [] }
  raised = raise_alarms(edit @outbox, state)
  @serve(truck) + raised
}

// Frees the room of a truck that has left, learns from the way it went, and withdraws the wrong
// guesses. The session may have expired, so it tells every station that could have had a copy.
fn Station.see_off(edit self, truck: TruckId, turn: Turn) -> List<Action> {
  if @counted_turns.get(truck) is some(counted) and counted >= turn.visit { return [] }
  @counted_turns[truck] = turn.visit
  @turns.observe(turn.from, turn.to)
  _ = @move_on(truck, turn.visit)
  if @policy.copies == 0 { return [] }
  not_taken = @turns.exits_after(turn.from).filter(exit => exit.to != turn.to)
  not_taken.map(exit => :tell(exit.to, :withdraw(truck, turn.visit)))
}

// Like `note_visit`, for a visit to another station, which ends the use of all that's older here.
fn Station.move_on(edit self, truck: TruckId, visit: Visit) -> Bool {
  @memory.drop_before(truck, visit)
  @note_visit(truck, visit)
}

pub fn Station.finish_write(
  edit self,
  truck: TruckId,
  state: TripState,
  now: Duration,
) -> List<Action> {
  claim @confirms_only_saved(result)
  claim @sends_new_alarms(old self, result)
  claim every history: History {
    if (old self).is_true_to(history) and state.is_true_to(history) {
      @stays_true_to(history, result)
    }
  }

  @expire(now)
  @disk.save(state)

  // A fetched state may be saved with no session to have raised its alarms.
  raised = raise_alarms(edit @outbox, state)
  session = @memory.session(truck) else return raised
  if session.state.trip != state.trip or session.is_behind() { return raised }
  @serve(truck) + raised
}

// Tells the truck how far its session has got, and saves and copies the state when that's due. Once
// the whole trip is saved, it ends the session.
fn Station.serve(edit self, truck: TruckId) -> List<Action> {
  claim @confirms_only_saved(result)
  claim identical(@outbox, old @outbox)
  claim every history: History {
    if (old self).is_true_to(history) { @stays_true_to(history, result) }
  }

  // Copies go along all of the session's guesses or none, and say how often each turn was seen.
  claim if (old @memory.sessions).get(truck) is some(served) {
    copied_along(result).is_empty() or copied_along(result) == served.guesses
  }

  // What it writes or sends ahead is the very state that counted the truck's readings.
  claim every action in result {
    match action {
      :write(_, state) | :tell(_, :prepare(Preparation { state, .. })) => {
        identical((old @memory.sessions).get(truck)?.state, some(state))
      }
      else => true
    }
  }

  edit session = @memory.session(truck) else panic("only a truck with a session is served")
  visit = session.visit
  receipt = @disk.receipt(session.state.trip)
  status = Status { visit, source: session.source, counted: session.state.count, receipt }
  var actions: List<Action> = [:reply(truck, status)]
  if receipt is some(saved) and session.final_count == saved.count {
    for guess in session.guesses { actions.push(:tell(guess.to, :withdraw(truck, visit + 1))) }
    @memory.drop_before(truck, visit + 1)
    return actions
  }

  if session.start_copy(confirming: receipt?.count else 0) is some(state) {
    for at, guess in session.guesses {
      invariant copied_along(actions) == session.guesses[..at]

      preparation = Preparation { truck, visit, state, times_seen: guess.times_seen }
      actions.push(:tell(guess.to, :prepare(preparation)))
    }
  }

  if session.start_save(@policy.save_every) is some(state) { actions.push(:write(truck, state)) }
  actions
}
