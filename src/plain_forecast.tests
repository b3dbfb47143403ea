// A forecast by the rules in README.md and NOTES.md, made by watching a plain record half an hour
// at a time. So every time that it's given has to be on the half hour.
import ./hours { Hours }
import ./plain_hours { is_within }
import ./record { Chore, Record }

pub data Visit { chore: Chore, starts_at: Moment, ends_at: Moment, is_late: Bool = false }

// `minutes_left` has the working time that's left of each visit that's going, by its position.
pub data Rehearsal {
  record: Record,
  hours: Hours,
  visits: List<Visit> = [],
  minutes_left: Map<Size, Int> = Map(),
}

// `accepted` has the jobs in hand, in the order that they were accepted. It ends with the record at
// the time when the room is clear.
pub fn rehearse(record: Record, hours: Hours, accepted: [(Chore, Moment)]) -> Rehearsal {
  var rehearsal = Rehearsal { record, hours }
  for (chore, since) in accepted { rehearsal.catch_up(chore, since) }
  rehearsal.run()
  rehearsal
}

fn Rehearsal.minutes_for(self, chore: Chore) -> Int {
  spec = @record.walls[chore.wall][chore.depth].spec
  if chore.step is :open { spec.opening_minutes } else { spec.fitting_minutes }
}

fn Rehearsal.catch_up(edit self, chore: Chore, since: Moment) {
  var at = since, left = @minutes_for(chore)
  while at < @record.now and left > 0 {
    if is_within(@hours, at) { left -= 30 }
    at += 30m
  }

  @minutes_left[@visits.size] = left
  @visits.push(Visit { chore, starts_at: since, ends_at: since, is_late: at < @record.now })
}

fn Rehearsal.trade_of(self, chore: Chore) -> Text {
  @record.walls[chore.wall][chore.depth].spec.trade.trim().lower_ascii()
}

fn Rehearsal.can_start(self, chore: Chore) -> Bool {
  is_free = chore.step is :inspect(_)
    or not @record.holders.any((held, _) => @trade_of(held) == @trade_of(chore))
  is_free and @record.status(chore) is :ready
}

fn Rehearsal.start(edit self, chore: Chore) {
  if chore.step is :inspect(id) {
    @record.inspect(id, none)
  } else {
    @record.holders[chore] = "anyone"
    @minutes_left[@visits.size] = @minutes_for(chore)
  }

  @visits.push(Visit { chore, starts_at: @record.now, ends_at: @record.now })
}

fn Rehearsal.is_clear(self) -> Bool {
  @record.faults.is_empty()
    and @record.chores().is_empty()
    and @record.walls.all((wall, _) => @record.dry_at(wall) <= @record.now)
}

fn Rehearsal.run(edit self) {
  loop {
    for at in @minutes_left.keys().filter(at => @minutes_left[at] == 0) {
      @record.work_on(copy @visits[at].chore, true)
      @visits[at].ends_at = @record.now
      _ = @minutes_left.swap_remove(at)
    }

    if is_within(@hours, @record.now) {
      while @record.chores().first_where(chore => @can_start(chore)) is some(chore) {
        @start(chore)
      }

      for at in @minutes_left.keys() { @minutes_left[at] -= 30 }
    }

    if @is_clear() { return }
    @record.now += 30m
  }
}
