// A plain record of what has physically been done in one room, and of what should happen next. It's
// written from SPEC.md, README.md and NOTES.md, and shares types with the planner but no logic.
import random { Rng }
import ./layers { LayerSpec, LayerSpecs, Mess, Opening }
import ./names { Name }
import ./schedule { Refusal, Status }
import ./sequence { Step }

// A repair or restoration, with the layer's description at the time.
pub data Application { at: Moment, spec: LayerSpec, is_gone: Bool = false }

// A layer as it really is.
pub data Coat {
  spec: LayerSpec,
  is_whole: Bool = true,
  is_gone: Bool = false,
  applications: List<Application> = [],
}

pub data Fault { wall: Text, depth: Size, is_fixed: Bool = false, was_touched: Bool = false }

// A job, known by what it does.
pub data Chore { wall: Text, step: Step, depth: Size }

pub data Record {
  now: Moment,
  walls: Map<Text, List<Coat>> = Map(),
  faults: Map<Text, Fault> = Map(),
  holders: Map<Chore, Text> = Map(),
}

pub const trades: List<Name> = ["joiner", "plumber", "painter"]

pub fn random_layers(edit rng: Rng, count: Size) -> LayerSpecs {
  List.filled_by(count, depth => {
    fitting = Mess.all[rng.below(3)]
    hours = if fitting is :wet_paint { 1 + rng.below(2) } else { rng.below(3) }
    LayerSpec {
      name: "layer {depth}",
      trade: trades[rng.below(3)],
      opening: Opening.all[rng.below(3)],
      fitting,
      dry_minutes: 60 * hours,
      opening_minutes: 30 * (1 + rng.below(3)),
      fitting_minutes: 30 * (1 + rng.below(4)),
    }
  })
}

// Describes a wall afresh, and now and then with another number of layers, or with names that are
// new or have changed places.
pub fn Record.random_correction(self, wall: Str, edit rng: Rng) -> LayerSpecs {
  var names = @walls[wall].map(coat => coat.spec.name)
  count: Size = if rng.below(4) == 0 { 1 + rng.below(4) } else { names.size }
  for number in 0..6 { names.push_unique("layer {number}") }
  if rng.below(3) == 0 {
    for _ in 0..2 { names.swap(rng.below(count), rng.below(names.size)) }
  }

  specs = random_layers(edit rng, count)
  List.filled_by(count, depth => LayerSpec { ..specs[depth], name: names[depth] })
}

fn Coat.applied_at(self, now: Moment) -> Coat {
  Coat { ..self, applications: @applications + [Application { at: now, spec: @spec }] }
}

fn Coat.taken_away(self) -> Coat {
  applications = @applications.map(applied => Application { ..applied, is_gone: true })
  Coat { ..self, is_whole: false, is_gone: true, applications }
}

// The last application is taken to have had the present description, and to have been made by now,
// and is all that counts. A coat that's gone only has its wait cut down to that of a new one.
fn Coat.backdated(self, now: Moment) -> Coat {
  last = @applications.last() else return self
  if last.is_gone and @wet_until() <= now + 1m * @spec.dry_minutes { return self }
  at = if last.is_gone { now } else { min(last.at, now) }
  Coat { ..self, applications: [Application { at, spec: @spec, is_gone: last.is_gone }] }
}

fn Application.dry_at(self, spec: LayerSpec) -> Moment { @at + 1m * spec.dry_minutes }

// Either description may be the true one, so both have to be waited for.
pub fn Coat.wet_until(self) -> Moment {
  as_then = @applications.map(applied => applied.dry_at(applied.spec))
  as_now =
    @applications.filter(applied => not applied.is_gone).map(applied => applied.dry_at(@spec))
  (as_then + as_now).max() else Moment.epoch()
}

fn Coat.paint_wet_until(self) -> Moment {
  if @spec.fitting is :wet_paint { return @wet_until() }
  paintings = @applications.filter(applied => applied.spec.fitting is :wet_paint)
  paintings.map(applied => applied.dry_at(applied.spec)).max() else Moment.epoch()
}

// Ends an accepted job on which some work was done.
pub fn Record.work_on(edit self, chore: Chore, is_finished: Bool) {
  _ = @holders.swap_remove(chore)
  for depth, coat in copy @walls[chore.wall] {
    @walls[chore.wall][depth] = match chore.step {
      _ if depth > chore.depth => coat
      _ if depth < chore.depth => coat.taken_away()
      :open => if is_finished { coat.taken_away() } else { Coat { ..coat, is_whole: false } }
      :restore => Coat { ..coat.applied_at(@now), is_whole: is_finished, is_gone: false }
      else => coat.applied_at(@now)
    }
  }

  if chore.step is :repair(id) {
    @faults[id] = Fault { ..@faults[id], is_fixed: is_finished, was_touched: true }
  }
}

// An inspection blames the layer at `blamed`, or passes.
pub fn Record.inspect(edit self, id: Str, blamed: Size?) {
  match blamed {
    some(depth) => @faults[id] = Fault { ..@faults[id], depth, is_fixed: false }
    none => @faults.retain((other, _) => other != id)
  }
}

// Returns why the fault can't be withdrawn, or else withdraws it.
pub fn Record.withdraw(edit self, id: Str) -> Refusal? {
  if @faults[id].was_touched { return :needs_inspection }
  var without = copy self
  without.faults.retain((other, _) => other != id)
  if @holders.any((chore, _) => not without.chores().has(chore)) { return :work_under_way }
  self = without
  none
}

fn places_not_in(names: [Name], others: [Name]) -> List<Size> {
  names.filter(name => not others.has(name)).filter_map(name => names.find(name))
}

// Returns why the wall's description can't be corrected, or else corrects it.
pub fn Record.correct(edit self, wall: Str, specs: LayerSpecs, backdate: Bool) -> Refusal? {
  if @holders.any((chore, _) => chore.wall == wall) { return :work_under_way }
  is_in_use = not @sequence(wall).is_empty() or @dry_at(wall) > @now
  old_names = @walls[wall].map(coat => coat.spec.name)
  new_names = specs.map(spec => spec.name)
  if is_in_use and new_names.first_items(old_names.size) != old_names { return :layers_in_use }

  dropped = places_not_in(old_names, new_names)
  brought_in = places_not_in(new_names, old_names)
  is_renaming = dropped == brought_in
  drops_applied = dropped.any(depth => not @walls[wall][depth].applications.is_empty())
  if drops_applied and not brought_in.is_empty() and not is_renaming { return :layers_unclear }

  coats = List.filled_by(specs.size, depth => match old_names.find(new_names[depth]) {
    some(was_at) => Coat { ..@walls[wall][was_at], spec: specs[depth] }
    none if is_renaming => Coat { ..@walls[wall][depth], spec: specs[depth] }
    none => Coat { spec: specs[depth] }
  })

  if @has_in_hand(:dusty) and coats.any(coat => coat.paint_wet_until() > @now) {
    return :dust_under_way
  }

  @walls[wall] = if backdate { coats.map(coat => coat.backdated(@now)) } else { coats }
  none
}

// Returns why the wall can't go to another room, or else moves it. It knows nothing of names or
// quotas.
pub fn Record.move_wall(edit self, wall: Str, edit to: Record) -> Refusal? {
  var joined = copy to
  joined.walls[wall] = @walls[wall]
  for id in @faults_under(wall, -1) { joined.faults[id] = @faults[id] }
  for chore, holder in @holders.filter((chore, _) => chore.wall == wall) {
    joined.holders[chore] = holder
  }

  has_paint = joined.has_in_hand(:wet_paint) or joined.paint_dry_at() > @now
  if has_paint and joined.has_in_hand(:dusty) { return :dust_under_way }

  to = joined
  @walls.retain((other, _) => other != wall)
  @faults.retain((_, fault) => fault.wall != wall)
  @holders.retain((chore, _) => chore.wall != wall)
  none
}

pub fn Record.faults_under(self, wall: Str, depth: Int) -> List<Text> {
  @faults.keys().filter(id => @faults[id].wall == wall and @faults[id].depth > depth)
}

pub fn Record.dry_at(self, wall: Str) -> Moment {
  @walls[wall].map(coat => coat.wet_until()).max() else panic("a wall has a layer")
}

pub fn Record.paint_dry_at(self) -> Moment {
  @walls.values().flat_map(coats => coats.map(coat => coat.paint_wet_until())).max()
    else Moment.epoch()
}

pub fn Record.mess_of(self, chore: Chore) -> Mess {
  spec = @walls[chore.wall][chore.depth].spec
  match chore.step {
    :open if spec.opening is :dusty => :dusty
    :repair(_) | :restore => spec.fitting
    else => :clean
  }
}

pub fn Record.has_in_hand(self, mess: Mess) -> Bool {
  @holders.any((chore, _) => @mess_of(chore) == mess)
}

// Goes in as far as the deepest fault, and then comes back out a layer at a time.
pub fn Record.sequence(self, wall: Str) -> List<Chore> {
  var going_in = List<Chore>(), coming_out = List<Chore>()
  for depth, coat in @walls[wall] {
    covers_fault = not @faults_under(wall, depth).is_empty()
    if covers_fault and not coat.is_gone and coat.spec.opening is not :not_needed {
      going_in.push(Chore { wall, step: :open, depth })
    }

    here = @faults_under(wall, depth - 1).filter(id => @faults[id].depth == depth)
    var steps = List<Step>()
    if covers_fault or not coat.is_whole { steps.push(:restore) }
    for id in here.filter(id => not @faults[id].is_fixed) { steps.push(:repair(id)) }
    for id in here { steps.push(:inspect(id)) }
    coming_out = steps.map(step => Chore { wall, step, depth }) + coming_out
  }

  going_in + coming_out
}

pub fn Record.chores(self) -> List<Chore> { @walls.keys().flat_map(wall => @sequence(wall)) }

// Repairs and inspections in one layer may go on side by side.
fn are_side_by_side(a: Chore, b: Chore) -> Bool {
  a.depth == b.depth and [a.step, b.step].all(step => step is :repair(_) | :inspect(_))
}

// How a chore stands on its own wall, where the first in the sequence is next.
fn Record.status_on_wall(self, chore: Chore) -> Status {
  first = @sequence(chore.wall)[0]
  is_early = chore.step is :inspect(id) and not @faults[id].is_fixed
  is_next = (chore == first or are_side_by_side(chore, first)) and not is_early
  if @holders.has(chore) {
    return if is_next { :under_way } else { :recalled }
  }

  if not is_next { return :after_earlier_jobs }
  if @holders.any((held, _) => held.wall == chore.wall and not are_side_by_side(held, chore)) {
    return :surface_in_use
  }

  var drying = @walls[chore.wall].map(coat => coat.wet_until())
  if chore.step is :repair(_) { _ = drying.remove(chore.depth) }
  if drying.max() is some(dry_at) and dry_at > @now { :drying(dry_at) } else { :ready }
}

pub fn Record.status(self, chore: Chore) -> Status {
  status = @status_on_wall(chore)
  if status is not :ready { return status }
  match @mess_of(chore) {
    :dusty if @has_in_hand(:wet_paint) or @paint_dry_at() > @now => :wet_paint
    :wet_paint if @chores().any(other => @is_dust_to_come_first(other)) => :dusty_work
    else => :ready
  }
}

fn Record.is_dust_to_come_first(self, chore: Chore) -> Bool {
  @mess_of(chore) is :dusty and @status_on_wall(chore) is :ready | :under_way | :recalled
}
