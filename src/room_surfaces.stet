// Adding, correcting and moving a room's surfaces.
part of schedule

const max_surfaces = 100

// Names are unique, since two descriptions of one wall wouldn't share their work.
pub fn Room.add_surface(edit self, id: Str, name: Name, specs: LayerSpecs) {
  require not @surfaces.has(id)
  claim if succeeds { not @surfaces[id].may_have_been_applied() }

  if @surfaces.size >= max_surfaces { fail Refusal.too_many_surfaces }
  if @has_surface_named(name) { fail Refusal.name_taken }
  @surfaces[id] = Surface(name, specs)
}

fn Room.has_surface_named(self, name: Str) -> Bool {
  @surfaces.any((_, surface) => names.same(surface.name, name))
}

// An accepted job keeps the terms that it was offered on, so this waits until there's none.
pub fn Room.correct_surface(
  edit self,
  id: Str,
  name: Name,
  specs: LayerSpecs,
  backdate: Bool,
  now: Moment,
) {
  claim every at: Moment {
    if at >= now { @keeps_paint_safe(old self, at) }
  }

  // Only backdating shortens a wait, on this surface alone, and to the time that's now described.
  claim every surface_id, was in old @surfaces {
    backdated_at: Moment? = if backdate { now } else { none }
    @surfaces.get(surface_id) is some(surface)
      and if fails or surface_id != id {
        surface == was
      } else if was.is_kept_by(specs) {
        surface.only_adds_sound_layers_to(was)
          and surface.dries_from_same_times_as(was, backdated_at)
          and (backdate or surface.dries_no_sooner_than(was))
      } else {
        not was.has_work_left()
          and (every layer in was.layers { not layer.is_wet(now) })
          and surface.keeps_own_times_of(was, backdated_at)
      }
  }

  // Work that's left, or drying, never stops a layer from being added beneath the others.
  claim if fails Refusal.layers_in_use { not (old @surfaces)[id].is_kept_by(specs) }

  claim if succeeds and backdate { @surfaces[id].is_backdated() }
  claim if succeeds and backdate { @surfaces[id].dries_in_time_from(now) }
  claim if succeeds { @surfaces[id].is_described_as(specs) } else { identical(self, old self) }

  surface = @surfaces.get(id) else fail Refusal.no_such_surface
  if @surfaces.any((other_id, other) => other_id != id and names.same(other.name, name)) {
    fail Refusal.name_taken
  }

  if @bookings.any(booking => booking.surface == id) { fail Refusal.work_under_way }

  var corrected = copy surface
  corrected.correct(name, specs, now) catch refusal {
    fail match refusal {
      :in_use => Refusal.layers_in_use
      :unclear => Refusal.layers_unclear
    }
  }

  // A layer may have turned out to be paint, or to be slower to dry.
  if @has_booked(:dusty) and corrected.paint_wet_until(now) is not none {
    fail Refusal.dust_under_way
  }

  // This comes last, so that it lifts no refusal. It makes nothing wetter than the correction did.
  if backdate { corrected.backdate(now) }
  @surfaces[id] = corrected
}

// Moves a surface to the end of another room, with its defects and the jobs that are accepted on
// it. `has_had_defect` only matters to older data (see legacy_paint.stet).
pub fn Room.move_surface(edit self, id: Str, edit to: Room, now: Moment, has_had_defect: Bool) {
  require not to.surfaces.has(id)
  require every ours in @bookings {
    every theirs in to.bookings { ours.job != theirs.job }
  }

  claim if fails { identical(self, old self) and identical(to, old to) }

  // The surface is just as it was, in the new room alone, and no other is touched.
  claim if succeeds {
    (old @surfaces).has(id)
      and to.surfaces.get(id) == (old @surfaces).get(id)
      and not @surfaces.has(id)
  }

  claim every other: Text {
    other == id
      or (@surfaces.get(other) == (old @surfaces).get(other)
        and to.surfaces.get(other) == (old to.surfaces).get(other))
  }

  claim if succeeds {
    @bookings == (old @bookings).filter(booking => booking.surface != id)
      and to.bookings == old to.bookings + (old @bookings).filter(booking => booking.surface == id)
  }

  // The new room keeps dust and paint apart, as the old one does by Room's claims.
  claim if (old self).knows_its_messes() and (old to).knows_its_messes() { to.knows_its_messes() }
  claim every at: Moment {
    if succeeds and at >= now { to.is_paint_safe(at) }
  }

  // A whole room's wait for paint keeps dust from all that it may have been for, and nothing else.
  claim every at: Moment {
    if succeeds and at >= now {
      to.has_legacy_wait(at)
        == ((old to).has_legacy_wait(at)
          or (@has_legacy_wait(at) and has_had_defect and to.surfaces[id].may_have_been_applied()))
    }
  }

  surface = copy (@surfaces.get(id) else fail Refusal.no_such_surface)
  bookings = to.bookings + @bookings.filter(booking => booking.surface == id)
  if to.surfaces.size >= max_surfaces { fail Refusal.too_many_surfaces }
  if to.has_surface_named(surface.name) { fail Refusal.name_taken }
  if to.open_defects() + surface.defects.size > max_open_defects { fail Refusal.too_many_defects }

  legacy_paint_dry_at = to.legacy_wait_on_taking(surface, self, has_had_defect, now)
  var joined = copy to.surfaces
  joined[id] = surface
  has_paint = legacy_paint_dry_at is not none
    or bookings.any(booking => booking.mess is :wet_paint)
    or joined.any((_, other) => other.paint_wet_until(now) is not none)
  if has_paint and bookings.any(booking => booking.mess is :dusty) { fail Refusal.dust_under_way }

  to = Room { name: to.name, surfaces: joined, bookings, legacy_paint_dry_at }
  @surfaces.retain((other, _) => other != id)
  @bookings.retain(booking => booking.surface != id)
}
