// The wait for paint that a room may still have from an earlier release.
//
// Wet paint is now recorded on its own layer. Earlier releases kept one time for all of a room's
// paint, which is `Room.legacy_paint_dry_at`. It doesn't say which surface it's for, so it's left
// to run out, and keeps dust out of the room until then. New work never sets it.
//
// A surface that's moved out may be the painted one, so the wait follows it, and stays behind too.
// The rest is there only to spare the new room when the surface can't have been painted:
// - `Surface.was_applied` records whether any of its layers was ever repaired or restored.
// - `Surface.may_have_been_applied` gives that, or a cautious guess from the layers if the surface
//   was saved before it was recorded.
// - `has_had_defect` rules out some wrong guesses, since all work starts from a defect. A room
//   forgets its closed defects, so the route for moves looks that up in the reports.
part of schedule

// The wait that this room is left with if it takes in a surface from another.
fn Room.legacy_wait_on_taking(
  self,
  surface: Surface,
  from: Room,
  has_had_defect: Bool,
  now: Moment,
) -> Moment? {
  var dry_at = @legacy_paint_dry_at else now
  if has_had_defect and surface.may_have_been_applied() {
    dry_at = max(dry_at, from.legacy_paint_dry_at else now)
  }

  if dry_at > now { dry_at } else { none }
}

// ---- The terms that the claims use. None of this is built into the program. ----

spec fn Room.has_legacy_wait(self, at: Moment) -> Bool {
  @legacy_paint_dry_at is some(dry_at) and at < dry_at
}
