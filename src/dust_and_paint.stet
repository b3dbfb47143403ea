// Proves that dust and wet paint are kept apart, going by how the layers are described now.
//
// The planner goes by two notes of its own: each booking's mess, and the room's `paint_dry_at`. A
// new room's notes are right, and Room's claims say that each of its methods keeps them so.
part of schedule

spec fn Room.knows_its_messes(self) -> Bool {
  every booking in @bookings {
    @surfaces.get(booking.surface) is some(surface)
      and surface.makes_mess(booking.task, booking.mess)
      and booking.task.step is not :inspect(_)
  }
}

// `paint_dry_at` covers each layer of paint that's wet at this time.
spec fn Room.knows_its_paint(self, at: Moment) -> Bool {
  every _, surface in @surfaces {
    every layer in surface.layers {
      if layer.is_wet_paint(at) { @paint_dry_at is some(dry_at) and dry_at >= layer.dry_at }
    }
  }
}

spec fn Room.keeps_track_of_paint(self, before: Room, at: Moment) -> Bool {
  if before.knows_its_messes() and before.knows_its_paint(at) { @knows_its_paint(at) }
}

// Whether work with this mess is on offer or accepted, whatever the job or booking says of itself.
spec fn Room.has_scheduled(self, mess: Mess, jobs: [Job]) -> Bool {
  (any job in jobs {
    job.status is :ready
      and @surfaces.get(job.surface) is some(surface)
      and surface.makes_mess(job.task, mess)
  })
    or any booking in @bookings {
      @surfaces.get(booking.surface) is some(surface) and surface.makes_mess(booking.task, mess)
    }
}

pub proof fn dust_never_meets_wet_paint(room: Room, now: Moment) {
  require room.knows_its_messes(), room.knows_its_paint(now)
  claim if room.has_scheduled(:dusty, room.jobs(now)) {
    not room.has_scheduled(:wet_paint, room.jobs(now)) and every _, surface in room.surfaces {
      every layer in surface.layers { not layer.is_wet_paint(now) }
    }
  }
}
