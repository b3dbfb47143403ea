// One room: its surfaces, and which of their jobs may start.
import server/store
import ./layers { LayerSpecs }
import ./names { Name }
import ./sequence { Surface }

const max_surfaces = 100
const max_open_defects = 500

pub type Refusal = name_taken | too_many_surfaces | too_many_defects

pub type Room { pub readonly name: Name, pub readonly surfaces: Map<Text, Surface> = Map() }

pub Room is store.Row

pub fn Room.new(name: Name) -> Room { Room { name } }

// Names are unique, since two descriptions of one wall wouldn't share their work.
pub fn Room.add_surface(edit self, id: Str, name: Name, specs: LayerSpecs) {
  require not @surfaces.has(id)

  if @surfaces.size >= max_surfaces { fail Refusal.too_many_surfaces }
  if @surfaces.any((_, other) => names.same(other.name, name)) { fail Refusal.name_taken }
  @surfaces[id] = Surface(name, specs)
}

pub fn Room.log_defect(edit self, surface_id: Str, id: Str, depth: Size) {
  open_defects = @surfaces.map((_, surface) => surface.defects.size).sum()
  if open_defects >= max_open_defects { fail Refusal.too_many_defects }
  @surfaces[surface_id].log_defect(id, depth)
}
