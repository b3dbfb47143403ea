// How a manager describes the layers of a surface.
import json { Json }
import ./names { Name }

// What a job does to the air of its room.
pub type Mess = clean | dusty | wet_paint

// A coat such as paint needs no job to open it, since it comes away with the work beneath it.
pub type Opening = not_needed | clean | dusty

// Up to 90 days, which allows for a thick screed.
pub type DryMinutes = Int where 0 <= it <= 129_600

// How long a job takes. Only forecasts go by it.
pub type WorkMinutes = Int where 1 <= it <= 2_400

// `fitting`, `fitting_minutes` and `dry_minutes` apply whenever the layer is repaired or restored.
pub data LayerSpec {
  name: Name,
  trade: Name,
  opening: Opening,
  fitting: Mess,
  dry_minutes: DryMinutes = 0,
  opening_minutes: WorkMinutes = 60,
  fitting_minutes: WorkMinutes = 60,
} where fitting is not :wet_paint or dry_minutes > 0, "wet paint needs a drying time"

pub LayerSpec is Json

// From the outside in. A layer's position here is its depth.
pub type LayerSpecs = List<LayerSpec>
  where 1 <= it.size <= 16 and have_distinct_names(it),
    "must be 1 to 16 layers with different names"

fn have_distinct_names(specs: [LayerSpec]) -> Bool {
  keys = specs.map(spec => names.key(spec.name))
  keys.all(key => keys.count(other => other == key) == 1)
}
