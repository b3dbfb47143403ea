import ./helpers { wall_json }

test "a description is refused if it's empty, repeats a name or has paint that never gets wet" {
  expect json.try_decode<LayerSpecs>(wall_json) is not none
  expect json.try_decode<LayerSpecs>("[]") is none
  expect json.try_decode<LayerSpecs>(wall_json.replace(`"board"`, `"Pipe "`)) is none
  expect json.try_decode<LayerSpecs>(wall_json.replace("240", each("0", "-1", "129601"))) is none
}
