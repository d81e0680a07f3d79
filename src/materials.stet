// What a wall can be made of.

// In W/(m·K). The range is far wider than that of real materials, from vacuum panels to diamond.
pub type Conductivity = F64 where 0.0001 <= it <= 10_000.0

pub data Material { name: Text, conductivity: Conductivity }

// Typical design values. Air also carries heat by radiation and convection, so a wider space acts
// like a better conductor, and each kind of air is only right near the depth that it names.
table BuiltIn  | conductivity: Conductivity | description: Str {
  plasterboard | 0.25                       | "drywall, or gypsum board"
  plaster      | 0.57                       | "gypsum plaster"
  render       | 1.0                        | "cement render, stucco or mortar"
  softwood     | 0.13                       | "studs, battens and siding"
  plywood      | 0.17                       | "sheathing"
  osb          | 0.13                       | "oriented strand board"
  mineral_wool | 0.037                      | "stone wool batts"
  fiberglass   | 0.04                       | "glass wool batts"
  cellulose    | 0.039                      | "blown paper fiber"
  eps          | 0.036                      | "expanded polystyrene"
  xps          | 0.033                      | "extruded polystyrene"
  polyiso      | 0.023                      | "rigid PIR foam board"
  brick        | 0.77                       | "clay brickwork"
  concrete     | 2.0                        | "dense concrete"
  stone        | 1.7                        | "limestone or sandstone"
  steel        | 50.0                       | "posts, studs and ties"
  aluminum     | 160.0                      | "frames and brackets"
  air_crack    | 0.067                      | "closed air space, about 10 mm deep"
  air_gap      | 0.14                       | "closed air space, about 25 mm deep"
  air_void     | 0.5                        | "closed air space, about 90 mm deep"
}

pub fn built_in(name: Str) -> Material? {
  found = try BuiltIn.from_name(name)
  Material { name, conductivity: found.conductivity }
}

// Lists the built-in materials, one on each line.
pub fn listing() -> Text {
  var output = "material      W/(m·K)\n"
  for material in BuiltIn.all {
    conductivity = "{material.conductivity}".pad_end(8)
    output.add("{material.name.pad_end(13)} {conductivity} {material.description}\n")
  }

  output
}

expect built_in("steel") == Material { name: "steel", conductivity: 50.0 }
expect built_in("cheese") is none
