// A wall, the air on each side of it and its parts, as a file describes them.
import ./climate { Climate }
import ./wall { Span, Wall }

pub data Scene { wall: Wall, climate: Climate, parts: Parts = Map() }

// The columns that each part's lines cover, by its name, in the order of the parts' first lines.
pub type Parts = Map<Text, List<Span>>
