// Reads the saved notebook, or as much of it as can be read.
import json
import ./notebook { Notebook }
import ./sea { Sea }

// The seas in `lost` are back at their first drafts.
pub data Salvage { notebook: Notebook, lost: List<Sea> = [] }

// Returns none if nothing can be read.
pub fn Salvage.of(text: Str) -> Salvage? {
  Salvage { notebook: try json.try_decode<Notebook>(text) }
}
