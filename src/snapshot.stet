// The lists that an expansion, a review or a replacement reads.
import ./catalog { Catalog, is_steady }
import ./parts { PartsList, Stamp }

part amounts

// The lists as commit `stamp` left them. Drafts stand in for the lists of their names, except
// beneath a pin.
pub data Snapshot { catalog: read Catalog, stamp: Stamp, drafts: read Map<Text, PartsList> }

const no_drafts: Map<Text, PartsList> = Map()

pub fn Snapshot.committed(catalog: Catalog, stamp: Stamp) -> Snapshot {
  Snapshot { catalog, stamp, drafts: no_drafts }
}
