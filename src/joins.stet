// Finds the instructions that touched objects of several allocation sites or several sizes. Those
// may belong to shared routines.
import ./heap { ObjectId }

// The smallest and the largest of one site's objects that an instruction touched.
pub data SiteSizes { site: u64, min_size: Size, max_size: Size }

// The sites are in rising order.
pub data Join { instruction: u64, group: Size, sites: List<SiteSizes> }

// `object` is any of the objects, since an ordinary instruction's are all in one group.
type Touched { instruction: u64, object: ObjectId, sizes: SiteSizes }

pub type JoinLog { touched: Map<(u64, u64), Touched> = Map() }  // by instruction and site

pub fn JoinLog.new() -> JoinLog { JoinLog {} }

pub fn JoinLog.add(edit self, instruction: u64, object: ObjectId, site: u64, size: Size) {
  sizes = SiteSizes { site, min_size: size, max_size: size }
  edit known = @touched.get_or_insert((instruction, site), Touched { instruction, object, sizes })
  known.sizes.min_size = min(known.sizes.min_size, size)
  known.sizes.max_size = max(known.sizes.max_size, size)
}

// Returns the joins by rising instruction.
pub fn JoinLog.joins(self, group_of: [Size]) -> List<Join> {
  var touched = @touched.values()
  touched.sort_by(each => (each.instruction, each.sizes.site))

  var found = List<Join>()
  for same in touched.chunks_by(each => each.instruction) {
    Touched { instruction, object, sizes } = same[0]
    if same.size == 1 and sizes.min_size == sizes.max_size { continue }
    found.push(Join { instruction, group: group_of[object], sites: same.map(each => each.sizes) })
  }

  found
}
