// Where items start when they're laid end to end.
import ./geometry { Length }
import ./lanes { Item }

// `starts` has one more entry than there are items, which is where a next one would start. So a gap
// that opens after i items begins at `starts[i]`, whatever its size.
pub type Track { starts: List<Int> }
  claim @starts.size >= 1

pub fn Track.of<K: Key + Copy + Owned>(items: [Item<K>], spacing: Length) -> Track {
  claim result.count() == items.size

  var starts: List<Int> = [0]
  for at, item in items { starts.push(starts[at] + item.size + spacing) }
  Track { starts }
}

pub fn Track.count(self) -> Size { @starts.size - 1 }

pub fn Track.start(self, index: Size) -> Int { @starts[index] }

// The length of all the items, with the spacing that follows each.
pub fn Track.length(self) -> Int { @starts[@count()] }
