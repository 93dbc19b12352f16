// Where items start when they're laid end to end.
import ./geometry { Length }
import ./lanes { Item, length_of }

// `starts` has one more entry than there are items, which is where a next one would start. So a gap
// that opens after i items begins at `starts[i]`, whatever its size.
pub type Track { starts: List<Int> }
  claim @starts.size >= 1 and @starts[0] == 0
  claim every later in 0..@starts.size {
    every earlier in 0..later { @starts[earlier] < @starts[later] }
  }

pub fn Track.of<K: Key + Copy + Owned>(items: [Item<K>], spacing: Length) -> Track {
  claim result.measures(items, spacing)

  var starts: List<Int> = [0]
  for at, item in items { starts.push(starts[at] + item.size + spacing) }
  Track { starts }
}

pub fn Track.count(self) -> Size { @starts.size - 1 }

pub fn Track.start(self, index: Size) -> Int { @starts[index] }

// The length of all the items, with the spacing that follows each.
pub fn Track.length(self) -> Int { @starts[@count()] }

// How many items come before the gap that would start nearest to `position`. A tie goes to the
// earlier gap.
pub fn Track.nearest(self, position: Int) -> Size {
  claim result <= @count()
  claim every start in @starts {
    (@starts[result] - position).abs() <= (start - position).abs()
  }

  after = @starts.partition_point(start => start < position)
  if after == 0 { return 0 }
  if after == @starts.size { return @count() }
  if position - @starts[after - 1] <= @starts[after] - position { after - 1 } else { after }
}

// As a pointer travels one way, or a lane scrolls one way under it, the gap never turns back.
pub proof fn nearest_never_turns_back(track: Track, earlier: Int, later: Int) {
  require earlier <= later

  claim track.nearest(earlier) <= track.nearest(later)
}

// The track is the one for these items.
pub spec fn Track.measures<K: Key + Copy + Owned>(self, items: [Item<K>], spacing: Int) -> Bool {
  @starts.size == items.size + 1
    and every index in 0..=items.size { @starts[index] == length_of(items[..index], spacing) }
}
