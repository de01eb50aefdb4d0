// Copies the anchors' receipts out of the index's parts, for a range of anchors at a time.
part of index

// The receipts of the anchors `first..end`. A staple's are always at hand, so it has no extracts.
pub type Anchors { first: Size = 0, pub readonly end: Size = staples, extracts: List<Extract> = [] }

pub spec fn Anchors.are_from(self, index: Index) -> Bool {
  @extracts.size <= index.parts.size and every anchor: Product {
    if @first <= anchor < @end and anchor >= staples { index.are_extracts(@extracts, anchor) }
  }
}

pub fn Anchors.new() -> Anchors {
  claim every index: Index { result.are_from(index) }

  Anchors {}
}

// Makes sure that they include this anchor. It costs least if they're asked for in order.
pub fn Anchors.reach(edit self, index: Index, anchor: Product) {
  claim if index.is_sound() and (old self).are_from(index) { @are_from(index) }

  if anchor < staples or @first <= anchor < @end { return }

  end = index.end_of_range(anchor)
  (@first, @end) = (anchor, end)
  @extracts.grow_to(index.parts.size, Extract())
  @extracts.parallel_each((at, edit extract) => {
    invariant if index.is_sound() {
      every i in 0..at {
        every other: Product {
          if anchor <= other < end {
            i < index.parts.size
              and @extracts[i].holds(other, index.parts[i].kept, index.layout.width())
          }
        }
      }
    }

    if index.layout.is_wide {
      extract.refill<4>(index.parts[at], anchor, end)
    } else {
      extract.refill<2>(index.parts[at], anchor, end)
    }
  })
}

// A range takes about as much memory as the parts, which are read once for each. With less, reading
// them would take most of the time.
fn Index.end_of_range(self, first: Product) -> Size {
  width = if @layout.is_wide { 4 } else { 2 }
  var room = @parts.sum(part => 8 * part.columns.size + part.lists.size) * 3 / 4
  for anchor in Int(first)..@counts.size {
    if room < 0 { return anchor }
    room -= 8 * @counts[anchor]
      + width * (@demands[anchor].listed + part.run_products * @parts.size)
  }

  @counts.size
}
