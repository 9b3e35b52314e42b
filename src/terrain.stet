// The shape of the land: how far each contour lies above the others, before any label is read.

// What the drawing says about one loop. Its parent is the innermost loop around it.
pub data Outline { parent: Int?, is_hollow: Bool }

pub data Contour {
  parent: Int?,
  is_hollow: Bool,
  group: Int,  // The outermost contour around this one, or itself.
  level: Int,  // In intervals. The open ground beside the group is between levels 0 and 1.
}

pub type Terrain { pub readonly contours: List<Contour> }
  claim every at in 0..@contours.size { follows_its_parent(@contours, at) }

// The map reader's rule for how a contour's height follows from the one around it.
spec fn follows_its_parent(contours: [Contour], at: Int) -> Bool {
  require 0 <= at < contours.size

  inner = contours[at]
  parent = inner.parent else {
    // From the open ground, the next line up is at level 1, and the next one down is at level 0.
    return inner.group == at and inner.level == if inner.is_hollow { 0 } else { 1 }
  }

  if not (0 <= inner.group <= parent < at) { return false }
  outer = contours[parent]
  rise = if outer.is_hollow != inner.is_hollow { 0 } else if inner.is_hollow { -1 } else { 1 }
  inner.group == outer.group and inner.level == outer.level + rise
}

pub fn Terrain.of(outlines: [Outline]) -> Terrain {
  require every at in 0..outlines.size {
    if outlines[at].parent is some(parent) { 0 <= parent < at }
  }

  claim result.contours.size == outlines.size
  claim every at in 0..outlines.size {
    result.contours[at].parent == outlines[at].parent
      and result.contours[at].is_hollow == outlines[at].is_hollow
  }

  var contours = List<Contour>()
  for at, outline in outlines {
    var group = at, floor = 0
    if outline.parent is some(parent) {
      group = contours[parent].group
      floor = contours[parent].inner_floor()
    }

    level = if outline.is_hollow { floor } else { floor + 1 }
    contours.push(Contour { parent: outline.parent, is_hollow: outline.is_hollow, group, level })
  }

  Terrain { contours }
}

// The ground just inside the contour is between this level and the next one up.
pub fn Contour.inner_floor(self) -> Int {
  if @is_hollow { @level - 1 } else { @level }
}
