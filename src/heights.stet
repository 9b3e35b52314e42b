// Deduces the contours' heights from the labels. Here, a given height counts as one more label.
import ./grid { Cell }
import ./page { Interval }
import ./terrain { Contour }

// Heights from the command line, in metres, by the index of their contour.
pub type GivenHeights = Map<Int, u32>

// A label, and the contour that it's on. A given height has no cell.
pub data Clue { cell: Cell?, height: u32, index: Int, contour: Contour }

// The height of level 0 in the clue's group, if the clue is right.
pub fn Clue.datum(self, interval: Interval) -> Int { @height - @contour.level * interval }

// What a group's own labels say about its datum.
type Verdict = unlabelled | agreed(Int) | disputed

pub type Conflict =
  | within_group(List<Clue>)    // All the labels of a group whose lines they don't fit.
  | between_groups(List<Clue>)  // Labels that aren't all a whole number of intervals apart.

pub data Survey {
  heights: List<Int?>,  // In metres, for each contour.
  conflicts: List<Conflict>,
  given: Set<Int>,  // The contours that were given a height, even if it's in a conflict.
}

// The height that a clue gives to a contour of its own group.
spec fn implied(clue: Clue, contour: Contour, interval: Int) -> Int {
  clue.height + (contour.level - clue.contour.level) * interval
}

spec fn contradict(a: Clue, b: Clue, interval: Int) -> Bool {
  if a.contour.group == b.contour.group {
    b.height != implied(a, b.contour, interval)
  } else {
    a.height % interval != b.height % interval
  }
}

spec fn fits_its_group(clue: Clue, clues: [Clue], interval: Int) -> Bool {
  every other in clues {
    if other.contour.group == clue.contour.group { not contradict(clue, other, interval) }
  }
}

spec fn are_together(a: Clue, b: Clue, conflicts: [Conflict]) -> Bool {
  any conflict in conflicts {
    match conflict {
      :within_group(clues) | :between_groups(clues) => clues.has(a) and clues.has(b)
    }
  }
}

pub spec fn is_listed(clue: Clue, conflicts: [Conflict]) -> Bool {
  are_together(clue, clue, conflicts)
}

// Two labels that each fit their own group still contradict each other.
spec fn groups_clash(clues: [Clue], interval: Int) -> Bool {
  any a in clues {
    any b in clues {
      contradict(a, b, interval)
        and fits_its_group(a, clues, interval)
        and fits_its_group(b, clues, interval)
    }
  }
}

// These are all the labels of one group, and no others.
spec fn is_one_group(listed: [Clue], clues: [Clue]) -> Bool {
  listed.size > 0
    and (every clue in listed {
      clues.has(clue) and clue.contour.group == listed[0].contour.group
    })
    and every clue in clues {
      if clue.contour.group == listed[0].contour.group { listed.has(clue) }
    }
}

spec fn is_justified(conflict: Conflict, clues: [Clue], interval: Int) -> Bool {
  match conflict {
    :within_group(listed) => is_one_group(listed, clues)
      and every clue in listed { not fits_its_group(clue, clues, interval) }
    :between_groups(listed) => every clue in listed {
      clues.has(clue)
        and fits_its_group(clue, clues, interval)
        and any other in listed { contradict(clue, other, interval) }
    }
  }
}

pub fn deduce(contours: [Contour], clues: [Clue], interval: Interval) -> Survey {
  claim result.heights.size == contours.size

  // Any two heights differ by a whole number of intervals.
  claim every first in result.heights {
    every second in result.heights {
      if first is some(a) and second is some(b) { (a - b) % interval == 0 }
    }
  }

  // No height is guessed, and no label is overruled.
  claim every at in 0..contours.size {
    if result.heights[at] is some(height) {
      clues.any(clue => clue.contour.group == contours[at].group) and every clue in clues {
        if clue.contour.group == contours[at].group {
          height == implied(clue, contours[at], interval)
        }
      }
    }
  }

  // A conflict within one group costs no other group its heights.
  claim if not groups_clash(clues, interval) {
    every at in 0..contours.size {
      every clue in clues {
        if clue.contour.group == contours[at].group and fits_its_group(clue, clues, interval) {
          result.heights[at] is not none
        }
      }
    }
  }

  // In a conflict between groups, none of them wins.
  claim if groups_clash(clues, interval) {
    every height in result.heights { height is none }
  }

  // A label that doesn't settle its group is listed in a conflict. So unless labels conflict, each
  // one settles its whole group.
  claim every at in 0..contours.size {
    every clue in clues {
      if clue.contour.group == contours[at].group and result.heights[at] is none {
        is_listed(clue, result.conflicts)
      }
    }
  }

  // A label is listed only with one that it contradicts, and a group's own conflict lists just its
  // own labels.
  claim every conflict in result.conflicts { is_justified(conflict, clues, interval) }

  // A conflict is reported exactly when two labels contradict each other.
  claim result.conflicts.is_empty() == every a in clues {
    every b in clues { not contradict(a, b, interval) }
  }

  // If they're in one group, they're listed together.
  claim every a in clues {
    every b in clues {
      if a.contour.group == b.contour.group and contradict(a, b, interval) {
        are_together(a, b, result.conflicts)
      }
    }
  }

  // So are those of different groups, unless one is already in a conflict within its own.
  claim every a in clues {
    every b in clues {
      if contradict(a, b, interval)
          and fits_its_group(a, clues, interval)
          and fits_its_group(b, clues, interval) {
        are_together(a, b, result.conflicts)
      }
    }
  }

  verdicts = weigh(contours.size, clues, interval)
  disputed = clues.filter(clue => verdicts[clue.contour.group] is :disputed)
  agreed = clues.filter(clue => verdicts[clue.contour.group] is :agreed(_))
  prove every clue in disputed {
    clues.has(clue) and not fits_its_group(clue, clues, interval)
  }

  prove every clue in agreed { clues.has(clue) and fits_its_group(clue, clues, interval) }
  prove every clue in clues {
    if fits_its_group(clue, clues, interval) { agreed.has(clue) } else { disputed.has(clue) }
  }

  given = Set.of(clues.filter(clue => clue.cell is none).map(clue => clue.index))
  var conflicts = conflicts_by_group(disputed)
  prove every conflict in conflicts { is_justified(conflict, clues, interval) }
  if not are_whole_intervals_apart(agreed, interval) {
    prove every a in agreed {
      any b in agreed { contradict(a, b, interval) }
    }

    prove groups_clash(clues, interval)
    conflicts.push(:between_groups(agreed))
    return Survey { heights: List.filled(contours.size, none), conflicts, given }
  }

  prove every a in agreed {
    every b in agreed { not contradict(a, b, interval) }
  }

  prove not groups_clash(clues, interval)
  prove if not disputed.is_empty() { not fits_its_group(disputed[0], clues, interval) }
  heights = contours.map(contour => height_of(contour, verdicts[contour.group], interval))
  Survey { heights, conflicts, given }
}

fn are_whole_intervals_apart(clues: [Clue], interval: Interval) -> Bool {
  claim if result {
    every a in clues {
      every b in clues { a.height % interval == b.height % interval }
    }
  } else {
    clues.size > 0 and every a in clues {
      any b in clues { a.height % interval != b.height % interval }
    }
  }

  clues.all(clue => clue.height % interval == clues[0].height % interval)
}

fn conflicts_by_group(disputed: [Clue]) -> List<Conflict> {
  claim result.is_empty() == disputed.is_empty()
  claim every conflict in result {
    conflict is :within_group(listed) and is_one_group(listed, disputed)
  }

  claim every a in disputed {
    every b in disputed {
      if a.contour.group == b.contour.group { are_together(a, b, result) }
    }
  }

  disputed.group_by(clue => clue.contour.group).values().map(clues => Conflict.within_group(clues))
}

fn height_of(contour: Contour, verdict: Verdict, interval: Interval) -> Int? {
  if verdict is :agreed(datum) { datum + contour.level * interval } else { none }
}

spec fn datum_of(clue: Clue, interval: Int) -> Int { clue.height - clue.contour.level * interval }

spec fn is_fair(verdict: Verdict, group: Int, clues: [Clue], interval: Int) -> Bool {
  match verdict {
    :unlabelled => every clue in clues { clue.contour.group != group }
    :agreed(datum) => (any clue in clues { clue.contour.group == group }) and every clue in clues {
      if clue.contour.group == group { datum_of(clue, interval) == datum }
    }
    :disputed => any a in clues {
      any b in clues {
        a.contour.group == group == b.contour.group
          and datum_of(a, interval) != datum_of(b, interval)
      }
    }
  }
}

// Returns each group's verdict, at the index of its outermost contour.
fn weigh(contour_count: Size, clues: [Clue], interval: Interval) -> List<Verdict> {
  claim result.size == contour_count
  claim every clue in clues { 0 <= clue.contour.group < contour_count }
  claim every group in 0..contour_count { is_fair(result[group], group, clues, interval) }
  claim every clue in clues {
    if fits_its_group(clue, clues, interval) {
      result[clue.contour.group] is :agreed(_)
    } else {
      result[clue.contour.group] is :disputed
    }
  }

  var verdicts = List.filled(contour_count, Verdict.unlabelled)
  for at, clue in clues {
    invariant every group in 0..contour_count {
      is_fair(verdicts[group], group, clues[..at], interval)
    }

    datum = clue.datum(interval)
    edit verdict = verdicts[clue.contour.group]
    verdict = if verdict is :unlabelled or verdict == :agreed(datum) {
      :agreed(datum)
    } else {
      :disputed
    }
  }

  verdicts
}
