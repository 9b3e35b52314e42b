// The numbers in a route's key: the rows of its table, and its totals.
part logbook_sums

import ./crossings { Meeting, are_the_runs, unseen_rise }
import ./page { Interval }
import ./units { HalfIntervals, HalfMetres, Metres, halves_per_metre, in_half_metres }
import ./walk { Climb, Spot, Way }

// One row of the table. Its rise is none if that's unknown.
pub data Entry {
  meeting: Meeting?,  // This is none for the open ground between two groups.
  rise: HalfMetres?,
}

// The totals are counted from the ground, and the entries from the lines.
pub type Logbook {
  pub readonly meetings: List<Meeting>,
  pub readonly entries: List<Entry>,
  pub readonly climb: Climb,
}
  // Every meeting has one row, in order.
  claim @entries.filter_map(entry => entry.meeting) == @meetings
  claim every at in 1..@meetings.size { @meetings[at - 1].first < @meetings[at].first }

  // The totals are what the rows add up to.
  claim @climb.ascent == column_total(:uphill, @entries)
  claim @climb.descent == column_total(:downhill, @entries)

pub spec fn column_total(way: Way, entries: [Entry]) -> HalfMetres {
  entries.sum(entry => way.share(entry.rise else 0))
}

spec fn has_blind_leg(meetings: [Meeting]) -> Bool {
  any at in 1..meetings.size {
    (from, to) = (meetings[at - 1].line, meetings[at].line)
    from.group != to.group and (from.datum is none or to.datum is none)
  }
}

pub fn Logbook.of(spots: [Spot], interval: Interval) -> Logbook {
  require spots.size > 0
  proved require walk.is_unbroken(spots) and walk.has_one_datum_per_group(spots)
  claim result.climb.ascent == walk.counted(:uphill, spots, interval)
  claim result.climb.descent == walk.counted(:downhill, spots, interval)
  claim are_the_runs(result.meetings, spots, spots.size)
  claim every entry in result.entries {
    if entry.meeting is some(meeting) {
      entry.rise is some(rise) and rise == meeting.halves * interval
    }
  }

  // A climb is unknown exactly if the route goes between two groups, and lacks a height for either.
  claim (any entry in result.entries { entry.rise is none }) == has_blind_leg(result.meetings)

  meetings = crossings.meetings(spots)
  proof runs_are_in(meetings, spots, spots.size)
  proof runs_add_up(:uphill, meetings, spots, interval)
  proof runs_add_up(:downhill, meetings, spots, interval)
  entries = entries_for(meetings, interval)
  Logbook { meetings, entries, climb: walk.climb_over(spots, interval) }
}

fn entries_for(meetings: [Meeting], interval: Interval) -> List<Entry> {
  proved require every a in meetings {
    every b in meetings {
      if a.line.group == b.line.group { a.line.datum == b.line.datum }
    }
  }

  claim are_entries_for(result, meetings, interval)

  var entries = List<Entry>()
  for at, meeting in meetings {
    invariant are_entries_for(entries, meetings[..at], interval)

    unseen = if at == 0 { some(0) } else { unseen_rise(meetings[at - 1].line, meeting.line) }
    if unseen != 0 {
      entries.push(Entry { meeting: none, rise: unseen.map(metres => halves_per_metre * metres) })
    }

    entries.push(Entry { meeting, rise: meeting.rise(interval) })
  }

  entries
}

// This is false if the totals leave out open ground whose climb is unknown.
pub fn Logbook.is_complete(self) -> Bool { @entries.all(entry => entry.rise is not none) }
