// The proof that the lines which a route meets add up to the climb that's counted from its ground.
part of logbook

spec fn are_entries_for(entries: [Entry], meetings: [Meeting], interval: Int) -> Bool {
  entries.filter_map(entry => entry.meeting) == meetings
    and (any entry in entries { entry.rise is none }) == has_blind_leg(meetings)
    and column_total(:uphill, entries) == met_total(:uphill, meetings, interval)
    and column_total(:downhill, entries) == met_total(:downhill, meetings, interval)
    and every entry in entries {
      if entry.meeting is some(meeting) {
        entry.rise is some(rise) and rise == meeting.halves * interval
      }
    }
}

spec fn met_total(way: Way, meetings: [Meeting], interval: Int) -> HalfMetres {
  halves_met(way, meetings) * interval + in_half_metres(metres_between(way, meetings))
}

spec fn halves_met(way: Way, meetings: [Meeting]) -> HalfIntervals {
  meetings.sum(meeting => way.share(meeting.halves))
}

spec fn metres_between(way: Way, meetings: [Meeting]) -> Metres {
  last = meetings.size - 1
  if last < 1 { return 0 }
  so_far = metres_between(way, meetings[..last])
  (some(from), some(to)) =
    (meetings[last - 1].line.datum, meetings[last].line.datum) else return so_far
  so_far + way.share(to - from)
}

proof fn runs_are_in(runs: [Meeting], spots: [Spot], end: Int) {
  require are_the_runs(runs, spots, end)
  claim every run in runs { 0 <= run.first < end and spots[run.first].line == run.line }

  claim every at in 1..runs.size { runs[at - 1].first < runs[at].first }

  if runs.last() is some(latest) { runs_are_in(runs[..runs.size - 1], spots, latest.first) }
}

proof fn runs_add_up(way: Way, runs: [Meeting], spots: [Spot], interval: Int) {
  require spots.size > 0, walk.is_unbroken(spots), are_the_runs(runs, spots, spots.size)
  claim met_total(way, runs, interval) == walk.counted(way, spots, interval)

  runs_add_up_to(way, runs, spots, spots.size)
}

// While the route is on a line, the walker's tally still lacks that line's rise.
proof fn runs_add_up_to(way: Way, runs: [Meeting], spots: [Spot], end: Int) {
  require spots.size > 0, 0 <= end <= spots.size
  require walk.is_unbroken(spots), are_the_runs(runs, spots, end)
  decreases end

  spec is_on_line = end > 0 and spots[end - 1].line is not none
  spec due = if is_on_line {
    spots[min(end, spots.size - 1)].halves - walk.footing(spots, end)
  } else {
    0
  }

  claim halves_met(way, runs) == walk.halves_walked(way, spots, end) + way.share(due)
  claim metres_between(way, runs) == walk.metres_unseen(way, spots, end)
  claim runs.last()?.line.datum == walk.latest_datum(spots, end)

  if is_on_line {
    latest = runs[runs.size - 1]
    runs_add_up_to(way, runs[..runs.size - 1], spots, latest.first)
    a_run_counts_once(way, latest, spots, end)
  } else if end > 0 {
    runs_add_up_to(way, runs, spots, end - 1)
  }
}

proof fn a_run_counts_once(way: Way, run: Meeting, spots: [Spot], end: Int) {
  require run.is_run_in(spots), run.first < end <= run.last + 1
  decreases end
  claim walk.footing(spots, end) == walk.footing(spots, run.first)
  claim walk.halves_walked(way, spots, end) == walk.halves_walked(way, spots, run.first)
  claim walk.metres_unseen(way, spots, end) == walk.metres_unseen(way, spots, run.first + 1)

  if end > run.first + 1 { a_run_counts_once(way, run, spots, end - 1) }
}
