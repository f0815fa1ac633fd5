# Notes

## Open questions about the spec
None.

## Rules that must always hold
1. A sighting that the recorder said it saved is never changed or lost, even if the power fails or I
   change the grid.
2. A point is on my map only if a check before it and a check after it agree within tolerance, for
   the same setup, and no check failed between them.
3. After a restart, no new point is trusted until fresh marker sightings say where the instrument is.
4. A correction or a change of grid reaches all the coordinates that depend on it, or none, even if
   the power fails. So no export mixes old coordinates with new ones.
5. Every point that I measured is either on the map or on the list to measure again, and never both.
6. A sighting is saved and judged the same whether its note is in UTF-8 or Latin-1.
7. A marker that my setup shows in place is never named as the one that's out.
8. Every existing job opens with the same points in the same places.
9. The same saved lines give the same map whether I chose the grid first, last, or after trying others.
   So going back to `ground` gives just the map that I'd have had without any grid.
10. A `moved` that I take back costs me none of the points that were waiting.
11. Sightings from two recorders running at once never mix in one journal.
12. Using a name again never takes a confirmed measurement out of the export.

## Other rules that a user would notice

### Checks and setups
- A check takes the latest sighting of each marker since the last point, `moved` or restart. Two of
  its markers have to be over 50 tolerances apart on the map, which is 1 m by default.
- One marker out of place fails a check at once, whether it's sighted first or last. A later check
  never makes up for that, since somebody may have knocked the tripod and put it back. If the markers
  then agree with each other, that's a new setup.
- Two markers solve a move. So one that's misread across the line to the other, or a knock between
  the two, can solve a setup where the tripod never stood. Its points are still held to the next
  check, which may cost all of them.
- Sighting a marker again that was in place begins another pass over the check's markers. Those that
  an earlier pass saw in place don't count toward the two that it takes to solve a move.
- A setup's position comes from the check that solved it. Later checks only confirm it.
- A sighting of an unknown marker is saved, and isn't used even if that marker is entered later.
- When markers disagree, two that are out by the same distance to 0.1 mm are tied. After a `moved`
  that isn't taken back, there's no setup to judge them by. A reply that names none gives the largest
  miss from the instrument's position that fits them all best.

### Points
- Two checks agree about a point if they put it in the same place, within the tolerance. So a far
  point can fail where a near one passes.
- A check judges its points afresh at each further marker, until it fails or there's a point,
  `promote`, `moved` or restart. That can withdraw a point, but never brings one back or changes the
  reason that it was rejected for. So the same three sightings can confirm a distant point in one
  order, and reject it in another.
- A marker that the check has already seen in place withdraws nothing: if it's now out, the knock came
  after the check. But moving the tripod without `moved` costs the points that were just confirmed,
  if the next marker is new to the check.
- The advice to enter `moved` comes only with the sighting that rejects a point, and never with a
  correction or a grid.
- A point with no check before it is saved, and listed to measure again. So is one that's still
  waiting at an export, though a later check can confirm that one.
- Using a name again takes the earlier measurement off the map, even if the new one is never
  confirmed. An earlier one that was only waiting isn't in replaced.csv, even if the next check
  passes. The record order of that file goes by `record`, and not by `replaced_by`.
- `stayed` leaves me with the points and the setup that I'd have had without the `moved`, and no
  surer of them. So a correction or a grid in between holds for them too, and after a failed check or
  a restart I have to sight two markers before I measure (rules 2 and 3). The one difference is that
  the next marker begins a new check, so it can't withdraw the last one's points or refine the setup
  that it solved. Any saved `check` or `point` makes it too late for `stayed`, even a `check` of an
  unknown marker, and a refused line doesn't.

### Corrections and grids
- A correction or a grid can reject waiting points, or set rejected ones waiting again, and its reply
  counts each of those.
- For that reply, a setup whose scale alone changes counts as recalculated. A job is ready for points
  if its saved lines leave it so, whether or not a recorder is running. A restart ends that, and so
  does a `moved`, even while it can still be taken back. Only the command's own reply has the news,
  and not a recorder that's beside it.
- A promoted marker follows grids, and corrections to the markers behind it, but not later
  measurements of its point. If one of those means that the point wasn't confirmed when it was
  promoted, sighting it fails a check until it's promoted again. Correcting the marker itself leaves
  the exported point as it was measured.
- Choosing the same grid again is saved. `grid 1` has the map of `ground`, but `status` shows it as a
  fixed scale. Zeros after a fixed scale's eighth decimal are ignored.
- Whether a marker fits a setup goes by the setup's scale, and whether a check's markers agree goes by
  the check's own. A point is mapped at its setup's scale, and each of its checks places it at theirs.
- On `utm`, it's the mean east and the mean height that stop at UTM's limits, and not each marker's.
  A scale that's exactly halfway between two eighth decimals rounds up.
- UTM's limits apply to a marker as it's now corrected, and to a promoted one only if it has been
  corrected. They don't apply to a north. A `marker` whose name is taken, or a `correct` of no marker,
  is refused for that first.
- Any saved `grid` ends the reminder about UTM, even `grid ground`. A refused one doesn't.

### Input
- A line with a bad number, or a control character in a name or a note, is refused: it isn't saved,
  and fails no check.
- A line ends in LF or CR LF. One with a carriage return or a form feed inside it is refused whole. So
  is a last line with no newline, since its last number may have been cut short.
- A number at the start of a point's note is reported before any other mistake in its name or reading.
  Only ASCII digits make one, and `1e3`, `1,5`, `1.2.3` and `12:30` aren't numbers there.
- A stray byte from 80 to 9F is spelled out like any other, and isn't a control character.
- Only one byte-order mark is ignored on a line. Any other U+FEFF is an ordinary character.
- A name is compared as it was read, so `peña` in UTF-8 and `pe\xF1a` from Latin-1 are two names. To
  `correct` the second on the command line, spell it out as `status` shows it.

### Exports and the journal
- In the export, a name or a note that a spreadsheet could take for a formula gets a `'` in front.
- A bearing in the export is under 360, so one that rounds to 360 is 0.00000.
- The recorder stops if the disk fails.
- A recorder finds out that another has started on its journal only when it next has something to
  save. It stops then, even if the other saved no sighting or has ended. The other's start is an
  ordinary restart, so its first check judges the points that were waiting.
- Before a run adds to a journal that another wrote last, it adds a blank line. If the last record
  reaches a new 4 KB block, it fills that block with spaces, and repeats the record after it.
- A torn line in the journal stays there, unused, and each command warns of it. Damage to the last
  record looks the same. Damage to an earlier one is reported with that record's number, so long as
  the number of some later record can still be read.
