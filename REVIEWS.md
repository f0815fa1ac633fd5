# Reviews

## 2027-01-09, of cabe9ca

One small bug. I found no lost sighting, no panic, and no wrong coordinate apart from the gaps below.

The inputs here use a new job at the default tolerance, with these markers. `CHECK` stands for the
two lines `check A 0 90 30 1.5` and `check B 90 90 40 1.5`.

```text
marker A 100 230 50
marker B 140 200 50
marker C 100 170 50
```

### Bug: two identical checks are said to disagree, and measuring again never helps

Record `CHECK`, which solves setup 1. Then say that the power fails, and the tripod twists by 0.02
degrees. Run `record` again with this, and export:

```text
check A 0.02 90 30 1.5
check B 90.02 90 40 1.5
point far 180.02 90 100 1.5
check A 0.02 90 30 1.5
check B 90.02 90 40 1.5
```

**What it did.** The last reply is `The instrument hasn't moved. 1 point to measure again. Setup 1
continues.`, and remeasure.csv has `far,the checks before and after it disagree`. Measuring `far`
again, with another such check, gives the same. After `moved`, the same five lines confirm it, but
nothing tells the operator so.

**The right answer.** NOTES.md says that two checks agree about a point if they put it in the same
place, and these two have the very same readings. So that reason is false. It's right not to map the
point from setup 1, which would put it 35 mm out. But it should either be confirmed from a new setup,
or be listed with a true reason, which shows that it takes a new setup to measure it.

### For the owner to decide

I saw each of these. They follow README.md and NOTES.md, but could hurt a user.

1. **A space in a point's name can put a wrong point on the map.** `point muro 3 180 90 10 1.5` is read
   as `muro`, with each number in the wrong field and the note `1.5`. It's confirmed 10 m out in plan
   and 98.5 m too low, with no warning. So is a prism height typed as `1 5`, by 0.5 m. Should a note
   that begins with a number get a warning?
2. **A name that's used twice takes the first point off both lists.** Confirm `point 1 … wall`, and
   in the next run measure `point 1 … stair`, as an instrument that numbers from 1 each day would. The
   reply says `This supersedes record 7`, but the export has no trace of the wall, 11 m away. Should
   a confirmed point that's replaced by a distant one be listed?
3. **Two markers can confirm points that are far out.** With B entered as `140.6 200.8 50`, a point
   10 m away is confirmed 0.8 m out. With two markers 1.1 m apart and 30 m away, an error of only
   15 mm in one puts a point at 100 m out by 1.8 m. Should a point that far beyond its markers get a
   warning?
4. **`promote` shields all of a check's points from its next marker.** Measure two points, and enter
   `CHECK` and `check C 181 90 30 1.5`, which is 524 mm out. Both are withdrawn. With a `promote` of
   one before C, both stay on the map, though the reply still says that the markers disagree.
5. **A journal that's cut at the end of a line opens with no warning,** as a partial copy might. When
   the lost line was that sighting of C, the point that it had withdrawn was exported as confirmed.
6. **A mistyped marker hides a knock.** `check c 190 90 30 1.5` is 10 degrees out, but is "not used".
   If the tripod is put back, the next `CHECK` confirms the waiting points.
7. **A check can fail though every marker fits the setup.** With A and B read 16 mm low and C 16 mm
   high, the reply is `The markers disagree, by up to 21.3 mm`, and the check's points are lost.

### What I tried

- 1,500 random days with a pretend instrument: both faces, knocks, moves, true and false `stayed`,
  and restarts, on `ground` and `utm`. All 4,165 confirmed points were within 1.2 mm of the truth, and
  each name was in just one list. A late correction and a late grid gave the same two lists.
- Cutting a journal at every byte, and damaging every byte. Replacing, editing, moving and removing it
  under a recorder, and reaching it through links. A write that fails, closed and full standard
  streams, and piping the journal and the replies back in.
- A second recorder, and corrections, grids and `status` beside a busy one.
- Odd numbers and the limits of each, every Latin-1 character from A0 in a note in both encodings,
  formulas and quotes in the export, and exports onto folders and links that exist.
- A million points, 50,000 setups, a check of 1,000 markers, and 100 `stayed`s with 100,000 points
  waiting. No command took over 2.2 s. A note of 100 MB was saved and read back in 6 s.

I didn't try real power cuts.

### What's called proved

In a scratch copy, each of these slips left all 148 claims proved, and the tests caught it. README.md
now says that both jobs are only tested.

- A new point doesn't end the check before it, so a later bad marker withdraws that check's points.
- The journal saves a `stayed`, `marker`, `correct` or `grid` that the rules turn down.

## 2027-01-09, of 8c791ca

A second review of the same code, so the bug and the gaps above are still open. I found one more bug,
which takes an unusual step to reach. The markers and `CHECK` are as above.

### Bug: a second recorder gets in, and a point is confirmed 50 m out

Start `survey site record`, enter the markers, and leave it running. Put a copy in the job's place, as
restoring a fresh backup would: `mv site site.old; cp -a site.old site`. Start `survey site record`
again, for a second instrument at E 140 N 230. Enter these in turn, and export:

| Recorder | Lines |
|-|-|
| second | `check A 270 90 40 1.5`, `check B 180 90 30 1.5`, `point first 0 90 5 1.5` |
| first | `CHECK`, `point wall 180 90 10 1.5` |
| second | `point stair 0 90 10 1.5` |
| first | `CHECK` |

**What it did.** Both recorders saved to the one journal, and exited with 0. The last reply is `The
instrument hasn't moved. 2 points confirmed.` confirmed.csv has `stair` at E 100 N 210, placed from the
other instrument's setup. It's really at E 140 N 240. The same happens with no replacing, if the second
recorder runs on a hard-linked copy, made by `cp -al site copy`.

**The right answer.** README.md says that only one recorder can run on a job, and rule 2 that a point's
checks are of the same setup. So either the second recorder is refused, as it is without the copy, or
the first stops because its journal was replaced.

### For the owner to decide

I saw each of these. They follow README.md and NOTES.md, but could hurt a user. The numbers go on from
those above.

8. **Errors grow along promoted markers, with no warning.** I ran 20 setups over 1 km, each solved from
   two points 30 m apart that the one before had promoted. The noise was 5 seconds, 2 mm in distance
   and 1 mm at the prism. In 100 runs every point was confirmed at 20 mm, and the worst was typically
   0.28 m out, and once 0.87 m. Should the export show how far a setup is from an entered marker?
9. **Two markers' names can be swapped unnoticed,** if they're at about the same height. With
   `check B 0 90 30 1.5` and `check A 90 90 40 1.5` as both checks, `point wall 180 90 10 1.5` is
   confirmed 64 m out, and B fits "off by 0.0 mm". README.md's warning is only of a wrongly entered one.
10. **An angle written as degrees.minutes-seconds is read as decimal degrees.** `180.3000`, meant as
    180:30:00, confirms a point at 50 m that's 175 mm out. Checks at whole degrees can't show it.
11. **One damaged byte can stop a whole job, or bring back a rejected point.** In the note of an
    earlier record, it stops even `export`. In a last record that failed a check by 5 m, it gives a
    warning about the line, and the next `CHECK` confirms the point that had been rejected.
12. **A lost newline hides a sighting in a note.** `point wall 180 90 10 1.5 top course check C 190 90
    30 1.5` is one point, which is then confirmed, though C is 5 m out. An adapter that ends lines with
    only a carriage return gets no reply and saves nothing, for as long as it stays connected.
13. **A promoted marker that's been corrected can never follow its point again.** Promote P, `correct`
    it to the same place, and then raise A and B by 1 m. The exported P rises and marker P doesn't, so
    it fails its next check. `promote P` is refused, and `status` doesn't show that P is fixed.
14. **Two replies understate what happened.** After `CHECK`, a point and `moved`, `correct B 140 200 51`
    answers only `Recalculated 0 setups.` But it has removed setup 1, so `stayed` brings nothing back.
    And a move of 50 m without `moved`, before a setup's first point, is answered `Refined setup 1`.
15. **The earth's curve passes the tolerance at about 500 m.** A point 1 km away is confirmed 68 mm too
    low. Should so long a sighting get a warning?
16. **A sighting can wait unsaved.** After 200 `correct` commands beside an idle recorder, on 100,000
    points, its next sighting took 12 s, though the job opens in 0.1 s. And after Ctrl-S at the
    terminal, it saves one line and then no more. It calls none of the others saved.

### What I tried

- 600 noisy days with promotions, corrections, knocks and restarts, recorded by five earlier versions
  and opened by this one. Those from 3303dce on, which is when rule 8 was asked for, had the same two
  lists. Older ones can differ, as the rules of a check have been mended since.
- On the same days, `moved` and `stayed` after points, with grids between, and a correction that's
  undone. Neither changed a list.
- 2,625 runs of `init`, `record`, `correct` and `export`, with an error or a kill at each call in turn
  that opens, reads, writes, syncs or renames a file.
  None lost a saved line, or left half a correction or half an export. One failed `fstat` in
  `export` was reported as "needs a folder that's new", with exit code 1 and not 3.
- A real terminal: Ctrl-C, Ctrl-D inside a line, arrow keys, a hang-up, stopping and going on, and
  non-blocking input. A socket that's reset inside a line, a lock held for 70 s, and a minute's idling.
- Every Unicode character beyond ASCII in a note. Folders with Latin-1, line breaks or a command's name,
  and `correct` with negative numbers and names that look like options.

I didn't try real power cuts, or a FAT or network disk.
