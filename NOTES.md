# Notes

## Open questions about the spec
- **Which instrument?** The spec names none, so the recorder reads sightings as lines of text, which
  a person types or an adapter pipes in.
- **What does it mean for two checks to "agree"?** Here a check is a sighting of two or more markers,
  which is enough to say where the instrument stands. Two checks agree about a point if they put it
  in the same place, within the tolerance. So a far point can fail where a near one passes.
- **Can a later check make up for a failed one?** Here it can't, since somebody may have knocked the
  tripod and put it back. The points that were waiting have to be measured again.
- **Is the map a local grid?** It's taken to be flat and at ground scale, with no allowance for a
  projection or the earth's curve. Markers in UTM would need a scale factor, most of all in the Andes.

## Rules that must always hold
1. A sighting that the recorder said it saved is never changed or lost, even if the power fails.
2. A point is on my map only if a check before it and a check after it agree within tolerance, for
   the same setup, and no check failed between them.
3. After a restart, no new point is trusted until fresh marker sightings say where the instrument is.
4. When I correct a marker, all the coordinates that depend on it change together, or none does.
5. Every point that I measured is either on the map or on the list to measure again, and never both.
