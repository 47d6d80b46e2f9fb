# Notes

## Open questions
None.

## Rules that must always hold
1. With any tolerance, the layers at a spot add up exactly to the distance from the liner to the latest surveyed surface, which a floor never moves. If that's below the liner, there are none.
2. Recorded digging takes the newest layers first, and leaves what's under the cut as it was.
3. Settling only thins layers. It never thickens, reorders or redates one.
4. A drop is digging only if the records have digging at that spot, between the two surveys that show the drop.
5. A layer's dates run from the last survey that saw the spot to the one that found the layer, so a missing survey widens them.
6. What I read is the spot and the layer under my cursor, at any zoom.
7. A file that's certainly damaged, or doesn't line up with the liner, is refused. One that looks damaged but could be whole gets a notice and is drawn.
8. Wherever a drop is steep, or a record with no floor may hide a refill, the log warns me. A notice or a warning never changes the layers.
9. On a screen 80 wide and at least 10 high, I can read all of a spot's warnings and its selected layer.
10. Once a spot is surveyed on or after a record's last day, no waste that was found before that day is left above its floor.
11. A record never takes waste from below its floor.
12. A site with no floors and no tolerance has exactly the layers and warnings that it had before records could have a floor, except as rule 15 says.
13. With no tolerance, or one of 0, each survey counts at its own height.
14. The height that counts for a survey is never further from its own than the tolerance.
15. A warning of newer waste names the latest survey that calls for one.

## Other rules
- The latest survey that saw a spot counts at its own height, unless the earlier ones left no waste and it's below the liner, within tolerance. Then it counts at the liner.
- An earlier survey that's no further than the tolerance from the top of the waste that those before it left, or from the liner while there's none, counts as having found that height. Any other counts at its own. It's compared with that top before any digging is cut from it, and never with a floor.
- Every other rule goes by the heights that counted. A survey that's within tolerance has still seen the spot.
- The tolerance is rounded to 0.001 before it's checked to be from 0 to 2, so 2.0004 is taken as 2. A bad one exits with 2.
- A survey counts as taken at the end of its day, so digging on that day explains a drop that it shows, and not one that the next shows.
- Settling takes the same fraction from every layer. Settling under new fill can't be told from less fill, so only the net change between two surveys counts.
- A record with no floor cuts down to the later of the two surveys that it falls between, with no part of the drop left to settling. So a hole that's refilled between them can't be seen, and the refill keeps the older dates.
- A floor counts as reached on its record's last day. The first survey that sees the spot on or after that day cuts the layers that the previous one left, down to the floor or the liner. If it's higher than what's left, the difference is one new layer, and if it's lower, the rest is settling.
- A survey during the digging, before its last day, finds no refill from that record. Its drop is digging as far down as the floor, and settling below that.
- Where several records fall between two surveys of a spot, the deepest cut wins, whatever their order.
- A layer is marked "refill", after any "gap", if a floor took waste at the survey that found it. The mark lasts as long as the layer, and the section draws it like any other of its date.
- `h` gives each survey's own height, each part of the change that counted, and the floor of each record that it names. It says "within tolerance" only where a different height counted.
- A spot has at most one warning of newer waste. Only a record with no floor gives one, and it goes by the two surveys' heights, even if another record there has a floor. A survey calls for "Dug with no drop" if digging is recorded over waste and it found no drop, and for "Dug by" if it found a drop, and still found waste. The warning stays until a later survey calls for either kind.
- A height below the liner counts as no waste, and never as missing. So it erases the layers under it, and the spot has a warning.
- A drop is steep if the part of it that counts as settling is more than a quarter of the waste that any digging left, and is more than 2.000 in either unit. It's measured no lower than the liner. The warning names the survey that showed the latest one, and stays whatever is found later.
- A record covers a cell if the cell's center is in its rectangle or on the edge. Going to a point on the line between two cells takes the one to its east or north. Within a millionth of a unit counts as on an edge or a line.
- Waste that a spot's first survey finds has no earliest date, and reads "by" that survey. To give it one, add a copy of the liner as a survey on the day that the site opened.
- A layer is marked "gap" if a survey that's in the folder missed the spot. A year with no file widens the dates too, but has no mark.
- If the latest survey missed a spot, its surface is the last one seen there, with a warning. There's also a warning if digging is recorded after that survey, with or without a floor.
- Heights and floors are rounded to 0.001 of the unit, and have to be within a million units of zero. Settling rounds each boundary to 0.001, so a layer that thin may vanish.
- The spaces around a heading include tabs and no-break spaces, and one that's only spaces is no heading. Two columns that aren't read, such as `crew` and `Crew`, are only refused if their headings are exactly the same.
- A floor may have spaces around it, and one that's only spaces is blank. Any other value that isn't a height is refused, with its line.
- A record gets a notice that its floor may be a depth if it covers cells that have a liner, and the floor is below the liner at all of them. The floor is still used.
- A grid with no NODATA_value uses -9999, and `nan` is always missing.
- Grids line up if they're within a hundredth of a cell at every edge, and their cells' sizes differ by no more than that over the survey's longer side. They're never resampled, and a survey that doesn't overlap the liner's grid is refused.
- A liner whose cells are smaller than 0.001 is refused, as it may be in degrees. Nothing else checks that coordinates are in the heights' unit.
- The liner's notice of a step says how large the step is. A cell with no liner makes no step, and a cell that no survey covers still can.
- A refused site prints the file and the reason, and exits with 1. So does one with no surveys, or two on one day.
- A notice at the start names a missing digging.csv, a record that covers no cell, a quote that may have swallowed a record, a grid or a digging.csv that may be cut off in its last line, and a site's folder that can't be listed.
- A survey that's dated more than one day after today loads like any other, with a notice at the start. Today is the date in UTC. A record gets no such notice, since digging may be planned.
- A grid's rows may wrap. But if it has as many lines of heights as ncols or nrows, there's a notice unless each is one row.
- A spot is a whole cell, with no interpolation, and its coordinates are its center's, to three decimals. So on cells of exactly 0.001, two neighbors may share a name. Sections follow the grid's rows and columns.
- A step is one cell, or about a hundredth of what's shown if that's more. Zoom doubles up to 256x, where a step is always one cell.
