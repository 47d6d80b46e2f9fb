# Notes

## Open questions
None.

## Rules that must always hold
1. With any tolerance, the layers at a spot add up exactly to the distance from the liner to the latest surveyed surface, which a floor never moves. If that's below the liner, there are none.
2. Recorded digging takes the newest layers first, and leaves what's under the cut as it was.
3. Settling only thins layers. It never thickens, reorders or redates one.
4. A drop is digging only if the records have digging at that spot, between the two surveys that show the drop.
5. A record never takes waste from below its floor. Once a spot is surveyed on or after the record's last day, no waste that was found before that day is left above the floor.
6. A layer's dates run from the last survey that saw the spot to the one that found the layer, so a missing survey widens them.
7. The height that counts for a survey is never further from its own than the tolerance. So with no tolerance, each survey counts at its own height.
8. Wherever a drop is steep, or a record with no floor may hide a refill, the log warns me, and names the latest survey that calls for that warning. A notice or a warning never changes the layers.
9. A file that's certainly damaged, or doesn't line up with the liner, is refused. One that looks damaged but could be whole gets a notice and is drawn.
10. What I read is the spot and the layer under my cursor, at any zoom.
11. On a screen 80 wide and at least 10 high, I can read all of a spot's warnings and its selected layer.

## Other rules
These are the ones that neither SPEC.md nor README.md gives.

Layers and warnings:
- Settling under new fill can't be told from less fill, so only the net change between two surveys counts.
- Settling rounds each boundary to 0.001, so a layer that thin may vanish.
- The mark "refill" comes after any "gap", and lasts as long as the layer. The section draws a refill like any other layer of its date.
- With a tolerance, a survey is compared with the top of the waste before any digging is cut from it, and never with a floor.
- A warning of newer waste goes by the two surveys' heights, even if another record there has a floor.
- A steep drop is measured no lower than the liner.
- A height below the liner is never taken as missing, so it erases the spot's layers. Its warning names the latest such survey.

Spots and the cursor:
- A spot is a whole cell, with no interpolation, and its coordinates are its center's, to three decimals. So on cells of exactly 0.001, two neighbors may share a name. Sections follow the grid's rows and columns.
- A record covers a cell if the cell's center is in its rectangle or on the edge. Going to a point on the line between two cells takes the one to its east or north. Within a millionth of a unit counts as on an edge or a line.
- The cursor's step is one cell, or about a hundredth of what's shown if that's more. Zoom doubles up to 256x, where a step is always one cell.

Reading a site:
- Heights and floors are rounded to 0.001 of the unit, and have to be within a million units of zero.
- The tolerance is rounded before its range is checked, so 2.0004 is taken as 2. A bad one exits with 2.
- A height of `nan` is always missing, whatever the NODATA_value.
- Grids line up if they're within a hundredth of a cell at every edge, and their cells' sizes differ by no more than that over the survey's longer side. They're never resampled, and a survey that doesn't overlap the liner's grid is refused.
- The spaces around a heading include tabs and no-break spaces, and one that's only spaces is no heading. Two columns that aren't read, such as `crew` and `Crew`, are only refused if their headings are exactly the same.
- A floor may have spaces around it, and one that's only spaces is blank. Any other value that isn't a height is refused, with its line.
- A site with no surveys, two on one day, or no height in its liner is refused. A refusal names only the first fault that's found, and exits with 1.

Notices:
- They come in this order: a step in the liner, the liner's file, the grids beside it, the files in surveys/ by name, digging.csv, and its records by row.
- A notice names a missing digging.csv, a record that covers no cell, a quote that may have swallowed a record, and a grid or a digging.csv that may be cut off in its last line.
- A site whose own folder can't be listed still loads, with a notice.
- A grid's rows may wrap. But if it has as many lines of heights as ncols or nrows, there's a notice unless each is one row.
- The notice of a step in the liner says how large the step is. A cell with no liner makes no step, and a cell that no survey covers still can.
- The notice that a floor may be a depth goes by just the record's cells that have a liner, and needs at least one. The floor is still used.
- A record that's dated in the future gets no notice, since digging may be planned.
