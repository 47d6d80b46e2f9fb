# Notes

## Open questions
- **Should a spot be named more finely on cells of exactly 0.001?** They load, but a center is named to 0.001 and can fall halfway, so two neighbors may share a name. Any larger cells have a name each.

## Rules that must always hold
1. The layers at a spot add up exactly to the distance from the liner to the latest surveyed surface.
2. Recorded digging takes the newest layers first, and leaves what's under the cut as it was.
3. Settling only thins layers. It never thickens, reorders or redates one.
4. A drop is digging only if the records have digging at that spot, between the two surveys that show the drop.
5. A layer's dates run from the last survey that saw the spot to the one that found the layer, so a missing survey widens them.
6. What I read is the spot and the layer under my cursor, at any zoom.
7. A file that's certainly damaged, or doesn't line up with the liner, is refused. One that looks damaged but could be whole gets a notice and is drawn.
8. Wherever a drop is steep, or recorded digging may hide a refill, the log warns me. A warning never changes the layers.
9. On a screen 80 wide and at least 10 high, I can read all of a spot's warnings and its selected layer.

## Other rules
- A survey counts as taken at the end of its day, so digging on that day explains a drop that it shows, and not one that the next shows.
- Settling takes the same fraction from every layer. Settling under new fill can't be told from less fill, so only the net change between two surveys counts.
- If a record falls between two surveys, the whole drop between them is digging, with no part left to settling.
- A record is an area and its dates, with no depth. So a hole that's refilled between two surveys can't be seen, and the refill keeps the older dates.
- A spot has at most one warning of newer waste. It's "Dug with no drop" if digging is recorded over waste and the next survey found no drop. Otherwise it's "Dug by" if a drop counts as digging and its survey still found waste. Each names the latest such survey, and stays whatever is found later.
- A height below the liner counts as no waste, and never as missing. So it erases the layers under it, and the spot has a warning.
- A drop is steep if it counts as settling, is more than a quarter of the waste that the spot's previous survey found, and is more than 2.000 in either unit. It's measured no lower than the liner. The warning names the survey that showed the latest one, and stays whatever is found later.
- A record covers a cell if the cell's center is in its rectangle or on the edge. Going to a point on the line between two cells takes the one to its east or north. Within a millionth of a unit counts as on an edge or a line.
- Waste that a spot's first survey finds has no earliest date, and reads "by" that survey. To give it one, add a copy of the liner as a survey on the day that the site opened.
- A layer is marked "gap" if a survey that's in the folder missed the spot. A year with no file widens the dates too, but has no mark.
- If the latest survey missed a spot, its surface is the last one seen there, with a warning. There's also a warning if digging is recorded after that survey.
- Heights are rounded to 0.001 of the unit, and have to be within a million units of zero. Settling rounds each boundary to 0.001, so a layer that thin may vanish.
- A grid with no NODATA_value uses -9999, and `nan` is always missing.
- Grids line up if they're within a hundredth of a cell at every edge, and their cells' sizes differ by no more than that over the survey's longer side. They're never resampled, and a survey that doesn't overlap the liner's grid is refused.
- A liner whose cells are smaller than 0.001 is refused, as it may be in degrees. Nothing else checks that coordinates are in the heights' unit.
- A refused site prints the file and the reason, and exits with 1. So does one with no surveys, or two on one day.
- A notice at the start names a missing digging.csv, a record that covers no cell, a quote that may have swallowed a record, a grid or a digging.csv that may be cut off in its last line, and any file in surveys/ that isn't a grid. Hidden files and .prj, .xml and .ovr files are passed over silently.
- A survey that's dated more than one day after today loads like any other, with a notice at the start. Today is the date in UTC. A record gets no such notice, since digging may be planned.
- A grid's rows may wrap. But if it has as many lines of heights as ncols or nrows, there's a notice unless each is one row.
- A spot is a whole cell, with no interpolation, and its coordinates are its center's. Sections follow the grid's rows and columns.
- A step is one cell, or about a hundredth of what's shown if that's more. Zoom doubles up to 256x, where a step is always one cell.
