# Reviews

## 2027-01-07, of 90a9c45
I found no bug.

### What I tried
All of it was on the built program, through a terminal.
- 600 random sites, against a model of my own. They had shifted and partial surveys, tolerances, floors, drops at the edge of each rule, and records that end on a survey's day or a cell's center. The layers, marks and warnings matched at all 4,443 spots.
- Grids and records with a byte-order mark, other line endings, stray quotes, odd numbers and odd notes, and ones that were doubled, empty or cut short. Also odd file names, future dates, links, a site inside a site, files replaced while in use, and bad options.
- Keys inside each dialog, scrolling, pasting, signals, screens from 1 by 1 to 300 by 100, and sites one cell wide.
- Size. With 30 surveys of four million cells and 20,000 records, it starts in about 4 s and a key takes 20 ms. Many surveys cost more: with noise and no tolerance, a key takes 40 ms for 520 of them, and 3 s for 3,650.

### For the owner to decide
These follow the written rules, but could mislead someone who's about to drill. The worst is first. Unless it says otherwise, the liner is at 100, surveys are on June 1 of each year from 2015, and there's no warning or notice.

1. **A bad height in the liner, or in the latest survey, overstates the depth to the liner.** With a surface of 130, one liner cell of 0 reads "130.000 m of waste" where there's 30. A cell of -9999, in a liner whose NODATA_value is -32768, reads 10129.000. Surveys of 100, 110, 120 and a mistaken 150 read 50.000. Should a cell that's far from its neighbors have a warning?
2. **A tolerance can overstate that depth too.** With `--tolerance 2`, surveys of 100, 120 and 118 read "20.000 m of waste: surface 120.000", though a drill would meet the liner at 18. Only `h` shows it, and the screen doesn't say that a tolerance is in use. Should the log give the survey's own height where it differs?
3. **A height that's too high for a while redates old waste for good.** Surveys of 100, 130, 135 and 130, as under a pile of soil that's later moved, leave 4.286 dated 2016 to 2017. With no tolerance this adds up: 120 monthly surveys of an unchanged 130, each within 0.2, made the top 6.938 into 54 newer layers. `--tolerance 0.4` cured the noise, but no tolerance cures the pile.
4. **A slip in a record can hide a refill.** Take surveys of 100, 110, 120, 119.8 and 130, and a dig to 105 in January 2018, which should give a refill of 14.800. With the year typed as 2008, or a floor of 344.5 (in feet), there's no refill, and that waste reads as older. The same goes for a rectangle that's misplaced onto cells with no liner. Should a record that digs nothing have a notice?
5. **A depth that's given as a floor passes where the liner is low.** With the same site 98 lower, so that the liner is at 2, a floor of 15 gives a refill of 6.800 for 14.800.
6. **A column headed `Floor`, or with a space before `floor`, isn't read.** The dig in 4 then gives no refill. The spot warns "Dug by", but nothing says that the floors were passed over.
7. **A survey that's delivered as LandXML is left out silently,** since `surveys/2018-06-01.xml` is taken for a sidecar. So is a grid that's put beside liner.asc. If it's the latest, the old surface is shown as current.
8. **A floor can make a refill that no survey found.** With `--tolerance 1`, surveys of 100, 110, 120 and 119, and a dig to 119 before the last, read a refill of 1.000 in a hole that's still open. With no tolerance, surveys of 100, 110, 120, 120 and 120, and a dig to 105 from July 2016 to January 2019, date 15.000 to the last year, though the surface never moved after 2017.
9. **Rounding adds up over many small settlings.** Take layers of 10, 0.05 and 9.95, and then 120 surveys that are each 0.001 lower. The middle layer vanishes, though its share is still 0.050. NOTES.md only says that a layer as thin as 0.001 may.

## 2027-01-07, of ca2411e
I found no bug. The code is the same as in the review above, so I looked where that one didn't.

### What I tried
All of it was on the built program, through a terminal.
- The section's scales. On 900 screens of 60 random sloping sites, after keys and resizes, the cursor lay where the labels, the title and the log said. The sites had coordinates of up to eight digits, and heights below zero and above 5,000.
- The colors that a terminal really gets, with 256 colors for 2 to 30 surveys, and with true color for eight of those counts.
- Records as a spreadsheet saves them: other date formats, blank rows, repeated or missing columns, marked thousands and text that isn't UTF-8. Each was read rightly or refused.
- Options before the site, odd paths to it, pasting a well from a spreadsheet, Enter pressed before the notices appear, Ctrl-Z, quick resizes and closing the terminal.
- Long dialogs. With 20,000 notices, or 20,000 records on one spot, a key takes under half a second.
- Mistakes in the surveys that leave every file valid, and two warnings that meet.

### For the owner to decide
These follow the written rules too, and the worst is first. As above, the liner is at 100, surveys are on June 1 of each year from 2015, and there's no warning or notice unless it says so.

1. **A drop of many meters passes as settling in deep waste.** Surveys of 100, 120, 140, 130 and 140, with the dig of 10 left out of the records, put the top of the 2016 layer at 115, where it's really 120. Surveys of 100, 120, 140, 131, 124 and 119 lose 21 of 40, and still show 9.500 from 2017, though a dig would have taken it all. README.md's example of an unnoticed height is one that's "a little low". Should a drop of several meters be steep at any depth?
2. **A survey whose year is mistyped into the past has no notice,** unlike one in the future. Take surveys of 120, 122, 124 and 126 from 2016, with the last named 2009 for 2019. The log reads 24.000 of waste for 26, and dates 20.000 of it "by 2009-06-01".
3. **An old survey that's saved again under a new date is taken as new.** Surveys of 100, 120, 140 and 145, and then a copy of the third file, read 40.000 for 45 and thin every layer. Should two surveys with the same heights have a notice?
4. **`g` reads the cell's center, and doesn't say when the well itself would differ.** On cells of 10 from 0, with a liner that rises eastward at 3 to 1 and a surface of 130, `g 19.9 15` reads 26.667 of waste, where a drill would meet the liner at about 25.0. Or take surveys of 100, 110, 120, 120 and 130, and a dig to 105 in January 2018 from E 0 to E 14. `g 12 15` is inside that rectangle, but shows no refill. The only sign is that the title says E 15.
5. **An old warning of newer waste hides a later one.** Take surveys of 100, 110, 110, 130 and 128, and digs with no floor in January of 2017 and 2019. The only warning is "Dug with no drop by 2017-06-01", so the top 18.000, from 2018, looks safe, though it may hold a refill from 2019. Should the warning name the latest dig of either kind?
6. **The section can draw several layers as one.** With 256 colors and exactly 7 surveys, the first two get the same color, as do the third and fourth of 20. So surveys of 110, 120 and so on up to 170 show six bands for seven layers, and if the first missed the spot, the gap has no checker. Without color, the layers of one year all have the same digit. The log is right in each case.
7. **The `?` on an old surface is lost on a short screen,** over the site's highest waste. Surveys of 100, 120 and one that misses the spot show it at 80 by 24, but not at 80 by 16, nor in color at 80 by 20. The log still warns of the cursor's spot.
8. **Harmless notices can push a serious one out of sight.** With a .tif and a .tfw beside each of 12 surveys, the notice that a floor may be a depth is below the end of the box at 80 by 24. There's a scroll bar, but once the box is closed, no key opens it again.
