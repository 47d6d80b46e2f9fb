# Reviews

## 2027-01-07, of 90a9c45
I found no bug.

### What I tried
All of it was on the built program, through a terminal.
- 600 random sites, against a model of my own. They had shifted and partial surveys, tolerances, floors, drops at the edge of each rule, and records that end on a survey's day or a cell's center. The layers, marks and warnings matched at all 4,443 spots.
- Grids and records with a byte-order mark, other line endings, stray quotes, odd numbers and odd notes, and ones that were doubled, empty or cut short. Also odd file names, future dates, links, a site inside a site, files replaced while in use, and bad options.
- Keys inside each dialog, scrolling, pasting, signals, screens from 1 by 1 to 300 by 100, and sites one cell wide.
- Size. With 30 surveys of four million cells and 20,000 records, it starts in about 4 s and a key takes 20 ms. Many surveys cost more: with noise and no tolerance, a key takes 40 ms for 520 of them, and 3 s for 3,650.

### For the owner to decide
These follow the written rules, but could mislead someone who's about to drill. The worst is first. Unless it says otherwise, the liner is at 100, surveys are on June 1 of each year from 2015, and there's no warning or notice.

1. **A bad height in the liner, or in the latest survey, overstates the depth to the liner.** With a surface of 130, one liner cell of 0 reads "130.000 m of waste" where there's 30. A cell of -9999, in a liner whose NODATA_value is -32768, reads 10129.000. Surveys of 100, 110, 120 and a mistaken 150 read 50.000. Should a cell that's far from its neighbors have a warning?
2. **A tolerance can overstate that depth too.** With `--tolerance 2`, surveys of 100, 120 and 118 read "20.000 m of waste: surface 120.000", though a drill would meet the liner at 18. Only `h` shows it, and the screen doesn't say that a tolerance is in use. Should the log give the survey's own height where it differs?
3. **A height that's too high for a while redates old waste for good.** Surveys of 100, 130, 135 and 130, as under a pile of soil that's later moved, leave 4.286 dated 2016 to 2017. With no tolerance this adds up: 120 monthly surveys of an unchanged 130, each within 0.2, made the top 6.938 into 54 newer layers. `--tolerance 0.4` cured the noise, but no tolerance cures the pile.
4. **A slip in a record can hide a refill.** Take surveys of 100, 110, 120, 119.8 and 130, and a dig to 105 in January 2018, which should give a refill of 14.800. With the year typed as 2008, or a floor of 344.5 (in feet), there's no refill, and that waste reads as older. The same goes for a rectangle that's misplaced onto cells with no liner. Should a record that digs nothing have a notice?
5. **A depth that's given as a floor passes where the liner is low.** With the same site 98 lower, so that the liner is at 2, a floor of 15 gives a refill of 6.800 for 14.800.
6. **A column headed `Floor`, or with a space before `floor`, isn't read.** The dig in 4 then gives no refill. The spot warns "Dug by", but nothing says that the floors were passed over.
7. **A survey that's delivered as LandXML is left out silently,** since `surveys/2018-06-01.xml` is taken for a sidecar. So is a grid that's put beside liner.asc. If it's the latest, the old surface is shown as current.
8. **A floor can make a refill that no survey found.** With `--tolerance 1`, surveys of 100, 110, 120 and 119, and a dig to 119 before the last, read a refill of 1.000 in a hole that's still open. With no tolerance, surveys of 100, 110, 120, 120 and 120, and a dig to 105 from July 2016 to January 2019, date 15.000 to the last year, though the surface never moved after 2017.
9. **Rounding adds up over many small settlings.** Take layers of 10, 0.05 and 9.95, and then 120 surveys that are each 0.001 lower. The middle layer vanishes, though its share is still 0.050. NOTES.md only says that a layer as thin as 0.001 may.
