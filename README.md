# Landfill Layers by Date

A terminal viewer that stacks years of surface surveys into dated layers, and shows what a drill would pass through at any spot. It draws a cross-section, a map of where that runs, and a log of the layers under the cursor:

    42.846 m of waste: surface 141.459, liner 98.613
          From     To  Thick  Placed, layer 5 of 7
         0.000  6.555  6.555  2025-10-01 to 2026-10-01
         6.555 11.899  5.344  2023-10-01 to 2024-10-01
        11.899 20.580  8.681  2020-10-01 to 2022-10-01
        20.580 21.967  1.387  2017-10-01 to 2018-10-01
    ▶   21.967 27.015  5.048  2014-10-01 to 2015-10-01
        27.015 37.291 10.276  2012-10-01 to 2014-10-01 gap
        37.291 42.846  5.555  2011-10-01 to 2012-10-01

## Running it
Build it with `stet build`, and then:

    tmp/main --demo                  # a made-up site, with a refilled hole at 340 140
    tmp/main SITE                    # your own, in meters
    tmp/main SITE --unit ft          # or in feet
    tmp/main SITE --tolerance 0.5    # passing over older surveys' wobbles of up to 0.5

| Key | What it does |
|-|-|
| ← → or `a` `d` | Move along the section. Shift goes ten steps. |
| `w` `s` | Slide the section across the site. Shift goes ten steps. |
| ↑ ↓ | Select the layer above or below, however thin. |
| `+` `-` `0` | Zoom in, zoom out, or show everything. |
| `t` | Turn the section: west to east, or south to north. |
| `g` | Go to an easting and a northing, such as a planned well's. |
| `h` | Show what each survey found at this spot. |
| `?` `q` | Help, and quit. |

It's best at 80 by 24 or more. The map or the section shrinks or goes if the log needs its room, and a row of the log that still doesn't fit ends in an ellipsis. With fewer than 256 colors, or with NO_COLOR set, it draws in characters.

## A site's folder
    SITE/liner.asc
    SITE/surveys/2019-06-30.asc    one for each survey, named by its date
    SITE/digging.csv

Any other file in surveys/ gets a notice at the start that it was left out, and so does any other .asc file beside the liner. Hidden files get none. Nor does a .prj, .xml or .ovr file in surveys/ that has a loaded survey's name, up to the first dot. Endings match in any capitals.

The grids are ESRI ASCII rasters, which survey and mapping software can export. The northern row comes first, and the NODATA value marks a cell with no liner, or one that a survey missed. A survey may cover a different area from the liner's, but its cells have to be the same size and line up. Heights and coordinates share one unit, so a liner whose cells are smaller than 0.001 is refused as likely to be in degrees.

    ncols 3
    nrows 2
    xllcorner 100
    yllcorner 200
    cellsize 10
    NODATA_value -9999
    114.2 115.0 114.8
    113.9 -9999 114.1

Each row of digging.csv is a rectangle, and the first and last days on which it was dug. The note may be blank. Use several rows for other shapes. A heading matches whatever its capitals and the spaces around it, and two that match the same column are refused.

    from,to,west,south,east,north,floor,note
    2020-03-02,2020-04-15,100,200,120,220,105.5,Fire dug out
    2021-08-09,2021-08-13,120,200,130,210,,Pipe trench

With no floor, a rise between two surveys is a new layer. A drop is digging if a record covers that spot and time, and settling otherwise. NOTES.md has the finer rules.

## Floors
A record's `floor` is the height that its rectangle was dug down to, measured like the liner's heights. It isn't a depth, so a floor that's below the liner wherever it was dug gets a notice at the start. It may be blank, and the column may be anywhere or left out. If there's no floor column, a notice names every column that has a heading and wasn't read.

A floor counts as reached on the record's last day. At the first survey of a spot on or after that day, the waste above the floor goes. Whatever that survey finds above what's left is a new layer, whose row ends in "refill" if the floor took any waste. If the survey is lower than what's left, the rest of the drop is settling. Where several records fall between two surveys, the deepest cut wins. `h` gives both parts of the change, as in "dug 15.000, filled 14.500", and each record's floor.

Floors have limits:
- A floor is level. Use several rows for a hole that slopes or steps.
- Old waste that's put back reads as new.
- A refill before a record's last day may be dated too late, so long digs are best split into several rows.

## Tolerance
Surveys are only good to a few tenths, and without a tolerance every wobble reads as a layer, as settling or as a height below the liner. `--tolerance HEIGHT` is in the site's unit, from 0 to 2, and is rounded to 0.001. It's 0 unless it's given, and applies to the demo too.

A tolerance never changes the depth to the liner. The latest survey that saw a spot counts at its own height, in the log, the section, the map and `h`, so its layer may be thinner than the tolerance.

Each earlier survey is compared with the top of the waste that those before it left, or with the liner while there's none. If it's no further from that than the tolerance, up or down, it counts as having found that same height. Otherwise it counts at its own height, in full. So with 0.5, surveys of 110, 110.4, 110.8 and 111 count as 110, 110, 110.8 and 111. Where there's no waste, a latest survey that's below the liner is compared in the same way, so a wobble there has no warning.

The layers and the warnings go by the heights that counted. A survey that's within tolerance has still seen the spot, so it makes no gap, and digging records apply at it as usual. `h` gives each survey's own height, and says "within tolerance" where a different one counted.

A tolerance has limits:
- Real fill that's within the tolerance isn't shown at its own date. It joins the layer of the next survey that passes the tolerance, or else of the latest. Small real drops wait in the same way.
- The latest survey's own wobble shows, as a thin layer or as settling, until another survey sees the spot.
- A survey that counts brings its own error with it, and the next ones are compared with it. So two surveys that are each good to 0.2 may need a tolerance of 0.4.
- The liner and the floors are exact. A survey that finds a hole just above its floor still shows a thin refill, and one that finds the waste gone, and is just below the liner, still has that warning.

## When to doubt the layers
The log lists its warnings above a spot's layers, and `h` shows the surveys behind them. A warning doesn't change the layers.

- **Steep drop by DATE with no digging recorded.** That survey found that more than a quarter of the waste had gone, and more than 2.000 in either unit. Where there's a floor, only the drop below it counts, against the waste that it left. Waste doesn't settle like that, so it or the survey before it is wrong, or a record is missing. The layers' dates may be far out.
- **Dug by DATE: may hide newer waste.** That survey found a drop where a record has no floor, with waste left under it. The hole may have gone deeper and been partly refilled, so waste that reads as old may be newer.
- **Dug with no drop by DATE: may hide newer waste.** Digging is recorded with no floor, but the surface was no lower, so the hole was probably refilled. A spot has at most one of these two warnings, for the latest survey that calls for either.
- **Below the liner on DATE: taken as no waste.** If that height is wrong, the waste that was there reads as newer than it is.
- **Not surveyed here since DATE**, and **Dug since the last survey.** The surface may have changed since it was last seen.

A liner with any step gets one notice at the start, before all others, that a liner height may be wrong. A step is two cells that share a side, and differ in height by more than the cell size and more than 2.000, in either unit. The notice gives the easting and northing of the lower cell of the largest step, though it may be the higher one that's wrong. The heights are still used. A real wall gets the notice too, and a wrong liner with no step gets none.

A survey that's dated more than one day after today, by UTC, gets a notice at the start, since its year may be mistyped. It's still loaded in order of date.

A spot with no warning can still be wrong:
- A bad height that makes no steep drop goes unnoticed, such as one that's a little low, or too high in the latest survey.
- So does damage that leaves a valid file, such as a changed digit, swapped ncols and nrows in a grid whose rows wrap, or a digging.csv that has lost whole rows.
- A wrong liner gives a wrong depth, and has a notice only if it has a step.
- A wrong floor misdates the waste, and has a notice only if it's below the liner wherever it was dug.
- A grid in degrees loads if its cells are 0.001 or more.

## What's proved
These hold at every spot of any site that has been loaded, with any tolerance.

The height that counts for a survey:
- The latest survey that saw the spot counts at its own height. But if there was no waste, and it's below the liner and within tolerance, it counts at the liner.
- If an earlier survey is within tolerance of the top of the waste that those before it left, or of the liner if there's none, it counts at that height. Otherwise it counts at its own.
- The height that counts is never further from the survey's own than the tolerance. With 0, they're the same.
- A new layer is thicker than the tolerance, unless it's a refill or the latest survey's. It may get thinner later.
- A survey only counts as below the liner if its own height is below it.

With any tolerance, the layers run from the latest surveyed surface down to that spot's own liner with no gap or overlap, and their thicknesses add up to that distance exactly. If that survey is below the liner, there are none.

The rest go by the heights that counted, and by the surveys that saw the spot.

The layers:
- Newer waste never lies under older.
- A layer is dated from the previous survey to the one that found it, however many in between missed the spot.
- A layer's top starts at the surface that its survey found. After that, only digging and settling move it, and the layer never grows.
- The surveys are put in order of date, and none that was loaded is lost.

Digging and settling:
- Digging takes the newest layers first, and leaves what's under the cut as it was.
- Settling keeps the layers' order and dates, and thins them in proportion. At each survey, every layer is left within 0.001 of its share. That rounding can add up over many surveys.
- A record applies between two surveys if it covers the spot, and has a day after the first survey and no later than the second. Nothing counts as dug without such a record.
- A record cuts down to its floor, and never below it. With no floor, it cuts down to the second survey's surface. So does one that hasn't reached its last day, if that surface is above its floor. Where several records apply, the deepest cut wins.
- If the second survey is lower than the waste that's left, the difference is settling. If it's higher, the difference is one new layer, which is a refill if waste was dug, and otherwise isn't.
- Once the spot is surveyed on or after a record's last day, no waste that was found before that day is left above the record's floor.
- On a site with no floors, a drop is all digging if a record applies, and all settling if none does. Only a rise makes a layer.

The warnings:
- If the spot has had any steep drop, a warning names the latest.
- If a record with no floor applies between two surveys that both found waste, there's a warning that it may hide newer waste. It names the latest such survey, and says whether that found a drop.

The liner:
- The search for a step finds the largest difference between two cells that share a side, and the lower of those cells. Whether that's large enough for a notice is only tested.

The cursor, at any zoom:
- It stays on the grid, and zooming or turning doesn't move it.
- The section runs through the cursor's spot, to scale, with west or south on the left. Where several spots share the cursor's column on the screen, the cursor's own is the one that's chosen.
- The selected layer is the one at the cursor's depth, and there is one wherever there's waste. A cursor that would be above or below the waste rests on its top or its bottom.
- Going up or down selects the next layer, however thin, until there are no more.

The proofs start once the files are read, and stop before anything is drawn. They don't show that the files are right, and they don't rule out a panic. These steps are only tested:
- finding a grid's height at a spot, and whether a record's rectangle covers it
- matching a spot with its easting and northing, for `g` and for the title
- what each key does, and how much of the site a zoom shows

## What's only tested
- Reading the files, lining the grids up, and accepting good sites and refusing bad ones. Generated sites, with sloping liners, shifted surveys and digging that lasts for years, with and without floors and a tolerance, are compared with a plain model from their text to their layers.
- Drawing. The section is compared with a plain model pixel by pixel, in both directions and at every zoom, in color and in characters, and so is the drill's line in color. The scales and the map are checked against the site too.
- The keys and the drill log. Generated keys have to lead to the right spot and layer on the screen. At 80 by 24, the selected layer's row is whole, with its "gap" and "refill", for waste up to the deepest allowed, and from 10 rows up it fits along with all five warnings that a spot can have.
- That a warning is given only where it's due, so never one of newer waste for a record with a floor, that there's at most one of those, and when the other warnings are given. A spot's warnings are compared with a plain model.
- When each notice is given, and a spot's history, with its "within tolerance". Generated liners, folders and headings are checked against the notices that they should get.
- Reading `--tolerance` and passing it to the site. With a tolerance, the whole screen is compared with that of a site whose surveys found the heights that counted.
- Size: a script runs the built program on 20 surveys of a million cells. By hand, 30 surveys of four million cells loaded in about 3 seconds and 550 MB, and a key then took about 5 ms. A tolerance adds nothing to that start.

## What's checked as it runs
- The program can only read the folder that it's given.
- A record's dates and edges are in order, its edges are finite, and each height and floor is in range.
- Any index or sum that the compiler couldn't prove safe is tested, and panics rather than giving a wrong answer.
