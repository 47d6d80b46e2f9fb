# Landfill Layers by Date

This program shows what a drill would pass through at any spot of a landfill, and when each layer of that waste was placed. It's for an engineer who is planning a gas well. She gives it the height of the bottom liner, years of surveys of the surface, and the site's records of digging. It fills the terminal with a cross-section, a map of where that runs, and a log of the layers under the cursor.

## Reading the layers under a planned well
This small site is 30 m by 20 m. It has a liner, three yearly surveys and one record of digging. Paste these lines into a shell, in this folder, to make its files:

```sh
mkdir -p example/surveys

cat > example/liner.asc <<END
ncols 3
nrows 2
xllcorner 100
yllcorner 200
cellsize 10
101.0 101.2 101.4
100.0 100.2 100.4
END

cat > example/surveys/2019-06-30.asc <<END
ncols 3
nrows 2
xllcorner 100
yllcorner 200
cellsize 10
110.0 110.2 110.0
109.5 109.8 109.6
END

cat > example/surveys/2020-06-30.asc <<END
ncols 3
nrows 2
xllcorner 100
yllcorner 200
cellsize 10
118.0 118.4 118.2
117.5 117.9 117.7
END

cat > example/surveys/2021-06-30.asc <<END
ncols 3
nrows 2
xllcorner 100
yllcorner 200
cellsize 10
117.6 118.0 121.5
117.1 117.5 121.0
END

cat > example/digging.csv <<END
from,to,west,south,east,north,floor,note
2021-03-02,2021-04-15,120,200,130,210,114,Fire dug out
END
```

Then build the program, and run it on that folder:

```sh
stet build
tmp/main example
```

Say that the well is planned at easting 127 and northing 203. Press `g`, type `127 203` and press Enter. The cursor goes to the cell that has that point, whose center is E 125, N 205, and this log appears beside the map:

```text
20.600 m of waste: surface 121.000, liner 100.400
      From     To  Thick  Placed, layer 2 of 3
     0.000  7.000  7.000  2020-06-30 to 2021-06-30 refill
▶    7.000 11.400  4.400  2019-06-30 to 2020-06-30
    11.400 20.600  9.200             by 2019-06-30
```

The drill would meet the liner 20.600 m down. From and To are depths below the surface, and each layer was placed after its first date and by its second. The top layer is a refill, because the waste here was dug down to a height of 114 in 2021, and then filled to 121. The bottom one was already there at the first survey, so it has no earliest date. Press ↑ or ↓ to select another layer, `h` to see what each survey found here, and `q` to quit.

## Options and keys
    tmp/main SITE                    # a site in meters
    tmp/main SITE --unit ft          # a site in feet
    tmp/main SITE --tolerance 0.5    # passing over older surveys' wobbles of up to 0.5
    tmp/main --demo                  # a larger, made-up site, with a refilled hole at 340 140

| Key | What it does |
|-|-|
| ← → or `a` `d` | Move along the section. Shift goes ten steps. |
| `w` `s` | Slide the section across the site. Shift goes ten steps. |
| ↑ ↓ | Select the layer above or below, however thin. |
| `+` `-` `0` | Zoom in, zoom out, or show everything. |
| `t` | Turn the section: west to east, or south to north. |
| `g` | Go to an easting and a northing, such as a planned well's. |
| `h` | Show what each survey found at this spot. |
| `?` `q` | Help, and quit. |

The screen is best at 80 by 24 or more. The map or the section shrinks or goes if the log needs its room, and a row of the log that still doesn't fit ends in an ellipsis. With fewer than 256 colors, or with NO_COLOR set, the program draws in characters.

## Making your own site
A site is a folder like the example's. It has liner.asc, a file in surveys/ for each survey, named by its date, and digging.csv.

The .asc files are ESRI ASCII grids, which survey and mapping software can export. The northern row comes first. The header may add a NODATA_value, which is otherwise -9999, to mark a cell with no liner or one that a survey missed. A survey may cover a different area from the liner's, but its cells have to be the same size and line up. Heights and coordinates share one unit, so a liner whose cells are smaller than 0.001 is refused as likely to be in degrees.

Each row of digging.csv gives the first and last days of some digging, and the rectangle that was dug. Use several rows for other shapes. The `floor` is the height that the rectangle was dug down to, measured like the liner's heights, and isn't a depth. The floor and the note may be blank, and the floor's column may be anywhere or left out. A heading matches whatever its capitals and the spaces around it, and two that match the same column are refused.

## How the layers are dated
A rise between two surveys is a new layer. A drop is digging if a record covers that spot and time, and it takes the newest layers first. Any other drop is settling, which thins every layer in proportion.

If a survey missed a spot, the next layer's dates widen to cover it, and the layer is marked "gap". A year with no file widens the dates too, but has no mark. To give the oldest waste an earliest date, add a copy of the liner as a survey on the day that the site opened.

### Floors
A floor lets the program see a hole that was dug and refilled between two surveys. It counts as reached on the record's last day. At the first survey of a spot on or after that day, the waste above the floor goes. Whatever that survey finds above what's left is a new layer, which is marked "refill" if the floor took any waste. If the survey is lower than what's left, the rest of the drop is settling. Where several records fall between two surveys, the deepest cut wins. `h` gives both parts of the change, as in "dug 3.700, filled 7.000", and each record's floor.

### Tolerance
Surveys are only good to a few tenths, and without a tolerance every wobble reads as a layer, as settling or as a height below the liner. `--tolerance HEIGHT` is in the site's unit, from 0 to 2, and is rounded to 0.001. It's 0 unless it's given, and applies to the demo too.

A tolerance never changes the depth to the liner. The latest survey that saw a spot counts at its own height, in the log, the section, the map and `h`, so its layer may be thinner than the tolerance.

Each earlier survey is compared with the top of the waste that those before it left, or with the liner while there's none. If it's no further from that than the tolerance, up or down, it counts as having found that same height. Otherwise it counts at its own height, in full. So with 0.5, surveys of 110, 110.4, 110.8 and 111 count as 110, 110, 110.8 and 111. Where there's no waste, a latest survey that's below the liner is compared in the same way, so a wobble there has no warning.

The layers and the warnings go by the heights that counted. A survey that's within tolerance has still seen the spot, so it makes no gap, and digging records apply at it as usual. `h` gives each survey's own height, and says "within tolerance" where a different one counted.

## When to doubt the layers
### Warnings at a spot
The log lists its warnings above a spot's layers, and `h` shows the surveys behind them. A warning doesn't change the layers.

- **Steep drop by DATE with no digging recorded.** That survey found that more than a quarter of the waste had gone, and more than 2.000 in either unit. Where there's a floor, only the drop below it counts, against the waste that it left. Waste doesn't settle like that, so it or the survey before it is wrong, or a record is missing. The layers' dates may be far out.
- **Dug by DATE: may hide newer waste.** That survey found a drop where a record has no floor, with waste left under it. The hole may have gone deeper and been partly refilled, so waste that reads as old may be newer.
- **Dug with no drop by DATE: may hide newer waste.** Digging is recorded with no floor, but the surface was no lower, so the hole was probably refilled. A spot has at most one of these two warnings, for the latest survey that calls for either.
- **Below the liner on DATE: taken as no waste.** If that height is wrong, the waste that was there reads as newer than it is.
- **Not surveyed here since DATE.** The latest survey missed the spot, so the surface is the last one that was seen there.
- **Dug since the last survey.** Digging is recorded after the spot was last seen, with or without a floor, so the surface may be lower.

### Notices at the start
A damaged file is refused, with its name and the reason. Anything that loads but may be a mistake gets a notice, in a box that opens at the start. These are the main ones, and NOTES.md has the rest.

- **A liner height may be wrong.** The liner has a step, which is two cells that share a side and differ in height by more than the cell size and more than 2.000, in either unit. There's one such notice, before all others. It names the lower cell of the largest step, though the higher one may be the one that's wrong. The heights are still used, and a real wall gets the notice too.
- **A file was left out.** It's an .asc file beside the liner, or a file in surveys/ that isn't an .asc file. Hidden files get no notice. Nor does a .prj, .xml or .ovr file in surveys/ that has a loaded survey's name, up to the first dot. Endings match in any capitals.
- **A survey is dated in the future.** It's more than one day after today, by UTC, so its year may be mistyped. It's still loaded in order of date.
- **digging.csv has no floor column.** The notice names every column that has a heading and wasn't read, if there are any.
- **A floor may be a depth.** It's below the liner wherever it was dug.

### Limits
A spot with no warning can still be wrong. These mistakes in the files go unnoticed:
- A bad height has no warning unless it makes a steep drop or is below the liner, so one that's too high in the latest survey has none. In deep waste, an unrecorded dig of 10 in 40 passes as settling.
- There's no notice for a survey that's misdated into the past, an old one that's saved under a new date, or a record with the wrong year.
- Damage may leave a valid file, such as a changed digit, swapped ncols and nrows in a grid whose rows wrap, or a digging.csv that has lost whole rows.
- A wrong liner gives a wrong depth, and has a notice only if it has a step. A real wall can hide a smaller step.
- A wrong floor misdates the waste, and has a notice only if it's below the liner wherever it was dug.
- A grid in degrees loads if its cells are 0.001 or more.

Even with good files, the dating has limits:
- `g` reads the cell's center, so a well on a slope may meet the liner sooner, or be in a dig that isn't shown.
- A pile that's later moved redates older waste for good. Many tiny settlings can erase a layer of 0.050.
- A floor is level, so use several rows for a hole that slopes or steps. Old waste that's put back reads as new.
- A refill before a record's last day may be dated too late, so long digs are best split into several rows.

A tolerance adds some of its own:
- Real fill that's within the tolerance isn't shown at its own date. It joins the layer of the next survey that passes the tolerance, or else of the latest. Small real drops wait in the same way.
- The latest survey's own wobble shows, as a thin layer or as settling, until another survey sees the spot.
- A survey that counts brings its own error with it, and the next ones are compared with it. So two surveys that are each good to 0.2 may need a tolerance of 0.4.
- A shallow dig with a floor can show a refill that no survey found.
- The liner and the floors are exact. A survey that finds a hole just above its floor still shows a thin refill, and one that finds the waste gone, and is just below the liner, still has that warning.

So does the screen:
- The section may draw two layers alike, or lose its `?` over an old surface on a short screen. The log is still right.
- The notices may need scrolling, and can't be reopened.

## What's proved
The compiler proves the rules in this section for every input, when you run `stet prove`. They hold at every spot of any site that has been loaded, with any tolerance.

These rules give the height that counts for a survey:
- The latest survey that saw the spot counts at its own height. But if there was no waste, and it's below the liner and within tolerance, it counts at the liner.
- If an earlier survey is within tolerance of the top of the waste that those before it left, or of the liner if there's none, it counts at that height. Otherwise it counts at its own.
- The height that counts is never further from the survey's own than the tolerance. With 0, they're the same.
- A new layer is thicker than the tolerance, unless it's a refill or the latest survey's. It may get thinner later.
- A survey only counts as below the liner if its own height is below it.

With any tolerance, the layers run from the latest surveyed surface down to that spot's own liner with no gap or overlap, and their thicknesses add up to that distance exactly. If that survey is below the liner, there are none.

The rest go by the heights that counted, and by the surveys that saw the spot.

These are about the layers:
- Newer waste never lies under older.
- A layer is dated from the previous survey to the one that found it, however many in between missed the spot.
- A layer's top starts at the surface that its survey found. After that, only digging and settling move it, and the layer never grows.
- The surveys are put in order of date, and none that was loaded is lost.

These are about digging and settling:
- Digging takes the newest layers first, and leaves what's under the cut as it was.
- Settling keeps the layers' order and dates, and thins them in proportion. At each survey, every layer is left within 0.001 of its share. That rounding can add up over many surveys.
- A record applies between two surveys if it covers the spot, and has a day after the first survey and no later than the second. Nothing counts as dug without such a record.
- A record cuts down to its floor, and never below it. With no floor, it cuts down to the second survey's surface. So does one that hasn't reached its last day, if that surface is above its floor. Where several records apply, the deepest cut wins.
- If the second survey is lower than the waste that's left, the difference is settling. If it's higher, the difference is one new layer, which is a refill if waste was dug, and otherwise isn't.
- Once the spot is surveyed on or after a record's last day, no waste that was found before that day is left above the record's floor.
- On a site with no floors, a drop is all digging if a record applies, and all settling if none does. Only a rise makes a layer.

These are about the warnings and the liner's notice:
- If the spot has had any steep drop, a warning names the latest.
- If a record with no floor applies between two surveys that both found waste, there's a warning that it may hide newer waste. It names the latest such survey, and says whether that found a drop.
- The search for a step in the liner finds the largest difference between two cells that share a side, and the lower of those cells. Whether that's large enough for a notice is only tested.

These are about the cursor, at any zoom:
- It stays on the grid, and zooming or turning doesn't move it.
- The section runs through the cursor's spot, to scale, with west or south on the left. Where several spots share the cursor's column on the screen, the cursor's own is the one that's chosen.
- The selected layer is the one at the cursor's depth, and there is one wherever there's waste. A cursor that would be above or below the waste rests on its top or its bottom.
- Going up or down selects the next layer, however thin, until there are no more.

The proofs start once the files are read, and stop before anything is drawn. They don't show that the files are right, and they don't rule out a panic. These steps are only tested:
- finding a grid's height at a spot, and whether a record's rectangle covers it
- matching a spot with its easting and northing, for `g` and for the title
- what each key does, and how much of the site a zoom shows

## What's only tested
The rest is tried on examples and on generated inputs, by `stet test --scripts`.
- Reading the files, lining the grids up, and accepting good sites and refusing bad ones are tested. Generated sites, with sloping liners, shifted surveys and digging that lasts for years, with and without floors and a tolerance, are compared with a plain model from their text to their layers.
- The drawn section is compared with a plain model pixel by pixel, in both directions and at every zoom, in color and in characters, and so is the drill's line in color. The scales and the map are checked against the site too.
- Generated keys have to lead to the right spot and layer on the screen. At 80 by 24, the selected layer's row is whole, with its "gap" and "refill", for waste up to the deepest allowed, and from 10 rows up it fits along with all five warnings that a spot can have.
- A spot's warnings are compared with a plain model. That's what checks that a warning is given only where it's due, that there's at most one of newer waste and none for a record with a floor, and when the other warnings are given.
- Generated liners, folders and headings are checked against the notices that they should get. Examples check the other notices and their order, and a spot's history, with its "within tolerance".
- Reading `--tolerance` and passing it to the site are tested. With a tolerance, the whole screen is compared with that of a site whose surveys found the heights that counted.
- A test reads the example at the top of this page, and checks that its files give its log.
- A script runs the built program on 20 surveys of a million cells. By hand, 30 surveys of four million cells loaded in about 3 seconds and 550 MB, and a key then took about 5 ms. A tolerance adds nothing to that start.

## What's checked as it runs
- The program can only read the folder that it's given.
- A record's dates and edges are in order, its edges are finite, and each height and floor is in range.
- Any index or sum that the compiler couldn't prove safe is tested, and panics rather than giving a wrong answer.
