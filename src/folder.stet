// Loads a site from its folder: liner.asc, surveys/YYYY-MM-DD.asc and digging.csv.
import io
import time { Date }
import ./digging { Dig }
import ./extent { Extent }
import ./file_names
import ./grid { Grid }
import ./length
import ./notices as notice
import ./site { Site, Survey }
import ./step
import ./tolerance { Tolerance }

// `file` is relative to the site's folder.
pub data Refusal { file: Text, reason: Text }

// The notices tell the user about anything that was accepted, but may not be what she meant.
pub data Loaded { site: Site, notices: List<Text> }

// A spot is named to a thousandth, so smaller cells couldn't be told apart.
const min_cell_size = 0.001

pub fn load(folder: Path, tolerance: Tolerance = Tolerance {}) -> Loaded {
  var notices = List<Text>()
  liner = read_grid("{folder}/liner.asc", "liner.asc", edit notices)
  if liner.extent.cell_size < min_cell_size {
    fail Refusal {
      file: "liner.asc",
      reason: "its cells are smaller than {min_cell_size}, so it may be in degrees. "
        + "Its coordinates need the same unit as its heights",
    }
  }

  // This one goes first, so that no number of others can push it out of sight.
  if step.largest(liner) is some(largest) {
    (spot, drop) = (liner.extent.center_of(largest.lower).text(), length.text(largest.drop))
    notices.insert(
      0,
      "A liner height may be wrong near {spot}. That cell is {drop} below one beside it.",
    )
  }

  note_stray_grids(folder, edit notices)
  surveys = read_surveys("{folder}/surveys", liner.extent, edit notices)
  digs = read_digs("{folder}/digging.csv", edit notices)
  site = Site.new(liner, surveys, digs, tolerance) catch e {
    fail match e {
      :no_liner => Refusal { file: "liner.asc", reason: "every height is missing" }
      :no_surveys => Refusal { file: "surveys", reason: "it has no file such as 2019-06-30.asc" }
      :surveyed_twice(date) => Refusal { file: "surveys", reason: "it has two files for {date}" }
    }
  }

  for dig in site.digs { notices.append(notice.of_record(dig, site.liner)) }
  Loaded { site, notices }
}

fn read_grid(path: Path, file: Str, edit notices: List<Text>) -> Grid {
  text = io.read_text(path) catch e { fail unreadable(file, e) }

  // A file that's cut off in its last number still has the right count of heights. It can't be
  // refused, since a whole file may end that way too.
  if text.bytes.last() is some(last) and not last.is_space() {
    notices.push("{file} doesn't end in a line break, so its south-east height may be cut short.")
  }

  heights = grid.parse(text) catch e { fail Refusal { file, reason: e.reason } }
  if grid.odd_line(text, heights.extent) is some(reason) {
    notices.push("{file} may have heights in the wrong cells: {reason}.")
  }

  heights
}

fn note_stray_grids(folder: Path, edit notices: List<Text>) {
  names = io.list_names(folder) catch e {
    notices.push("The site's folder couldn't be checked for stray surveys: {e.reason}.")
    return
  }

  for name in file_names.stray_grids(names) {
    notices.push("{name} was left out, because it isn't in surveys/.")
  }
}

fn read_surveys(folder: Path, liner: Extent, edit notices: List<Text>) -> List<Survey> {
  names = io.list_names(folder) catch e { fail unreadable("surveys", e) }
  today = time.date(Clock.now())
  var surveys = List<Survey>()
  for at, kind in file_names.kinds(names) {
    file = "surveys/{names[at]}"
    match kind {
      :ignored => {}
      :not_a_grid => notices.push("{file} was left out, because it isn't an .asc file.")
      :undated_grid => fail Refusal { file, reason: "its name isn't a date such as 2019-06-30" }
      :survey(date) => {
        // `today` is in UTC, so it may already be tomorrow at the site.
        if time.days_between(today, date) > 1 {
          notices.push("{file} is dated in the future. If that's a slip, every depth may be wrong.")
        }

        heights = read_grid("{folder}/{names[at]}", file, edit notices)
        survey = Survey.new(date, heights, liner) catch e {
          fail Refusal { file, reason: e.message }
        }

        surveys.push(survey)
      }
    }
  }

  surveys
}

fn read_digs(path: Path, edit notices: List<Text>) -> List<Dig> {
  text = io.read_text(path) catch e {
    if e.reason is not :missing { fail unreadable("digging.csv", e) }
    notices.push("There's no digging.csv, so every drop in height is taken as settling.")
    return []
  }

  // As with a grid, a whole file may end this way too.
  if not text.ends_with("\n") {
    notices.push("digging.csv doesn't end in a line break, so its last records may be cut off.")
  }

  (digs, unread, runaways) = (
    digging.parse(text),
    digging.possible_floors(text),
    digging.runaway_quotes(text),
  ) catch e {
    fail Refusal { file: "digging.csv", reason: "{e}" }
  }

  if not unread.is_empty() {
    headings = unread.map(heading => "\"{heading}\"").join(", ")
    notices.push("digging.csv has no floor column, and these weren't read: {headings}.")
  }

  for line in runaways {
    notices.push(
      "digging.csv has a quote on line {line} that runs on, and may hide the records after it."
    )
  }

  digs
}

fn unreadable(file: Str, error: io.Error) -> Refusal { Refusal { file, reason: "{error.reason}" } }
