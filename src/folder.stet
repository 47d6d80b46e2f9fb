// Loads a site from its folder: liner.asc, surveys/YYYY-MM-DD.asc and digging.csv. Each reader
// returns what it read along with its notices, or else fails with a Refusal.
import io
import time { Date }
import ./digging { Dig }
import ./extent { Extent }
import ./file_names
import ./grid { Grid }
import ./notices { Notices }
import ./site { Site, Survey }
import ./tolerance { Tolerance }

// `file` is relative to the site's folder.
pub data Refusal { file: Text, reason: Text }

pub data Loaded { site: Site, notices: Notices }

// A spot is named to a thousandth, so smaller cells couldn't be told apart.
const min_cell_size = 0.001

pub fn load(folder: Path, tolerance: Tolerance = Tolerance {}) -> Loaded {
  today = time.date(Clock.now())
  (liner, of_liner) = read_liner("{folder}/liner.asc")
  of_strays = look_for_strays(folder)
  (surveys, of_surveys) = read_surveys("{folder}/surveys", liner.extent, today)
  (digs, of_digging) = read_digs("{folder}/digging.csv")
  site = Site.new(liner, surveys, digs, tolerance) catch e { fail unusable(e) }

  // A step goes first, so that no number of other notices can push it out of sight.
  of_step = notices.of_step(site.liner)
  of_records = site.digs.flat_map(dig => notices.of_record(dig, site.liner))
  Loaded { site, notices: of_step + of_liner + of_strays + of_surveys + of_digging + of_records }
}

fn read_liner(path: Path) -> (Grid, Notices) {
  (liner, found) = read_grid(path, "liner.asc")
  if liner.extent.cell_size < min_cell_size {
    fail Refusal {
      file: "liner.asc",
      reason: "its cells are smaller than {min_cell_size}, so it may be in degrees. "
        + "Its coordinates need the same unit as its heights",
    }
  }

  (liner, found)
}

fn look_for_strays(folder: Path) -> Notices {
  names = io.list_names(folder) catch e { return [notices.unlisted_folder("{e.reason}")] }
  file_names.stray_grids(names).map(name => notices.stray_grid(name))
}

fn read_surveys(folder: Path, liner: Extent, today: Date) -> (List<Survey>, Notices) {
  names = io.list_names(folder) catch e { fail unreadable("surveys", e) }
  var surveys = List<Survey>(), found = List<Text>()
  for at, kind in file_names.kinds(names) {
    file = "surveys/{names[at]}"
    match kind {
      :ignored => {}
      :not_a_grid => found.push(notices.not_a_grid(file))
      :undated_grid => fail Refusal { file, reason: "its name isn't a date such as 2019-06-30" }
      :survey(date) => {
        (survey, of_grid) = read_survey("{folder}/{names[at]}", file, date, liner)
        surveys.push(survey)
        found.append(notices.of_survey_date(file, date, today) + of_grid)
      }
    }
  }

  (surveys, found)
}

fn read_survey(path: Path, file: Str, date: Date, liner: Extent) -> (Survey, Notices) {
  (heights, found) = read_grid(path, file)
  survey = Survey.new(date, heights, liner) catch e { fail Refusal { file, reason: e.message } }
  (survey, found)
}

fn read_grid(path: Path, file: Str) -> (Grid, Notices) {
  text = io.read_text(path) catch e { fail unreadable(file, e) }
  heights = grid.parse(text) catch e { fail Refusal { file, reason: e.reason } }
  found = notices.of_grid_file(file, text, heights.extent)
  (heights, found)
}

fn read_digs(path: Path) -> (List<Dig>, Notices) {
  file = "digging.csv"
  text = io.read_text(path) catch e {
    if e.reason is not :missing { fail unreadable(file, e) }
    return ([], [notices.no_digging_file])
  }

  digs = digging.parse(text) catch e { fail Refusal { file, reason: "{e}" } }
  found = notices.of_digging_file(text) catch e { fail Refusal { file, reason: "{e}" } }
  (digs, found)
}

fn unreadable(file: Str, error: io.Error) -> Refusal { Refusal { file, reason: "{error.reason}" } }

fn unusable(why: site.Unusable) -> Refusal {
  match why {
    :no_liner => Refusal { file: "liner.asc", reason: "every height is missing" }
    :no_surveys => Refusal { file: "surveys", reason: "it has no file such as 2019-06-30.asc" }
    :surveyed_twice(date) => Refusal { file: "surveys", reason: "it has two files for {date}" }
  }
}
