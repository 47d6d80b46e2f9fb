// What the files in a site's folders are, going by their names alone.
import time { Date }

// What a file in surveys/ is. Hidden files and sidecars are `ignored`.
pub type Kind = survey(Date) | undated_grid | not_a_grid | ignored

// Mapping software writes these beside a grid.
const sidecar_endings = [".prj", ".xml", ".ovr"]

// Returns the kind of each of the files in surveys/, in the order of `names`.
pub fn kinds(names: [Text]) -> List<Kind> {
  grids = names.filter(name => is_grid(name))  // Each is loaded, or else the site is refused.
  names.map(name => kind_of(name, grids))
}

fn kind_of(name: Str, grids: [Text]) -> Kind {
  if is_hidden(name) or is_sidecar(name, grids) { return :ignored }
  stem = grid_stem(name) else return :not_a_grid
  if Date.parse(stem) is some(date) { :survey(date) } else { :undated_grid }
}

// Returns the grids in the site's own folder, other than the liner.
pub fn stray_grids(names: [Text]) -> List<Text> {
  // On a disk that ignores capitals, the liner may be listed as Liner.asc.
  liner = names.first_where(name => name == "liner.asc")
    else names.first_where(name => name.equals_no_case_ascii("liner.asc"))
  names.filter(name => is_grid(name) and name != liner)
}

fn is_hidden(name: Str) -> Bool { name.starts_with(".") }

// Returns what comes before ".asc", in lowercase, or none if the file isn't a grid.
fn grid_stem(name: Str) -> Text? {
  if is_hidden(name) { return none }
  lower = name.lower_ascii()
  "{try lower.strip_suffix(".asc")}"
}

fn is_grid(name: Str) -> Bool { grid_stem(name) is not none }

// A sidecar has its grid's name, up to the first dot.
fn is_sidecar(name: Str, grids: [Text]) -> Bool {
  sidecar_endings.any(ending => name.lower_ascii().ends_with(ending))
    and grids.any(grid => grid.cut('.').0 == name.cut('.').0)
}
