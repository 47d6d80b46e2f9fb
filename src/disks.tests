// A site's folder on a fake disk, for the tests that load one.
import io
import system { FakeDisk }
import ./fixtures { asc, first_cell_edges, floors_header, june, records_header, spot_grids }
import ./folder

// Two cells, surveyed twice, of which the western one is dug. It has no notices.
pub fn disk_with_site() -> FakeDisk {
  var disk = FakeDisk.new()
  disk.files["site/liner.asc"] = copy asc(["10 10"]).bytes
  disk.files["site/surveys/2015-06-01.asc"] = copy asc(["14 14"]).bytes
  disk.files["site/surveys/2016-06-01.ASC"] = copy asc(["12 13"]).bytes
  disk.files["site/digging.csv"] =
    concat([records_header, "2016-01-01,2016-01-09,{first_cell_edges},\n"])
  disk
}

// Adds a file to the site's folder, or replaces one.
pub fn write(file: Str, text: Str) {
  site: Path = "site"
  io.save(site.inside(file) else panic("it's in the site"), text)
}

// Replaces the site with the files of the one that `site_of` would build.
pub fn write_site(liner: Str, surveys: [Text], records: Str = "") {
  io.remove_tree("site")
  io.make_folders("site/surveys")
  write("liner.asc", liner)
  for i, survey in surveys { write("surveys/{june(2015 + i)}.asc", survey) }
  write("digging.csv", floors_header + records)
}

// Replaces the site with the files of the one that `spot` would build.
pub fn write_spot(heights: Str, records: Str = "") {
  write_site(asc(["100"]), spot_grids(heights), records)
}

// The file and the reason for which the site is refused.
pub fn refusal() -> Text {
  _ = folder.load("site") catch e { return "{e.file}: {e.reason}" }
  "accepted"
}
