import ./fixtures { asc, site_of, small_site }

fn map_of(site: Site, app: App, size: (Int, Int)) -> List<Text> {
  var frame = Frame.new(size)
  draw(edit frame, site, app, Look { unit: :m, has_color: false })
  frame.text().trim_end().lines().map(line => line.trim_end())
}

test "the map keeps the site's shape, and has the section on it" {
  var app = App.new(small_site())
  expect map_of(small_site(), app, (20, 2)) == ["═══+══", "  OOOO"]

  app.turn()
  app.move(-1)
  expect map_of(small_site(), app, (6, 20)) == ["ooo║oo", "  O+OO"]
}

test "the map shows how much of the section is on the screen" {
  site = site_of(asc(["0 ".repeat(40)]), [asc(["1 ".repeat(40)])])
  var app = App.new(site)
  app.zoom_in()
  expect map_of(site, app, (8, 4)) == ["──══+═──"]
}
