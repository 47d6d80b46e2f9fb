import ./fixtures { asc, site_of, small_site }

fn picture(site: Site, app: App, size: (Int, Int), has_color: Bool = false) -> Frame {
  var frame = Frame.new(size)
  draw(edit frame, site, app, Look { unit: :m, has_color })
  frame
}

fn rows_of(frame: Frame) -> List<Text> { frame.text().lines().map(line => line.trim_end()) }

test "the picture shows filling, settling and digging" {
  expect rows_of(picture(small_site(), App.new(small_site()), (9, 12))) == [
    "    │",
    "    │",
    "    │",
    "    │",
    "    │",
    "222 │",
    "1111│1111",
    "0001◆1000",
    "0001│1000",
    "0000│0000",
    "0000│0000",
    "=========",
  ]
}

test "the picture shows no liner, a gap and an old surface" {
  var app = App.new(small_site())
  app.slide(-1)
  expect rows_of(picture(small_site(), app, (9, 8))) == [
    "    │ ???",
    "    │ 111",
    "   ~│~111",
    "   ~│~111",
    "   ~◆~111",
    "   0│0000",
    "   0│0000",
    "   ======",
  ]
}

test "in color, the cursor has its layer's color even if that's thinner than a pixel" {
  site = site_of(asc(["0"]), [asc(["50"]), asc(["50.001"]), asc(["100"])])
  var app = App.new(site)
  app.descend(site.column(app.cell) else panic("it has a liner"), -1)
  runs = picture(site, app, (5, 8), has_color: true).runs().join([])
  cursor = runs.first_where(run => run.text == "◆") else panic("there's a cursor")
  expect cursor.style.background == paint.highlighted(paint.survey_color(1, 3)).color()
}
