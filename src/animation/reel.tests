const reel = Reel { length: 10.0, speed: 2.0 }

test "a slide holds its first and last values to the ends of the reel" {
  expect reel.slide("width", [(1.0, 50.0), (2.5, 0.0)]).text()
    == `<animate attributeName="width" calcMode="linear" keyTimes="0;0.1;0.25;1" values="50;50;0;0" dur="5s" repeatCount="indefinite"/>`
}

test "items take turns, and a still picture has only the last" {
  text = reel.in_turn([(1.0, "<a/>"), (1.0, "<b/>"), (4.0, "<c/>")]).text()
  [first, second] = text.lines() else panic("one item is never seen, and two are")
  expect first.starts_with("<g visibility='hidden'>") and first.ends_with("<b/></g>")
  expect first.contains(`keyTimes="0;0.1;0.4" values="hidden;visible;hidden"`)
  expect second.starts_with("<g visibility='visible'>") and second.ends_with("<c/></g>")
  expect second.contains(`keyTimes="0;0.4" values="hidden;visible"`)
}
