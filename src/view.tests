test "the screen introduces the guests" {
  var session = ui.Session.new((80, 24))
  frame = session.render((edit provider) => with ui.View = edit provider { show() })
  expect frame.text().contains("Dev packed the diving goggles.")
}
