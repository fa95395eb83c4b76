// Proves that the screen shows only what unseen.stet lets the plumber know.
part of screen

// Until the job ends, nothing that the plumber can't know makes any difference to the screen.
pub proof fn gives_nothing_away(a: App, b: App, now: Duration, palette: ColorSupport) {
  require unseen.is_alike_to_her(a, b)
  claim if draw(a, now, palette) returns one and draw(b, now, palette) returns other {
    identical(one, other)
  }

  claim is_animating(a, now) == is_animating(b, now)

  prove a.scene is :work and b.scene is :work

  yard_map.hides_the_pipes(a.day, b.day, a.page, uncovered_metres(a, now))
  sight.ends_with_the_lamp(a.day, b.day)
  prove words.message(a.day, a.news) == words.message(b.day, b.news)
  prove identical(message(a), message(b))
  prove uncovered_metres(a, now) == uncovered_metres(b, now)
  prove words.pencil_position(a.day, a.page) == words.pencil_position(b.day, b.page)
  prove a.day.probe.counter == b.day.probe.counter and a.day.probe.bends == b.day.probe.bends
  prove identical(lens_lag(a, now), lens_lag(b, now))
  prove identical(sight.look(a.day), sight.look(b.day))
  prove monitor.readings(a.day.probe) == monitor.readings(b.day.probe)
}

// The shop shows the books and the number of the job just done, and nothing of any yard.
pub proof fn shop_shows_no_yard(a: App, b: App, now: Duration, palette: ColorSupport) {
  require a.scene is :shop(_), a.scene == b.scene
  require a.job_number == b.job_number, identical(a.week, b.week)
  claim if draw(a, now, palette) returns one and draw(b, now, palette) returns other {
    identical(one, other)
  }
}
