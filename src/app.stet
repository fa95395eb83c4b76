// Everything that the screen shows. The rules are in the modules that this one holds together.
import ./afternoon { Action, Afternoon, Report }
import ./job { Job }
import ./layout
import ./sketch { Sketch }

// The last thing that happened, for the message line.
pub type News = arrived | needs_mark | did(Report)

pub type Dialog = help | leaving

pub type App {
  pub readonly job_number: u32,
  pub readonly day: Afternoon,
  pub readonly news: News = :arrived,
  pub readonly news_time: Duration = 0s,  // since the program started, for animations
  pub page: Sketch,
  pub dialog: Dialog? = none,
}
  // The news only tells of a hole that has really been dug.
  claim if @news is :did(:dug(spot)) { @day.holes.has(spot) }

pub fn App.new(job_number: u32, take chosen: Job) -> App {
  App { job_number, page: Sketch.new(chosen.yard.covers[0]), day: Afternoon.new(chosen) }
}

pub fn App.for_job(job_number: u32) -> App { App.new(job_number, layout.job_for(job_number)) }

pub fn App.act(edit self, action: Action, now: Duration) {
  report = @day.act(action)
  if report is :moved { @page.pencil = @day.probe.entry() }
  if report is :dug(_) { @page.clear_mark() }
  (@news, @news_time) = (:did(report), now)
}

pub fn App.dig_at_mark(edit self, now: Duration) {
  // The spade goes in at the mark if it can, and never anywhere else.
  claim if old @page.mark is some(spot)
      and old @day.stage is :working
      and spot.is_lawn()
      and not (old @day.holes).has(spot) {
    @day.holes == old @day.holes + [spot]
  } else {
    @day.holes == old @day.holes
  }

  if @page.mark is some(spot) { @act(:dig(spot), now) } else { @news = :needs_mark }
}
