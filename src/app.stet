// Everything that the screen shows. The rules are in the modules that this one holds together.
import ./afternoon { Action, Afternoon, Report }
import ./camera { Reel, full_reel }
import ./gear { Item, Kit }
import ./job { Job }
import ./layout
import ./sketch { Sketch }
import ./working_week { Sale, Week }

// The last thing that happened, for the message line.
pub type News = arrived | arrived_without(Reel) | needs_mark | did(Report)

// Whether what she last tried came to nothing.
pub fn News.is_setback(self) -> Bool { self is :did(:stuck(_) | :refused(_)) | :needs_mark }

// Which screen is showing, behind any dialog.
pub type Scene = work | ending | shop(last_sale: (Item, Sale)?) | sheet

pub type Topic = job | week

pub type Dialog = help(Topic) | leaving

pub type App {
  pub readonly job_number: u32,
  pub readonly day: Afternoon,
  pub readonly week: Week?,
  pub readonly chosen_reel: Reel,
  pub readonly scene: Scene = :work,
  pub readonly news: News,
  pub readonly news_time: Duration = 0s,  // since the program started, for animations
  pub page: Sketch,
  pub dialog: Dialog? = none,
}
  // Every job has the reel that she chose, unless that can't reach its fault.
  claim afternoon.is_right_reel(@day, @chosen_reel)
  // The news only tells of a hole that has really been dug.
  claim if @news is :did(:dug(spot)) { @day.holes.has(spot) }
  // In a week, a job has been paid for just if it's over. Outside one, there's no kit.
  claim match @week {
    some(week) =>
      week.is_paid() == @day.is_over() and (@day.is_over() or @day.probe.kit == week.kit)
    none => @day.probe.kit.is_empty()
  }
  // The scene moves on from her work just as the job ends.
  claim (@scene is :work) == not @day.is_over()
  // The shop is only open between two of a week's jobs.
  claim if @scene is :shop(_) {
    @week is some(week) and week.is_paid() and not week.is_over()
  }
  claim if @scene is :sheet { @week is some(week) and week.is_over() }

pub fn App.new(
  job_number: u32,
  take chosen: Job,
  take week: Week? = none,
  reel: Reel = full_reel,
) -> App {
  require week?.is_paid() != true
  claim if week is none { result.week is none and result.day.elapsed == 0s }
  claim result.chosen_reel == reel and identical(result.day.job, chosen)

  page = Sketch.new(chosen.yard.covers[0])
  day = match week {
    some(books) => Afternoon.new(chosen, books.kit, working_week.start_of(books.today), reel)
    none => Afternoon.new(chosen, reel: reel)
  }

  news: News = if day.probe.reel == reel { :arrived } else { :arrived_without(reel) }
  App { job_number, day, week, chosen_reel: reel, news, page }
}

pub fn App.for_job(job_number: u32, take week: Week? = none, reel: Reel = full_reel) -> App {
  // A job's number gives the same yard, whatever the reel.
  claim identical(result.day.job, layout.job_for(job_number)) and result.chosen_reel == reel

  App.new(job_number, layout.job_for(job_number), week, reel)
}

// This includes what she has just bought for tomorrow.
pub fn App.kit(self) -> Kit {
  if @week is some(week) { week.kit } else { [] }
}

pub fn App.act(edit self, action: Action, now: Duration) {
  // The action that ends a job settles its pay, and no other touches the books.
  claim if old @week is some(was) and @day.is_over() and not (old @day).is_over() {
    @week is some(week) and week.purse == max(was.purse + working_week.pay_due(@day), 0)
  } else {
    identical(@week, old @week)
  }

  report = @day.act(action)
  if report is :moved { @page.pencil = @day.probe.entry() }
  if report is :dug(_) {
    @page.clear_mark()
    if @day.is_over() {
      @scene = :ending
      if edit @week is some(week) { week.settle(@job_number, @day) }
    }
  }

  (@news, @news_time) = (:did(report), now)
}

pub fn App.dig_at_mark(edit self, now: Duration) {
  // The spade goes in at the mark if it can, and never anywhere else.
  claim if old @page.mark is some(spot)
      and old @day.stage is :working
      and spot.is_lawn()
      and not (old @day.holes).has(spot) {
    @day.holes == old @day.holes + [spot]
  } else {
    @day.holes == old @day.holes
  }

  if @page.mark is some(spot) { @act(:dig(spot), now) } else { @news = :needs_mark }
}

// Goes on from a finished job to the next, or in a week to the shop. After Friday comes the sheet,
// and then a fresh week.
pub fn App.move_on(edit self) {
  require @day.is_over()
  claim (@week is none) == (old @week is none) and @chosen_reel == old @chosen_reel

  match @week {
    none => self = App.for_job(@job_number +% 1, none, @chosen_reel)
    some(_) if @scene is :sheet => self = App.for_job(@job_number +% 1, Week.new(), @chosen_reel)
    some(week) => @scene = if week.is_over() { :sheet } else { :shop(none) }
  }
}

pub fn App.buy(edit self, item: Item) {
  require @scene is :shop(_)

  edit week = @week else panic("only a week has a shop")
  sale = week.buy(item)
  @scene = :shop((item, sale))
}

pub fn App.leave_shop(edit self) {
  require @scene is :shop(_)

  // The next job starts half an hour later than today's did, with the same money and kit.
  claim @job_number == old @job_number +% 1 and @day.stage is :working
  claim old @week is some(was)
    and @week is some(week)
    and (week.today, week.payslips, week.kit) == (was.today + 1, was.payslips, was.kit)
    and @day.elapsed == 30m * week.today
  claim @chosen_reel == old @chosen_reel

  var week = @week else panic("only a week has a shop")
  week.start_next_day()
  self = App.for_job(@job_number +% 1, week, @chosen_reel)
}
