// The books of a working week: what each day paid, and what that has bought. They hold no yard.
import ./afternoon { Afternoon }
import ./gear { Item, Kit }

pub const day_count = 5
pub const later_each_day = 30m

// These are in pounds.
pub const pay_per_star = 40
pub const pay_per_minute = 1
pub const cost_per_miss = 25

pub const master_stars = 14
pub const journeyman_stars = 10

// Monday is 0.
pub type Weekday = Int where 0 <= it < day_count

// Returns how long after 1:00 the day's work begins.
pub fn start_of(weekday: Weekday) -> Duration { later_each_day * weekday }

// What a finished job is paid for.
pub data Work { stars: Size, minutes_left: Size, misses: Size }

fn Work.of(day: Afternoon) -> Work {
  is_fixed = day.stage is :fixed

  // The clock shows no seconds, so a minute that has only begun is still left.
  minutes_left = afternoon.daylight / 1m - day.elapsed / 1m
  Work {
    stars: day.stars(),
    minutes_left: if is_fixed and not day.is_dark() { minutes_left } else { 0 },
    misses: if is_fixed { day.holes.size - 1 } else { day.holes.size },
  }
}

pub fn Work.star_pay(self) -> Int { @stars * pay_per_star }

pub fn Work.time_pay(self) -> Int { @minutes_left * pay_per_minute }

pub fn Work.miss_cost(self) -> Int { @misses * cost_per_miss }

pub fn Work.total(self) -> Int { @star_pay() + @time_pay() - @miss_cost() }

// `pay` is what the purse really gained or lost.
pub data Payslip { job_number: u32, work: Work, pay: Int }

pub type Sale = bought | already_owned | too_dear

pub type Week {
  pub readonly today: Weekday = 0,
  pub readonly payslips: List<Payslip> = [],
  pub readonly kit: Kit = [],
  pub readonly purse: Int = 0,
}
  // The purse is the week's pay so far, less the kit bought, and is never negative.
  claim @purse == @payslips.sum(slip => slip.pay) - @kit.sum(item => item.price)
  claim @purse >= 0
  // Each earlier day has been paid once, and today at most once. Nothing is bought twice.
  claim @today <= @payslips.size <= @today + 1
  claim every item in @kit { @kit.count(other => other == item) == 1 }

pub fn Week.new() -> Week { Week {} }

pub fn Week.is_paid(self) -> Bool { @payslips.size > @today }

pub fn Week.is_over(self) -> Bool { @payslips.size == day_count }

// The pay in README.md, with its numbers written out, so that a slip in a constant shows.
pub spec fn pay_due(day: Afternoon) -> Int {
  if day.stage is not :fixed { return -25 * day.holes.size }
  for_one_hole = if day.holes.size == 1 { 40 } else { 0 }
  for_daylight = if day.elapsed < 4h { 40 + 240 - day.elapsed / 1m } else { 0 }
  40 + for_one_hole + for_daylight - 25 * (day.holes.size - 1)
}

pub fn Week.settle(edit self, job_number: u32, day: Afternoon) {
  require day.is_over(), not @is_paid()
  claim @purse == max(old @purse + pay_due(day), 0)
  claim @payslips[..@today] == old @payslips and @is_paid()
  claim @payslips[@today].job_number == job_number and @payslips[@today].work.stars == day.stars()
  claim @today == old @today and @kit == old @kit

  // Losing a job never pays, and a fix with no miss always does.
  claim if day.stage is :beaten { @purse <= old @purse }
  claim if day.holes == [day.job.yard.fault] { @purse > old @purse }

  work = Work.of(day)
  pay = max(work.total(), -@purse)
  @payslips.push(Payslip { job_number, work, pay })
  @purse += pay
}

pub fn Week.buy(edit self, item: Item) -> Sale {
  claim (result is :already_owned) == (old @kit).has(item)
  claim (result is :bought) == (not (old @kit).has(item) and old @purse >= item.price)
  claim if result is :bought {
    @kit == old @kit + [item] and @payslips == old @payslips and @today == old @today
  } else {
    identical(self, old self)
  }

  if @kit.has(item) { return :already_owned }
  if @purse < item.price { return :too_dear }
  @kit.push(item)
  @purse -= item.price
  :bought
}

pub fn Week.start_next_day(edit self) {
  require @is_paid(), not @is_over()

  @today += 1
}

pub fn Week.stars(self) -> Int { @payslips.sum(slip => slip.work.stars) }

pub fn rank(stars: Int) -> Str {
  if stars >= master_stars {
    "Master"
  } else if stars >= journeyman_stars {
    "Journeyman"
  } else {
    "Apprentice"
  }
}
