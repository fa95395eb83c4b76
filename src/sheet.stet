// Draws the sheet that sums up a finished week.
import extra/tui { Frame, Style }
import ./paint { muted, strong }
import ./words
import ./working_week { Week }

pub fn put(edit frame: Frame, week: Week) {
  frame.put(0, 2, "THE WEEK'S SHEET", strong)
  frame.put(0, 4, row("Day", "Job", "Stars", "Pay"), muted)
  for weekday, slip in week.payslips {
    stars = "{slip.work.stars} {"★".repeat(slip.work.stars)}"
    line = row(words.weekday_name(weekday), "{slip.job_number}", stars, words.pounds(slip.pay))
    frame.put(0, 5 + weekday, line, Style {})
  }

  frame.put(0, 11, "Kit bought   {words.kit_list(week.kit)}", Style {})
  frame.put(0, 12, "Purse        {words.pounds(week.purse)}", Style {})
  frame.put(0, 13, "Total        {week.stars().with_noun("star", "stars")}", Style {})
  frame.put(0, 15, "Rank         {working_week.rank(week.stars())}", strong)
}

fn row(day: Str, job: Str, stars: Str, pay: Str) -> Text {
  day.pad_end(13) + job.pad_end(13) + stars.pad_end(5) + pay.pad_start(9)
}
