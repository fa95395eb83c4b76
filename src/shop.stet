// Draws the shop. It's given only the week's books, so it can't tell of tomorrow's yard.
import extra/tui { Frame, Style }
import ./gear { Item }
import ./paint { strong, warning }
import ./words
import ./working_week { Sale, Week }

pub fn put(edit frame: Frame, week: Week, last_sale: (Item, Sale)?) {
  tomorrow = week.today + 1
  start = words.time_of_day(working_week.start_of(tomorrow))
  frame.put(0, 2, "THE SHOP", strong)
  frame.put(0, 4, "Purse     {words.pounds(week.purse)}", Style {})
  frame.put(0, 5, "Tomorrow  {words.weekday_name(tomorrow)}, starting at {start}", Style {})
  frame.put(0, 6, "You own   {words.kit_list(week.kit)}", Style {})
  for i, item in Item.all {
    row = 8 + i * 3
    frame.put(0, row, "{i + 1}", paint.key)
    frame.append("  {item.title.pad_end(13)}{words.pounds(item.price)}", strong)
    if week.kit.has(item) { frame.put(22, row, "(owned)", Style {}) }
    frame.put(3, row + 1, words.effect(item), Style {})
  }

  if last_sale is some((item, sale)) {
    frame.put(0, 20, sale_text(item, sale), if sale is :bought { Style {} } else { warning })
  }
}

fn sale_text(item: Item, sale: Sale) -> Text {
  (name, price) = (item.title.lower_ascii(), words.pounds(item.price))
  match sale {
    :bought => "You buy the {name} for {price}."
    :already_owned => "You already own the {name}."
    :too_dear => "You can't afford the {name}, which costs {price}."
  }
}
