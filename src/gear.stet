// The kit that a week's pay can buy.

pub table Item | title: Str    | price: Size {
  cutter       | "Root cutter" | 60
  recorder     | "Recorder"    | 150
  slick_cable  | "Slick cable" | 250
  digger       | "Mini digger" | 300
}

// What the plumber owns, in the order that she bought it.
pub type Kit = List<Item>
