// Reads the parts of the screen from its text. The rows and columns are written out here, so that a
// slip in the layout shows.
import ../grid { Spot }
import ../helpers { rectangle }

pub fn shows(text: Str, parts: [Str]) -> Bool { parts.all(part => text.contains(part)) }

// Returns the top line from the job's number to the clock, with single spaces.
pub fn heading(text: Str) -> Text {
  text.lines()[0].cut_text(" pm").0.words().list()[3..].join(" ")
}

// Returns the lines below the top one that aren't blank, with single spaces.
pub fn body(text: Str) -> Text {
  text.lines()[1..].filter(line => not line.is_blank()).map(line => single_spaced(line)).join("\n")
}

// Returns the map's rows, without the monitor beside them.
pub fn map_rows(text: Str) -> List<Text> { rectangle(text, corner: (0, 1), size: (48, 16)) }

// Returns the two characters that the map has for a square.
pub fn square_at(text: Str, spot: Spot) -> Text {
  rectangle(text, corner: (spot.x * 2, 1 + spot.y), size: (2, 1))[0]
}

// Returns the top left of the lawn.
pub fn lawn(text: Str) -> Text { rectangle(text, corner: (0, 3), size: (17, 7)).join("\n") }

// The monitor has the rest of this row.
pub fn pencil_line(text: Str) -> Text { rectangle(text, corner: (0, 17), size: (50, 1))[0].trim() }

pub fn recorder_line(text: Str) -> Text { text.lines()[19].trim() }

// At the ending, the pay's sum takes the recorder's place.
pub fn pay_line(text: Str) -> Text { text.lines()[19].trim() }

// Joins the rows that the message is wrapped over.
pub fn message_line(text: Str) -> Text { text.lines()[20..22].join(" ").trim() }

// Returns the words of the debrief, which is beside the map at the ending, with single spaces.
pub fn debrief_text(text: Str) -> Text {
  single_spaced(rectangle(text, corner: (50, 2), size: (30, 17)).join(" "))
}

// Returns the words inside the help's box, with single spaces.
pub fn help_text(text: Str) -> Text {
  top = text.lines().find_where(line => line.contains("│")) else panic("the help isn't open")
  height = text.lines().count(line => line.contains("│"))
  single_spaced(rectangle(text, corner: (2, top), size: (76, height)).join(" "))
}

fn single_spaced(text: Str) -> Text { text.words().list().join(" ") }
