// What scenes press and read on the page.
import test_tabs { BrowserTab, css }

pub const note_sam = "Note “Took the floor”: Sam Hill"
pub const take_back_sams_note = "Take back the note: Sam Hill"

// March 1, 2027 is a Monday.
const weekdays = ["Sun", "Mon", "Tue", "Wed", "Thu", "Fri", "Sat"]

// How a button or a question names the 7 PM game on a day in March.
pub fn game_on(day: Int) -> Text { "Otters at Herons, {weekdays[day % 7]}, Mar {day}, 7:00 PM" }

// All that the open dialog says.
pub fn question_in(tab: BrowserTab) -> Text { tab.texts(css("dialog")).join("") }

// Returns the question.
pub fn ask_to_take_back(tab: BrowserTab, day: Int) -> Text {
  tab.click("More: {game_on(day)}")
  tab.click("Take back the mark")
  question_in(tab)
}

// Each line of the page's lists of games, as in "Sat, Mar 6: Counted".
pub fn games_listed(tab: BrowserTab) -> List<Text> {
  (times, verdicts) = (tab.texts(css(".ledger small")), tab.texts(css(".verdict")))
  List.filled_by(times.size, i => "{times[i].replace(", 7:00 PM", "")}: {verdicts[i]}")
}
