import test_tabs { css, role, wait }
import ../rules/calendar { april, march }
import ../rules/moves { chase_daily, until }
import ../rules/season { Move }
import ../visits { open_after, press, text_of }

with test_tabs

test "each option has its figures, the best is marked, and the save is left as it was" {
  set_time_limit(120s)
  tab = open_after([chase_daily], seed: 22)
  saved = tab.stored(:local, "season")
  tab.click("Compare help")
  expect tab.is_visible("Trying each option in 100 futures…")
  wait(100ms)
  cells = tab.texts(css(".options td"))
  expect cells.size == 16 * 4
  expect cells[..8] == [
    "No more help", "10.6", "$53,500", "Current",
    "Temp preparer From Mar 24, for $2,070", "6.6", "$55,740", "Book",
  ]
  expect cells[44..47] == ["Office assistant From Apr 12, for $1,200", "7.3", "$56,100"]
  expect text_of(tab, "tr:has(.best) td")
    == "Both helpers Best From Apr 5, for $3,150 | 1.4 | $60,200 | Book"
  expect text_of(tab, ".verdict b") == "Best: both helpers from Apr 5."
  expect tab.stored(:local, "season") == saved
}

test "the verdict names a single helper, if that's the best" {
  set_time_limit(120s)
  tab = open_after([chase_daily, :decide(:hire(:preparer))] + until(april(8)), seed: 22)
  press(tab, "Compare help")
  expect text_of(tab, ".verdict b") == "Best: office assistant from Apr 12."
}

test "one click books both helpers, and one Undo drops both" {
  set_time_limit(120s)
  tab = open_after([chase_daily], seed: 22)
  press(tab, "Compare help")
  press(tab, "Book Both helpers from Apr 5")
  expect text_of(tab, ".booked") == "Booked from Apr 5, for $1,350 | Booked from Apr 5, for $1,800"
  expect text_of(tab, ".summary h2") == "No return is likely to miss the deadline"
  expect text_of(tab, ".range").ends_with("from 0 to 4.")
  expect tab.is_visible("No return's chance is under 60%.")
  tab.click("Undo")
  expect tab.count(css(".booked")) == 0 and tab.is_checked("Chase daily")
}

const both_from_april_5 =
  Move.decide(:replan(:rebook(Bookings { preparer: april(5), assistant: april(5) })))

test "no more help drops the bookings" {
  set_time_limit(120s)
  tab = open_after([both_from_april_5] + until(april(1)), seed: 22)
  press(tab, "Compare help")
  press(tab, "Book No more help")
  expect tab.count(css(".booked")) == 0 and tab.is_enabled("Undo")
}

test "Play carries out the best option" {
  set_time_limit(5m)
  tab = open_after([chase_daily, both_from_april_5], seed: 22)
  for (stop, reopened) in [
    ("Friday, April 16", ""),
    ("Wednesday, April 21", "Imani Doyle | Gus Kowal"),
    ("The deadline has passed", ""),
  ] {
    tab.click("Play")
    wait(30s)
    expect text_of(tab, ".today") == stop and text_of(tab, ".reopened strong") == reopened
  }

  expect tab.texts(css(".outcome dd"))[..5] == ["44", "0", "4", "$3,150", "$55,800"]
  tab.click(role(:tab, "Journal"))
  hires = "The plan hired the temp preparer. The plan hired the office assistant."
  expect tab.texts(css(".day"))
    .any(it => it.starts_with("Thursday, April 1 ") and it.contains(hires))
  expect tab.texts(css(".decided")).has(
    "You changed your bookings to the temp preparer from Apr 5 and the office assistant from Apr 5."
  )
}

const preparer_from_april_7 =
  [chase_daily] + until(march(29)) + [Move.decide(:replan(:book(:preparer, april(7))))]

const and_assistant_from_april_8 =
  preparer_from_april_7 + [Move.decide(:replan(:book(:assistant, april(8))))]

test "bookings that aren't an option get the first row, and can be the best" {
  set_time_limit(120s)
  tab = open_after(and_assistant_from_april_8, seed: 22)
  saved = tab.stored(:local, "season")
  press(tab, "Compare help")
  expect text_of(tab, ".verdict b") == "Best: keep your bookings."
  expect tab.texts(css(".options td"))[..4] == [
    "Your bookings Best Temp preparer from Apr 7 and office assistant from Apr 8, for $2,610",
    "1.7",
    "$60,460",
    "Current",
  ]
  expect tab.count(css(".options tbody tr")) == 14 and tab.count(css(".options td button")) == 13
  expect tab.texts(css(".options tbody tr"))
    .has("Both helpers From Apr 12, for $2,100 2.3 $60,340 Book")
  expect text_of(tab, ".figures .forecasted") == "$60,460" and tab.stored(:local, "season") == saved
}

test "your bookings can lose, and their row goes once an option is booked" {
  set_time_limit(120s)
  tab = open_after(preparer_from_april_7, seed: 22)
  press(tab, "Compare help")
  expect tab.texts(css(".options td"))[..4]
    == ["Your bookings Temp preparer from Apr 7, for $1,170", "8.6", "$54,390", "Current"]
  expect text_of(tab, ".verdict b") == "Best: both helpers from Apr 12."

  press(tab, "Book Both helpers from Apr 12")
  press(tab, "Compare help")
  expect tab.count(css(".options tbody tr")) == 13
    and not text_of(tab, ".options").contains("Your bookings")
  expect text_of(tab, "tr:has(.best) td")
    == "Both helpers Best From Apr 12, for $2,100 | 2.3 | $60,340 | Current"
}

fn booked_on_march_22(bookings: Bookings) -> List<Move> {
  [chase_daily, :decide(:replan(:rebook(bookings)))]
}

test "your bookings lose their row on the day that they become an option" {
  set_time_limit(120s)
  booked = booked_on_march_22(Bookings { preparer: april(7), assistant: april(7) })
  tab = open_after(booked + until(april(2)), seed: 22)
  press(tab, "Compare help")
  expect tab.count(css(".options tbody tr")) == 11
  expect tab.texts(css(".options td"))[..4] == [
    "Your bookings Best Temp preparer from Apr 7 and office assistant from Apr 7, for $2,730",
    "1.6",
    "$60,400",
    "Current",
  ]
  expect text_of(tab, ".verdict b") == "Best: keep your bookings."

  tab.click("Close")
  tab.click("End day")
  press(tab, "Compare help")
  expect text_of(tab, ".today") == "Monday, April 5" and tab.count(css(".options tbody tr")) == 10
  expect not text_of(tab, ".options").contains("Your bookings")
  expect text_of(tab, "tr:has(.best) td")
    == "Both helpers Best From Apr 7, for $2,730 | 1.7 | $60,280 | Current"
}

test "your bookings name the preparer first, even if the assistant starts sooner" {
  set_time_limit(120s)
  booked = booked_on_march_22(Bookings { preparer: april(14), assistant: april(7) })
  tab = open_after(booked + until(april(2)), seed: 22)
  press(tab, "Compare help")
  expect tab.texts(css(".options td"))[..4] == [
    "Your bookings Temp preparer from Apr 14 and office assistant from Apr 7, for $2,280",
    "2.5",
    "$59,940",
    "Current",
  ]
  expect text_of(tab, ".verdict b") == "Best: both helpers from Apr 6."
  expect tab.texts(css("tr:has(.best) td"))[2] == "$60,360"
}

test "no more help can beat your bookings, and the journal tells of booking it" {
  set_time_limit(120s)
  tab = open_after([chase_daily, :decide(:hire(:assistant))] + until(april(19)), seed: 3)
  tab.type("Start for Temp preparer", "Apr 22 · $180")
  tab.click("Book Temp preparer")
  press(tab, "Compare help")
  expect tab.texts(css(".options td:is(:nth-child(1), :nth-child(3))")) == [
    "Your bookings Temp preparer from Apr 22, for $180",
    "$54,650",
    "No more help Best",
    "$54,790",
    "Temp preparer From Apr 21, for $270",
    "$54,580",
  ]
  expect text_of(tab, ".verdict b") == "Best: no more help."

  tab.click("Book No more help")
  tab.click("Chase daily")
  tab.click(role(:tab, "Journal"))
  expect tab.texts(css(".day:first-of-type li")) == [
    "You booked the temp preparer from Apr 22.",
    "You changed your bookings to no more help.",
    "You turned off Chase daily.",
  ]
}

test "no day passes behind a comparison" {
  set_time_limit(120s)
  tab = open_after(until(april(19)))
  tab.click("Play")
  tab.click("Compare help")
  tab.press("e")
  wait(5s)
  expect text_of(tab, ".today") == "Monday, April 19"
}

test "every option fits with its button, even on a phone" {
  set_time_limit(120s)
  unbooked: List<Move> = [chase_daily]
  (moves, bookable) = each((unbooked, 15), (and_assistant_from_april_8, 13))
  tab = open_after(moves, seed: 22)
  press(tab, "Compare help")
  for width in [320, 360, 390, 430, 1280] {
    tab.resize(width, 740)
    expect not tab.overflows_horizontally(css("html, .compare, .options, .options td"))
    buttons = tab.bounding_boxes(css(".options td button"))
    expect buttons.size == bookable and buttons.all(box => box.x + box.width <= F64(width))
  }
}
