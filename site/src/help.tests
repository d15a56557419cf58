import test_tabs { css }
import ./driver { open_game }

with test_tabs

test "the help lists the keys for a way, and says what showing one costs" {
  tab = open_game()
  tab.click("Rules")
  for words in ["Can I win?", "Take the way's next step"] {
    expect tab.has_text(css(".help .wide-only"), words)
  }

  expect tab.has_text(css(".help"), "that deal never sets a best score")
}

test "the help explains Auto-call and lists its key, which does nothing behind the help" {
  tab = open_game()
  tab.click("Rules")
  expect tab.has_text(css(".help .wide-only"), "Turn Auto-call on or off")
  expect tab.has_text(css(".help"), "one Undo takes back just the call")
  tab.press("a")
  tab.click("Back to the game")
  expect not tab.is_checked("Auto-call")
}
