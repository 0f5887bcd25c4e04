import test_tabs { BrowserTab, css, open_tab, wait }
import ./rules/players { nearly_lost }
import ./visits { at_title, begin_with, continuing, lose, lose_and_wait, mats_laid }

with test_tabs

test "a double click on Start doesn't lay the first mat" {
  tab = open_tab("/?lake=1")
  tab.click("Start")
  wait(150ms)
  tab.pointer_down()
  tab.pointer_up()
  expect mats_laid(tab) == "0 of 5 mats laid this season"
}

test "a later click in the same place lays the mat" {
  tab = open_tab("/?lake=1")
  tab.click("Start")
  wait(550ms)
  tab.pointer_down()
  tab.pointer_up()
  expect mats_laid(tab) == "1 of 5 mats laid this season"
}

test "after a double click on Pause, Space resumes" {
  tab = showing(:playing)
  tab.double_click("Pause")
  expect tab.is_visible("Resume")
  tab.press("space")
  expect not tab.is_visible("Resume") and mats_laid(tab) == "0 of 5 mats laid this season"
}

type Scene = title | title_with_continue | playing | paused | help | early_ending | ending

fn showing(scene: Scene) -> BrowserTab {
  tab = at_title(width: 640, height: 320, has_touch: true)
  if scene != :title { tab.press("enter") }
  match scene {
    :title | :playing => {}
    :title_with_continue => {
      tab.press("space")
      tab.reload()
    }
    :paused => tab.press("escape")
    :help => tab.press_in("How to play", "enter")
    :early_ending => lose(tab)
    :ending => lose_and_wait(tab)
  }

  tab
}

// Mute is left out, since it stays where it is, and two presses on it rightly make two changes.
fn state(tab: BrowserTab) -> Text { tab.screen().replace("Mute, on", "Mute") }

// While a dialog is open, every point of the window is its own or its backdrop's.
fn press_at(tab: BrowserTab, x: F64, y: F64, is_finger: Bool, held: Duration = 0s) {
  front = css(if tab.count(css("dialog")) > 0 { "dialog" } else { "main" })
  box = tab.bounding_box(front)
  if is_finger {
    tab.finger_down(front, x - box.x, y - box.y)
    wait(held)
    tab.finger_up()
  } else {
    tab.point_at(front, x - box.x, y - box.y)
    tab.pointer_down()
    wait(held)
    tab.pointer_up()
  }
}

// A button that's behind a dialog stands for a press outside that dialog.
test "on any button of any screen, a double click or tap does no more than a single one" {
  set_time_limit(120s)
  tab = showing(each(Scene.all))
  buttons = tab.bounding_boxes(css("button"))
  button = buttons[each(0..buttons.size)]
  (x, y) = (button.x + button.width / 2.0, button.y + button.height / 2.0)
  is_finger = each(false, true)

  press_at(tab, x, y, is_finger)
  wait(300ms)
  once = state(tab)
  press_at(tab, x + 3.0, y + 3.0, is_finger)
  expect state(tab) == once
}

test "a late tap doesn't skip the ending, but a later one plays again" {
  set_time_limit(120s)
  tab = at_title(width: 844, height: 340, has_touch: true)
  tab.tap("Start")
  begin_with(tab, nearly_lost + [21])
  wait(2s)
  press_at(tab, 185.0, 215.0, true)
  expect tab.is_visible("1 season afloat")
  wait(2s)
  press_at(tab, 185.0, 215.0, true)
  expect mats_laid(tab) == "0 of 5 mats laid this season"
}

// The mat that loses the game has just been laid, and the ending comes 1.7 seconds later.
fn just_lost() -> BrowserTab {
  tab = continuing(nearly_lost, width: 844, height: 340, has_touch: true)
  tab.press("space")
  tab
}

fn middles_of_ending_buttons() -> List<(F64, F64)> {
  tab = just_lost()
  wait(2500ms)
  boxes = tab.bounding_boxes(css(".ending button"))
  tab.close()
  boxes.map(box => (box.x + box.width / 2.0, box.y + box.height / 2.0))
}

test "any button of the ending looks unready and ignores presses for 3 seconds, and no longer" {
  set_time_limit(120s)
  (x, y) = each(middles_of_ending_buttons())
  is_finger = each(false, true)
  tab = just_lost()

  // The first press begins before the ending appears, and the last ends after it's ready.
  wait(1500ms)
  press_at(tab, x, y, is_finger, held: 400ms)
  unready = tab.screen()
  expect tab.is_visible("1 season afloat")
  for _ in 0..5 {
    press_at(tab, x, y, is_finger, held: 100ms)
    expect tab.screen() == unready
    expect tab.texts(css(".ending button")).all(button => tab.is_disabled(button))
    wait(100ms)
  }

  press_at(tab, x, y, is_finger, held: 300ms)
  expect tab.is_focused("Play again") and tab.copied() is none
  expect tab.texts(css(".ending button")).all(button => tab.is_enabled(button))

  ready = tab.screen()
  press_at(tab, x, y, is_finger)
  expect tab.screen() != ready
}

test "Enter still presses a button of the ending that was chosen early" {
  tab = just_lost()
  wait(2s)
  tab.focus("Change pace")
  tab.press("enter")
  expect tab.is_visible("Start")
}

test "holding Escape leaves the game paused" {
  tab = showing(:playing)
  tab.key_down("escape")
  wait(500ms)
  tab.key_repeat("escape")
  tab.key_up("escape")
  expect tab.is_visible("Resume")
}

test "on any screen, a key that's held down does no more than it did at first" {
  set_time_limit(120s)
  tab = showing(each(Scene.all))
  key = each("enter", "escape", "space", "m")

  // Enter acts on whichever button has the focus.
  if key == "enter" {
    for _ in 0..each(0..=tab.count(css("button"))) { tab.press("tab") }
  }

  tab.key_down(key)
  wait(100ms)
  once = tab.screen()
  for _ in 0..2 {
    tab.key_repeat(key)
    expect tab.screen() == once
  }
}
