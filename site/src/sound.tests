import test_tabs { wait }
import ./helpers { open_room }

with test_tabs

test "the sound can be turned off, and stays off after a reload" {
  tab = open_room()
  expect tab.attribute("Sound", "aria-checked") == "true"
  tab.click("Sound")
  tab.reload()
  expect tab.attribute("Sound", "aria-checked") == "false"
  tab.click("Sound")
  expect tab.attribute("Sound", "aria-checked") == "true"
}

// A page test can't hear, so the tested claim in sound.stet judges this. test/speakers.py listens.
test "turning the sound off cuts a purr short, in this tab or from another" {
  tab = open_room()
  switching = if each(true, false) { tab } else { open_room() }
  tab.click("Stroke")
  wait(200ms)
  switching.click("Sound")
  wait(200ms)
  expect tab.attribute("Sound", "aria-checked") == "false" and tab.is_visible("The cat is purring.")
}
