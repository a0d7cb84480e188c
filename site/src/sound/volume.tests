import test_tabs { open_tab, wait }
import ../playing { Silence, first_hint, map_first_snow, run_trial, set_up, star_count, trials }

with test_tabs, Speaker = Silence {}

fn sounds() -> List<Sound> { Speaker.play.calls.map(call => call.args.sound) }

fn noises() -> List<Sound> { sounds().filter(sound => sound != :hush) }

test "each dog is heard on its beat, and all fall silent at the end" {
  tab = open_tab("/")
  run_trial(tab, "..S.")
  expect noises() == [:yip(2), :siren, :drum, :howl(2), :drum, :howl(0), :howl(3), :drum, :howl(1)]
  expect sounds().last() == :hush
}

test "a chorus that's cut short doesn't ring on" {
  tab = open_tab("/")
  set_up(tab, "..S.")
  tab.click("Sound the siren")
  wait(1s)
  expect sounds().last() == :howl(2)
  tab.click(each("Skip", "Mute", "Take Aspen indoors"))
  expect sounds().last() == :hush
  wait(10s)
  expect noises().last() == :howl(2)
}

test "muting outlasts a reload, and can be undone" {
  tab = open_tab("/")
  tab.click("Mute")
  tab.reload()
  run_trial(tab, "..S.")
  expect noises().is_empty()
  tab.click("Mute")
  tab.click("Siren for Aspen")
  expect noises() == [:yip(0)]
}

test "a hint gives a dog the siren without a sound" {
  tab = open_tab("/")
  _ = first_hint(tab)
  wait(5s)
  expect tab.attribute("Siren for Biscuit", "aria-pressed") == "true" and noises().is_empty()
}

test "a true map gets a yip from each dog in turn, unless the sound is off" {
  tab = open_tab("/")
  mutes = each(false, true)
  if mutes { tab.click("Mute") }
  map_first_snow(tab)
  wait(5s)
  cheer: List<Sound> = if mutes { [] } else { [:yip(0), :yip(1), :yip(2), :yip(3)] }
  expect noises() == cheer and star_count(tab) == 2 and trials(tab) == ""
}
