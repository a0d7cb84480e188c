import test_tabs { open_tab, wait }
import ../playing { Silence, first_hint, run_trial, set_up }

with test_tabs, Speaker = Silence {}

fn sounds() -> List<Sound> { Speaker.play.calls.map(call => call.args.sound) }

fn noises() -> List<Sound> { sounds().filter(sound => sound != :hush) }

test "each dog is heard on its beat, and all fall silent at the end" {
  tab = open_tab("/")
  run_trial(tab, "..S.")
  expect noises() == [:yip(2), :siren, :drum, :howl(2), :drum, :howl(0), :howl(3), :drum, :howl(1)]
  expect sounds().last() == :hush
}

test "a chorus that's cut short doesn't ring on" {
  tab = open_tab("/")
  set_up(tab, "..S.")
  tab.click("Sound the siren")
  wait(1s)
  expect sounds().last() == :howl(2)
  tab.click(each("Skip", "Mute", "Take Aspen indoors"))
  expect sounds().last() == :hush
  wait(10s)
  expect noises().last() == :howl(2)
}

test "muting outlasts a reload, and can be undone" {
  tab = open_tab("/")
  tab.click("Mute")
  tab.reload()
  run_trial(tab, "..S.")
  expect noises().is_empty()
  tab.click("Mute")
  tab.click("Siren for Aspen")
  expect noises() == [:yip(0)]
}

test "a hint gives a dog the siren without a sound" {
  tab = open_tab("/")
  _ = first_hint(tab)
  wait(5s)
  expect tab.attribute("Siren for Biscuit", "aria-pressed") == "true" and noises().is_empty()
}
