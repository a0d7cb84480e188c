import test_tabs { open_tab }
import ../playing { commentary, run_trial }

test "the real synthesizer plays a chorus without an error" with test_tabs {
  tab = open_tab("/")
  run_trial(tab, "..S.")
  expect commentary(tab) == "The whole yard howled, from 1 starter!"
}
