import test_tabs { css, open_tab }
import ./playing { Silence }

with test_tabs, Speaker = Silence {}

test "a dog has the siren or is indoors, but never both" {
  tab = open_tab("/")
  expect tab.texts(css(".tag")) == ["Aspen", "Biscuit", "Cinder", "Denali"]
  tab.click("Siren for Aspen")
  expect tab.attribute("Siren for Aspen", "aria-pressed") == "true"
  tab.click("Take Aspen indoors")
  expect tab.attribute("Siren for Aspen", "aria-pressed") == "false"
  expect tab.count(css(".figure.indoors")) == 1 and tab.count(css(".siren")) == 0
  tab.click("Take Aspen indoors")
  expect tab.count(css(".figure.sitting")) == 4
}
