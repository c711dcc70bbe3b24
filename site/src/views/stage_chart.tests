import test_tabs
import ../testing/plays { open_tower }
import ../testing/readings { cast_list }
import ../testing/steps { cut }

with test_tabs

test "the stage chart has each role in order of appearance" {
  tab = open_tower()
  cut(tab, "Dawn")
  tab.click("On stage")
  expect cast_list(tab) == "Fool Bob Ghost Ann Guard Nobody King Ann"
}
