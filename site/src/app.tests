import test_tabs { css, open_tab }

test "a W is drawn in a G" with test_tabs {
  tab = open_tab("/")
  expect tab.attribute(css("[aria-label=WING] .host"), "data-tile") == "G"
  expect tab.attribute(css("[aria-label=WING] .tile:not(.host)"), "data-tile") == "W"
}
