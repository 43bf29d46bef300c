import test_tabs { css, open_tab }

test "the page opens on the bridge" with test_tabs {
  expect open_tab("/").is_visible(css("canvas"))
}
