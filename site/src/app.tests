import test_tabs { open_tab }

with test_tabs

test "a wrong address leads back to the review" {
  tab = open_tab("/nowhere")
  tab.click("Go to the review")
  expect tab.address() == "/"
}
