import test_tabs { css }
import ./bill { Bill }
import ./examples { lunch }
import ./pages { open_with }

with test_tabs

test "several lines that are pasted as a dish are previewed, and then added in one step" {
  tab = open_with(Bill())
  tab.paste("New dish", "Ramen 14\nBeer 6.50\n\nSubtotal 20.50\nGST 1.00\nPST 1.40\nTip 4")
  expect tab.texts(css(".preview .figure"))
    == ["$14.00", "$6.50", "skipped", "$1.00", "$1.40", "$4.00"]
  tab.click("Add to the receipt")
  expect tab.texts(css(".dish .name")) == ["Ramen", "Beer"] and tab.value("New dish") == ""
  expect pages.totals(tab) == ["$20.50", "$2.40", "$4.00", "$26.90"]
  tab.click("Undo")
  expect pages.totals(tab) == ["$0.00", "$0.00", "$0.00", "$0.00"]
}

test "a list with no tax or tip leaves the bill's own" {
  tab = open_with(lunch())
  tab.click("Paste a whole receipt")
  tab.type(css("textarea"), "Tea")
  expect tab.is_disabled("Add to the receipt")
  tab.type(css("textarea"), "Tea 10")
  tab.click("Add to the receipt")
  expect pages.totals(tab) == ["$70.00", "$7.00", "$14.00", "$91.00"]
  tab.click("Paste a whole receipt")
  expect tab.value(css("textarea")) == ""
}
