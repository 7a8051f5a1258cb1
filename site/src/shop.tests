import test_tabs { open_tab }
import ./views/reading { column }

with test_tabs

// A browser that's killed can lose its last minute of :local, but gets back all of :unsent.
test "a cut outlasts a crash of the browser" {
  tab = open_tab("/")
  tab.click("Approve D1")
  on_disk = tab.stored(:local, "millwork")
  tab.click("Cut C6")
  tab.store(:local, "millwork", on_disk, is_heard: false)
  tab.reload()
  expect column(tab, :measured) == "C5 C7"
}
