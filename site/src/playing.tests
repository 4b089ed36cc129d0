// Steps that several page tests take.
import test_tabs { BrowserTab, wait }

// Lets the console work the rest of the shift.
pub fn finish(tab: BrowserTab) {
  if not tab.is_checked("Send without asking") { tab.click("Send without asking") }
  tab.click("10×")
  tab.click("Play")
  wait(20s)
}
