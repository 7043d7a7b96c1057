// Page tests begin on March 1, 2027, and most use the small family of rules/helpers.tests.
import json
import test_tabs { BrowserTab, open_blank_tab }
import ./rules/helpers { small_family }
import ./rules/register { Register }
import ./state { Saved }

pub fn open_at(address: Str, register: Register = small_family()) -> BrowserTab {
  tab = open_blank_tab()
  tab.store(:local, "register", json.encode(Saved { register }))
  tab.visit(address)
  tab
}
