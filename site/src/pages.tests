// What the page tests share.
import json
import test_tabs { BrowserTab, css, open_tab }
import ./meeting { Meeting }
import ./session { Saved }

pub fn open_meeting(meeting: Meeting) -> BrowserTab {
  tab = open_tab("/")
  keep(tab, meeting)
  tab.reload()
  tab
}

// The page hears of this as it would of another tab's change.
pub fn keep(tab: BrowserTab, meeting: Meeting) {
  tab.store(:unsent, "common-surplus", json.encode(Saved { meeting }))
}

pub fn kept(tab: BrowserTab) -> Meeting? {
  json.try_decode<Saved>(try tab.stored(:unsent, "common-surplus"))?.meeting
}

pub fn click_each(tab: BrowserTab, labels: [Str]) {
  for label in labels { tab.click(label) }
}

pub fn on_the_floor(tab: BrowserTab) -> List<Text> { tab.texts(css(".floor h2, .floor .price")) }
pub fn verdict(tab: BrowserTab) -> List<Text> { tab.texts(css(".verdict h3, .verdict p")) }
pub fn seats(tab: BrowserTab) -> List<Text> { tab.texts(css(".seat .who")) }

pub fn raise_objection(tab: BrowserTab, name: Str, reason: Str) {
  tab.click("{name} objects")
  tab.type("Their concern", reason)
  tab.click("Record the objection")
}

pub fn listed_under(tab: BrowserTab, heading: Str) -> List<Text> {
  tab.texts(css(`[aria-label="` + heading + `"] .request > span`))
}

pub fn problem(tab: BrowserTab) -> List<Text> { tab.texts(css("dialog .alert.danger")) }

pub fn go_to(tab: BrowserTab, screen: Str) {
  place = tab.texts(css("[role=tab]")).find_where(label => label.starts_with(screen))
    else panic("there's no such tab")
  tab.click(css("[role=tab]:nth-of-type({place + 1})"))
}
