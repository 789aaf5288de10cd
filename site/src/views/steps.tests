// Steps that the page tests share. Their clock starts on March 1, 2027.
import test_tabs { BrowserTab, css, open_blank_tab, open_tab }

// Asks for billboards in the US & Canada, and stops with the dates question open.
pub fn open_at_dates(zone: Str = "UTC") -> BrowserTab {
  tab = open_blank_tab()
  tab.set_time_zone(zone)
  tab.visit("/")
  for control in ["Advertising", "Billboards and transit", "US & Canada", "Continue"] {
    tab.click(control)
  }

  tab
}

pub fn ask_for_billboards(first: Str, last: Str, exclusivity: Str = "Non-exclusive") -> BrowserTab {
  tab = open_at_dates()
  tab.type("First day", first)
  tab.type("Last day", last)
  tab.click("Continue")
  tab.click(exclusivity)
  tab
}

// These are non-exclusive, in Latin America.
pub fn ask_for_web_ads(first: Str, last: Str) -> BrowserTab {
  tab = ask_for_billboards(first, last)
  toggle_regions(tab, ["US & Canada", "Latin America"])
  for control in ["Change placement", "Web and social media"] { tab.click(control) }
  tab
}

pub fn toggle_regions(tab: BrowserTab, regions: [Str]) {
  tab.click("Change territory")
  for region in regions { tab.click(region) }
  tab.click("Continue")
}

pub fn answers_shown(tab: BrowserTab) -> List<Text> { tab.texts(css(".answer")) }

pub fn entered(tab: BrowserTab) -> List<Text> {
  answers_shown(tab) + [tab.value("Client's name"), tab.value("Agreed fee")]
}

pub fn grant_to(tab: BrowserTab, client: Str) {
  tab.type("Client's name", client)
  tab.click("Record as granted")
}

pub fn remove_license(tab: BrowserTab, client: Str) {
  tab.click(css(".client", text: client))
  tab.click("Remove")
}

// A year of billboards in Latin America, which the rates price at $4,680.
pub fn ask_for_a_year() -> BrowserTab {
  tab = ask_for_billboards("2027-03-01", "2028-02-29")
  toggle_regions(tab, ["US & Canada", "Latin America"])
  tab
}

// The same from March 15, with Pier Coffee's name typed and nothing recorded.
pub fn quote_pier_coffee(tab: BrowserTab, exclusivity: Str = "Non-exclusive") {
  for control in ["Advertising", "Billboards and transit", "Latin America", "Continue"] {
    tab.click(control)
  }

  tab.type("First day", "2027-03-15")
  tab.type("Last day", "2028-03-14")
  tab.click("Continue")
  tab.click(exclusivity)
  tab.type("Client's name", "Pier Coffee")
}

pub fn choose_exclusivity(tab: BrowserTab, exclusivity: Str) {
  tab.click("Change exclusivity")
  tab.click(exclusivity)
}

// The quote's lines that come after the four from the rates.
pub fn sums_shown(tab: BrowserTab) -> List<Text> { tab.texts(css("#outcome dl > div"))[4..] }

pub fn rows(tab: BrowserTab) -> List<Text> { tab.texts(css("tbody tr:has(.client)")) }

pub fn amend(tab: BrowserTab, client: Str) {
  tab.click(css(".client", text: client))
  tab.click("Amend")
}

pub fn open_amending(client: Str) -> BrowserTab {
  tab = open_tab("/")
  amend(tab, client)
  tab
}

pub fn end_on(tab: BrowserTab, last: Str) {
  tab.click("Change dates")
  tab.type("Last day", last)
  tab.click("Continue")
}
