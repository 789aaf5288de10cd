// Steps that the page tests share. Their clock starts on March 1, 2027.
import test_tabs { BrowserTab, css, in_row, open_blank_tab, open_tab }

// Making a request.

pub fn answer_up_to_dates(tab: BrowserTab, placement: Str, region: Str) {
  for control in ["Advertising", placement, region, "Continue"] { tab.click(control) }
}

fn answer_the_rest(tab: BrowserTab, first: Str, last: Str, exclusivity: Str) {
  tab.type("First day", first)
  tab.type("Last day", last)
  tab.click("Continue")
  tab.click(exclusivity)
}

// Asks for billboards in the US & Canada, and stops with the dates question open.
pub fn open_at_dates(zone: Str = "UTC") -> BrowserTab {
  tab = open_blank_tab()
  tab.set_time_zone(zone)
  tab.visit("/")
  answer_up_to_dates(tab, "Billboards and transit", "US & Canada")
  tab
}

pub fn ask_for_billboards(first: Str, last: Str, exclusivity: Str = "Non-exclusive") -> BrowserTab {
  tab = open_at_dates()
  answer_the_rest(tab, first, last, exclusivity)
  tab
}

// These are non-exclusive, in Latin America.
pub fn ask_for_web_ads(first: Str, last: Str) -> BrowserTab {
  tab = open_tab("/")
  answer_up_to_dates(tab, "Web and social media", "Latin America")
  answer_the_rest(tab, first, last, "Non-exclusive")
  tab
}

// A year of billboards in Latin America, which the rates price at $4,680 unless it's exclusive.
// Nothing is recorded.
pub fn quote_the_year(
  tab: BrowserTab,
  exclusivity: Str = "Non-exclusive",
  client: Str? = none,
  agreed_fee: Str? = none,
) {
  answer_up_to_dates(tab, "Billboards and transit", "Latin America")
  answer_the_rest(tab, "2027-03-15", "2028-03-14", exclusivity)
  if agreed_fee is some(typed) { tab.type("Agreed fee", typed) }
  if client is some(name) { tab.type("Client's name", name) }
}

// Changing an answer.

pub fn toggle_regions(tab: BrowserTab, regions: [Str]) {
  tab.click("Change territory")
  for region in regions { tab.click(region) }
  tab.click("Continue")
}

pub fn end_on(tab: BrowserTab, last: Str) {
  tab.click("Change dates")
  tab.type("Last day", last)
  tab.click("Continue")
}

pub fn choose_exclusivity(tab: BrowserTab, exclusivity: Str) {
  tab.click("Change exclusivity")
  tab.click(exclusivity)
}

// Working with her licenses. If a client has several, `from` picks one by its first day.

pub fn grant_to(tab: BrowserTab, client: Str) {
  tab.type("Client's name", client)
  tab.click("Record as granted")
}

pub fn open_license(tab: BrowserTab, client: Str, from: Str? = none) {
  name = css(".client", text: client)
  tab.click(if from is some(date) { in_row(date, name) } else { name })
}

pub fn amend(tab: BrowserTab, client: Str, from: Str? = none) {
  open_license(tab, client, from: from)
  tab.click("Amend")
}

pub fn open_amending(client: Str) -> BrowserTab {
  tab = open_tab("/")
  amend(tab, client)
  tab
}

pub fn renew_license(tab: BrowserTab, client: Str, from: Str? = none) {
  open_license(tab, client, from: from)
  tab.click("Renew")
  expect tab.count(css("dialog")) == 0
}

pub fn remove_license(tab: BrowserTab, client: Str, from: Str? = none) {
  open_license(tab, client, from: from)
  tab.click("Remove")
}

// Reading the page.

pub fn answers_shown(tab: BrowserTab) -> List<Text> { tab.texts(css(".answer")) }

pub fn entered(tab: BrowserTab) -> List<Text> {
  answers_shown(tab) + [tab.value("Client's name"), tab.value("Agreed fee")]
}

// The quote's lines that come after the four from the rates.
pub fn sums_shown(tab: BrowserTab) -> List<Text> { tab.texts(css("#outcome dl > div"))[4..] }

pub fn rows(tab: BrowserTab) -> List<Text> { tab.texts(css("tbody tr:has(.client)")) }
