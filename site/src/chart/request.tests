import test_tabs { BrowserTab, css, open_blank_tab, open_tab }
import ../views/steps {
  amend, answers_shown, ask_for_billboards, ask_for_web_ads, entered, quote_the_year, rows,
}

// The point on the request's bar, or level with it, that's some days after its first day's start.
fn point(tab: BrowserTab, days: F64) -> (F64, F64) {
  (plot, bar) = (tab.bounding_box(css("#plot")), tab.bounding_box(css(".request .bar")))

  // The axis runs for 731 days, from December 2026 to November 2028.
  (bar.x - plot.x + days * plot.width / 731.0, bar.y - plot.y + 5.0)
}

fn hold_and_move(tab: BrowserTab, days: F64) {
  (from, to) = (point(tab, 10.0), point(tab, 10.0 + days))
  tab.point_at(css("#plot"), from.0, from.1)
  tab.pointer_down()
  tab.point_at(css("#plot"), to.0, to.1)
}

test "dragging the request clear of a clash turns its refusal into a quote" with test_tabs {
  tab = ask_for_billboards("2027-08-01", "2027-08-30")
  hold_and_move(tab, 45.0)
  expect tab.is_visible("Clear to license")
  tab.pointer_up()
  tab.hover(css(".request .bar"))
  expect answers_shown(tab)[3] == "Sep 15 – Oct 14, 2027"
}

test "a drag stops at the chart's edge, and Escape puts the dates back" with test_tabs {
  tab = ask_for_billboards("2027-08-01", "2027-08-30")
  hold_and_move(tab, -400.0)
  expect answers_shown(tab)[3] == "Dec 1 – Dec 30, 2026"
  tab.press("escape")
  tab.pointer_up()
  expect answers_shown(tab)[3] == "Aug 1 – Aug 30, 2027"
}

test "a touch that's interrupted puts the dates back" with test_tabs {
  tab = ask_for_billboards("2027-08-01", "2027-08-30")
  (from, to) = (point(tab, 10.0), point(tab, 55.0))
  tab.finger_down(css("#plot"), from.0, from.1)
  tab.finger_move(css("#plot"), to.0, to.1)
  expect answers_shown(tab)[3] == "Sep 15 – Oct 14, 2027"
  tab.cancel_touch()
  expect answers_shown(tab)[3] == "Aug 1 – Aug 30, 2027"
}

test "the arrow keys move it by a day or a week, and the date fields follow" with test_tabs {
  tab = ask_for_billboards("2027-08-31", "2027-09-09")
  expect tab.is_visible("Clashes for 1 day in the US & Canada")
  tab.click("Change dates")
  tab.press_in(css(".request .bar"), "right")
  expect tab.is_visible("Clear to license")
  tab.press("shift+left")
  expect (tab.value("First day"), tab.value("Last day")) == ("2027-08-25", "2027-09-03")
}

test "the up and down arrows move it too, but no arrow does with Ctrl" with test_tabs {
  tab = open_tab("/")
  quote_the_year(tab, agreed_fee: "4000")
  request = entered(tab)
  tab.press_in(css(".request .bar"), "ctrl+right")
  expect entered(tab) == request
  tab.press("up")
  expect answers_shown(tab)[3] == "Mar 16, 2027 – Mar 15, 2028" and tab.value("Agreed fee") == ""
  tab.press("shift+down")
  expect answers_shown(tab)[3] == "Mar 9, 2027 – Mar 8, 2028"
}

test "the right arrow changes nothing at the end of the calendar" with test_tabs {
  tab = ask_for_web_ads("9999-12-01", "9999-12-31")
  tab.type("Agreed fee", "500")
  tab.press_in(css(".request .bar"), "right")
  expect answers_shown(tab)[3] == "Dec 1 – Dec 31, 9999" and tab.value("Agreed fee") == "500"
}

test "the left arrow stops at January 1, 1000" with test_tabs {
  tab = ask_for_web_ads("1000-01-01", "1000-02-01")
  tab.press_in(css(".request .bar"), "left")
  expect answers_shown(tab)[3] == "Jan 1 – Feb 1, 1000" and tab.texts(css(".total")) == ["Fee $938"]
  tab.press("right")
  expect answers_shown(tab)[3] == "Jan 2 – Feb 2, 1000"
  tab.press("shift+left")
  expect answers_shown(tab)[3] == "Jan 1 – Feb 1, 1000"
}

test "the axis holds still during a drag, and grows once she lets go" with test_tabs {
  tab = ask_for_billboards("2028-09-01", "2028-09-30")
  axis = tab.bounding_boxes(css(".tick")).map(box => box.x)
  hold_and_move(tab, 60.0)
  expect tab.bounding_boxes(css(".tick")).map(box => box.x) == axis
  tab.pointer_up()
  expect tab.bounding_boxes(css(".tick")).map(box => box.x) != axis
}

test "a click that slips by two pixels doesn't change her dates" with test_tabs {
  tab = ask_for_billboards("2027-09-01", "2027-09-30")
  hold_and_move(tab, 2.0)
  tab.pointer_up()
  expect answers_shown(tab)[3] == "Sep 1 – Sep 30, 2027"
}

test "only a drag moves the dates, however many days a pixel is" with test_tabs {
  set_time_limit(120s)
  year = each(2027, 2060)
  tab = ask_for_billboards("{year}-09-01", "{year}-09-30")
  for width in [360, 1280] {
    tab.resize(width, 800)
    for slip in [-3.0, 1.0, 3.0] {
      tab.point_at(css(".request .bar"), 1.0, 5.0)
      tab.pointer_down()
      tab.point_at(css(".request .bar"), 1.0 + slip, 6.0)
      tab.pointer_up()
      expect answers_shown(tab)[3] == "Sep 1 – Sep 30, {year}"
    }
  }
}

test "once a drag has begun, it can settle just a day from where it started" with test_tabs {
  tab = ask_for_billboards("2027-09-01", "2027-09-30")
  (x, y) = point(tab, 11.0)
  hold_and_move(tab, 20.0)
  tab.point_at(css("#plot"), x, y)
  tab.pointer_up()
  expect answers_shown(tab)[3] == "Sep 2 – Oct 1, 2027"
}

test "a scroll that begins on the bar keeps the agreed fee" with test_tabs {
  set_time_limit(120s)
  tab = open_blank_tab()
  tab.add_touch_screen()
  tab.resize(390, 800)
  tab.visit("/")
  quote_the_year(tab, client: "Pier Coffee", agreed_fee: "4000")
  request = entered(tab)
  tab.scroll_by(css("html"), 0.0, tab.bounding_box(css(".request .bar")).y - 500.0)

  // The page moves under the finger, so each step is measured from where it is by then.
  (bar, drift) = (tab.bounding_box(css(".request .bar")), each(-3.0, 3.0))
  tab.finger_down(css(".request .bar"), 80.0, 8.0)
  for step in 1..=20 {
    y = bar.y + 8.0 - 10.0 * F64(step) - tab.bounding_box(css("html")).y
    tab.finger_move(css("html"), bar.x + 80.0 + drift * F64(step), y)
  }

  tab.finger_up()
  expect tab.bounding_box(css(".request .bar")).y < bar.y - 100.0 and entered(tab) == request
  tab.click("Record as granted")
  expect rows(tab).any(row => row.starts_with("Pier Coffee") and row.ends_with("$4,000"))
}

test "Escape during a drag brings back the agreed fee, for good" with test_tabs {
  tab = open_tab("/")
  quote_the_year(tab, client: "Pier Coffee", agreed_fee: "4000")
  request = entered(tab)
  hold_and_move(tab, 45.0)
  expect entered(tab)[3] == "Apr 29, 2027 – Apr 28, 2028" and tab.value("Agreed fee") == ""
  tab.press("escape")
  tab.pointer_up()
  expect entered(tab) == request
  tab.reload()
  expect entered(tab) == request and tab.texts(css(".total")) == ["Fee $4,000"]
}

type Ending = escape | arrow_and_escape | interrupted | reload | back_and_let_go | let_go

// Drags the bar 150 days on, which takes Halden's amendment into a clash, and then back to 45.
fn wander(tab: BrowserTab, ending: Ending) {
  (start, path) = (point(tab, 10.0), [point(tab, 160.0), point(tab, 55.0)])
  if ending == :interrupted {
    tab.finger_down(css("#plot"), start.0, start.1)
    for (x, y) in path { tab.finger_move(css("#plot"), x, y) }
  } else {
    tab.point_at(css("#plot"), start.0, start.1)
    tab.pointer_down()
    for (x, y) in path { tab.point_at(css("#plot"), x, y) }
  }

  expect tab.value("Agreed fee") == ""
  match ending {
    :escape => tab.press("escape")
    :arrow_and_escape => for key in ["right", "escape"] { tab.press(key) }
    :interrupted => tab.cancel_touch()
    :reload => tab.reload()
    :back_and_let_go => tab.point_at(css("#plot"), start.0, start.1)
    :let_go => {}
  }

  if ending != :interrupted { tab.pointer_up() }
}

test "a drag empties the agreed fee just if it's let go on other dates" with test_tabs {
  set_time_limit(120s)
  (is_amendment, ending) = (each(false, true), each(Ending.all))
  tab = open_tab("/")
  quote_the_year(tab, client: "Pier Coffee", agreed_fee: "4000")
  request = entered(tab)
  if is_amendment {
    amend(tab, "Halden Outdoor")
    tab.type("Agreed fee", "$11,000")
  }

  var expected = entered(tab)
  if ending == :let_go {
    expected[3] = if is_amendment { "Feb 15 – Oct 15, 2027" } else { "Apr 29, 2027 – Apr 28, 2028" }
    expected[6] = ""
  }

  wander(tab, ending)
  expect entered(tab) == expected
  tab.reload()
  expect entered(tab) == expected
  if is_amendment {
    tab.click("Cancel the amendment")
    expect entered(tab) == request
  } else {
    expect tab.texts(css(".total")) == [if ending == :let_go { "Fee $4,680" } else { "Fee $4,000" }]
  }
}

// A finger on the bar leaves the focus where it was, so she can still type.
test "a fee or an answer that she enters in mid-drag keeps its dates, and a name doesn't"
    with test_tabs {
  set_time_limit(120s)
  (field, key, dates, client, agreed_fee) = each(
    ("Agreed fee", "5", "Apr 29, 2027 – Apr 28, 2028", "Pier Coffee", "5"),
    ("Africa & Middle East", "space", "Apr 29, 2027 – Apr 28, 2028", "Pier Coffee", ""),
    ("Client's name", "s", "Mar 15, 2027 – Mar 14, 2028", "Pier Coffees", "4000"),
  )
  tab = open_tab("/")
  quote_the_year(tab, client: "Pier Coffee", agreed_fee: "4000")
  tab.click("Change territory")
  tab.focus(field)
  tab.press("end")

  (from, to, further) = (point(tab, 10.0), point(tab, 55.0), point(tab, 90.0))
  tab.finger_down(css("#plot"), from.0, from.1)
  tab.finger_move(css("#plot"), to.0, to.1)
  expect answers_shown(tab).has("Apr 29, 2027 – Apr 28, 2028")
  tab.press(key)

  // That ended the drag, so the finger does no more.
  tab.finger_move(css("#plot"), further.0, further.1)
  tab.finger_up()
  tab.reload()
  expect entered(tab)[3..] == [dates, "Non-exclusive", client, agreed_fee]
}
