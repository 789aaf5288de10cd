# Reviews

## January 8, 2027, at e5c65e1

I drove the built page in Chromium, with today set to March 1, 2027. Each case starts from the samples.

### Bugs

1. **A double-click on "Save the amendment" can also grant another client's unaccepted quote.**
   - Input: in a 1920 × 1080 window, quote exclusive billboards in Latin America, March 15, 2027 –
     March 14, 2028. Type the name "Pier Coffee", and don't record it. Amend Tidewater Bank, make it
     exclusive, scroll to the foot of the page, and double-click "Save the amendment".
   - Right answer: six licenses, with Pier Coffee's request back in the form, as after one click.
     README.md says that what she had entered is set aside until she saves, and she never asked to
     record it.
   - What it did: it saved the amendment, said "Added Pier Coffee to your licenses.", and emptied the
     form. There are seven licenses, also after a reload. The new one is a $9,360 exclusive that
     refuses other requests, and its message has no Undo.
   - To see it: use two mouse clicks at one point. Gaps of 80, 150 and 300 ms all did it. It depends
     on the scroll position, and most that I tried were harmless. It also happened at 1366 × 650, with
     the button near the window's foot. A plain `tab.double_click` didn't show it.
2. **Renew misses "already renewed" for some spellings of the same name.** This one is minor.
   - Input: record non-exclusive web advertising in Latin America for "Weiß Verlag", April 1 – 30,
     2027, and the same for "WEISS VERLAG", May 1 – 31. Renew the first.
   - Right answer: it's already renewed, and there are eight licenses. README.md says that capitals
     in the name don't matter.
   - What it did: it added May again, at another $750, making nine. So it did for "Işık" and "IŞIK",
     and for "Café" with its é as one character and as two (e and U+0301), which look the same.
     "Café" and "CAFÉ" do match.

### For the owner to decide

None of these breaks a stated rule, but each could hurt her.

- **Should a client be able to hold the same non-exclusive rights twice, at two fees?** Each of these
  did that, with no warning:
  - Renew Tidewater Bank, amend the renewal to add Latin America, and renew the first license again.
    The UK & Ireland and mainland Europe are then sold twice for March 1 – November 30, 2028.
  - Renew Tidewater Bank, remove the renewal, renew again, and undo the removal.
  - Follow bug 2 with "Pier Coffee", typed the second time with two spaces or a no-break space. The
    table shows the names alike.
  - Record the same request twice for one client.
- **Should a cancelled drag keep the agreed fee?** Agree $500 for a $750 quote, drag the red bar, and
  press Escape. The dates come back, but the fee is $750 again.

The race between tabs, Start over, and unreadable licenses are settled in README.md, so I left them.

### Tried, and found right

- 80 random requests and 400 renewals, around month ends, leap days and the edges of the rates,
  against a model written apart from the code: clashes, free starts, fees, renewed dates, and that
  her answers stay.
- The years 1000 to 9999, renewals that end on the calendar's last day or after it, and 1,000
  licenses, where no step took much over a second.
- Odd agreed fees, markup and emoji in a name, and dates typed and corrected key by key.
- Double-clicks on a license's name, Renew, Remove, Undo, Record and "Cancel the amendment".
- Undoing the only row on the table's second page, going Back to a quote that another tab has since
  made clash, killing the browser just after Renew and after its Undo, and a saved list cut short.
- Pictures of the page on a desktop, and of the dialog on a phone.

### What's called proved

In a scratch copy, `stet prove` still passed with these four slips, none of which is in the program:
a renewal's Undo takes out the old license, Remove takes out nothing, an amendment ignores its new
terms' price, and taking an offered date erases the client's name.

## January 8, 2027, second review, at 47c49c5

I drove the built page in Chromium, with today set to March 1, 2027, and looked where the first review
didn't. Each case starts from the samples. Touch was emulated, and not tried on a real phone. The code
hasn't changed since the first review, so its two bugs are still open, and the numbers go on from them.

### Bugs

3. **On a phone, scrolling past the chart can erase the agreed fee, and another fee is then recorded.**
   - Input: on a 390 × 800 touch screen, quote non-exclusive billboards in Latin America, March 15,
     2027 – March 14, 2028. Enter an agreed fee of 4000 and the name "Pier Coffee". Scroll up to her
     answers. Scroll back down with a swipe that starts on the red bar, and goes 200 pixels up and 60
     to either side. Press "Record as granted".
   - Right answer: a license at $4,000. README.md says that the agreed fee is the one recorded, and
     that a change to the request empties it. She only scrolled, and the request is the same.
   - What it did: the page scrolled and the dates ended as they were, but the agreed fee was emptied,
     far below the screen and with no message. The license was saved at $4,680. In an amendment to
     Halden Outdoor, such a swipe turned an agreed $11,000 into $9,360.
   - To see it: send the swipe as touches (`Input.dispatchTouchEvent`). It happened in 10, 20 and 40
     even steps. Swipes that drifted 50 pixels or less were harmless.
   - The first review asked whether a cancelled drag should keep the fee. This is a bug whatever the
     answer, since she never meant to drag.

### For the owner to decide

- **Should a two-digit year be explained?** Type the days 06/01/27 and 06/30/27. The fields show 0027
  and turn red, but the hint is "Give both days, or pick a length.", and not "Give the year in full."
  Picking "3 months", as it suggests, replaces her June 1 with today, and quotes March 1 – May 31. A
  test expects that hint, so it may be deliberate.
- **Should a discount outlast an amendment that takes the fee to $0?** Record bug 3's request at
  $1,000. Amend it to web advertising, and save, at $0. Amend it back to billboards: the very terms
  that were agreed at $1,000 now cost $3,330. Each step follows README.md.
- **Does "no server" mean that she can open it from a file?** README.md says that it needs "no server
  to run", but site/dist/index.html, opened as a file, shows only "This page doesn't run from a file.
  Put it on a web server." It works from a plain server of static files.
- **Should the chart work in high contrast?** With forced colors, the key's Exclusive, Non-exclusive
  and Clash are three identical empty boxes, and every bar is hollow. The notes still name each clash.

### Tried, and found right

- Double-clicks and double taps on the offers of a later start and a last day, both exclusivity
  answers, and Amend, at many scroll positions on three sizes of screen. Also on one of two Undos.
- Amend, Renew, Remove and Undo by the keyboard, and Enter pressed twice or held to save an amendment
  while a named quote is set aside.
- A refused Undo, which stayed on offer under seven later messages.
- Storage that's really full and then freed, and a removal after going Back to a page that had been
  left while another tab renewed.
- Impossible and half-erased dates, and a reload with one in an amendment.
- The clipboard's text for an amendment, and for a license that another tab amends while its dialog is open.
- Sorting by fee, by last day, and by names with small letters or accents.
- Today's date in Thai, Persian and Arabic locales, and at UTC+14.
- A mouse drag that's let go far from the bar, and pictures in dark mode and at 320 pixels wide.
