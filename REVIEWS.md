# Reviews

## January 8, 2027, at e5c65e1

I drove the built page in Chromium, with today set to March 1, 2027. Each case starts from the samples.

### Bugs

1. **A double-click on "Save the amendment" can also grant another client's unaccepted quote.**
   - Input: in a 1920 × 1080 window, quote exclusive billboards in Latin America, March 15, 2027 –
     March 14, 2028. Type the name "Pier Coffee", and don't record it. Amend Tidewater Bank, make it
     exclusive, scroll to the foot of the page, and double-click "Save the amendment".
   - Right answer: six licenses, with Pier Coffee's request back in the form, as after one click.
     README.md says that what she had entered is set aside until she saves, and she never asked to
     record it.
   - What it did: it saved the amendment, said "Added Pier Coffee to your licenses.", and emptied the
     form. There are seven licenses, also after a reload. The new one is a $9,360 exclusive that
     refuses other requests, and its message has no Undo.
   - To see it: use two mouse clicks at one point. Gaps of 80, 150 and 300 ms all did it. It depends
     on the scroll position, and most that I tried were harmless. It also happened at 1366 × 650, with
     the button near the window's foot. A plain `tab.double_click` didn't show it.
2. **Renew misses "already renewed" for some spellings of the same name.** This one is minor.
   - Input: record non-exclusive web advertising in Latin America for "Weiß Verlag", April 1 – 30,
     2027, and the same for "WEISS VERLAG", May 1 – 31. Renew the first.
   - Right answer: it's already renewed, and there are eight licenses. README.md says that capitals
     in the name don't matter.
   - What it did: it added May again, at another $750, making nine. So it did for "Işık" and "IŞIK",
     and for "Café" with its é as one character and as two (e and U+0301), which look the same.
     "Café" and "CAFÉ" do match.

### For the owner to decide

None of these breaks a stated rule, but each could hurt her.

- **Should a client be able to hold the same non-exclusive rights twice, at two fees?** Each of these
  did that, with no warning:
  - Renew Tidewater Bank, amend the renewal to add Latin America, and renew the first license again.
    The UK & Ireland and mainland Europe are then sold twice for March 1 – November 30, 2028.
  - Renew Tidewater Bank, remove the renewal, renew again, and undo the removal.
  - Follow bug 2 with "Pier Coffee", typed the second time with two spaces or a no-break space. The
    table shows the names alike.
  - Record the same request twice for one client.
- **Should a cancelled drag keep the agreed fee?** Agree $500 for a $750 quote, drag the red bar, and
  press Escape. The dates come back, but the fee is $750 again.

The race between tabs, Start over, and unreadable licenses are settled in README.md, so I left them.

### Tried, and found right

- 80 random requests and 400 renewals, around month ends, leap days and the edges of the rates,
  against a model written apart from the code: clashes, free starts, fees, renewed dates, and that
  her answers stay.
- The years 1000 to 9999, renewals that end on the calendar's last day or after it, and 1,000
  licenses, where no step took much over a second.
- Odd agreed fees, markup and emoji in a name, and dates typed and corrected key by key.
- Double-clicks on a license's name, Renew, Remove, Undo, Record and "Cancel the amendment".
- Undoing the only row on the table's second page, going Back to a quote that another tab has since
  made clash, killing the browser just after Renew and after its Undo, and a saved list cut short.
- Pictures of the page on a desktop, and of the dialog on a phone.

### What's called proved

In a scratch copy, `stet prove` still passed with these four slips, none of which is in the program:
a renewal's Undo takes out the old license, Remove takes out nothing, an amendment ignores its new
terms' price, and taking an offered date erases the client's name.
