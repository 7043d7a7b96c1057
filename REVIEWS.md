# Reviews

## 2027-01-09, at 53293b9

I drove the built page in Chromium with a mouse, keys and emulated touch. I tried odd dates, heights
and names, double taps, two tabs, a new day, full storage, a backup (whole and cut short) and its
Undo, and 20 children with 2,000 items, where a screen or a press took up to 4 s. I also had 3,000
generated families do as their lists said for two years. No promise lost a month, no item was sent
on twice in a day, and nobody was handed something and then had no turn in it. No claim failed.

Below, today is 2027-01-09, Leeds, Oslo and York are in the north, and Ann (born 2023-06-01) lives in
Leeds. An item is a gift at its owner's, unless it says otherwise.

### Bugs, worst first

**1. Newborn clothes are offered for giving away when a baby is due, or is wearing them.**

- Input: a baby is due in Leeds on 2027-03-10, and needs sleepsuits. Leeds has one in size 50
  (newborn).
- Right: it's kept. Size 50 fits from 42 to 50 cm, the page's usual height at birth is 49.5 cm, and
  README.md suggests giving away only once no child will fit it again.
- Seen: "To do now" says "free to give away", and "Clear out" has it ticked, with "Nobody is next".
  The same happens with a due date of March 1 or 11. With March 12 or 20, it's kept.
- Also: the baby was born on 2027-01-08, is measured at 49.5 cm today, and is recorded as having the
  sleepsuit. Both lists still offer it, and its page says "No child in the family will fit it."
  README.md says that a gift isn't given away from under a child.

**2. On a slow phone, a double tap on "Check off" records a second item's handover too.**

- Input: eight children, born each June 1 from 2019 to 2026, live in Leeds and Oslo by turns. York
  has Top 1 to Top 300, twenty of each size from 62 to 146. In Chromium with touch, 375 by 700 and
  the CPU slowed four times, tap "Check off" for Top 41 twice, 0.2 s apart. Send the second tap
  without waiting for the page to answer the first.
- Right: one handover, as at full speed. The owner's rule is that no handover is recorded that nobody
  entered.
- Seen: Top 41 and Top 42 are both recorded as going to Oslo. That happened 4 times of 4 in "To do
  now", and 4 of 4 in the bags of a gathering today. In another family, the second line was recorded as
  "Given away". It also happened at full speed with 20 children and 1,000 items. It didn't with 100
  items, or with a mouse. I had no real phone.

**3. On a page that was left open overnight, a height's chosen date is replaced by today's.**

- Input: leave Ann's page open, and let the device sleep until January 10. (I moved the clock on, with
  no timer firing.) First change "Measured on" to January 8 in one step, by the down arrow on its day.
  Then type a height of 100, and press Record.
- Right: 100 cm on Jan 8, as it is if no night has passed. The projection goes by that date.
- Seen: the date goes to Jan 10 when the field is left, with no message, and the height is saved so.
  Setting the field to 2026-06-01 at once, as a date picker does, ends the same way. Typing a whole date
  key by key works.

**4. After a child moves house, an item's form shows it in the wrong household.**

- Input: York's coat was entered as being with Ann. Move her to Oslo, edit the coat, and press Save.
- Right: the form agrees with the coat's page, or else Save stores what the form shows.
- Seen: "Who has it now" says "Ann (Oslo)", but after Save the coat is still "with Ann (Leeds)", and is
  still to be sent to Oslo.

### For the owner to decide

I saw each of these. They follow the rules as written, but could hurt someone.

- **"Clear out" doesn't mark what's promised or packed.** Size 140 jeans that are promised to Ann for
  2032 are listed and ticked like any other line. So, at 1 year on 2027-03-20, is Oslo's size 116 shirt,
  which is in that day's bag for her.
- **A promise can then be lost with no word in "To do now".** Promise her the jeans while they're
  recorded as with her, record a handover to Leeds, and clear them out. The promise counts as kept,
  five years early, so only the jeans' own page says that its months are lost.
- **"Nobody is next" may be said of something that fits now,** such as the second of Leeds's two size
  104 coats. The other way round, size 140 jeans that are recorded as with Ann are never listed.
- **Undo ends at a reload,** which a phone may do by itself. After that, a mistaken clear-out has to be
  mended an item at a time, and its handovers stay on the record.
- **Clearing out redraws a gathering's bags,** like any other edit. Lunch was on March 30 with empty
  bags. Giving away a vest on April 1 added a loan to them that nobody had been asked to bring.
- **The chat message leaves out what has to come by mail.** Ann needs a snowsuit now, and York, which
  has one, isn't coming. The message says "Nobody needs to bring anything", and lists no lack for this
  winter. Only the page has "Still has to get".
- **A promise waits for a late gathering.** York's snowsuit is promised to Ann for Jan–Mar, and Lunch is
  on February 28. "To do now" is empty, no month is called lost, and she's said to lack one only in
  January.
- **Remove works from an out-of-date form.** It removed a coat that another tab had since made a loan.
- **Two tabs that save at the same instant lose one handover,** with no message. At 20 ms apart, both
  were kept, so one person is unlikely to meet this.

## 2027-01-09, a second review, at 61501b8

The code is the same as above, so I looked elsewhere, and didn't try those four bugs again. In
Chromium I tried late check-offs, a frozen tab and Back across midnight, blocked storage, five time
zones and languages, odd and right-to-left names, mistyped years, old and odd backups, printing a
70-line bag, and widths from 320 to 1,200. On generated families I tried 130,000 promises, 6,000
check-offs near a month's end and 6,000 clear-outs. No child was refused a first promise of an item
that was lined up for them, and I saw no claim fail. The family is as above, unless it says otherwise.

### Bugs, worst first

**1. Checking off a line in the next month takes promised months from another child.**

- Input: on 2027-03-20, Leeds has only Dan (born 2022-10-01) and Eve (born 2023-06-01). York has Tee (a
  top, 110), and both households come to Lunch on March 30. Promise Tee to Eve, who gets Apr 2027–Jun
  2028, and then to Dan, who gets Mar 2027. On April 1, while the lists are still open, check off York's
  line, "Tee, for Dan, Mar 2027".
- Right: Eve keeps all of her months, as she does if it's checked off on March 31. The family did just
  what the list said, and README.md says that a listed item goes "for the months that it says".
- Seen: Dan has Tee for Apr–Oct 2027, marked "Promised", and Eve's turn begins in November. Tee's page
  says "Eve has lost Apr–Oct 2027, which was promised", and "To do now" says nothing. It's the same
  on April 5, when the lists have closed. Three of 6,390 generated check-offs changed a promise's lost
  months, all of them after the month had turned.

**2. Between Arabic or Hebrew names, a handover's arrow points the wrong way.**

- Input: the households are بيروت (Beirut) and عمان (Amman). Record that Beirut's coat went to Amman.
- Right: under "Where it has been", the arrow points at Amman.
- Seen: Amman is on the left, then "→", and then Beirut, so the record seems to say the opposite of
  what happened. Hebrew names do the same. What's saved is right.

**3. On a phone held sideways, or an upright tablet, Undo and the backups menu are off the screen.**

- Input: open any screen at 844 by 390, with touch.
- Right: the top bar fits, as it does at 768 wide. The ticket asks that "Clear out" be easy on a phone,
  and Undo is how a slip there is mended.
- Seen: the page is about 947 wide, so Undo is cut in half, and Redo and Backups are past the edge. In a
  list of 30 lines, more than half of "Give these away" is below the edge too. The bar overflowed at
  each width that I tried from 769 to 940, and at 320. That's with emulated touch and this Chromium's
  fonts, as I had no real phone.

### For the owner to decide

I saw each of these. They follow the rules as written, but could hurt someone.

- **The bags can change on the 1st, after the chat message has gone out,** with no edit and no notice.
  Ben (born 2024-04-30, in Oslo) needs a raincoat, and Leeds lends a size 104 that its own child (born
  2023-07-22) fits until September. On 2027-08-30, Leeds is to bring it to Lunch on September 3, and Ben
  "lacks nothing". On the day, the bag is empty and he lacks one all fall. With six children, 20 items
  and a gathering on the 3rd, 310 of 1,000 generated families' bags changed in the last four days.
- **"Clear out" forgets what was unticked.** Untick Vest 2, give the rest away, look at Handovers and go
  Back. Vest 2 is ticked again, so a keepsake has to be unticked at every visit.
- **A second height can replace the first with no question.** Record 95 cm for 2026-06-01, and then type
  today's 101 cm. The form has kept the old date, so Ann's only height is 101 cm on Jun 1.
- **Two cousins may have one name, and the lists don't tell them apart.** With an Ann in Leeds and one in
  Oslo, both of York's errands read "With York, for Ann, Jan–Mar 2027", and neither says where to send
  it. The chat message has "Ann will still lack" twice.
- **The chat message doesn't say that a loan is one** when it goes to a child. York's coat, wanted back
  by June 1, is just "Coat (104), for Ann, Jan–Mar 2027". Her parents may never see the page.
- **A loan that's due on the 1st misses a gathering on the day before.** Ann has York's coat, due on
  February 1, and they meet on January 31. It's in no bag, and that day "To do now" says that no
  gathering will take care of it in time.
- **Editing a child accepts a year that makes them an adult.** With 2003 for 2023, Ann is saved without
  a question, and the coat that she's wearing is "free to give away".
- **Clearing out can add to what's lacking within the chosen time,** since the other items are then
  shared out afresh. That was 4 of 6,235 generated presses.
