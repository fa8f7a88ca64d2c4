# Reviews

The four bugs below have since been fixed, and README.md has the owner's decision on each gap.

## 2027-01-08, of commit 1a55ef9

I drove the built page in Chromium. On 300 generated plans of up to 12 systems, with ties, free
prices, four-hour startups and up to 9,999 held, it agreed with a separate model: the totals, the
numbers more and spare, the chart of costs, the recharges, the shares, and the steps when followed.
I also tried odd prices and numbers held, damaged files, full storage, two tabs, a tap that ends an
entry, double clicks, a phone's width, 150 systems, and printing tables of up to 1,751 rows.

### Bugs, worst first

1. **An open form can save its changes to a different system.**
   - Input: make the ticket's plan, with Batch first, and open it in two tabs. In the first, press
     Edit on Batch and type 20 for "Machines when full". In the second, choose Load the example, and
     Replace it. The first tab's form is still open, and still says Batch. Press Save.
   - Right: Batch has gone, so nothing changes, and the week costs $561.03. README.md had "An edit
     makes its own change and no other".
   - Seen: Claims portal test goes from 8 machines to 20, and the week costs $658.95, with no
     warning. Typing the team "Arts" instead moves Claims portal test to Arts. It's the same if the
     second tab opens a file.
2. **A double click on a menu item, or on Save, paints the hour that's underneath.**
   - Input: in the example, in a window of 1366 × 768, open Use a pattern and double-click Always off.
   - Right: Claims portal test is off all week, and the week costs $416.59, as after one click.
     Nobody pointed at an hour.
   - Seen: it's painted full on Thursday at 22:00. The week costs $420.40, and the report says to
     start it at 21:30.
   - In the same window, double-clicking Save in Add system paints the new system on Sunday at 08:00.
     At 1280 × 720, Save in the unchanged form of Message queue does that too, and $561.03 becomes
     $561.51. Which hour it is, if any, depends on the window's size.
3. **Long names without spaces push the recharges' amounts off the printed page.**
   - Input: in the example, rename Claims portal test to
     `benefits_claims_portal_preprod_integration_test_region_west_02`, and Records database to
     `platform_records_database_preprod_integration_test_region_west_02`. Print the report on A4.
   - Right: every amount can be read, since the form takes these names and the report is for printing.
   - Seen: the whole report shrinks, and the sheet's edge still cuts through the last digit of each
     Amount under Recharges.

### For the owner to decide

README.md names each of these gaps. I tried them, and each could hurt a user.

- **A tab that's still on the last release erases the numbers held, with no warning.** In the
  ticket's plan, hold 8 × 4-core, and then rename a system in the old tab. The new tab goes from
  $672.00 to $456.00, and says "Reserve 4 × 4-core", so they could be bought twice. You decided that
  an older release needn't read a newer plan, but this one reads it and saves over it.
- **Teams pay for a held size that they never used.** In the example, remove Audit reports and Records
  database, and hold 2 × 16-core. Licensing goes from $15.12 to $29.67, and Platform from $29.52 to
  $69.92. Platform's part is weighted by hours that it recharges, yet it can't pass that part on.
  This is README.md's open question.
- **A printed saving can rest almost wholly on a made-up price, unmarked.** Take one system that's
  1 × 4-core when small and 10 × 16-core when full. Paint it small for 50 hours, and enter $1 and
  $0.50 for the 4-core alone. The report says that the schedule saves $1,240.24, from the 16-core's
  sample price, with no mark or warning.

## 2027-01-08, a second review, of commit ca4f20e

I drove the released page in Chromium, and looked where the review above didn't. The code hasn't
changed since then, so its bugs are still open, and I didn't repeat its check against a model.

I tried names in other scripts, names that look like markup or like the row of totals, and teams that
differ by one mark. I tried the field of needs, keys that are held down, Ctrl+Z in fields and forms,
odd machine counts, sorting the report, touch, and strokes at 13 widths from 320 to 1,366. I opened
files with a byte order mark, odd ids or the plan twice, and backed out of replacing a plan. I also
tried blocked storage, the Back button after another tab's change, printing in dark mode, and a
recharge of $1.68 billion among 150 systems.

### Bugs

1. **After an Arabic or Hebrew name, the report swaps the number of machines and their size.**
   - Input: in the example, rename Records database to `قاعدة السجلات`, or to `מסד רשומות`. Open Costs
     and start times, and read the line "Already on as Monday begins".
   - Right: the name is followed by "(2 × 16-core)", as it was before the renaming. That's what the
     system has on, and what's billed. README.md says that this list is right.
   - Seen: it reads "(16 × 2-core)", on screen and on paper. That's a size that exists, so nothing
     looks wrong, and someone who follows the sheet would run the wrong machines. Another system's
     3 × 4-core read "4 × 3-core". The table's rows are right, but a system that's on all week at one
     size has no row, so this line is the only place where the report gives its machines.
   - To see it, look at a picture of the page. The line's text, as a test reads it, is in the right
     order.

### For the owner to decide

Each of these could be meant, and each could hurt a user.

- **A curly apostrophe makes a second team.** In the example, give Claims portal test the team
  `Children's Services`, and Payment run test `Children’s Services`, as pasted from a document. The
  form suggests the first spelling, but saves the second without a word. The report has two rows that
  look alike, for $198.21 and $90.76, and none for the $288.97 that the team owes. Two systems' names
  can differ in the same way. README.md says that only case, spacing and invisible characters are
  ignored.
- **On a touch screen, asking why an hour is on paints it.** The page says "Point at an hour to see why
  it's on". In the example at 390 × 844, open Records database and tap its violet hour on Monday at
  10:00. It's painted full, the answer is "on at full size, as painted", and $561.03 becomes $563.72.
  A long press does the same, and a swipe on the grid paints where it might have scrolled.
- **One Backspace too many drops a need, with no message.** In Claims portal test's "Needs running",
  type "Rec" and press Backspace four times. Message queue's chip goes, so it's no longer kept on for
  the portal, and the week costs $509.31. Ctrl+Z there brings back "Rec" and not the need. The Undo
  button does bring it back.
- **A number held that's typed, but not yet left, is lost by a reload.** In the example, type 5 in the
  4-core's "Already held", and reload without pressing Enter or leaving the field. There's no warning,
  and none is held.
