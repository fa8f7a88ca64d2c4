# Reviews

## 2027-01-08, of commit 1a55ef9

I drove the built page in Chromium. On 300 generated plans of up to 12 systems, with ties, free
prices, four-hour startups and up to 9,999 held, it agreed with a separate model: the totals, the
numbers more and spare, the chart of costs, the recharges, the shares, and the steps when followed.
I also tried odd prices and numbers held, damaged files, full storage, two tabs, a tap that ends an
entry, double clicks, a phone's width, 150 systems, and printing tables of up to 1,751 rows.

### Bugs, worst first

1. **An open form can save its changes to a different system.**
   - Input: make the ticket's plan, with Batch first, and open it in two tabs. In the first, press
     Edit on Batch and type 20 for "Machines when full". In the second, choose Load the example, and
     Replace it. The first tab's form is still open, and still says Batch. Press Save.
   - Right: Batch has gone, so nothing changes, and the week costs $561.03. README.md had "An edit
     makes its own change and no other".
   - Seen: Claims portal test goes from 8 machines to 20, and the week costs $658.95, with no
     warning. Typing the team "Arts" instead moves Claims portal test to Arts. It's the same if the
     second tab opens a file.
2. **A double click on a menu item, or on Save, paints the hour that's underneath.**
   - Input: in the example, in a window of 1366 × 768, open Use a pattern and double-click Always off.
   - Right: Claims portal test is off all week, and the week costs $416.59, as after one click.
     Nobody pointed at an hour.
   - Seen: it's painted full on Thursday at 22:00. The week costs $420.40, and the report says to
     start it at 21:30.
   - In the same window, double-clicking Save in Add system paints the new system on Sunday at 08:00.
     At 1280 × 720, Save in the unchanged form of Message queue does that too, and $561.03 becomes
     $561.51. Which hour it is, if any, depends on the window's size.
3. **Long names without spaces push the recharges' amounts off the printed page.**
   - Input: in the example, rename Claims portal test to
     `benefits_claims_portal_preprod_integration_test_region_west_02`, and Records database to
     `platform_records_database_preprod_integration_test_region_west_02`. Print the report on A4.
   - Right: every amount can be read, since the form takes these names and the report is for printing.
   - Seen: the whole report shrinks, and the sheet's edge still cuts through the last digit of each
     Amount under Recharges.

### For the owner to decide

README.md names each of these gaps. I tried them, and each could hurt a user.

- **A tab that's still on the last release erases the numbers held, with no warning.** In the
  ticket's plan, hold 8 × 4-core, and then rename a system in the old tab. The new tab goes from
  $672.00 to $456.00, and says "Reserve 4 × 4-core", so they could be bought twice. You decided that
  an older release needn't read a newer plan, but this one reads it and saves over it.
- **Teams pay for a held size that they never used.** In the example, remove Audit reports and Records
  database, and hold 2 × 16-core. Licensing goes from $15.12 to $29.67, and Platform from $29.52 to
  $69.92. Platform's part is weighted by hours that it recharges, yet it can't pass that part on.
  This is README.md's open question.
- **A printed saving can rest almost wholly on a made-up price, unmarked.** Take one system that's
  1 × 4-core when small and 10 × 16-core when full. Paint it small for 50 hours, and enter $1 and
  $0.50 for the 4-core alone. The report says that the schedule saves $1,240.24, from the 16-core's
  sample price, with no mark or warning.
