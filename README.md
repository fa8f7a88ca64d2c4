# Server Hours Budget

A web page for a budget officer whose test systems sit idle all night. You paint the hours in which
each system must run. It works out when to switch each one on and off, how many machines to reserve,
and what each team pays. It has no server, and keeps the plan in your browser.

It's written in Stet, whose pages are experimental. It has only been tried in Chromium.

    stet run --watch                 # serves the page, and prints its address
    stet prove --thorough
    stet test --thorough --scripts
    stet release                     # writes the site to site/dist

## Using it

It opens with a made-up department. **Start your own** clears that.

1. **Paint the hours.** Pick a system and a brush (Off, Small or Full, or the keys 1, 2 and 3), and
   drag across the week, or use the arrows, Shift and Space. Say which other systems it needs.
   Supporting hours appear in violet and startup time in amber. Point at an hour to see why it's on.
2. **Reserve machines.** Enter your provider's prices, and any reservations that you already hold.
   Each machine size shows its stacked demand, the cheapest number to reserve, and what other
   numbers would cost. Press a system's name to pick it out in the chart.
3. **Costs and start times** is the report to print. It gives the prices that it rests on.

Undo takes back a change until the page is reloaded, or another tab changes the plan. The **Plan**
menu saves the plan as a file, or opens one. It asks before replacing a plan of your own.

A change is saved only if the plan still has the system that you aimed it at: the same entry, under
the same name. If another tab has removed or replaced it, nothing changes, and the page says why. The
page can't tell a renamed system from a replaced one, so it refuses then too, unless only the name's
case or spacing changed. Cancel the form, and make the change again.

If the browser's saved plan can't be read, a warning offers its text to download, exactly as it is. A
tab that was already open keeps its plan, one that's opened or reloaded shows the example, and the
warning says which it is. The next change, or **Load the example**, sets that text aside. From then on
the Plan menu offers it, along with any that were set aside before. If there's no room to set it
aside, it stays where it is.

## Reservations that are already held

"Already held", beside each size's prices, takes a whole number from 0 to 9,999. It's 0 in a new plan,
the example and plans that were saved before it. It's like a price for Undo, files and two tabs.

1. Held machines are billed around the clock at their size's reserved price, and cover demand as any
   reservation does. They never change the schedule.
2. The page recommends how many more to reserve: the cheapest number, and the fewest on a tie. The
   week's cost counts both, and the chart of costs begins no lower than the number held. When any are
   held, the Reserve screen and "What to reserve" give the number held and the number more.
3. Those held beyond what the page would otherwise reserve are spare. The Reserve screen says how
   many, and what they add to the week's cost. Systems pay for them as for other idle reserved hours,
   even if that's dearer for them than on demand.
4. "Saved by reserving" is measured against reserving nothing, so it can be negative.

A held size that no system runs on has no machine-hours to split its bill by, and the teams' shares
still have to add up to the total. The owner has decided who pays for it:

- The painted systems share that bill, by their machine-hours of all sizes. It's part of their own
  cost, and is never recharged. The Reserve screen and the report say so.
- If nothing is painted, all the systems share it equally. Only then does an unpainted system that
  recharges keep a cost.
- If there are no systems, there's no team to pay. The week's cost still counts it, and the tables of
  teams and systems give it a line of its own.

## Recharges

A system's form asks who pays for its supporting hours: its own team, or the systems that cause them.
New systems, and those in plans that were saved before there was a choice, start with their own team.
For a system that recharges:

1. Its supporting time is each quarter hour in which its small machines are on, and would be off if
   nothing needed it. That includes starting them. The machines for its own painted hours, with their
   startup, stay with its team, whoever else uses them.
2. Another system is a cause of that quarter hour if those machines would still be on with every
   system but these two left unpainted. This follows any chain of needs, with their startup times,
   whether or not the systems in between recharge.
3. The system's share of its small size's bill is spread evenly over its machine-hours of that size.
   Each supporting quarter hour is split equally among its causes.
4. The week is added up before rounding. Each recharge, and what the system keeps, is in whole cents
   and within a cent of its exact part. If it's unpainted, it keeps nothing.
5. A recharge is never passed on again. A team's share is its systems' costs, plus what they're
   charged, less what they pass on.

When any system recharges, the report has a table of recharges, what each team is charged by the
others and charges them, and each system's cost after recharges. While you paint, the open system
shows what it's charged and passes on, and the list has the costs after recharges. Point at a
supporting hour to see who pays for it.

## The rules that it keeps

These are proved for every plan, whenever the calculation returns. The files are in site/src/rules.
The proofs cover the calculation and the edits to a plan, but not the screen. So it's only tested that
the page draws what was calculated, and that each control asks for the right edit to the right system.

The schedule:

- **A system is never on while something that it needs is off.** What it needs is ready before it
  even begins to start (schedule.stet).
- **Every painted hour is served from its first minute,** at its size or above. The machines for each
  painted or needed hour are in the bill, and have finished starting, even across a change of size
  (serving.stet).
- **Nothing is on without a reason.** A system is only on for a painted hour, for another system
  that's on, or to start in time for one of those (schedule.stet).
- **Following the start times gives the schedule.** Each change has one step, and there are no others.
  If you take a day's steps in order, nothing is on without what it needs, even within one minute, and
  each system is ready by its "Ready by" (switches.stet, following.stet). Each row says what its step
  does, and the lists of systems that are already on or never switched are right (timetable.stet).
  Picking out one day's rows is only tested, and so is wording such as "Mon–Fri" and "2 × 4-core".

Reservations:

- **No other number of further reservations costs less,** either exactly or in cents, for the machines
  that the schedule has on. On an exact tie, it's the fewest. You're never told to buy a machine that
  would never be on (reserve.stet, pool.stet, budget.stet, statement.stet).
- **Every held machine is in the week's cost, for all 168 hours, just once** (statement.stet). What's
  held never changes the schedule (budget.stet, plan.stet).
- **The spare machines are those held beyond the cheapest number,** and they add the difference between
  the two bills. You're never told to buy more of a size while some of it are spare (pool.stet).
- **The report warns when the week's cost rests on sample prices.** It marks a price just if that
  equals its sample and the size is in use or held, and it warns just if a price is marked
  (statement.stet). "If it were all left on" and the schedule's saving can still rest on an unmarked
  sample. The marks on the Reserve screen are only tested.

Who pays:

- **The teams' shares add up to the total, in whole cents,** and so do the rows for sizes and for
  systems. The one exception is a plan that holds machines and has no systems to pay for them
  (budget.stet, statement.stet).
- **Each size's bill is split by machine-hours,** to within a cent for each system (pool.stet). The
  bill for a held size that's never on is shared out in full (unused.stet), but who pays which part of
  it is only tested.
- **A team's share is what its own systems cost,** plus what other teams charge it, less what it charges
  them. It's never negative. The report has one row for each team with those figures, and one for
  each system with its costs and hours (statement.stet). The teams' row of totals is only tested.
- **Every cent that's passed on is charged to exactly one system.** Only a system that recharges passes
  anything on, and never more than its own share of its small size's bill (recharge.stet,
  budget.stet). That recharging leaves the schedule, the reservations and the total alone is only
  tested.
- **A system pays a recharge only if it's painted, and only to a system that it needs,** directly or
  through others (causes.stet, recharge.stet).
- **Each recharge, and what the system keeps, is less than a cent from its exact part.** Only the
  dividing and rounding are proved (split.stet, recharge.stet). It's only tested that the right amount
  is divided among the right causes for the right hours, that no recharge is left out, and that an
  unpainted system keeps nothing.

The plan, however it was edited or opened (plan.stet, needs.stet, names.stet):

- **It has no circle of needs.** Every need names a system in the plan, once. A need between two
  systems is refused only if it would close a circle.
- **No two systems have the same name, and no team is spelled in two ways.** Which spellings count as
  the same name, or as no name, is only tested.
- **Respelling a team reaches all of its systems, and moves none to another team.** Which edits count as
  a respelling is only tested, and so is that one changes nobody's share.
- **An edit makes its own change and no other.** Removing a system also removes the needs for it.
- **Edit saves only to a system with the id and the name that its form was opened on.** If the plan has
  none, nothing changes. It's only tested that painting, patterns, needs and Remove check this too,
  that the page says why, and that a stroke reaches just the hours that were pointed at.
- **A saved plan reads back as it was.** Opening any other can change only names.

A file, or the browser's saved plan, is checked each time that it's read. It's refused if its layout,
numbers, ids or needs are wrong, and it's proved that whatever is let in keeps the rules above.

These are only tested too:

- that the calculation ends without a panic, which is tried with up to 60 systems;
- reading a typed price and showing it, and opening a plan that was saved with four decimals, though
  it's proved that converting its prices keeps their amounts;
- reading a typed number held, and that an older plan opens with none;
- that with none held, sharing reservations costs no system over a cent more, for each size, than on
  demand would;
- that a name leaves the words and figures round it in order, which test/reading_order.mjs measures
  in Chromium, on screen and in print;
- that the report's names and figures are whole, and fit upright A4;
- the names that a file's clashing systems and teams are given;
- the savings, the explanations, the charts and all else that's drawn, which page tests compare with
  figures that were worked out by hand;
- painting, double clicks, the forms, Undo, the browser's storage, recovering an unreadable plan, and
  two tabs at once.

As a check on the claims themselves, tests follow the steps by the text of every column, for plans of
up to 60 systems, and compare the schedule, the needs and the reservations with plain models. The
model for recharges works out a whole schedule for each pair of systems, as rule 2 says, and adds up
exact fractions.

## What was decided where the brief is silent

The owner has decided these:

- A system can run two sizes of machine at once, and both are billed while one starts.
- A small size that costs more than the full one is taken as entered.
- Giving a team a different name is done system by system.
- A browser that's killed may lose its last minute of changes.
- Support runs small, time goes by quarters of an hour, circles of needs are refused, and clashing
  names are mended.
- There are four machine sizes.
- A size is in use if one of its machines is ever on.
- An older release needn't read a newer plan.
- A held size that no system runs on is paid for as "Reservations that are already held" describes.
- A tab on an older release can save over the numbers held, so reload open tabs after an update.
- The report marks sample prices only for sizes that are in use or held.
- Names that differ in punctuation, even a straight or curly apostrophe, are different names.
- On a touch screen, touching an hour paints it.
- Backspace in an empty "Needs running" removes the last need, and Undo brings it back.
- A typed price or number held counts once you press Enter or leave its field.

These are the details, and the rest:

- The week repeats, so a system that's due early on Monday may start on Sunday. There are no
  holidays, time zones or clock changes.
- If the first half of a double click or tap closes or moves what it was on, the rest does nothing.
  A press in the same place paints again after half a second, unless the browser still counts it as
  part of the double click.
- You paint whole hours. Startup time and billing go by quarters of an hour, and startup is billed.
- Small and full are each a number of machines of one size. A system has 1 to 999 machines and starts
  within four hours.
- A price is from $0 to $1,000 an hour, with up to six decimals, and is used exactly. It's shown with
  four, or more if it has them. It can be typed with your language's digits and decimal mark.
- The sample prices are made up. A price that equals its sample is marked "same as the sample". A real
  price may happen to equal it too. The page can't tell the two apart, and marks both.
- When the report marks a price, it warns beside the week's cost that the samples are made up. "If it
  were all left on", and the schedule's saving, can rest on an unmarked sample, for a full size that's
  never on.
- The number held can be typed with your language's digits. It can have a comma for thousands, as in
  9,999, unless that's your decimal mark.
- The report has a column for the number held if any size has one. The charts, and the machines under
  "Saved by reserving", count those held and those more together.
- Plans that were saved with four decimals still open. A release from before six decimals can't read
  what this one saves. The last one before recharges can, but forgets who pays for supporting hours if
  it saves the plan again. The last one before "Already held" forgets those numbers in the same way.
- A system that's on only to support another runs small. Its own team pays for those hours, unless
  it recharges them.
- A recharge's parts are rounded down, and the odd cents go to those that lost the most by it. Among
  equals, that's the first in the list. A cause has its row even if its amount is $0.00.
- The open system's charges include those within its own team, and are shown even if nothing
  recharges. Pointing at a supporting hour names the system's own team, if that's who pays.
- An hour can be violet and still stay with the system's team, if its machines are starting for its
  own painted hours anyway. An amber one can be recharged, if they're starting for another's.
- A "Ready by" that falls on the day after its step says "next day".
- Removing a system says which systems lost their need for it. Those are the ones that needed it
  directly.
- Every machine takes the startup time, and none takes time to stop. If full is the small machines
  and more of the same size, growing just adds the rest and shrinking stops them. Otherwise they're
  two sets, and both are on and billed while one starts to take over from the other.
- A system stays on, or at full size, through a gap that's too short to restart in.
- Needs can't go round in a circle, since no system in one could start first.
- Names that differ only in case, spacing or invisible characters are the same. Letters from
  different alphabets that merely look alike are not.
- A name can be in any script, and never rearranges what's round it. Within a line of text, a
  right-to-left name is drawn between invisible marks that keep it apart. They aren't saved.
- A name can be any length. In the report it runs over as many lines as it needs, and may break in the
  middle of a word.
- If an edit changes only the spelling of a system's own team, every system in the team takes the new
  spelling, as one step for Undo. The form says so first. A new system, or one that moves, takes its
  team's spelling, and changes no other system.
- If names clash in a file or in the browser's saved plan, it's mended and not refused. A second "A"
  becomes "A (2)", and a team is spelled as its first system has it. The page says so.
- The form turns down a name that has only invisible characters. A saved plan with one still opens.
- If two tabs change different details of a system, or different prices or numbers held, both changes
  are kept, unless the first to save renamed the system. If they change the same one, the later wins.
  A respelling doesn't take back another tab's move.
- An entry is known by its id. A new system's is random, so one that's removed and added again is
  another system. The example's and those from earlier releases count from 1, so if two such plans
  have the same name under the same number, that counts as one system.
- If another tab takes a system away, a stroke, menu or list of needs that's open on it is dropped.
  Its form stays open, with what was typed.
- If two numbers of reservations cost exactly the same, the smaller is recommended.
- Teams share the reservations. Each size's bill, idle reserved hours included, is rounded to the
  nearest cent and then split by machine-hours. Who gets an odd cent depends on the systems' order.
- Savings are measured against leaving every system on at full size, with nothing reserved.

## The code

In site/src, rules/ has the plain functions and their proofs, state/ has the saved plan, the
brush and the latest press, and views/ draws them. The page tests are beside app.stet. A name that
shares a line with other text goes through `set_apart`, and a change to a system goes through
`store.change_systems`, unless it's the form's.

It uses Stet's look, icons, data_table, undo and uploads, and its dialog, toasts, tabs, menus,
tooltips, shortcuts and combobox widgets. It leaves these parts:

- data_table's grid edits the text of records, while the week is painted and shows parts of an hour.
- tree_view would list a system many times, since several can need the same one.
- sortable isn't used because dragging a system up the list could move an odd cent between teams.
- panes fill their parent, and this page scrolls and prints as one document.
