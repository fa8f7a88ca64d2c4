# Server Hours Budget

This is a web page for a budget officer whose test systems sit idle all night. You paint the hours
in which each system must run. The page works out when to switch each one on and off, how many
machines to reserve, and what each team pays. It has no server, and keeps the plan in your browser.

It's written in Stet, whose pages are experimental. It has only been tried in Chromium.

## Make a first budget

Run `stet run --watch`, and open the address that it prints. The page opens with a made-up
department, called the example, which costs $561.03 a week.

1. Press **Start your own**.
2. Press **Add system**, enter the name Database and the team Platform, and press **Save**. Add
   Portal for the team Benefits in the same way.
3. Portal is now open. Under **Use a pattern**, choose "Office hours, 08:00 to 18:00".
4. In **Needs running**, pick Database. The week now costs $49.44.
5. Open **Reserve machines**, where you would enter your provider's prices. At the sample prices,
   there's nothing to reserve.
6. Open **Costs and start times**, which is the report to print. Platform pays $10.08, Benefits pays
   $39.36, and there are four steps to follow:

| Time  | Days    | System   | Step        | Machines   | Ready by |
|-------|---------|----------|-------------|------------|----------|
| 07:30 | Mon–Fri | Database | Start small | 1 × 4-core | 07:45    |
| 07:45 | Mon–Fri | Portal   | Start full  | 4 × 4-core | 08:00    |
| 18:00 | Mon–Fri | Portal   | Switch off  |            |          |
| 18:00 | Mon–Fri | Database | Switch off  |            |          |

## The rules

This is the only place that has the page's rules. Its guarantees are under [What's
proved](#whats-proved).

### Painting

- Pick a system and a brush, which is Off, Small or Full, or the key 1, 2 or 3. Then drag across the
  week, or use the arrows, Shift and Space. You paint whole hours.
- Supporting hours appear in violet, and startup time in amber. Point at an hour to see why it's on.
  On a touch screen, touching an hour paints it.
- If the first half of a double click or tap closes or moves what it was on, the rest does nothing.
  A press in the same place paints again after half a second, unless the browser still counts it as
  part of the double click.

### Systems and their schedule

- There are four machine sizes. A system's small and full sizes are each from 1 to 999 machines of
  one of them. A small size that costs more than the full one is taken as entered.
- The week repeats, so a system that's due early on Monday may start on Sunday. There are no
  holidays, time zones or clock changes.
- Startup and billing go by quarters of an hour. Every machine takes its system's startup time,
  which is at most four hours and is billed. None takes time to stop.
- If full is the small machines and more of the same size, growing just adds the rest, and shrinking
  stops them. Otherwise they're two sets, and both are on and billed while one starts to take over.
- A system stays on, or at full size, through a gap that's too short to restart in.

### Needs

- A system that's on only to support another runs small.
- A need that would close a circle is refused, since no system in a circle could start first.
- Backspace in an empty "Needs running" removes the last need, and Undo brings it back.
- Removing a system removes the needs for it, and the page says which systems needed it directly.

### Names

- Names that differ only in case, spacing or invisible characters are the same name. Those that
  differ in punctuation, even a straight or curly apostrophe, are different. So are letters from
  different alphabets that merely look alike.
- The form turns down a name that another system has, or that has only invisible characters. A saved
  plan with an invisible name still opens.
- A new system, or one that moves to another team, takes that team's spelling, and changes no other
  system.
- If an edit changes only the spelling of a system's own team, every system in the team takes the
  new spelling, as one step for Undo. The form says so first. Giving a team a different name is done
  system by system.
- If names clash in a file or in the browser's saved plan, the plan is mended, and the page says so.
  A second "A" becomes "A (2)", and a team is spelled as its first system has it.
- A name can be any length. In the report it runs over as many lines as it needs, and may break in
  the middle of a word.
- A name can be in any script, and never rearranges what's round it. Within a line of text, a
  right-to-left name is drawn between invisible marks that keep it apart. They aren't saved.

### Prices

- A price is from $0 to $1,000 an hour, with up to six decimals, and is used exactly. It's shown
  with four decimals, or more if it has them.
- A price or a number held can be typed in your language's digits, and a price with your decimal
  mark. Either one counts once you press Enter or leave its field.
- The sample prices are made up. The Reserve screen marks any price that equals its sample as "same
  as the sample", even a real one, since the page can't tell the two apart.
- The report gives the prices that it rests on. It marks them only for a size that's held or in use,
  which means that one of its machines is ever on. If it marks any, it warns beside the week's cost.
- "If it were all left on" and the schedule's saving can still rest on an unmarked sample, for a
  full size that's never on.

### Reservations

- A reserved machine is billed around the clock, at its size's reserved price. For each size, the
  page recommends the cheapest number to reserve, and the fewest on an exact tie.
- The Reserve screen stacks up each size's demand, and shows what other numbers would cost. Press a
  system's name to pick it out in the chart.
- "Already held" is for reservations that you've bought. It takes a whole number from 0 to 9,999,
  with a comma for thousands if you like, unless that's your decimal mark. It's 0 in a new plan and
  in the example.
- Held machines are billed, and cover demand, as any reservation does. The recommendation is then
  how many more to reserve. If any are held, the Reserve screen and "What to reserve" give both
  numbers.
- The week's cost, the charts and the machines under "Saved by reserving" count those held and those
  more together. The chart of costs begins no lower than the number held.
- Machines that are held beyond what the page would otherwise reserve are spare. The Reserve screen
  says how many there are, and what they add to the week's cost.
- Savings are measured against leaving every system on at full size, with nothing reserved. "Saved
  by reserving" compares the same schedule with reserving nothing, so it can be negative.

### Who pays

Teams share the reservations. Each size's bill is rounded to the nearest cent, and then split among
the systems by their machine-hours. Who gets an odd cent depends on the systems' order. The bill
includes idle reserved hours and spare machines, even if that's dearer for a system than on demand.

A held size that no system runs on has no machine-hours to split its bill by. The Reserve screen and
the report say which of these applies:

- The painted systems share that bill, by their machine-hours of all sizes. It's part of their own
  cost, and is never recharged.
- If nothing is painted, all the systems share it equally.
- If there are no systems, there's no team to pay. The week's cost still counts it, and the tables
  of teams and systems give it a line of its own.

### Recharges

A system's form asks who pays for its supporting hours: its own team, or the systems that cause
them. A new system starts with its own team. One whose causes pay is said to recharge, by these
rules:

1. Its supporting time is each quarter hour in which its small machines are on, and would be off if
   nothing needed it. That includes starting them. The machines for its own painted hours, with
   their startup, stay with its team, whoever else uses them. So a violet hour stays with the team
   if its machines are starting for those hours anyway, and an amber one can be recharged if they're
   starting for another system's.
2. Another system is a cause of that quarter hour if those machines would still be on with every
   system but these two left unpainted. This follows any chain of needs, with their startup times,
   whether or not the systems in between recharge.
3. The system's share of its small size's bill is spread evenly over its machine-hours of that size.
   Each supporting quarter hour is split equally among its causes.
4. The week is added up before rounding. Each recharge, and what the system keeps, is rounded down
   to whole cents, and the odd cents go to those that lost the most by it. Among equals, that's the
   first in the list.
5. An unpainted system keeps nothing, unless nothing is painted and it shares a held size's bill.
6. A recharge is never passed on again. A team's share is its systems' own costs, plus what they're
   charged, less what they pass on.

While you paint, the list has each system's cost after recharges. The open system shows what it's
charged and passes on, even within its own team, and even if nothing recharges. Point at a
supporting hour to see which systems pay for it, or the name of its own team if that does.

### The report

- When any system recharges, the report has a table of recharges, what each team is charged by the
  others and charges them, and each system's cost after recharges. A cause has its row even if its
  amount is $0.00.
- A "Ready by" that falls on the day after its step says "next day".

### Saving and Undo

- Each change is saved in the browser. A browser that's killed may lose its last minute of changes.
- Undo takes back a change until the page is reloaded, or another tab changes the plan.
- The **Plan** menu saves the plan as a file, or opens one. It asks before replacing a plan of your
  own. Undo and files cover the prices and the numbers held too.
- A file, or the browser's saved plan, is checked each time that it's read. It's refused if its
  layout, numbers, ids or needs are wrong.
- Older plans still open, including those with four decimals. One from before recharges has each
  system's own team paying, and one from before "Already held" holds none.
- An older release needn't read a newer plan, and one from before six decimals can't. The last ones
  before recharges and before "Already held" can, but when they save, they forget what they don't
  know, which is who pays for supporting hours, or the numbers held. So reload open tabs after an
  update.

### A saved plan that can't be read

A warning offers the saved text to download, exactly as it is. A tab that was already open keeps its
plan, one that's opened or reloaded shows the example, and the warning says which it is.

The next change, or **Load the example**, sets that text aside. From then on the Plan menu offers
it, along with any that were set aside before. If there's no room to set it aside, it stays where it
is.

### Two tabs

- If two tabs change different details of a system, or different prices or numbers held, both
  changes are kept. If they change the same one, the later wins. Respelling a team doesn't take back
  another tab's move.
- The exception is a system that has gone. A change is saved only if the plan still has the system
  that you aimed it at, with the same id and the same name. If another tab has removed, replaced or
  renamed it, nothing changes, and the page says why. A new spelling of the same name isn't a
  renaming.
- A stroke, menu or list of needs that's open on such a system is dropped. Its form stays open, with
  what was typed. Cancel it, and make the change again.
- A new system's id is random, so one that's removed and added again is another system. The
  example's ids, and those from earlier releases, count from 1. So if two such plans have the same
  name under the same id, that counts as one system.

## What's proved

These hold for every plan, whenever the calculation returns. The proofs cover the calculation and
the edits to a plan, but not the screen. The files are in site/src/rules.

The schedule:

- **A system is never on while something that it needs is off.** What it needs is ready before it
  even begins to start (schedule.stet).
- **Every painted hour is served from its first minute,** at its size or above. The machines for
  each painted or needed hour are in the bill, and have finished starting, even across a change of
  size (serving.stet).
- **Nothing is on without a reason.** A system is only on for a painted hour, for another system
  that's on, or to start in time for one of those (schedule.stet).
- **Following the start times gives the schedule.** Each change has one step, and there are no
  others. If you take a day's steps in order, nothing is on without what it needs, even within one
  minute, and each system is ready by its "Ready by" (switches.stet, following.stet). Each row says
  what its step does, and the lists of systems that are already on or never switched are right
  (timetable.stet).

Reservations and prices:

- **No other number of further reservations costs less,** either exactly or in cents, for the
  machines that the schedule has on, and a tie goes as its rule says. You're never told to buy a
  machine that would never be on (reserve.stet, pool.stet, budget.stet, statement.stet).
- **Every held machine is in the week's cost, for all 168 hours, just once** (statement.stet).
  What's held never changes the schedule (budget.stet, plan.stet).
- **The number of spare machines is right,** and they add the difference between the bills with and
  without them. You're never told to buy more of a size while some of it are spare (pool.stet).
- **The report marks sample prices, and warns of them, just when its rule says** (statement.stet).

Who pays:

- **The teams' shares add up to the total, in whole cents,** and so do the rows for sizes and for
  systems. The one exception is a plan that holds machines and has no systems to pay for them
  (budget.stet, statement.stet).
- **Each system's part of a size's bill is within a cent of what its machine-hours give**
  (pool.stet). The bill for a held size that's never on is shared out in full, if there's any system
  (unused.stet).
- **A team's share is what its own systems cost after recharges,** and is never negative. The report
  has one row for each team, whose charges add up to that share, and one for each system with its
  costs and hours (statement.stet, between_teams.stet).
- **Every cent that's passed on is charged to exactly one system.** Only a system that recharges
  passes anything on, and never more than its own share of its small size's bill (recharge.stet,
  budget.stet).
- **A system pays a recharge only if it's painted, and only to a system that it needs,** directly or
  through others (causes.stet, recharge.stet).
- **Dividing and rounding leave each recharge, and what the system keeps, less than a cent from its
  exact part** (split.stet, recharge.stet).

The plan, however it was edited or opened (plan.stet, needs.stet, names.stet):

- **It has no circle of needs.** Every need names a system in the plan, once. A need between two
  systems is refused only if it would close a circle.
- **No two systems have the same name, and no team is spelled in two ways.**
- **Respelling a team reaches all of its systems, and moves none to another team.**
- **An edit makes its own change and no other.**
- **Edit saves only to a system with the id and the name that its form was opened on.** If the plan
  has none, nothing changes.
- **A saved plan reads back as it was.** Opening any other can change only names, and converting
  prices from four decimals keeps their amounts (reserve.stet).

## What's only tested

- **The screen.** Tests check that the page draws what was calculated, and that each control asks
  for the right edit to the right system. They compare the savings, explanations, charts and the
  teams' row of totals with figures that were worked out by hand. They also cover picking out one
  day's steps, wording such as "Mon–Fri" and "2 × 4-core", and the Reserve screen's marks on
  samples.
- **Using the page.** That covers painting just the hours that were pointed at, double clicks, the
  forms, Undo, the browser's storage, recovering an unreadable plan, and two tabs at once. It
  includes that painting, patterns, needs and Remove refuse a system that has gone, and that the
  page says why.
- **That the calculation ends without a panic.** It's tried with up to 60 systems.
- **Typed numbers and older plans.** That covers reading and showing a price, reading a number held,
  and opening a plan from an earlier release.
- **Sharing a bill.** Tests check who pays which part for a held size that's never on. They also
  check that with none held, sharing reservations costs no system over a cent more, for each size,
  than on demand would.
- **Finding the recharges.** Tests check that the right amount is divided among the right causes for
  the right hours, that no recharge is left out, and that an unpainted system keeps nothing. They
  also check that recharging leaves the schedule, the reservations and the total alone.
- **Names.** That covers which spellings count as the same name or as no name, which edits count as
  a respelling, that one changes nobody's share, and the names that mending gives.
- **Layout.** Tests check that the report's names and figures are whole, and fit upright A4.
  test/reading_order.mjs measures in Chromium that a name leaves the words and figures round it in
  order, on screen and in print.

As a check on the claims themselves, tests follow the steps by the text of every column, for plans
of up to 60 systems. They also compare the schedule, the needs and the reservations with plain
models. The model for recharges works out a whole schedule for each pair of systems, and adds up
exact fractions.

## The code

    stet prove --thorough              # proves the claims
    stet test --thorough --scripts     # runs every test, and needs Chromium and node
    stet release                       # writes the site to site/dist

In site/src, rules/ has the plain functions with their proofs and tests, state/ has the saved plan,
the brush and the latest press, and views/ draws them. The page tests are beside app.stet, in a file
for each subject. They share the helpers in driving.tests, and the plans in rules/samples.tests.

A name that shares a line with other text goes through `set_apart`. A change to a system goes
through `store.change_systems`, or through `Plan.save_form` if it's the form's. The names of the
amounts are explained in rules/budget.stet.

The page uses Stet's look, icons, data_table, undo and uploads, and its dialog, toasts, tabs, menus,
tooltips, shortcuts and combobox widgets. It leaves these parts:

- data_table's grid edits the text of records, while the week is painted and shows parts of an hour.
- tree_view would list a system many times, since several can need the same one.
- sortable isn't used because dragging a system up the list could move an odd cent between teams.
- panes fill their parent, and this page scrolls and prints as one document.
