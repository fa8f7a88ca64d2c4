# Server Hours Budget

A web page for a budget officer whose test systems sit idle all night. You paint the hours in which
each system must run. It works out when to switch each one on and off, how many machines to reserve,
and what each team pays. It has no server, and keeps the plan in your browser.

It's written in Stet, whose pages are experimental. It has only been tried in Chromium.

    stet run --watch                 # serves the page, and prints its address
    stet prove --thorough
    stet test --thorough --scripts
    stet release                     # writes the site to site/dist

## Using it

It opens with a made-up department. **Start your own** clears that.

1. **Paint the hours.** Pick a system and a brush (Off, Small or Full, or the keys 1, 2 and 3), and
   drag across the week, or use the arrows, Shift and Space. Say which other systems it needs.
   Supporting hours appear in violet and startup time in amber. Point at an hour to see why it's on.
2. **Reserve machines.** Enter your provider's prices. Each machine size shows its stacked demand,
   the cheapest number to reserve, and what other numbers would cost.
3. **Costs and start times** is the report to print.

Undo takes back a change until the page is reloaded, or another tab changes the plan. The **Plan**
menu saves the plan as a file, or opens one.

## The rules that it keeps

These are proved for every plan, whenever the calculation returns. The files are in site/src/rules.

- **A system is never on while something that it needs is off.** That includes the time in which
  it's starting, and what it needs has finished its own startup by then. Every painted hour is served
  at its size or above, from its first minute. A system is only on for a painted hour, for another
  that's on, or to start in time for one of those (schedule.stet). Every need names a system in the
  plan (plan.stet).
- **The recommended number of reservations costs no more than any other number,** both exactly and
  after rounding to cents (reserve.stet, pool.stet). The demand that's priced is just the machines
  that the schedule has on (budget.stet).
- **The teams' shares add up to the total, in whole cents.** A team pays for its own systems and no
  others. No share is negative, and no system pays for a machine size that it never uses (pool.stet,
  budget.stet). A bill is split to within a cent of the exact proportions (shares.stet), but that
  those proportions are the machine-hours is only tested.

These are only tested:

- that the calculation ends without a panic, which is tried with up to 60 systems;
- that following the printed start times gives the schedule, and never leaves a need off;
- that sharing reservations costs no system over a cent more, for each size, than on demand would;
- that circles of needs and damaged files are refused;
- the savings, the explanations, the charts and all else that's drawn, which page tests compare with
  figures that were worked out by hand;
- painting, the forms, Undo, saving, and two tabs at once.

## What was decided where the brief is silent

- The week repeats, so a system that's due early on Monday may start on Sunday. There are no
  holidays, time zones or clock changes.
- You paint whole hours. Startup time and billing go by quarters of an hour, and startup is billed.
- Small and full are each a number of machines of one size. There are four machine sizes. A system
  has 1 to 999 machines and starts within four hours, and a price is at most $1,000 an hour.
- A system that's on only to support another runs small, and its own team pays for those hours.
- Growing from small to full takes the startup time too, and is billed as full size alone. The
  system is taken to keep serving meanwhile. Shrinking and stopping take no time.
- A system stays on through a gap that's too short to restart in.
- Needs can't go round in a circle, since no system in one could start first.
- If two numbers of reservations cost exactly the same, the smaller is recommended.
- Teams share the reservations. Each size's bill, idle reserved hours included, is rounded to the
  nearest cent and then split by machine-hours. Who gets an odd cent depends on the systems' order.
- Savings are measured against leaving every system on at full size, with nothing reserved.

## The code

In site/src, rules/ has the plain functions and their proofs, state/ has the saved plan and the
brush, and views/ draws them. The page tests are beside app.stet.

It uses Stet's look, icons, data_table, undo and uploads, and its dialog, toasts, tabs, menus,
tooltips, shortcuts and combobox widgets. It leaves these parts:

- data_table's grid edits the text of records, while the week is painted and shows parts of an hour.
- tree_view would list a system many times, since several can need the same one.
- sortable isn't used because dragging a system up the list could move an odd cent between teams.
- panes fill their parent, and this page scrolls and prints as one document.
