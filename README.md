# The Test Was Interrupted

A guide for a proctor whose exam has been interrupted. It asks eight short questions, and tells her
who can resume, how many minutes each pupil is owed and who needs a makeup. She gets finishing
times, a makeup list, a slip for each desk and an incident note.

Choose **Explore the example** to see a morning in Room 12, or **Start the questions** for your own.
Each question is put to the whole class, and you only name the pupils whose answer differs. A chart
beside it shows the class splitting as you go. On the plan, choose a row of the chart to see its
workings, and record late returns and stopped tests as they happen. **Policy** shows the sample
policy and its three settings.

There's no server. Answers stay in the browser, and a released copy opens offline once it has loaded.

    stet run --watch    # serves it at http://127.0.0.1:8080
    stet prove          # proves the claims
    stet test           # runs the tests, some of them in Chromium
    stet release        # writes site/dist, which any static host can serve from any folder

It's written in Stet, whose pages are experimental. It has only been tried in Chromium.

## The rules

1. Time already worked plus time owed is each pupil's full allowance, and interruptions that overlap
   are counted once.
2. Every pupil gets exactly one outcome: **resume**, **wait**, **makeup** or **finished**.
3. Nobody is told to resume unless all their remaining time fits before they must leave.

The brief leaves the policy open, so this one is made up, and is no real district's.

- The clock stops during an interruption, a trip out of the room and lunch. A pupil who is back in
  is taken to be working, until the proctor says that she stopped the test.
- Extra time is 25%, 50% or 100%, rounded up to a whole minute.
- Pupils must leave 5 minutes before their bus, and may pause for a supervised lunch. Losing more
  than 45 minutes means a makeup. These three are the settings. Without the pause, pupils must leave
  at lunch.
- Discussing the questions, or leaving without an adult, means a makeup on a different form. If the
  pupil has already had her full time, she's finished, and is flagged for the coordinator.
- A makeup is for the minutes that are owed, and not for the whole test again.
- A pupil who is still locked out is never told to resume. She waits, with the latest time at which
  she can get back in and still finish today.
- The plan is as of a time that the proctor gives, and doesn't tick by itself. There's no plan while
  an answer is missing or impossible.
- The guide doesn't know who has handed in early. Such a pupil is left out of the interruption, and
  is shown with the ordinary finishing time.

## What's proved

These hold for any answers. The claims are in `day`, `policy`, `ruling`, `plan` and `briefing`, under
site/src/rules/.

- Worked plus owed is the allowance, and neither is negative. Worked is the number of minutes so far,
  up to the allowance, that were after the start, before the pupil had to leave, and outside lunch
  and every interruption. So no overlap is counted twice.
- The allowance is the standard time with the pupil's percentage, rounded up.
- The plan has exactly one ruling for each pupil, and the four outcomes' counts add up to the class.
  A pupil is finished exactly when she's owed nothing.
- A pupil who is told to resume has exactly her owed minutes free between her restart and her finish.
  That finish is in time for her bus, and for lunch if she may not pause. She didn't discuss the
  questions, or leave alone.
- Everyone who can resume under the policy is told to, and the reason that's given for a makeup is
  true. A waiting pupil can finish today if she's back at her deadline.
- The chart's groups all differ in their facts, and each holds just the pupils who have its facts.

## What's only tested

- Looking up whether an answer names a pupil, which return time is hers and whether she's still out.
  The claims rely on these, and on the comparison of her lost minutes with the policy's limit.
- That any return before a waiting pupil's deadline also works, and that none after it does.
- Reading typed times and names, changing the answers, and finding those that are missing or
  impossible.
- Everything that's shown: the lists of finishing times, the chart, the tables, the slips and the
  note. Page tests read these back and compare them with figures that were worked by hand. The
  arithmetic is also compared with a second way of counting, on generated days.
- Saving, Undo, two tabs at once, and fitting a phone.

The print styles, dark mode and opening offline were only checked by hand.

## The code

site/src/rules/ has the rules and the wording, with no vars or views. site/src/state.stet keeps the
answers, and site/src/views/ draws them.

The page uses Stet's look, data tables, dialogs, tabs, toasts, tooltips, icons, undo and MultiSelect.
It leaves out these parts:

- MultiSelect, for who was affected and who talked. That's often most of a class, so those are
  checkboxes. It isn't used for typing in the class either, since a pupil has to keep her answers
  when her name is corrected.
- The data table's grid, since ordinary fields in the class list are easier on a tablet than a cell
  cursor.
- Menus and keyboard shortcuts, since the top bar has only three commands.

This copy of Stet has no part for charts, so the chart is drawn by hand.
