# The Test Was Interrupted

This web page is for a proctor whose exam has been interrupted. It asks ten short questions, and
tells her who can resume, how many minutes each pupil is owed and who needs a makeup. Its *plan* has
finishing times, a makeup list, a slip for each desk and an incident note.

There's no server. Answers stay in the browser, and a released copy opens offline once it has loaded.
It's written in Stet, whose pages are experimental, and has only been tried in Chromium.

    stet run --watch    # serves it at http://127.0.0.1:8080
    stet prove          # proves the claims
    stet test           # runs the tests, some of them in Chromium
    stet release        # writes site/dist, which any static host can serve from any folder

## Try it

Choose **Start the questions**, and give these answers, pressing **Next** after each.

| Question | Answer |
|-|-|
| Which test is it? | Keep the sample times, which are for a 60-minute test from 10:00. |
| Who is taking it? | Type `Ada, Ben, Cy`, and press **Add**. |
| What happened? | Choose **The network failed**, and type `10:20`. |
| Who was affected? | Choose **Everyone**. |
| When did they get back in? | Type `10:30`. Choose **Some got back in at a different time**, pick Cy, and tick **Still out** beside that name. |
| Did anyone leave the room? | Choose **Nobody left**. |
| Did anyone discuss the questions? | Choose **Only some**, and tick Ben. |
| Did you stop anyone's test? | Choose **Nobody**. |
| Did anyone hand in early? | Choose **Nobody**. |
| What time is it now? | Type `10:35`, and press **See the plan**. |

The plan says "1 can resume, 1 is waiting and 1 needs a makeup."

- Ada is owed 35 minutes, and finishes at 11:10 am.
- Cy is owed 40 minutes, and has to be back in by 11:05 am.
- Ben needs a makeup of 35 minutes, on a different form.

If your own clock is at 10:40 or later, the plan also warns that it's old. You can choose a row of its
chart to see the workings, and record returns, stops and hand-ins as they happen. **Policy** shows
the sample policy and its settings, and **Explore the example** opens a busier morning in Room 12.

**If you set up your class the day before, correct the date** on the first question. It's filled in
with the day that you start, and a plan that isn't dated today never warns that it's old.

## The rules

An *interruption* is a *trip* out of the room, a *stop* by the proctor, or an *outage*, which is
anything else. These ten rules must always hold.

1. Time already worked plus time owed, waived or not, is each pupil's full allowance, and
   interruptions that overlap are counted once.
2. Every pupil gets exactly one outcome: **resume**, **wait**, **makeup** or **finished**.
3. Nobody is told to resume unless all their remaining time fits before they must leave.
4. Once a pupil has handed in, nothing that happens later changes her minutes or outcome.
5. Marking one pupil absent, late or handed in changes nobody else's minutes or outcome.
6. With 0 minutes to settle, a pupil's clock runs again as soon as she's back in.
7. A pupil whom no outage touched has the same minutes and outcome, whatever the minutes to settle.
8. No question leads on to a plan that ignores, without a word, a time or a number typed there.
9. Correcting an impossible time, or a return that hadn't come, gives the same questions and plan as
   without the slip.
10. A pupil who began after everyone else was back in loses nothing to that outage, unless the
    proctor then says that it kept her out too.

### The sample policy

This policy is made up, and is no real district's. Its four settings are marked in bold.

- A pupil's clock stops during an interruption and lunch. Once she's back in, she's taken to be
  working until she's stopped. She's then owed what she was at the stop, whenever that's recorded.
- Extra time is 25%, 50% or 100%, rounded up to a whole minute.
- Pupils must leave **5 minutes** before their bus. They **may pause for lunch**, and anyone who may
  work after it is told that it's supervised. Without the pause, they must leave at lunch.
- Losing more than **45 minutes** means a makeup. Discussing the questions, or leaving without an
  adult, means one on a different form. A makeup is only for the minutes that are owed.
- A pupil who has already had her time, or handed in, stays finished in those cases, and is flagged
  for the coordinator. The flag names the limit if she broke it. It shows in the finishing times, the
  table, the workings and the note, and not on her slip.
- A pupil who is still out is never told to resume. She waits, with the latest time at which she can
  get back in, settle and still finish today. If that falls in lunch, she's told to go to the
  supervised lunch if she's still out.
- After each outage, a pupil has **0 minutes** to settle before her clock runs again. That can be any
  whole number up to 10, and above 0 the policy lists it. Those minutes are lost, like the outage.
  They run from her return, so any that fall in lunch or another interruption count once, as that.
- A pupil who is settling is back in. She's told when to start again, isn't due back, and may hand
  in. The page keeps the time when she really got back in, and the workings add the minutes to settle.

### Absent, late and handed in

- A pupil is on time, late or absent, and each mark takes back the other.
- An absent pupil has worked and lost nothing, gets no slip, and needs a makeup of her full allowance
  on the same form. "Everyone" and "the whole class" mean those present. An outage doesn't touch her,
  but still names her if the mark is taken off. Later questions don't offer her, unless she has to be
  taken off one of their answers.
- A late pupil has her full allowance from her own start, and earlier minutes are neither worked nor
  lost. She only settles after an outage that lasted past her start. If she begins after lunch, she
  never has to leave for it.
- A latecomer got back in from an outage when the last of the others did. That replaces "Still out"
  for a pupil who was absent as they came back, or who began at or after their last return, whichever
  was recorded first. It waits until all who were there have a time back or have finished.
- A time that's given for a latecomer herself stands. So does a "Still out" that's ticked for her
  afterward, until her start or that outage's returns are changed. By rule 5, marking the last pupil
  who is out as absent or late brings nobody else back.
- A pupil who hands in is finished at that time, and waives what she was owed. Nothing that begins at
  or after that minute touches her, but talk flags her, since the guide doesn't ask when it was. She
  has one hand-in, which is corrected on its question.

### When there's no plan

There's no plan while an answer is missing, can't be read or is impossible, and the page says why.
These answers are among the impossible ones:

- Everyone is absent, or an absent pupil left, talked, was stopped or handed in.
- A late start is at or before the class's, or is in lunch.
- A trip or a stop is before the pupil's start.
- A start, an interruption or a hand-in is after the time now, or a return is after the last bus.
- A hand-in is at or before her start, after she had to leave, or at or after the end of her time,
  which lowering the minutes to settle can bring forward.
- A hand-in is in the middle of lunch or of her interruption. The minute when that begins or ends
  will do.

A time or a number that can't be read stays in its field, even after a reload, and every question
names it. Clearing the field takes it back, and so do Undo, removing what it was about, and ticking
"Absent" or "Still out" beside it. The day's times, the standard minutes and the time now can't be
cleared, and go back to their last answer.

"As of" and the policy's numbers refuse a bad entry, keep their old value and say what's allowed. The
policy stays open until the number is corrected, or Escape is pressed.

### Before a makeup loses minutes

- Moving the time later asks "Did you stop them?" about pupils on the makeup list whose clocks are
  running. Stops are asked about before the time now, and those made on the plan show on that
  question too. Removing the last one leaves it unanswered.
- If a time in place of "Still out" would take minutes from a makeup, the page asks "Did they go back
  to work?". **Yes** counts the minutes, and **No** records a stop at that time, or at her late start
  if that's later. It asks however the time is given, as by a move to another group, or after a
  blank, an impossible time or one that hadn't come. Correcting a time that has come doesn't ask.
- Both questions wait while any time is impossible or can't be read, and a return also waits while
  its interruption has no start. The correction brings them up, and they go by the time now as it was
  before the slip. **Cancel** changes nothing, so it leaves the slip.
- A slip that was a possible time gives a plan. A stop that's recorded from that plan stays, and has
  to be removed on its question.
- Recording a hand-in on the plan first asks about anyone on the makeup list, and gives the minutes
  at stake.

### What the plan shows and keeps

- The plan is as of the time that the proctor gives, and doesn't tick by itself. Every part warns
  that it's old if the test is dated today, someone is told to resume or wait, and the device's clock
  is five minutes or more past it. The warning gives both times and offers **Use the clock**, but
  isn't printed and changes no answer by itself.
- A return may be later than the time now, since a class may be held to restart together. Every part
  then says on screen who is due back and when, with a link to that question, and the note says "Due
  back at". No time is guessed to be a slip.
- Minutes under a stop are shown as "Stopped", apart from "Lost", even if an outage covers them too.
  Both count toward the limit. The table has that column once someone has such minutes.
- No mark on the chart covers a number. If a stretch is too short for its number, the row's numbers
  are also written out below it.
- The note counts only those who began. Its account of an outage or a stop leaves out a pupil who was
  absent, began after it was over or had handed in, but not one whose time was merely up. A trip after
  a hand-in stays on record, and the note says that she had handed in.
- **Keep the class** keeps the policy and the day's times too, and clears the marks, the hand-ins and
  what happened. It keeps an entry that can't be read only if it's for something that's kept.
- Answers that an older release saved open with the plan that they had, and with 0 minutes to settle
  if they give none. If they had no plan yet, any newer questions are asked.
- Saved answers that can't be read give a blank guide, which says so. A copy of them stays in the
  browser until **Erase everything**.

## Limits

The page doesn't ask or warn about any of these.

- Correcting a return that has come doesn't move the stop that **No** recorded for it. If the return
  is made earlier, correct the stop too, or the minutes between them count as worked.
- The questions don't ask before they give up a makeup, as the plan does. A hand-in that's given on
  its question waives her minutes, and **Nobody** for stops removes them all, so their clocks run on.
- A plan gets no warning if it isn't dated today, or is ahead of the device's clock. "105", typed for
  11:05, is 1:05 pm.
- **Back in** on the plan ends all that keeps a pupil out, even a trip that the waiting list doesn't
  mention. If she's still out of the room, give the time on "When did they get back in?" instead.
- "Everyone" for talk includes a pupil who came afterward. Choose **Only some** to leave her out.
- In a list of pupils to pick from, a name that's typed but not picked isn't part of the answer, and
  doesn't stop **Next**. Enter picks the first match, so "Ann" gives Anna if she comes first. One
  Backspace too many removes the last pupil in the box.
- "Okafor, Ada" is added as two pupils, unless there's another name on another line.
- A bus or the end of lunch may be as late as midnight. Changing only the digits of "2:45 pm" to
  11:45 gives 11:45 pm.
- A browser that crashes or is killed, as by a power cut, can lose the last minute of entries. If two
  tabs change the same answer, such as the list of who talked, the later change wins.
- Open the page by its folder's address. Opened as `index.html`, it doesn't use its offline copy while
  the network hangs or a proxy answers 502. At either address, a sign-in page from the network takes
  the guide's place on a reload.

## What's proved

`stet prove` shows that these hold for any answers. The claims are beside the code, in site/src/rules/.

**Each pupil's minutes and outcome**

- Rules 1 to 7 hold. Rule 4 is proved once every interruption has a start. For rule 5, that a mark
  doesn't also bring a latecomer back is only tested.
- Her allowance follows the policy. She has worked just the minutes since her start, up to her
  allowance, that were outside lunch, her interruptions and her settling, and before she handed in
  or had to leave. More minutes to settle never leave her owed less.
- She's finished just when she's owed nothing, or was present and has handed in. She's told to resume
  just when the policy allows it, from her first free minute until her owed minutes run out.
- Nobody who could finish today is sent to a makeup, and the reason for one is true. An absent pupil's
  is for her whole allowance.
- A waiting pupil can finish today if she's back by her deadline, and can't if she's later. That
  leaves her time to settle, as long as each interruption began in the test.
- Working out the minutes and outcomes never panics or hangs.

**What the proctor is given**

- Each pupil is in exactly one row of the finishing times, deadlines and makeups, and has a line in
  the note. Both are made from her own figures, and the times are in order.
- Flags, the choice of form, the list of who is due back and whether a plan is old follow their rules.
- The chart splits the class only where the facts differ, and each pupil is in her own group.
- Some question is open just when an answer is missing, impossible or can't be read. Once none is, a
  hand-in waives at least a minute, and a finishing time is the restart plus the minutes owed, plus
  lunch if she pauses for it.

**Changing the answers**

- Recording a return or a stop on the plan changes nobody else's minutes or outcome. An outage only
  counts as over once nobody who was there is waiting. Bringing a latecomer back then is only tested.
- **Back in** ends just those of her interruptions that were "Still out". A stopped pupil is owed what
  she was at the stop, and keeps any makeup, until she's brought back, hands in or has an answer or
  the policy corrected.
- The page offers to stop only pupils who are present and need a makeup. It offers all who could
  otherwise lose minutes, except those with a later start, stop or hand-in on record.
- A possible return in place of a remembered "Still out" is one to ask about just if it costs
  minutes of a makeup, and a stop at that time keeps them. No change to a group forgets a "Still out".
- Neither question is put off once there's a plan.
- The question before a hand-in lists just the chosen pupils who need a makeup, with their minutes.
- An entry that can't be read is kept, and changes no answer.
- The edits for a hand-in, a group, **Nobody left**, **Nobody** for stops and **Keep the class** change
  just the answers that they're about.

The proofs start from the saved answers, and end before the figures are put into words or drawn. The
compiler also checks that the page's code makes no requests.

## What's only tested

- Rules 8 to 10 are tested by mistyping every field, comparing corrected slips with none, and varying
  how a latecomer is recorded. So is which problems count as an impossible time.
- Page tests check that each control changes the right answer, that there's no plan while a question
  is open, and that the questions before a makeup loses minutes are asked of the right pupils. That
  includes **Back in** remembering a "Still out".
- They read back the lists, chart, tables, slips, warnings and note, and compare them with figures
  that were worked by hand. That covers all of the wording, the figures for "Lost" and "Stopped",
  and the example above.
- Tests also cover reading typed times and names, never using an id twice, saving, older saves, Undo,
  two tabs at once, fitting a phone, printing, and opening offline in a simulated browser.
- They check that an answer that's being typed outlasts a reload, closing the tab and Back, for which
  the browser needs the Navigation API. An entry that still has to be confirmed isn't kept.

The arithmetic is also compared with a second way of counting, on generated days. That a time or a
setting is in range is checked as it's typed or loaded. Dark mode, the layout on paper and opening a
released copy offline were only checked by hand.

## The code

site/src/state.stet keeps the answers, and site/src/views/ draws them. site/src/rules/ has no vars or
views, and its proofs/ has lemmas. Read it in this order, in which no file imports a later one.

| Files | What they have |
|-|-|
| clock, range, day, policy, ruling | One pupil's minutes and outcome |
| interruption, unread, incident | The proctor's answers |
| plan, wording, timeline | Every pupil's outcome, in figures, words and stretches of the chart |
| steps, places, problem, questions | The questions, and what's wrong with their answers |
| briefing, doubts, note | The plan as it's given out |
| pending, edits, stops, returns, hand_ins, latecomers, typing | The edits, and what's left to do after one |
| changes, saves | What's asked before any change is saved, and opening what was saved |
| names, example | Splitting typed names, and Room 12 |

The tests share their classes in rules/rooms.tests, and their clicks in views/helpers.tests. A
`spec fn` says what a claim means. Keep it, and the tests' second way of counting, apart from the code
that they check, however alike they look.

The page uses Stet's look, data tables, dialogs, tabs, toasts, tooltips, icons, undo and MultiSelect.
This copy of Stet has no part for charts, so the chart is drawn by hand. These parts were left out:

- MultiSelect isn't used for who was affected or who talked, since that's often most of a class. Nor
  is it used for typing in the class, since a pupil keeps her answers when her name is corrected.
- The data table's grid isn't used, since ordinary fields are easier on a tablet than a cell cursor.
- Menus and keyboard shortcuts aren't needed for a top bar with three commands.
