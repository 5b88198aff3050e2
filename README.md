# The Test Was Interrupted

A guide for a proctor whose exam has been interrupted. It asks ten short questions, and tells her
who can resume, how many minutes each pupil is owed and who needs a makeup. She gets finishing
times, a makeup list, a slip for each desk and an incident note.

Choose **Explore the example** to see a morning in Room 12, or **Start the questions** for your own.
Each question is put to the whole class, and you only name the pupils whose answer differs. A chart
beside it shows the class splitting as you go. On the plan, choose a row of the chart to see its
workings, and record late returns, stopped tests and hand-ins as they happen. **Policy** shows the
sample policy and its four settings.

**If you set up your class the day before, correct the date** on the first question. It's filled in
with the day that you start, and a plan that isn't dated today never warns that it's old.

There's no server. Answers stay in the browser, and a released copy opens offline once it has loaded.

    stet run --watch    # serves it at http://127.0.0.1:8080
    stet prove          # proves the claims
    stet test           # runs the tests, some of them in Chromium
    stet release        # writes site/dist, which any static host can serve from any folder

It's written in Stet, whose pages are experimental. It has only been tried in Chromium.

## The rules

1. Time already worked plus time owed, waived or not, is each pupil's full allowance, and
   interruptions that overlap are counted once.
2. Every pupil gets exactly one outcome: **resume**, **wait**, **makeup** or **finished**.
3. Nobody is told to resume unless all their remaining time fits before they must leave.
4. Once a pupil has handed in, nothing that happens later changes her minutes or outcome.
5. Marking one pupil absent, late or handed in changes nobody else's minutes or outcome.
6. With no minutes to settle, every plan is what it was before there was such a setting.
7. A pupil whom no outage touched has the same minutes and outcome, whatever the minutes to settle.
8. No question leads on to a plan that ignores, without a word, a time or a number typed there.
9. Correcting an impossible time, or a return that hadn't come, gives the same questions and plan as
   without the slip.
10. A pupil who began after everyone else was back in loses nothing to that outage, unless the
    proctor then says that it kept her out too.

The brief leaves the policy open, so this one is made up, and is no real district's.

- The clock stops during an interruption, a trip out of the room and lunch. A pupil who is back in
  is taken to be working, until the proctor says that she stopped the test.
- The guide asks who was stopped, and when, before it asks the time. A stopped pupil is owed what she
  was at the stop, whether that's recorded at once or afterward. Stops that were made on the plan
  show on that question too, and removing the last one leaves it unanswered. A stop can't be before
  the start or after the time now.
- If a time in place of "Still out" would take minutes from a pupil on the makeup list, the guide
  first asks whether she went back to work. **No** records a stop at that time, **Yes** counts the
  minutes, and **Cancel** changes nothing. That includes moving her to a group that has a time, and
  giving the time after a blank, an impossible one or one that hasn't come, even if that was recorded
  on the plan. Correcting a time that has come doesn't ask.
- Extra time is 25%, 50% or 100%, rounded up to a whole minute.
- Pupils must leave 5 minutes before their bus, and may pause for a supervised lunch. Losing more
  than 45 minutes means a makeup. These three are settings, and the fourth is the minutes to settle
  back in. Without the pause, pupils must leave at lunch. With it, anyone who may work after lunch is
  told that it's supervised.
- Discussing the questions, or leaving without an adult, means a makeup on a different form. If the
  pupil has already had her full time, she's finished, and is flagged for the coordinator.
- A pupil who lost more than the limit before she finished stays finished, and is flagged too, with
  the limit as the reason. Losing exactly the limit isn't flagged. A flag shows in the finishing
  times, the table of every pupil, the chart's workings and the note, and not on her own slip.
- A makeup is for the minutes that are owed, and not for the whole test again.
- A pupil who is still locked out is never told to resume. She waits, with the latest time at which
  she can get back in and still finish today.
- The plan is as of a time that the proctor gives, and doesn't tick by itself. There's no plan while
  an answer is missing or impossible. Once given, that time can be changed but not cleared.
- Every part of the plan warns that it's old when the test is dated today, someone is told to resume
  or wait, and the device's clock is five minutes or more past the plan's time. The warning gives
  both times and offers **Use the clock**. It isn't printed, and changes no answer by itself.
- A return may be later than the time now, up to the last bus, since a class may be held to restart
  together. Every part of the plan then says on screen who is due back and when, with a link to the
  question that holds that time, and the note says "Due back at". No time is guessed to be a slip.
- Minutes under a stop are shown as "Stopped", apart from "Lost", even if an outage covers them too.
  They count toward the limit. The table has that column once someone has such minutes.
- No mark on the chart covers a number. If a stretch on the plan's chart is too short for its
  number, the row's numbers are also written out below it.
- Answers that were saved before the guide asked about stops or hand-ins open with the plan that they
  had. If they had no plan yet, those questions are asked.

### Slips of the finger

- A time or a number on a question that can't be read stays in its field, even after a reload. Every
  question names it, and there's no plan until it's corrected or taken back.
- Clearing the field takes the entry back, and so do Undo, removing what it was about, and ticking
  "Absent" or "Still out" beside it. A field that can't be blank goes back to its last answer.
  Keeping the class keeps such an entry for a bus, the day's times or the standard minutes.
- "As of" and the policy's numbers refuse a bad entry, keep their old value and say what's allowed.
  The policy stays open until the number is corrected, or Escape is pressed.
- "Did you stop them?" and "Did they go back to work?" wait while any time is impossible or can't be
  read. The change that puts that right brings them up, and they go by the time now as it was before
  the slip. A return also waits while its interruption has no start. **Cancel** leaves the slip.
- A slip that was a possible time, such as a return that hadn't come, gives a plan. A stop that's
  recorded from that plan stays, and has to be removed on its question.

### Settling back in

- "Minutes to settle back in" is a whole number from 0 to 10, and anything else is refused. It's 0 in
  the sample policy, and in answers that were saved before it. Above 0, the policy has a rule for it.
- Each time that a pupil gets back in after an outage, she has that many minutes before her clock
  runs again. An outage is anything under "What happened?" but a stop. A stop or a trip earns none.
- Those minutes are lost, like the outage: in the table, on the chart and toward the limit. They run
  from her return by the wall clock, so any that fall in lunch, a stop or another interruption are
  counted once, as that, and aren't put off until it's over.
- A pupil who is settling is told when to start again, and isn't due back. The questions, the
  workings and the note keep the time when she really got back in. The workings add the minutes to
  settle to each outage of hers that has a time back.
- A waiting pupil's deadline is for getting back in, and leaves her time to settle. So it may fall in
  lunch, and she's then told to go to the supervised lunch if she's still out.
- A late pupil settles after an outage that lasted past her start, and not after one that was over by
  then.
- Settling doesn't keep a pupil out, so she may hand in during it. Lowering the setting can put the
  end of her time at or before her hand-in, which is then impossible, and has to be corrected.

### Absent, late and handed in

- A pupil is on time, late or absent. Giving her one of those marks takes back the other.
- An absent pupil needs a makeup of her full allowance, on the same form, for the reason "Absent".
  She has worked and lost nothing, and gets no slip. "Everyone" and "the whole class" mean those
  present. An outage that names her doesn't touch her, even if it names nobody else, and still
  names her if the mark is taken off.
- Later questions don't offer an absent pupil. If one already says that she left, talked, was stopped
  or handed in, it goes on showing her, so that she can be taken off.
- A late pupil has her full allowance from her own start, and earlier minutes are neither worked nor
  lost. One who begins after lunch never has to leave for it. She's never offered a stop before her
  start, so if she was back in before then, "Did they go back to work?" asks about her start.
- **A latecomer got back in when the last of the others did.** That replaces "Still out" for a pupil
  who was absent as the others came back, or who began at or after the last of their returns,
  whichever was recorded first. It's only for outages. It waits until everyone who was there has a
  time back, or had already finished, so one who began while others were out has her own **Back in**.
- A time that's given for a latecomer herself stands. So does a "Still out" that's ticked for her
  afterward, until her start or that outage's returns are changed. By rule 5, marking the last pupil
  who is out as absent or late brings nobody else back.
- A pupil who hands in is finished at that time, and the minutes that she was owed are waived.
  Whatever begins at or after that minute doesn't touch her. She's flagged if she talked, left alone
  earlier, or had lost more than the limit. The guide doesn't ask when she talked.
- Recording a hand-in on the plan first asks about anyone on the makeup list, and gives the minutes
  at stake. A pupil has one hand-in, which is corrected on its question.
- There's no plan if everyone is absent. Nor is there, and the page names the pupil and says why, if:
  - a late start is at or before the class's, in lunch, or after the time now;
  - a pupil left the room or was stopped before her start;
  - an absent pupil left, talked, was stopped or handed in;
  - a hand-in is at or before her start, at or after the end of her time, after she had to leave, or
    after the time now;
  - a hand-in is in the middle of lunch, or of anything that keeps her out, which includes a stop.
    The minute when that begins or ends will do.
- The note counts only those who began. Its account of an outage or a stop leaves out a pupil who was
  absent, began after it was over or had handed in. As before, it names one whose time was already
  up, if the proctor did. A trip after a hand-in stays on record, and the note says that she had
  handed in.
- Keeping the class for the next test clears the marks and the hand-ins.

## Limits

The page doesn't ask or warn about any of these.

- Correcting a return that has come doesn't move the stop that **No** recorded for it. If the return
  is made earlier, correct the stop too, or the minutes between them count as worked.
- The questions don't ask before they give up a makeup, as the plan does. A hand-in that's given on
  its question waives her minutes, and **Nobody** for stops removes them all, so their clocks run on.
- A plan that's ahead of the device's clock gets no warning. "105", typed for 11:05, is 1:05 pm.
- A plan that isn't dated today gets no warning that it's old.
- **Back in** on the plan ends all that keeps a pupil out, even a trip that the waiting list doesn't
  mention. If she's still out of the room, give the time on "When did they get back in?" instead.
- "Everyone" for talk includes a pupil who came afterward. Choose **Only some** to leave her out.
- A name that's typed in a list of pupils, but not picked from it, isn't part of the answer, and
  doesn't stop **Next**.
- A bus or the end of lunch may be as late as midnight. Changing only the digits of "2:45 pm" to
  11:45 gives 11:45 pm.
- Answers stay in the browser's local storage. A browser that crashes or is killed, as by a power
  cut, can lose the last minute of entries. If two tabs change the same answer, such as the list of
  who talked, the later change wins.

## What's proved

These hold for any answers, unless they say otherwise. The claims are in site/src/rules/. A pupil's
*ruling* is her minutes, outcome and flag. An interruption *touches* her if it names her, unless she
was absent, began after it was over or had already handed in.

**Each pupil's ruling** (`day`, `policy`, `interruption`, `ruling` and `plan`)

- Worked plus owed is the allowance, and neither is negative. Worked is the number of minutes so far,
  up to the allowance, that were after her own start, before she handed in or had to leave, and
  outside lunch, every interruption that names her and her minutes to settle. So no overlap is
  counted twice.
- Her minutes to settle are the policy's number, from each return after an outage that touched her.
  At 0, her clock runs whenever she's in. More of them never leaves her owed less. If no outage
  touched her, her ruling is the same at any setting.
- An absent pupil has a makeup of her whole allowance, on the same form, and no interruption touches
  her. A late pupil has worked and lost no minute from before her start.
- Once a pupil has handed in, no later time, outage, stop or trip changes her ruling. That's once each
  interruption has a start. Talk has no time, so it flags her even if it came afterward.
- Marking one pupil absent, late or handed in leaves every other pupil's ruling as it was.
- A pupil gets back in with her group on "When did they get back in?", or with the rest if she's in
  none. If that gives no time, she's locked out. An interruption that has no start takes no minutes,
  and keeps its question open.
- The allowance is the standard time, plus 25%, 50% or 100% if she has that, rounded up.
- The plan has exactly one ruling for each pupil, and the four outcomes' counts add up to the class.
  Making the rulings never panics or hangs.
- A pupil is finished exactly when she's owed nothing, or was present and has handed in. The time
  that's given is when her allowance ran out, or else when she handed in.
- A pupil who is told to resume restarts at her first free minute, and finishes as her owed minutes
  run out. That's in time for her bus, and for lunch if she began before it and may not pause. By
  then she has lost no more than the limit. She isn't absent or locked out, and didn't hand in,
  discuss the questions or leave alone.
- Everyone who can resume under the policy is told to, and nobody is sent to a makeup who could
  finish today. The reason for a makeup is true, and "kept out for too long" counts only the minutes
  lost before she would finish.
- A waiting pupil can finish today if she's back at or before her deadline, and can't if she's later.
  The minutes that this counts on are the ones that she has once that return is among the answers,
  settling included. That's if each interruption began in the test.

**What the proctor is given** (`briefing`, `doubts`, `note`, `plan` and `wording`)

- In the lists of finishing times, deadlines and makeups, each pupil is in exactly one row, which has
  her own outcome, times and minutes, and her own need for a different form or a review. The times
  are in order. The makeup list has just the pupils who need a makeup.
- The guide offers to stop only pupils who are present and need a makeup, going by what has begun so
  far. It offers every one who could otherwise lose minutes, except those with a later start, stop or
  hand-in on record.
- The question before a hand-in lists just the chosen pupils who need a makeup, each with the minutes
  of her makeup.
- A pupil has a flag just when she's finished and talked, left alone or lost more than the limit
  before she finished. Nobody who lost more is listed under a row that has none.
- A pupil's form is "the same form" just when she neither talked nor left alone.
- The note has a line for each pupil that's made from her own ruling, and no line for an outcome
  that nobody has.
- Given the device's date and time, a plan counts as old just when the rule above says so.
- The list of who is due back has every return that's later than the plan's time, with its own time
  and question, and no other. It leaves out a pupil whom the interruption doesn't touch.
- The chart's groups all differ in their facts, none is empty, and each holds just the pupils who
  have its facts. The order in which interruptions were entered splits nobody, once each has a start.

**Changing the answers** (`changes`, `incident`, `interruption`, `latecomers`, `returns`, `typing`)

- Recording a return or a stop on the plan leaves every other pupil's ruling as it was, at any time
  of day. Bringing a latecomer back in with her is a further step, which is only tested.
- An outage only counts as over for a latecomer at a time when some pupil got back in, and when each
  pupil present whom it names was back by then, began no sooner, or has finished.
- **Back in** ends each of that pupil's interruptions that was marked "Still out", stops and trips
  included, and keeps the rest.
- A stopped pupil is owed what she was at the stop, however late it gets, and if she needed a makeup
  then, she still does. That's until she's brought back or hands in, or an answer or the policy is
  corrected. Her minutes are kept by any stop that hasn't been ended for her, wherever and whenever
  it was recorded.
- A possible return, for a pupil who is remembered as having been "Still out", is one to ask about
  just if she needs a makeup without it and is owed less with it. A stop at the time that's asked
  about keeps all of those minutes. No change to a group or its time forgets her. That **Back in**
  remembers her, and the list of those to ask about, are only tested.
- A question is only put off while there's no plan. Once the answers are complete, a move to a later
  time is only passed if, at the earlier time, there's nobody to ask about.
- An entry that can't be read is kept, and changes no answer. Which texts can be read as times is
  only tested.
- Giving one group a time back changes no other group, and adding pupils to one only takes them out
  of the others. "Nobody left" removes just the trips, and "Nobody" for stops just the stops.
- Keeping the class for the next test keeps the policy and the day's times. It clears who was absent,
  was late or handed in, and every answer about what happened. It keeps an entry that can't be
  read just if it's for one of the things that are kept.
- Recording a hand-in on the plan changes just the chosen pupils, and never replaces an earlier one.

**Complete answers** (`questions` and `briefing`)

- Some question is open if, and only if, an answer is missing, impossible or can't be read, as
  `is_complete` spells out. That includes whether anyone was stopped or handed in, and the impossible
  answers that are listed above. The next two points are proved only for complete answers.
- A pupil who handed in is finished at that time with at least a minute waived, and all that had
  kept her out was over by then.
- A finishing time is the restart plus the minutes owed, plus lunch just when the pupil pauses for
  it.

**Where the proofs stop.** They start from the saved answers, and don't show that those are what the
proctor meant. They end before the figures are put into words or drawn. So a line of the note is
proved to come from the right ruling, and its words are only tested. Apart from making the rulings,
nothing is proved never to panic. The compiler also checks that the page's code makes no requests
(package.stet).

## What's only tested

- The words for each outcome, the summary, the rest of the note, and the chart's stretches. That
  includes "Start again at", who is told of a supervised lunch, the word "waived", whom the note
  counts and names, and the figures for "Lost" and "Stopped".
- That the page draws what the rules give it: the lists, the flags, the chart, the tables, the slips
  and the note, as shown, copied and downloaded. Page tests read these back and compare them with
  figures that were worked by hand.
- That the page shows no plan while a question is open, and that each control changes the answer
  that it's for.
- That moving the time later, on the plan or on the "Time now" question, asks whether the makeups
  were stopped.
- That each control that replaces "Still out" asks about all the pupils whom it would cost minutes,
  also after a blank or a mistyped time, and that **No** records the stop.
- Rules 8 to 10. Page tests mistype every time and number that they find on each question, and
  compare a corrected slip in each kind of field with no slip. Generated cases do the same to the
  answers, and vary how and when a latecomer and the others' returns are recorded.
- That an absent pupil gets no slip, isn't offered in the questions, and keeps her place in an outage.
- That a hand-in on the plan asks before it gives up a makeup, and how many minutes it says are waived.
- That the minutes to settle show as lost in the table and on the chart, their words in the workings
  and the policy, and that a bad entry for them is refused. That the whole plan at 0 reads as it did
  before the setting rests on the tests from then.
- That the chart's numbers can be read, in Room 12 at 2:30, on a laptop and a phone.
- That the warnings show on every part of the plan, follow the device's clock, aren't printed and
  change no answer.
- Reading typed times and names, the words for a missing answer, and that no id is used twice.
- Saving, opening older answers, Undo, two tabs at once, fitting a phone, and what a printout shows
  and hides.
- That an answer that's being typed is kept by a reload, by closing the tab and by Back. For Back,
  the browser has to have the Navigation API. An entry that still has to be confirmed isn't kept.
- Opening offline, in a simulated browser.

The arithmetic is also compared with a second way of counting, on generated days.

That a time or a setting is in range is checked at run time, as it's typed or loaded. Saved answers
that can't be read give a blank guide, which says so. A copy of them stays in the browser until
**Erase everything**.

Dark mode, the layout on paper and opening a released copy offline were only checked by hand.

## The code

site/src/rules/ has the rules and the wording, with no vars or views, and its proofs/ has lemmas.
site/src/state.stet keeps the answers, and site/src/views/ draws them. Every change goes through
rules/changes.stet, which says what has to be asked before it's saved.

A `spec fn` says what a claim means, and is kept apart from the code that it checks, however alike
they look.

The page uses Stet's look, data tables, dialogs, tabs, toasts, tooltips, icons, undo and MultiSelect.
It leaves out these parts:

- MultiSelect, for who was affected and who talked. That's often most of a class, so those are
  checkboxes. It isn't used for typing in the class either, since a pupil has to keep her answers
  when her name is corrected.
- The data table's grid, since ordinary fields in the class list are easier on a tablet than a cell
  cursor.
- Menus and keyboard shortcuts, since the top bar has only three commands.

This copy of Stet has no part for charts, so the chart is drawn by hand.
