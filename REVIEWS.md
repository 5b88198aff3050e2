# Reviews

## 2027-01-09, of faca756

Two bugs, both after a return is recorded with **Back in** on the plan. Both were seen in Chromium,
under `stet run`.

### 1. A pupil who arrives after an outage is over is locked out by it, and sent to a makeup

**Input.** Start the questions, and keep the sample times and policy.

1. The class is Ada, Ben, Cy and Di. Mark Di absent.
2. The network failed at 10:20, for **Everyone**, and they're **Still out**. Nobody left, talked, was
   stopped or handed in. It's 10:25.
3. On the plan, record that all three are **Back in** at 10:30. Nobody is out now.
4. Di arrives. Move the time to 10:45, and give her a late start of 10:40.
5. Move the time to 11:30, and then to 12:15.

**The right answer.** At 10:45 Di resumes with 55 minutes owed, and she finishes at 12:10. The note
leaves her out of the outage. README.md says that "Everyone" means those present, that a late pupil
has her full allowance from her own start, and that the note leaves out one who "began after it was
over". The proctor never said that Di was out. The page gives this answer if the same 10:30 is typed
on "When did they get back in?" instead.

**What it did.** At 10:45 Di is "Waiting to get back in", with 60 minutes owed and a deadline of
11:25. At 11:30 and at 12:15 she needs a makeup of 60 minutes, on the same form, as "Kept out for too
long". Her slip says "Stop for today". The note says "Network failure at 10:20 am: the whole class.
Back at 10:30 am: Ada, Ben and Cy. Still out: Di."

### 2. Correcting a return that hasn't come can take minutes from a makeup without asking

**Input.** Explore the example, which is at 10:55.

1. On the plan, record that Theo and Zoe are **Back in** at 11:50, a slip for 10:50. The plan says
   that they're due back then.
2. On "Did anyone discuss the questions?", tick Theo. His makeup is 32 minutes.
3. On "When did they get back in?", correct group 3's time to 10:50.

**The right answer.** The page asks "Did Theo go back to work at 10:50 am?", and **No** keeps his 32
minutes. README.md says that it asks when the time is given after "one that hasn't come". It does ask
if the 11:50 was typed on the question instead.

**What it did.** It asked nothing, and Theo's makeup became 27 minutes.

### For the owner to decide

README.md gives or allows each of these, but each could hurt a pupil. All start from Room 12.

- **Should correcting a return that has come ask too?** Stop the makeups at 10:55, and move to 11:28.
  Give Theo and Zoe 11:25, and answer **No**, they didn't go back to work. Correct that to 11:15. The
  stop stays at 11:25, and their makeups fall from 32 minutes to 22, with no question.
- **Should the questions ask before giving up a makeup, as the plan does?** Lily's hand-in at 10:55,
  given on its question, waives her 29 minutes. With the makeups stopped at 10:55 and the time at
  11:28, one press of **Nobody** on "Did you stop anyone's test?" finishes Caleb, Jonah and Nora, and
  cuts Lily to 9 minutes. Neither asks.
- **Should a plan that's ahead of the device's clock warn?** With the test dated today and the device
  at 11:29, "105" for 11:05 makes it 1:05 pm. Hana and Victor have then had all their time, at 12:13.
- **Should settling wait until after lunch?** With 3 minutes to settle and a limit of 90, Theo is back
  at 11:30. His clock runs from 12:00, so he has no time at his desk to find his place.
- **Should talk after a hand-in flag a test?** Ben hands in at 10:25, before the outage. If he talks
  later, his test goes to the coordinator, since the guide doesn't ask when.
- **Is it still acceptable that entries can be lost without a word?** A browser that was killed three
  seconds after a stop and a return reopened without either. And a tab that hadn't heard of another's
  change took Aisha off the list of who talked when Ben was ticked, so she was told to resume.

### Smaller things

- In a list of names to pick from, typing "Ann" and Enter picks Anna, if she comes before Ann.
- "Okafor, Ada" on a line of its own, with no other name, is added as two pupils.
- A bad time in "As of" is refused with only "This isn't valid."

### What else was tried, and was right

- 500 generated classes of 8, opened in Chromium, against a separate minute-by-minute model: each
  pupil's minutes, outcome, finishing time and deadline. They mixed overlapping outages, stops, trips,
  late and absent pupils, own buses, lunch, and 0 to 10 minutes to settle. Hand-ins were tried by hand.
- A class of 200 with 26 returns, on every part of the plan. Each part drew in under a second.
- Printing each part to PDF, with the browser in dark mode.
- Bad times, dates and settings, and names with markup, quotes, emoji and other scripts.
- Double clicks, Undo after **Keep the class** and **Erase everything**, and a return in one tab while
  another was asking about a stop.

Other browsers and opening offline weren't tried.

## 2027-01-09, second review, of f38f9b4

Three more bugs, each after a mistyped time. All were seen in Chromium, in a released copy. The code
hasn't changed since the review above, so its two bugs are still open.

### 1. Correcting a slip in "Time now" takes makeups away without asking

**Input.** Explore the example, which is at 10:55.

1. On "Did anyone discuss the questions?", choose **Nobody**. The plan gives Jonah a makeup of 18
   minutes, and Lily one of 29.
2. On "What time is it now?", enter 1025, a slip for 1125. The page says that the outage is later.
3. Correct it to 1125, and go to the plan.

**The right answer.** The page asks "Did you stop them at 10:55 am?" about Jonah and Lily, and **I
stopped them** keeps their 18 and 29 minutes. README.md says that moving the time later on this
question asks, and there was never a plan at 10:25. It does ask if step 2 is left out, or if the same
slip is made in "As of" on the plan.

**What it did.** It asked nothing. Jonah is off the makeup list, and his slip says "You've had all of
your time." Lily's makeup is 9 minutes. Without step 1 it does ask, but about 10:25, and only about
Caleb and Nora.

### 2. A mistyped bus time is dropped without a word, and the pupil is told to work past her bus

**Input.** Explore the example. On "Who is taking it?", type `11;20` or `11:20 a.m` as Dara's own bus,
and then click **The plan** in the row of questions.

**The right answer.** The page says that the time can't be read, as it does for **Next**, and gives no
plan that ignores it. README.md says "There's no plan while an answer is missing or impossible". With
11:20 she needs a makeup of 29 minutes, since SPEC.md lets nobody resume whose time doesn't fit.

**What it did.** It showed the plan with no message, and her bus was blank again. Her slip says "Finish
at 11:24 am". The only sign is a red outline, if the proctor leaves the field while still on that
question, which keeps its tick. In a class of 120, **Next** also goes on once that row is scrolled
away. In one of 60 it doesn't.

### 3. Correcting a time out makes a return count, without asking "Did they go back to work?"

**Input.** Explore the example.

1. On "Did anyone leave the room?", add a trip for Ivy, without an adult. Give 10:50, a slip for 10:40,
   and tick **Still out**. The plan gives her a makeup.
2. Give her time back, 10:42. The page says that it's before the trip began.
3. Correct the time out to 10:40.

**The right answer.** The page asks "Did Ivy go back to work at 10:42 am?", and **No** leaves her 20
minutes. README.md says that it asks before a time in place of "Still out" takes minutes from a makeup,
even after an impossible one. It does ask if step 3 comes before step 2.

**What it did.** It asked nothing, and her makeup is 7 minutes. An outage does the same: tick Theo as
having talked, clear the network's "Began at", give group 3 the time 10:45, and type 10:28 again. His
makeup falls from 32 minutes to 22.

### For the owner to decide

README.md gives or allows each of these, but each could hurt a pupil. All start from Room 12.

- **Should "Back in" on the plan end a trip without saying so?** Zoe is also out of the room with an
  adult, from 10:45 and still out. The waiting list shows her with Theo, ticked, and doesn't mention
  the trip. Recording that the network is back at 10:55 starts her clock, and the note says that she
  was back in the room then.
- **Should the warning of an old plan depend on the date?** Question 1 offers the date "For the incident
  note, if you like", and it's filled in when the questions are started. So a class that's set up the
  day before gets no warning. Dated yesterday, a plan of 10:55 said "18 can resume" at 12:07, with none.
- **Should "Everyone" talked include a pupil who came afterward?** Mark Ivy absent, choose **Everyone**
  for talk, and then give her a late start of 10:55. She gets a 60-minute makeup on a different form,
  for "Discussed the questions".
- **Should a name that's typed but not picked stop Next?** Type "Ben" beside Jonah on trip 1, and press
  Tab. "Ben" stays in the box, **Next** goes on, and Ben is told to resume.
- **Should a bus or a lunch near midnight be questioned?** Changing only the digits of "2:45 pm" to
  11:45 gives a bus at 11:45 pm, and Hana is told to finish at 12:13. Lunch may end at 11:55 pm too,
  which sends her to a makeup.

### Smaller things

- Opened as `index.html`, and not by its folder, the saved copy isn't used when the network hangs or a
  proxy answers 502. It is used when the connection is refused. With either address, a sign-in page
  from the network takes the guide's place on a reload.
- In a list of names to pick from, one Backspace too many removes the last pupil who was chosen.

### What else was tried, and was right

- 297 generated classes of 8, with 374 hand-ins among them, against a separate model. This compared
  each pupil's row of the table, with "Lost", "Stopped" and flags, the makeup list, and the figures on
  her slip, in the note, on the chart and in the workings.
- A released copy, served from a folder: reloading and restarting the browser with the server gone,
  and reloading with it hung or failing.
- Storage that's blocked or full. The page goes on working, and says that it couldn't save.
- The ticket's case 1 from the first screen, by mouse, and by touch at a phone's size.
- **Use the clock** and the date in four time zones, from UTC−11 to UTC+14.
- Downloading the note while a remark is being typed, sorting the table and then stopping pupils, and
  printing the tables for a class of 200.

Other browsers, a real phone and answers that an older build saved weren't tried.
