# Reviews

## 2027-01-09, of faca756

Two bugs, both after a return is recorded with **Back in** on the plan. Both were seen in Chromium,
under `stet run`.

### 1. A pupil who arrives after an outage is over is locked out by it, and sent to a makeup

**Input.** Start the questions, and keep the sample times and policy.

1. The class is Ada, Ben, Cy and Di. Mark Di absent.
2. The network failed at 10:20, for **Everyone**, and they're **Still out**. Nobody left, talked, was
   stopped or handed in. It's 10:25.
3. On the plan, record that all three are **Back in** at 10:30. Nobody is out now.
4. Di arrives. Move the time to 10:45, and give her a late start of 10:40.
5. Move the time to 11:30, and then to 12:15.

**The right answer.** At 10:45 Di resumes with 55 minutes owed, and she finishes at 12:10. The note
leaves her out of the outage. README.md says that "Everyone" means those present, that a late pupil
has her full allowance from her own start, and that the note leaves out one who "began after it was
over". The proctor never said that Di was out. The page gives this answer if the same 10:30 is typed
on "When did they get back in?" instead.

**What it did.** At 10:45 Di is "Waiting to get back in", with 60 minutes owed and a deadline of
11:25. At 11:30 and at 12:15 she needs a makeup of 60 minutes, on the same form, as "Kept out for too
long". Her slip says "Stop for today". The note says "Network failure at 10:20 am: the whole class.
Back at 10:30 am: Ada, Ben and Cy. Still out: Di."

### 2. Correcting a return that hasn't come can take minutes from a makeup without asking

**Input.** Explore the example, which is at 10:55.

1. On the plan, record that Theo and Zoe are **Back in** at 11:50, a slip for 10:50. The plan says
   that they're due back then.
2. On "Did anyone discuss the questions?", tick Theo. His makeup is 32 minutes.
3. On "When did they get back in?", correct group 3's time to 10:50.

**The right answer.** The page asks "Did Theo go back to work at 10:50 am?", and **No** keeps his 32
minutes. README.md says that it asks when the time is given after "one that hasn't come". It does ask
if the 11:50 was typed on the question instead.

**What it did.** It asked nothing, and Theo's makeup became 27 minutes.

### For the owner to decide

README.md gives or allows each of these, but each could hurt a pupil. All start from Room 12.

- **Should correcting a return that has come ask too?** Stop the makeups at 10:55, and move to 11:28.
  Give Theo and Zoe 11:25, and answer **No**, they didn't go back to work. Correct that to 11:15. The
  stop stays at 11:25, and their makeups fall from 32 minutes to 22, with no question.
- **Should the questions ask before giving up a makeup, as the plan does?** Lily's hand-in at 10:55,
  given on its question, waives her 29 minutes. With the makeups stopped at 10:55 and the time at
  11:28, one press of **Nobody** on "Did you stop anyone's test?" finishes Caleb, Jonah and Nora, and
  cuts Lily to 9 minutes. Neither asks.
- **Should a plan that's ahead of the device's clock warn?** With the test dated today and the device
  at 11:29, "105" for 11:05 makes it 1:05 pm. Hana and Victor have then had all their time, at 12:13.
- **Should settling wait until after lunch?** With 3 minutes to settle and a limit of 90, Theo is back
  at 11:30. His clock runs from 12:00, so he has no time at his desk to find his place.
- **Should talk after a hand-in flag a test?** Ben hands in at 10:25, before the outage. If he talks
  later, his test goes to the coordinator, since the guide doesn't ask when.
- **Is it still acceptable that entries can be lost without a word?** A browser that was killed three
  seconds after a stop and a return reopened without either. And a tab that hadn't heard of another's
  change took Aisha off the list of who talked when Ben was ticked, so she was told to resume.

### Smaller things

- In a list of names to pick from, typing "Ann" and Enter picks Anna, if she comes before Ann.
- "Okafor, Ada" on a line of its own, with no other name, is added as two pupils.
- A bad time in "As of" is refused with only "This isn't valid."

### What else was tried, and was right

- 500 generated classes of 8, opened in Chromium, against a separate minute-by-minute model: each
  pupil's minutes, outcome, finishing time and deadline. They mixed overlapping outages, stops, trips,
  late and absent pupils, own buses, lunch, and 0 to 10 minutes to settle. Hand-ins were tried by hand.
- A class of 200 with 26 returns, on every part of the plan. Each part drew in under a second.
- Printing each part to PDF, with the browser in dark mode.
- Bad times, dates and settings, and names with markup, quotes, emoji and other scripts.
- Double clicks, Undo after **Keep the class** and **Erase everything**, and a return in one tab while
  another was asking about a stop.

Other browsers and opening offline weren't tried.
