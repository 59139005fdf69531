# Notes

## Open questions
The brief is silent on these. Each has the answer that the app gives today.

- **Is a bait on top if it has no rival?** Yes, once it has caught a fish. So a bait keeps its lead when the only angler to try another is left out, and the only bait tried at a pond can be recommended. The page then says that it had no rival.
- **Should a recommendation need a minimum of hours?** There's none, so two anglers with a minute each can earn one. The chart shows the hours behind every bar.
- **Does the secretary see every chart?** No. They have to report a session at the pond, as anyone does.
- **Can a session be taken back?** Its angler can withdraw it for 48 hours, in case it was a duplicate or at the wrong pond. So someone could report, read the chart and withdraw, which locks it again and leaves no trace on any screen. They could also take back a real empty session. The app can't tell a made-up session from a real one, but the log could list withdrawals.
- **What can be corrected after those 48 hours?** Anything that leaves its hours on its bait. So a wrong bait, or 25 hours typed for 2.5, stays if it's noticed late. The fish can still be changed, even from none, and the log only says "Corrected". It could show the old figures, or the fish could be frozen too.
- **Can a secretary strike out a session that looks wrong?** No, since they could then drop empty hours too. Only its angler can correct it, so a disabled angler's made-up sessions count for good.
- **Is 500 reports a day the right limit?** It's there so that one account can't flood a pond before a secretary disables it.
- **Who may join?** Only those whom a secretary invites. Leaving out one angler means nothing if one person can make several accounts. A secretary still can, by inviting another address of their own, and an invitation outlasts its sender's being disabled. An admin could have to approve each one.
- **May an angler take another's name?** Yes, since two members may share one. The chart counts them apart, but its readers can't tell whose session or luck is whose. Names could be unique, or set by a secretary.
- **How far is a secretary trusted with baits?** Wholly. Renaming Corn to Cheese gives Cheese its recommendation, and a letter from another alphabet can make two names look alike. Retiring a recommended bait keeps it recommended, and refuses any more empty hours on it. A used bait's name could be fixed, and a retired one marked on the chart.

## Rules that always hold

### Who may see and do what
- A visitor sees only the sign-in page.
- An angler sees the club's ponds and baits, reports sessions, and reads their own logbook.
- A secretary is an angler who also lists ponds and baits, and invites and disables anglers. An admin is a secretary who also gives out roles.
- I see a pond's chart, its verdict, its totals and its sessions only while I have a session there. An empty one counts.
- Nobody can report a session under my account, or correct or withdraw one of mine.

### Sessions
- A session has a pond, a bait, a day, more than zero hours, and a number of fish that may be zero.
- A session is only reported for a pond and a bait that are listed and not retired, and never for a day that hasn't begun anywhere.
- A session never moves to another pond. Once 48 hours have passed since it was reported, its hours stay on its bait: it can't be withdrawn, shortened or given another bait.
- An angler adds at most 500 sessions in one day, by UTC, not counting any that they withdraw.
- A pond or a bait is never deleted, so no session loses its own.
- No two ponds have the same name, and no two baits, whatever their capitals, their invisible characters, or the kind and number of spaces round each word. A chart tells baits apart by name.

### The chart
- A bait's fish per hour is all its fish at that pond, divided by all its hours there.
- Empty sessions always add their hours. Each session counts once, even if another is just like it.
- A bait has the outright lead if it has caught a fish, and its rate is higher than that of every other bait that was fished. A tie is no lead. Rates are compared exactly, before any rounding.
- A bait is recommended exactly when it has the outright lead with everyone counted, and again with each angler left out in turn.
- A leader that fails any of those recounts is shown as one person's luck or skill, with the anglers that it depends on.

## Other rules
- A session is at most 168 hours, to two decimal places, and 9,999 fish. Its day is in 1950 or later.
- An angler can correct a session's day, fish and note, or raise its hours, at any time. Others then see that it was corrected.
- The report form starts on today's date. If a half-filled one is reloaded on a later day, it has that day's date, unless the angler had chosen one.
- A session's note is read by everyone who can see that pond's chart.
- Renaming a bait renames it in every session that has used it.
- Retiring a pond or a bait only stops new reports. Its sessions still count and can be corrected, so a retired bait can still be recommended. A retired pond stays on the first screen only for those who have fished it.
- An angler can change the name that the charts show. Two anglers with one name are still counted apart.
- A disabled angler's sessions still count, under their name.
