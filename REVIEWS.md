# Reviews

## 2027-01-08, at e316859
I found one small bug. I found no way to start a blocked job, to lose saved data, or to see or change what isn't yours.

### Bug
1. **A link to one fault can open a list of other faults.**
   - Input: load the example, and add the link "Leeds ODF-1". Report F-1 "Digger at Shap" on PRE-CAR, and clear it. Report and clear F-2 and F-3 on Leeds ODF-1. In the log, click "F-1 Digger at Shap".
   - Right answer: F-1 alone, since the link names that fault, and it's the only way from a line of the log to a fault's links and notes. F-2 and F-3 have nothing to do with it.
   - What it did: it listed F-3, F-2 and F-1, in that order. With 25 faults on that link, it listed F-26 to F-2, and F-1 wasn't on the page. A link called SHF-1 does the same. The board's links to a fault have the same address.

### For the owner to decide
I saw each of these. The program's documents allow them, but each could hurt.
- **A replacement can take away a spare with no warning.** In the example, replacing YRK-NCL with CAR-NCL puts both paths of Rail signaling on CAR-NCL. A service's own form warns "There's no way round" of such a link, but the confirmation only names the service, and there's no undo. Nor does it say that the new link is down: with J-3 running, replacing MAN-LIV with LDS-HUL leaves Mersey Studios on its last path.
- **A service that's removed while it's down can't be put back.** Report a fault on YRK-SCA, remove Harbor radio, and add it again as it was. That's refused until the fault is cleared (rule 19), and meanwhile the board neither shows the outage nor protects the service.
- **A cut trunk still pushes the jobs away.** The outages fold, but the fault's card names every service that clearing it brings back. With 31 services down, most with names of about 37 characters, the jobs begin about 1,370 pixels down on a desktop, and 1,900 on a phone. With 500 down for two faults, they begin 3,580 down.
- **A fault's report waits behind a large replacement.** It waited 0.9 s while 2,000 services were moved, and 6.7 s for 5,000. Moving 500 takes 0.1 s.
- **A link can have a twin that looks the same.** "LDS‑YRK" with a non-breaking hyphen, as might be pasted from a document, is accepted beside LDS-YRK. With J-2 running, a job on the real link is blocked, and one on the twin is under "Can start now".

A false report gets round a block, as README.md says, and the log shows the report, the start and the clearing. The owner has settled that.

### What I tried
- **A random walk on the built server:** 515 requests to change services, jobs and faults, with replacements and four kills. Every acceptance and refusal matched a model of my own, and so did the lanes, outages, services with no spare and faults on a board that stayed open in Chromium.
- **Replacing:** the ticket's case 5 in two tabs, a second service that arrives after "look again", double presses, and a service's form or draft that's open across a replacement.
- **Two people at once:** editing one job, removing paths of one service, and a start that arrives while someone is confirming another start or a cancellation.
- **Access:** a stranger, an observer and an engineer asking directly, someone disabled with their board open, an expired invitation, and an ADMIN_EMAIL that a member has.
- **Failures:** a start while offline, a board that's cut off (it says that it's out of date), and a data file cut short (the server refuses to start).
- **Odd input:** names and titles with spaces, accents, markup, control characters and emoji, and page numbers, cursors and job numbers that are out of range.
- **Size:** with 1,000 links, 500 services and 200 jobs, each screen that I timed opened within 3 s, even with every service down.

## 2027-01-08, a second review, at a8fb07b
The code is as it was for the review above, so I looked elsewhere: mostly at the built page in Chromium, with real clicks and keys. I found three bugs, all in the page.

### Bugs
1. **A service is saved without a link that the lead typed into its path, and a job can then cut it off.**
   - Input: load the example, and open New service. Call it Docks, and pick MAN-LIV for Primary and LDS-YRK for Backup. Type YRK-HUL as Backup's next link, and click "Add service" without pressing Enter first. Start J-5, which takes MAN-LIV, and add a job on YRK-HUL.
   - Right answer: Backup is saved as LDS-YRK and YRK-HUL, so that the job is blocked, or else the form stops and says that YRK-HUL hasn't been added. The name is whole, it's on the list, and it stays in the path's box after the focus has left. Rule 18 says that a service is saved just as the lead listed it.
   - What it did: it saved Backup as LDS-YRK alone, with no message. Only the preview, which lacked the link, gave any sign. The job was under "Can start now" with "No service loses its last spare path", and it started. With both of the paths that the lead typed down, the board said "6 of 6 services up".
   - A slip of the finger does the same. Type YRK-HLU and press Enter, the key that adds a link: though the list says "No link matches", the service is saved at once without it, and the form closes. An edit of a saved service drops a typed link in both ways too.
2. **The Board tab does nothing.**
   - Input: sign in, click Log, and then click Board in the navigation.
   - Right answer: the board opens, as each other tab opens its screen.
   - What it did: it stayed on the log, and the page threw "this link has data that doesn't fit in its address, such as an empty part of its path". It's the same from each of the ten screens that I tried, for all three roles, and in a phone's bottom bar. The keyboard can't follow it either. The app's name at the top does lead to the board. In a scene, `signed_in("lead").open_tab("/links").click("Board")` panics.
3. **Unticking a job's link and ticking it again is logged as an edit.** This one is small.
   - Input: load the example. Ann clicks Start on J-4, and is asked to confirm. The lead opens J-4's Edit, unticks LDS-SHF, ticks it again, and saves. Ann confirms.
   - Right answer: nothing is logged, and J-4 starts. The form was saved just as it opened, with the same two ticks, and rule 10 says that a save that changes nothing isn't logged.
   - What it did: it logged that Lead edited J-4, listed its two links the other way round, and refused Ann with "J-4 has changed since you saw it".

### For the owner to decide
I saw each of these. The program's documents allow them, but each could hurt.
- **A lead can sign the log as a colleague.** The lead renames Ann to "Ann B" and themselves to "Ann". They report a false fault on YRK-SCA, start and finish J-7, clear the fault, and put both names back. The log says for good that Ann did all four, and has nothing about the names. The list of faults and the job's heading do say Lead, but it's the log that is meant to be the check on a false report.
- **A link's new name rewrites what its jobs took down.** With J-2 running, rename PRE-CAR to ZZZ-QQQ. J-2 now takes down ZZZ-QQQ, its history shows no change, and the log says only "edited the link ZZZ-QQQ". A lead who renames the wrong link can't learn from that line what it was called.
- **A lead isn't told that an invitation bounced.** When the relay refuses the address, the person stays "Invited", just like one whose mail arrived. Only the server's own log says so.

### What I tried
- **Getting about:** each kind of link on 14 screens, Back with a confirmation open, nine tabs in one browser, widths of 320, 390 and 800 pixels, and the tables' searches and orders.
- **Forms:** adding and removing paths, typing links quickly, ticking links across searches, and eleven ways to write the minutes.
- **Drafts:** two tabs on one form, a job that starts while its edit is put aside, a report that's sent while the server is down or whose reply is lost before a reload, and a second person who signs in over the first. None was lost, saved twice or shown to the wrong person.
- **Accounts:** odd and repeated addresses, invitations that were used, withdrawn or disabled, a change of role with the board open, other sessions after a change of password, signing out while offline, and a restart after the first lead was demoted.
- **Running it:** DATA_THERE with no data, SITE_URL in several forms, and a mail relay that's down across a kill, after which the invitation arrived. I couldn't try `out/backup`, since this toolchain lacks the tool that `stet deploy docker` needs.
- **Years of use:** with 20,000 past jobs, 5,000 faults and 61,306 lines of log, an ordinary search took under 0.1 s and a restart 0.3 s, and the log's pages were in order.
