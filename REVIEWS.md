# Reviews

## 2027-01-08, at e316859
I found one small bug. I found no way to start a blocked job, to lose saved data, or to see or change what isn't yours.

### Bug
1. **A link to one fault can open a list of other faults.**
   - Input: load the example, and add the link "Leeds ODF-1". Report F-1 "Digger at Shap" on PRE-CAR, and clear it. Report and clear F-2 and F-3 on Leeds ODF-1. In the log, click "F-1 Digger at Shap".
   - Right answer: F-1 alone, since the link names that fault, and it's the only way from a line of the log to a fault's links and notes. F-2 and F-3 have nothing to do with it.
   - What it did: it listed F-3, F-2 and F-1, in that order. With 25 faults on that link, it listed F-26 to F-2, and F-1 wasn't on the page. A link called SHF-1 does the same. The board's links to a fault have the same address.

### For the owner to decide
I saw each of these. The program's documents allow them, but each could hurt.
- **A replacement can take away a spare with no warning.** In the example, replacing YRK-NCL with CAR-NCL puts both paths of Rail signaling on CAR-NCL. A service's own form warns "There's no way round" of such a link, but the confirmation only names the service, and there's no undo. Nor does it say that the new link is down: with J-3 running, replacing MAN-LIV with LDS-HUL leaves Mersey Studios on its last path.
- **A service that's removed while it's down can't be put back.** Report a fault on YRK-SCA, remove Harbor radio, and add it again as it was. That's refused until the fault is cleared (rule 19), and meanwhile the board neither shows the outage nor protects the service.
- **A cut trunk still pushes the jobs away.** The outages fold, but the fault's card names every service that clearing it brings back. With 31 services down, most with names of about 37 characters, the jobs begin about 1,370 pixels down on a desktop, and 1,900 on a phone. With 500 down for two faults, they begin 3,580 down.
- **A fault's report waits behind a large replacement.** It waited 0.9 s while 2,000 services were moved, and 6.7 s for 5,000. Moving 500 takes 0.1 s.
- **A link can have a twin that looks the same.** "LDS‑YRK" with a non-breaking hyphen, as might be pasted from a document, is accepted beside LDS-YRK. With J-2 running, a job on the real link is blocked, and one on the twin is under "Can start now".

A false report gets round a block, as README.md says, and the log shows the report, the start and the clearing. The owner has settled that.

### What I tried
- **A random walk on the built server:** 515 requests to change services, jobs and faults, with replacements and four kills. Every acceptance and refusal matched a model of my own, and so did the lanes, outages, services with no spare and faults on a board that stayed open in Chromium.
- **Replacing:** the ticket's case 5 in two tabs, a second service that arrives after "look again", double presses, and a service's form or draft that's open across a replacement.
- **Two people at once:** editing one job, removing paths of one service, and a start that arrives while someone is confirming another start or a cancellation.
- **Access:** a stranger, an observer and an engineer asking directly, someone disabled with their board open, an expired invitation, and an ADMIN_EMAIL that a member has.
- **Failures:** a start while offline, a board that's cut off (it says that it's out of date), and a data file cut short (the server refuses to start).
- **Odd input:** names and titles with spaces, accents, markup, control characters and emoji, and page numbers, cursors and job numbers that are out of range.
- **Size:** with 1,000 links, 500 services and 200 jobs, each screen that I timed opened within 3 s, even with every service down.
