# Keep One Path Up

This is a maintenance board for a carrier's network, which keeps planned work from cutting off a service. An operations lead lists the services and their paths, each made of named links. Engineers add jobs, tick the links that each takes down, and record starting and finishing them. The board lets a job start only if every service keeps a path with all of its links up. For a blocked job, it names the service at risk, and what has that service's other paths down.

Engineers also report unplanned faults, and clear them. If a fault has taken a service down, a job may only take those of its links that have an open fault, so that they can be repaired. Everyone's board follows these changes as they're made, and a log says who made each. NOTES.md has the rules in full, and the numbers in brackets below are theirs.

## Try it

Start the server from this folder. It keeps its data in data/, and the example needs a board that's new.

    ADMIN_EMAIL=you@example.com ADMIN_PASSWORD=a-long-password stet run

1. When it prints `ready 8080`, open http://127.0.0.1:8080, and sign in with that address and password. You're the operations lead.
2. Click **Load an example**. That adds five services and seven jobs. Six of the jobs are under "Can start now". J-7 is under "Blocked", since it takes Harbor radio's only path.
3. On the card for J-1, click **Start**, and then **Start job**. That takes down the link LDS-YRK, and the board says "Down to their last path: Rail signaling".
4. J-2 needs a link on that last path, so it has moved to "Blocked", and its card says why:

   > Would cut off Rail signaling.
   > “East” is down for J-1 Repair splice at Tadcaster.

5. On the card for J-1, click **Finish**, and then **Finish job**. East is up again, so J-2 is back under "Can start now".

For your own network, stop the server, delete data/ and start again. Add your links under Links and your services under Services, and invite your colleagues under People. Until mail is set up, each invitation's link is printed in the terminal. Any lead can demote or disable another.

When traffic moves to another fiber, a lead clicks Replace on the list of links. Every service that uses the old link then moves to the new one at once, or if one of them can't, the lead is told which.

## Limits

- The board only knows what people enter, and doesn't watch the real network. A service that has been removed is no longer protected.
- Nothing stops a false report of a fault, since a true one must never wait, so an engineer could use one to get round a block. The log is the check on that: it has the report, the start and the clearing under the names of those who made them.
- A service that's removed while it's down can't be added back until one of its paths is up.
- Link names that differ only in their kind of dash are different links. Look-alike letters are for the lead to judge too, so "Lead" with a Cyrillic е is a different name.
- Changes of people's names aren't logged. A lead can swap names with a colleague, and the log then has the colleague's name for what the lead does.
- A renamed link has its new name on old jobs and faults, and the log's line for that edit doesn't give the old one. Nor does the log say what a job was before an edit.
- Only the server's own log says that an invitation bounced.
- Other changes wait while a link is replaced in thousands of services.
- In a path's box, Enter adds the highlighted suggestion, even if the text has just been cleared.
- There's no limit on waiting jobs or open faults, since only invited staff add them.

## What's proved, and what's tested

`stet prove` checks the proofs, and `stet test --scripts` runs the tests. Those need Node 22.15 or later, Python 3.9 or later, and Chromium.

### Proved of every change

These hold for any kind of change that's added later too. They're in src/rules.stet, and most are also checked as it runs.
- Only the report of a fault takes a service down (1), and no job starts on a link of a service that's down unless that link has an open fault (3).
- No link leaves the list while it's in use (5), and no service is saved with a path that has all the links of another (16).
- A job only goes forward, and keeps its links once it starts (7, 8). A fault is cleared at most once, and is never otherwise changed (21).
- Nobody changes a job, a fault, a link, a service or a name unless their role allows it (12 to 14), and nobody is given a colleague's name (15). Which spellings count as the same name is only tested.
- Every change to a job, a fault, a link or a service is logged, with who made it, when, and the names of the time. Nothing that didn't change is logged, and the log is never rewritten (10). A line shows an edited or removed service as it was (17). That a change adds no second line is only tested.

### Proved of each request

These claims are on the mutations and queries in src/.
- A start is accepted just when an engineer or a lead asks, the job is waiting and unchanged since they saw it, and no service blocks it (3, 9). The links that they saw then go down, and no others.
- It's also proved just when a finish, a cancellation, a takeover, a report or a clearing is accepted, and what it saves (9, 20). After a finish or a clearing, a link stays down just when another running job or open fault has it (2).
- A link, a service or a job that's added or edited is saved as it was sent (18), except that an edit of a service or a job which changes nothing leaves everything as it was (10). That these saves are accepted when they should be is only tested.
- It's proved just when a replacement is accepted. It then moves every service that uses the old link, and changes no other service, link, job or fault. If it's refused, it changes nothing (22 to 24). Which characters count as hidden in a name is only tested.
- The board is sent just the saved services, the open jobs and the open faults, so at that moment the page and the server agree on which jobs are blocked.

### Proved of what the page works out

These claims are in share/ and site/.
- A waiting job is under "Can start now" just when no service blocks it. A blocked one lists just the services that block it, and the jobs and faults on the paths that it would leave alone. Once those on any one path have ended, that service no longer blocks it, if no others have begun.
- A service's state follows from how many of its paths are up, and the board's lists of services in each state miss none and add none.
- The forecasts are exact: the services that a job leaves with one path, the jobs that it would block or is holding up, and the links and services that a finish or a clearing would bring back.
- A replacement's confirmation has just the services that use the old link. It marks just those that have several paths and would have the new link on all of them, even if they have already, and puts those first.

### Where the proofs stop

They take Stet's store and its accounts on trust, including that changes are made one at a time, which is what covers two people who press at once. A change that's accepted could still meet a panic, a full disk or one of the checks below. The proofs are about this release's changes, so rows that an earlier release saved may break some rules, as NOTES.md says. On the page, they end at the answers that it works out, before it draws them.

### Only tested

- Every change is checked as it runs for a service with no path, or a path, a job or a fault with no link (4). It's also checked for a second link or service with the same name, and for a hidden character in a new name (6). Those checks are tested, and not proved.
- Scenes test all that the page shows and says, its searches and its drafts, and that it sends what the person saw. That includes text that's left in a path's box (25), and where each tab and link leads (26). One scene follows the example above.
- src/model.tests compares the server with a plain model on generated steps, and src/log_model.tests does the same for the log that people read.
- src/access.tests sees that visitors learn nothing, and that only leads see email addresses (11). That only a lead invites people and gives roles is tested too. Everyone who is signed in shares one network, so its tables are private to one module, and not row by row.
- Other tests cover people who act at once, lost replies, crashes, restarts and data from earlier releases. test/rush.py races 16 threads on the built server, with 1,000 links, 500 services, 200 jobs and 60 faults.

## Reading the code

share/ has the network and what a job would do to it, so start with network.stet and risks.stet there. src/ is the server, and site/ is the page. AGENTS.md says what's in which file, and how to change it.

The page uses Stet's look, data tables, dialogs, toasts, menus, icons, RelativeTime, MultiSelect and SearchableSelect. A job's or a fault's links are checkboxes and not a MultiSelect, since the brief has engineers tick them, and each row shows whether its link is already down. Outages and open faults are cards on the board, as jobs are. The log and the people are the look's lists and not data tables, since they have no columns to sort. A running job's time isn't a RelativeTime, since it's compared with a forecast to the minute.

## Putting it online
Stet's pages are experimental.

For a hosting service, run `stet release --verify --target x86_64-linux-gnu` and then `stet deploy docker`, which adds a Dockerfile and out/backup. Ship everything in out/, and give it these settings. `stet doc DEPLOY BACKUPS` has the rest.
- HOST=0.0.0.0 serves other machines, and PORT is 8080 by default. HOSTS lists the names that people call it by, separated by commas, such as notes.example.com or a router's nas.lan or nas.fritz.box. The server refuses any other, apart from an address or a local name such as localhost.
- STET_BEHIND_PROXY=https says that a proxy in front of it handles TLS. With no proxy, as on a local network, set it to `none`. Passwords and cookies then travel unencrypted.
- DATA is the folder that it saves in, which has to be on a disk that lasts. After the first start, set DATA_THERE=1, so that it won't start empty if that disk is missing. Back it up with `out/backup --from FOLDER --to NEW_FOLDER`, and never with cp. Do that before an upgrade, since a release from before faults refuses this one's data.
- ADMIN_EMAIL and ADMIN_PASSWORD add the first operations lead. The server starts without them, but then nobody can sign in. Use an address that's yours, since its mail can reset the password. If no lead can sign in, a new address adds another.
- SMTP is the mail relay's HOST:PORT, and SMTP_LOGIN is user:password@HOST if it needs a login. MAIL_FROM is the sender's address, and SITE_URL is where a mail's links lead.
