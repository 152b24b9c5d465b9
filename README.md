# Keep One Path Up

A maintenance board for a carrier's network. An operations lead lists services and their paths, each made of named links. Engineers add jobs, tick the links that each takes down, and record starting and finishing them. They also report unplanned faults, and clear them. A job never takes a service down, and if a fault has, the only links of that service that a job may take are those with an open fault.

The board is live. It shows which services are down or on their last path, the open faults, what's running and what can start now. For a blocked job, it names the service at risk, and the running jobs and open faults that have its other paths. It only knows what people enter, and doesn't watch the real network. NOTES.md has the rules and the open questions.

## Starting it

    ADMIN_EMAIL=you@example.com ADMIN_PASSWORD=a-long-password stet run --watch

Open http://127.0.0.1:8081 and sign in with those. You're the operations lead: add your links, or load the example, and invite people under People. Until mail is set up, each invitation's link is printed in the terminal. The server also starts with no settings, but then nobody can sign in. Any lead can demote or disable another.

When traffic moves to another fiber, a lead chooses Replace on the list of links, and every service that uses the old link moves to the new one at once. Jobs and faults keep the links that they name. The confirmation warns of services that would have no way round the new link, and says if that link is down, but neither stops it. If any one service would go down by it, or be left with a path that's no spare, nothing changes, and the lead is told which.

Only a lead changes a name, their own or anyone's, and does so under People. Look-alike letters are for the lead to judge: the board takes "Lead" with a Cyrillic е for a different name.

The log is of jobs, faults, links and services, and changes of name stay out of it. Each line keeps the names of its time. One for a service that was edited or removed opens to show the service as it was just before, though there's no undo. Waiting jobs and open faults have no limit, since only invited staff add them.

Nothing stops a false report of a fault, since a true one must never wait, so an engineer could use one to get round a block. The log is the check on that: it has the report, the start and the clearing under the names of those who made them.

`stet prove` checks the proofs, and `stet test --scripts` runs the tests. Those need Node 22.15 or later, Python 3.9 or later, and Chromium.

## What's proved

The numbers are those of the rules in NOTES.md.

Of every change, including any kind that's added later (src/rules.stet):
- Only the report of a fault ever takes a service from up to down (1, 19). A link counts as down while any running job or open fault has it, so a job can keep a service down after the fault has been cleared.
- No job starts on a link of a service that's down, unless that link has an open fault (3).
- Every link that a service, an unfinished job or an open fault names stays on the list (5).
- A fault is open at first, is cleared at most once, and is never otherwise changed or deleted (21). Only an engineer or a lead reports or clears one, and it keeps who did and when (12, 13).
- No service is added or edited so that one path has all the links of another (16).
- A job only goes forward, is never deleted, and keeps its links once it starts (7, 8). Its changes are counted, so one that was edited and edited back still counts as changed.
- Each change to a job, a fault, a link or a service adds a line to the log that says what kind of change it was, who made it and when. No line is added about something that didn't change, and none is changed or removed (10). A job's links are never just put in another order, and a service's paths are never just given other ids. That a change adds no second line is only tested.
- A new line has the names that its person and its subject had then (10). If a service was edited or removed, the line has it as it was just before, with its links in order and by the names that they had (17).
- Only a lead changes links and services, and an observer changes no job. Only a job's own engineer or a lead edits, cancels or finishes it. Nobody adds, starts or takes over a job in someone else's name (12 to 14).
- Nobody is given a colleague's name (15), and nobody but a lead changes a name (14). Which spellings count as the same name is only tested.

Of what the server does when it's asked (src/services.stet, src/links.stet, src/jobs.stet, src/faults.stet, src/board.stet and src/history.stet):
- Adding or editing a service, a link or a job saves just what was sent, unless an edit differs only in the order of a job's links or in the ids of paths. That leaves the job or the service, the log and all else as they were, so it stops nobody's start (10). Adding, editing or removing a service touches no other service, and doing so to a link touches no other link and no service (18).
- A replacement changes every service that uses the old link, or if it's refused, nothing at all (22). The new link takes the old one's position in each path, or a path that has it already just loses the old one. Nothing else in a service changes, and nor does any other service, link, job or fault (23).
- A replacement is accepted just when a lead asks, the two links differ and are on the list, and some service uses the old one, with two exceptions. It's refused if the services that the lead confirmed aren't just those that use it (24). It's also refused if one of them would go down by it, have a path that's no spare, or have a hidden character in a name. Which characters count as hidden is only tested.
- A start is accepted just when an engineer or a lead asks, the job is waiting, it's unchanged since they saw it, and no service blocks it (3, 9). The links that they saw then go down, and no others.
- A finish, a cancellation or a takeover is accepted just when the right person asks, and the job is at the right stage and unchanged since they saw it. After a finish, a link is down just when another running job or an open fault has it (2). None of these, nor a start, touches another job or any fault.
- A report is accepted just when an engineer or a lead asks, and its links are on the list with none named twice, whatever it does to services (20). It saves just what was sent, under the next number. Its links go down, and no others.
- A clearing is accepted just when an engineer or a lead asks and the fault is open. A link is then down just when a running job or another open fault has it (2). Neither a report nor a clearing touches a job or another fault.
- The board and a job's page are sent just the saved services, the open jobs and the open faults. So at that moment, the page and the server agree on which jobs are blocked, and on which links a finish or a clearing would bring back.
- A fault's own screen is sent just when there's a fault with that number, and has that fault's title and notes, and whether it's cleared. Its links, people and times are only tested.
- A line that this release adds to the log reads the same whatever is later renamed or removed (10).

Of the answers that the page works out before it draws them (share/ and site/):
- A job is under Running just when it's running. A waiting one is under "Can start now" just when no service blocks it, and otherwise under Blocked. One whose links all have open faults is never blocked.
- A blocked job lists just the services that block it, and marks those that are already down. Under each are just the paths that the job would leave alone, and under each path just the running jobs and open faults that have it down, of which there's at least one.
- Once the jobs and faults under any one of those paths have ended, that service no longer blocks the job, if no others have begun. If the job takes every path by itself, none is listed, and no finish or clearing can help.
- The services that a job "leaves with one path" are just those that have several paths up now, and would have one.
- The jobs that starting one "would block" are just those that could start now, but not beside it.
- The jobs that a running one is "holding up" are just the blocked ones that list it, apart from any for which waiting won't help. Finishing it may not be enough, since other jobs or faults may be in their way too.
- The links that a finish or a clearing would bring back are just its own that nothing else has down. The services that it would bring back are just those that are down, and would be up if it alone ended.
- The services that a replacement's confirmation is drawn from are just those that have the old link on a path. Those that it marks are just those that have several paths and would be left with the new link on all of them, and they come first. The jobs and faults that it names are just those that have the new link down.
- A service's state follows from how many of its paths are up. The board's lists of those that are down, those on their last path and those with only one miss none and add none. A path or a link in a drawing is down just when a running job or an open fault has it.

### Where the proofs stop
- They take Stet's store and its accounts on trust, including that changes are made one at a time. That's what covers two people who press at once.
- "Accepted" doesn't promise that a change is saved. It could still meet a panic or a full disk, or be refused by one of the checks in the next section.
- They're about this release's changes. Rows that another release saved are checked at startup for rules 5 and 6, and may still have two people with one name, a path that's no spare, or a line of the log that follows its person's present name.
- They take the services and paths as a lead has listed them, so a service that has been removed protects nothing. They also take each fault as it's reported, true or not.
- They end at the answers that the page works out. They don't cover how it shows them, its sentences, totals such as "4 of 5 services up", or that an open board keeps up with changes.

## What's checked as it runs

These are tested, and not proved: a service has a path, and a path, a job or a fault has a link, which their types check (4), and links and services have unique names, which the store checks (6). Every change is also checked for a new name that's invisible or has a hidden character. The other rules in src/rules.stet are checked on every change, besides being proved, apart from four that are only proved: that no job lengthens an outage (3), 16, 17 and the name of a line's subject.

## What's only tested

- All that the page shows and says, including its searches, the drafts that its forms keep, the buttons that it offers, the outages that it folds away, the names of links and people, that it passes the right values to those functions, and that it sends the job that the person saw, the links that they ticked, the paths that the lead listed and the services that a confirmation named.
- That a service isn't saved while a path's box has text (25). src/path_boxes.tests takes drawn steps in the form, and compares what's saved with what it showed.
- That tabs and links lead to what they name (26). src/navigation.tests follows every tab for each role, by mouse and keyboard at two widths, and the links to jobs and faults on the board, a job's pages and the log.
- That adding or editing a job, a link, a service or a person is accepted when it should be, as for a service that's down, and that a person gets the name that the lead typed. src/model.tests also compares the server with a plain model, on generated steps that add, edit and move jobs, report and clear faults, edit a service's paths, and replace or remove a link.
- That the log and a job's history are sent the lines that were saved. src/log_model.tests compares the log with one that's written down as drawn changes are made.
- The list of faults and its order, and who is shown as having reported or cleared one, and when.
- That data from before rules 16 and 17 opens, and so does data from before there were faults, in src/old_data.tests.
- People acting at once, lost replies, crashes and restarts. test/rush.py also races 16 threads on the built server, with 1,000 links, 500 services, 200 jobs and 60 faults, to replace a trunk that all of those services use, and to make saves that change nothing.
- That only a lead invites people and gives roles.
- That visitors see nothing, and that only leads see email addresses (11). src/access.tests changes an address, or adds a link, and sees that no reply to an outsider differs. package.stet also keeps the calls that look up an address to the modules for accounts. Everyone who is signed in shares one network, so its tables are private to one module, and not row by row.

## Reading the code

- share/ has the network, and what a job would do to it. Both the server and the page use it. Start with network.stet and risks.stet.
- src/ is the server. state.stet has the saved data, rules.stet its rules, access.stet who may do what, and changes.stet the edits. batches.stet is only for proofs.
- site/ is the page, which starts in site/src/app.stet. Its tests are scenes, in src/.

The page uses Stet's look, data tables, dialogs, toasts, menus, icons, RelativeTime, MultiSelect and SearchableSelect. A job's or a fault's links are checkboxes and not a MultiSelect, since the brief has engineers tick them, and each row shows whether its link is already down. Outages and open faults are cards on the board, as jobs are. The log and the people are the look's lists and not data tables, since they have no columns to sort. A running job's time isn't a RelativeTime, since it's compared with a forecast to the minute.

## Putting it online
Stet's pages are experimental.

For a hosting service, run `stet release --verify --target x86_64-linux-gnu` and then `stet deploy docker`, which adds a Dockerfile and out/backup. Ship everything in out/, and give it these settings. `stet doc DEPLOY BACKUPS` has the rest.
- HOST=0.0.0.0 serves other machines, and PORT is 8080 by default. HOSTS lists the names that people call it by, separated by commas, such as notes.example.com or a router's nas.lan or nas.fritz.box. The server refuses any other, apart from an address or a local name such as localhost.
- STET_BEHIND_PROXY=https says that a proxy in front of it handles TLS. With no proxy, as on a local network, set it to `none`. Passwords and cookies then travel unencrypted.
- DATA is the folder that it saves in, which has to be on a disk that lasts. After the first start, set DATA_THERE=1, so that it won't start empty if that disk is missing. Back it up with `out/backup --from FOLDER --to NEW_FOLDER`, and never with cp. Do that before an upgrade, since a release from before faults refuses this one's data.
- ADMIN_EMAIL and ADMIN_PASSWORD add the first operations lead. Use an address that's yours, since its mail can reset the password. If no lead can sign in, a new address adds another.
- SMTP is the mail relay's HOST:PORT, and SMTP_LOGIN is user:password@HOST if it needs a login. MAIL_FROM is the sender's address, and SITE_URL is where a mail's links lead.
