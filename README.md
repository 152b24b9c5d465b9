# Keep One Path Up

A maintenance board for a carrier's network. An operations lead lists services and their paths, each made of named links. Engineers add jobs, tick the links that each takes down, and record starting and finishing them. A job starts only if every service keeps a path whose links are all up.

The board is live. It shows what's running, what can start now and which services are down to their last path. For a blocked job, it names the service at risk and the running jobs that have its other paths. It only knows what people enter, and doesn't watch the real network. NOTES.md has the rules and the open questions.

## Starting it

    ADMIN_EMAIL=you@example.com ADMIN_PASSWORD=a-long-password stet run --watch

Open http://127.0.0.1:8081 and sign in with those. You're the operations lead: add your links, or load the example, and invite people under People. Until mail is set up, each invitation's link is printed in the terminal. The server also starts with no settings, but then nobody can sign in. Any lead can demote or disable another.

`stet prove` checks the proofs, and `stet test --scripts` runs the tests. Those need Node 22.15 or later, Python 3.9 or later, and Chromium.

## What's proved

Of every mutation, including any that's added later (src/rules.stet):
- If every service had a working path before it, every service has one after. A new board starts that way, and a link counts as down while any running job has it.
- A job only goes forward, is never deleted, and keeps its links once it starts.
- Only a lead changes links and services, and an observer changes no job. A job is only edited, canceled or finished by its own engineer or a lead, and only added, started or taken over in the caller's own name.
- No line of the log is changed or removed.

Of the functions that decide:
- The check before a start refuses just those jobs that would leave a service with no path.
- The services at risk from a job are just those that it would cut off. The jobs that are named for each are just the running ones on its other paths.
- A service is on its last path just when it has several, and exactly one is up.

The proofs take Stet's store on trust, including that it makes changes one at a time. That's what covers two people who press at once.

## What's only tested

- All that the page shows and says, including that it passes the right values to those functions.
- That a job which passes the check does start, and that one which was edited since it was seen doesn't.
- People acting at once, lost replies, crashes and restarts. test/rush.py also races 16 threads on the built server, with 1,000 links, 500 services and 200 jobs.
- That visitors see nothing, and that only leads see email addresses. Everyone who is signed in shares one network, so its tables are private to one module, and not row by row.

These are tested, and also checked on every change: a link that's in use is on the list, links and services have unique names, and each change to those or to a job is logged.

## Reading the code

- share/ has the network, and what a job would do to it. Both the server and the page use it. Start with network.stet and risks.stet.
- src/ is the server. state.stet has the saved data, rules.stet its rules, access.stet who may do what, and changes.stet the edits.
- site/ is the page, which starts in site/src/app.stet. Its tests are scenes, in src/.

The page uses Stet's look, data tables, dialogs, toasts, menus, icons and MultiSelect. A job's links are checkboxes and not a MultiSelect, since the brief has engineers tick them, and each row shows whether its link is already down. The log and the people are the look's lists and not data tables, since they have no columns to sort. A running job's time isn't a RelativeTime, since it's compared with a forecast to the minute.

## Putting it online
Stet's pages are experimental.

For a hosting service, run `stet release --verify --target x86_64-linux-gnu` and then `stet deploy docker`, which adds a Dockerfile and out/backup. Ship everything in out/, and give it these settings. `stet doc DEPLOY BACKUPS` has the rest.
- HOST=0.0.0.0 serves other machines, and PORT is 8080 by default. HOSTS lists the names that people call it by, separated by commas, such as notes.example.com or a router's nas.lan or nas.fritz.box. The server refuses any other, apart from an address or a local name such as localhost.
- STET_BEHIND_PROXY=https says that a proxy in front of it handles TLS. With no proxy, as on a local network, set it to `none`. Passwords and cookies then travel unencrypted.
- DATA is the folder that it saves in, which has to be on a disk that lasts. After the first start, set DATA_THERE=1, so that it won't start empty if that disk is missing. Back it up with `out/backup --from FOLDER --to NEW_FOLDER`, and never with cp.
- ADMIN_EMAIL and ADMIN_PASSWORD add the first operations lead. Use an address that's yours, since its mail can reset the password. If no lead can sign in, a new address adds another.
- SMTP is the mail relay's HOST:PORT, and SMTP_LOGIN is user:password@HOST if it needs a login. MAIL_FROM is the sender's address, and SITE_URL is where a mail's links lead.
