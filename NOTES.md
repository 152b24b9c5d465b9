# Notes

## Open questions
- **Should the board's "Down to their last path" link show those services and no others?** Rule 26 could be read that way, but the ticket doesn't list it. It scrolls to "Services with no spare path", where the services that it names come first, and those with only one path follow.

## Rules that always hold
### The network
1. Only the report of a fault ever takes a service from up to down, even when people press at once. A service is *down* when none of its paths has all of its links up.
2. A link is down just while a running job or an open fault has it. Finishing a job clears no fault, and a fault stops no running job.
3. A service blocks a job just when it would have no path up with the job running, and the job takes one of its links that has no open fault. So no job starts on a link of a down service unless that link has an open fault, even if another job has it down. There's no override.
4. A service has at least one path, and a path, a job or a fault has at least one link.
5. Every link that a service, an unfinished job or an open fault names is on the list of links.
6. No two links have the same name, and no two services do.

### Jobs
7. A job waits, runs and is finished, in that order, or is canceled while it waits. It never goes back, and is never deleted.
8. Once a job has started, nobody can change its links.
9. Nobody starts a job that has been edited since they saw it.
10. Every change to a job, a fault, a link or a service is in the log, and the log is never rewritten. A save that changes nothing isn't logged, and stops nobody's start. A new line keeps the names that its person and its subject had then, so what it says never changes, whoever or whatever is renamed or removed.

### People
11. Only someone whom a lead has invited can see anything, and only leads see email addresses.
12. An **observer** sees the board, the network, the jobs, the faults and the log, and can change none of them.
13. An **engineer** can also add jobs, start any waiting job, take over a running one, report a fault and clear anyone's. They can edit or cancel only the jobs that they added, and finish only those that they're running.
14. An **operations lead** can do all that to anyone's job. Only a lead changes links and services, invites people, gives roles and changes anyone's name, even their own.
15. Nobody is given a name that a colleague has, whether by an invitation or by a change of name.

### Services
16. No service is added or edited so that one path has all the links of another. One that was saved like that before this rule counts as it did, and can't be saved again, even unchanged, until it's mended.
17. A new line of the log for a service that's edited or removed shows every reader the service as it was just before: its name, its note, and each path with its links in order, by the names that they had then. There's no undo.
18. A service or a link is saved just as the lead listed it, or as their replacement left it, so the paths that the board protects are exactly those that the lead saved.
19. A service that's down can be edited, even if it stays down. Any other save that would leave a service with no path up is refused, whether jobs or faults are the cause.

### Faults
20. A report is never refused for what it does to services, and its links go down at once. Nothing stops a false one, since a true one must never wait. The log is the check on it.
21. A fault is open and then cleared, once. It's never edited, reopened or deleted.

### Replacing a link
22. A replacement changes every service that uses the old link, or changes nothing. It's an edit of each by that lead, so rules 1, 16, 17 and 19 apply to each. One that would cut any service off, or leave it a path that's no spare, is refused whole.
23. It changes nothing in a service but that link, and changes no job, fault or link. In every path, the new link takes the old one's position, and a path that has the new link already just loses the old one.
24. It's refused if a service has begun or ceased to use the old link since the lead saw which would change.

### The page
25. A service is never saved without a link that its form shows in a path, whether picked or only typed. While any path's box has text other than spaces, no button or key saves the form, which says beside that path what hasn't been added.
26. Every tab and link leads to just what it names. Board is the current tab on the board, and nowhere else.

## Other rules
- Faults are numbered F-1, F-2 and so on, and a refused report uses no number. A fault's title, links and notes have a job's limits. Several faults can be open on one link.
- The board has the services that are down first, each with what has each of its paths down, then the open faults, newest first, and then the jobs. A service that's down isn't counted as up. The first three by name have their cards showing, and any others are folded behind a control that says how many.
- A running job's or an open fault's card names each down service that ending it alone would bring back.
- Before a finish or a clearing, the person sees which links come back and which stay down. What keeps them down is named, unless it's a finish that only other jobs outlast, which says "other work".
- The list of faults has the open ones first, and each group newest first. It shows people and links by their present names, and so does a fault's own screen, which is where every link to a fault leads.
- A service with one path is shown as "Only one path", apart from those that have lost paths. A job on that path can only start if each link that it takes there has an open fault.
- Whoever starts a job is running it, until someone takes it over.
- Starting, finishing, canceling or taking over a job is refused if it has changed since the person saw it, even if it was changed back. Its engineer's change of name doesn't count.
- A job's links have no order that counts. A save with the same links and nothing else different changes nothing, not even the order that they're shown in. One that changes anything else keeps the order that was sent.
- The order of a path's links counts, and so does that of a service's paths. Removing a path and listing it again, with the same name and links in the same place, changes nothing.
- A job's expected time is only a forecast. One that overruns is marked, and its links stay down.
- A blocked job names the running jobs and the open faults on the paths that it would leave alone. One that's only on a path that this job takes too isn't named, since ending it wouldn't help. Of a service that's down, a job or a forecast says that it's already down, and never that it would be cut off.
- A job that takes every path of a service by itself can be saved. While that service blocks it, it's marked as one that can't start as planned, and no running job is said to be holding it up.
- "Can start now" is about each job by itself. A job's page says which others it would block.
- Names that differ only in case, spacing or invisible characters count as the same. A new name is refused if nothing in it shows, or if it has a control character, a blank symbol or a character that reorders text.
- Two paths of a service can't have the same name.
- A replacement is refused if the two links are the same, if either has been removed, or if no service uses the old one. The new link may be down, so long as no service goes down by it.
- A replacement's confirmation marks each changing service that has several paths and would have the new link on all of them, even if it has already, and lists those first. If the new link is down, it says for which running jobs and open faults. Both warnings follow the network while it's open, and neither stops the replacement.
- A confirmation of a replacement is only about which services use the old link. Any other edit to them in the meantime is kept, and doesn't stop it. Nor does a service that left the link and came back, since the list is still true.
- A service that an earlier release saved with a hidden character in a name has to be mended before any of its links is replaced, as before any other edit.
- A link can be removed once no service, unfinished job or open fault names it. Old jobs and faults still show its name.
- A lead can load the example network only into a board that has never had a link.
- Someone who is disabled keeps their name, and withdrawing an invitation frees one. Two people who got the same name before rule 15 keep it until a lead renames one.
- A lead who is added by ADMIN_EMAIL is called "Lead", or if that's taken, "Lead 2" and so on.
- A line from before the log kept people's names shows the present name, as everything else does, and has no service to show.
- Of a link or a job, the log says that it was edited, and not what it was before.
- What's entered in a job's, a fault's or a service's form stays on that device until the person saves it, cancels it or signs out. Text in a path's box that hasn't been added as a link only lasts until they leave or reload the form.
