# Notes

## Open questions
None.

## Rules that always hold
The code and README.md refer to these by number, so a new rule takes the next one.

### The network
1. Only the report of a fault ever takes a service from up to down, even when people press at once. A service is *down* when none of its paths has all of its links up.
2. A link is down just while a running job or an open fault has it, and several may have it at once. Finishing a job clears no fault, a fault stops no running job, and a job that overruns is only marked.
3. A service blocks a job just when it would have no path up with the job running, and the job takes one of its links that has no open fault. So a job on a service's only path, or on a service that's down, can only start if each link that it takes there has an open fault. There's no override.
4. A service has at least one path, and a path, a job or a fault has at least one link.
5. Every link that a service, an unfinished job or an open fault names is on the list of links. Any other link can be removed, and old jobs and faults still show its name.
6. No two links have the same name, and nor do two services, or two paths of one service. Names that differ only in case, spacing or invisible characters count as the same. A new name is refused if nothing in it shows, or if it has a control character, a blank symbol or a character that reorders text.

### Jobs and the log
7. A job waits, runs and is finished, in that order, or is canceled while it waits. It never goes back, and is never deleted.
8. Once a job has started, nobody can change its links.
9. Nobody starts, finishes, cancels or takes over a job that has changed since they saw it, even if it was changed back. Its engineer's change of name doesn't count.
10. Every change to a job, a fault, a link or a service is in the log, under the names that its person and its subject had then, and the log is never rewritten. A save that changes nothing isn't logged, and stops nobody's start. The order of a service's paths counts as a change, and so does that of a path's links, but listing a path again just as it was doesn't. Nor does the order of a job's links, which is only saved along with some other change.

### People
11. Only someone whom a lead has invited can see anything, and only leads see email addresses.
12. An **observer** sees the board, the network, the jobs, the faults and the log, and can change none of them.
13. An **engineer** can also add jobs, start any waiting job, take over a running one, report a fault and clear anyone's. They can edit or cancel only the jobs that they added, and finish only those that they're running. Whoever starts a job is running it, until someone takes it over.
14. An **operations lead** can do all that to anyone's job. Only a lead changes links and services, invites people, gives roles and changes anyone's name, even their own.
15. Nobody is given a name that a colleague has, as rule 6 compares names, whether by an invitation or by a change of name. Someone who is disabled keeps their name, and withdrawing an invitation frees one.

### Services
16. No service is added or edited so that one path has all the links of another.
17. The log's line for a service that's edited or removed shows every reader the service as it was just before: its name, its note, and each path with its links in order, by the names that they had then. There's no undo.
18. A service or a link is saved just as the lead listed it, or as their replacement left it, so the paths that the board protects are exactly those that the lead saved.
19. A service that's down can be edited, even if it stays down. Any other save that would leave a service with no path up is refused, whether jobs or faults are the cause.

### Faults
20. A report is never refused for what it does to services, and its links go down at once.
21. A fault is open and then cleared, once. It's never edited, reopened or deleted.

### Replacing a link
22. A replacement changes every service that uses the old link, or changes nothing. It needs two different links that are on the list, and a service that uses the old one. It's an edit of each service by that lead, so if rule 16 or 19 refuses any one of them, it's refused whole.
23. It changes nothing in a service but that link, and changes no job, fault or link. In every path, the new link takes the old one's position, and a path that has the new link already just loses the old one.
24. It's refused if the services that use the old link are no longer just those that the lead was shown. Any other edit to them in the meantime is kept, and doesn't stop it.

### The page
25. A service is never saved without a link that its form shows in a path, whether picked or only typed. While any path's box has text other than spaces, no button or key saves the form, which says beside that path what hasn't been added.
26. Every tab and link leads to just what it names, which for a job or a fault is its own screen. "Down to their last path" leads to "Services with no spare path", where those that it names come first. Board is the current tab on the board, and nowhere else.

## Other rules
### What the screens show
- The board has the services that are down first, each with what has each of its paths down, then the open faults, newest first, and then the jobs. Only the first three outages by name are unfolded, and a control says how many more there are. A service that's down isn't counted as up.
- A service with one path is shown as "Only one path", apart from those that have lost paths.
- "Can start now" is about each job by itself. A job's page says which others it would block.
- Of a service that's down, a job or a forecast says that it's already down, and never that it would be cut off.
- A job that takes every path of a service by itself can be saved. While that service blocks it, it's marked as one that can't start as planned, and no running job is said to be holding it up.
- A running job's or an open fault's card names each down service that ending it alone would bring back.
- Before a finish or a clearing, the person sees which links come back and which stay down. What keeps them down is named, unless it's a finish that only other jobs outlast, which says "other work".
- The list of faults has the open ones first, and each group newest first. Like every screen but the log, it shows people and links by their present names.
- If a replacement's new link is down, its confirmation says for which running jobs and open faults. That and its marks on services follow the network while it's open, and neither stops the replacement.

### What people enter
- Faults are numbered F-1, F-2 and so on, and a refused report uses no number. A fault's title, links and notes have a job's limits.
- What's entered in a job's, a fault's or a service's form stays on that device until the person saves it, cancels it or signs out. That leaves out text in a path's box that hasn't been added as a link.
- A lead can load the example network only into a board that has never had a link.
- A lead who is added by ADMIN_EMAIL is called "Lead", or if that's taken, "Lead 2" and so on.

### Data from earlier releases
- A service that breaks rule 16 still counts all of its paths, but can't be saved again, even unchanged, until it's mended. One with a hidden character in a name has to be mended before any edit too. Either stops a replacement that would leave it so.
- Two people who have the same name keep it until a lead renames one.
- A line from before the log kept people's names shows the present name, and has no service to show.
