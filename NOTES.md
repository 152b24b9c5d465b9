# Notes

## Open questions
- **Should a change of name be in the log?** It isn't, since the log is of jobs, links and services. A lead can give Bo a name that Ann has given up, and then "Ann" is one person in earlier lines and another in later ones, with nothing to say when that changed.

## Rules that always hold
### The network
1. Every service always has a path with all of its links up, even when two people press at once.
2. A link is down from when a job that uses it starts until every running job that uses it has finished.
3. A waiting job is blocked only if starting it would leave a service with no path.
4. A service has at least one path, and a path or a job has at least one link.
5. Every link that a service or an unfinished job names is on the list of links.
6. No two links have the same name, and no two services do.

### Jobs
7. A job waits, runs and is finished, in that order, or is canceled while it waits. It never goes back, and is never deleted.
8. Once a job has started, nobody can change its links.
9. Nobody starts a job that has been edited since they saw it.
10. Every change to a job, a link or a service is in the log, a save that changes nothing isn't, and the log is never rewritten. A new line keeps the names that its person and its subject had then, so what it says never changes, whoever or whatever is renamed or removed.

### People
11. Only someone whom a lead has invited can see anything, and only leads see email addresses.
12. An **observer** sees the board, the network, the jobs and the log, and can change none of them.
13. An **engineer** can also add jobs, start any waiting job, and take over a running one. They can edit or cancel only the jobs that they added, and finish only those that they're running.
14. An **operations lead** can do all that to anyone's job. Only a lead changes links and services, invites people, gives roles and changes anyone's name, even their own.
15. Nobody is given a name that a colleague has, whether by an invitation or by a change of name.

### Services
16. No service is added or edited so that one path has all the links of another. One that was saved like that before this rule counts as it did, and can't be saved again, even unchanged, until it's mended.
17. A new line of the log for a service that's edited or removed shows every reader the service as it was just before: its name, its note, and each path with its links in order, by the names that they had then. There's no undo.
18. A service or a link is saved just as the lead listed it, so the paths that the board protects are exactly those that the lead saved.

## Other rules
- A link counts as up unless a running job has it. The owner wants the board to know about unplanned faults too, which isn't built yet.
- A service whose paths are all down for jobs can't be saved until one is back.
- A service with one path is shown as "Only one path", apart from those that have lost paths to jobs. No job on that path can start, and a lead has no override.
- Whoever starts a job is running it, until someone takes it over.
- Starting, finishing, canceling or taking over a job is refused if it has changed since the person saw it, even if it was changed back. Its engineer's change of name doesn't count.
- A job's expected time is only a forecast. One that overruns is marked, and its links stay down.
- A blocked job names the running jobs on the paths that it would leave alone. One that's only on a path that this job takes too isn't named, since finishing it wouldn't help.
- A job that takes every path of a service by itself can be saved, and is marked as one that can't start as planned. No running job is said to be holding it up.
- "Can start now" is about each job by itself. A job's page says which others it would block.
- Names that differ only in case, spacing or invisible characters count as the same. A new name is refused if nothing in it shows, or if it has a control character, a blank symbol or a character that reorders text.
- Two paths of a service can't have the same name.
- A link can be removed once no service or unfinished job names it. Old jobs still show its name.
- A lead can load the example network only into a board that has never had a link.
- Someone who is disabled keeps their name, and withdrawing an invitation frees one. Two people who got the same name before rule 15 keep it until a lead renames one.
- A lead who is added by ADMIN_EMAIL is called "Lead", or if that's taken, "Lead 2" and so on.
- A line from before the log kept people's names shows the present name, as everything else does, and has no service to show.
- Of a link or a job, the log says that it was edited, and not what it was before.
- What's entered in a job's or a service's form stays on that device until the person saves it, cancels it or signs out.
