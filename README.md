# msledger

Tracks a small journal's manuscripts from its exported inbox. It works out what each mail is, files its attachments, chains each revision to the version it replaces, and rejects steps that arrive out of order.

## Running it

    stet build -o tmp/msledger
    tmp/msledger editors editor@journal.example  # once: every address that the editors and the inbox use
    tmp/msledger import example/inbox.mbox       # each morning
    tmp/msledger waiting                         # what is waiting on whom
    tmp/msledger history MS-0001                 # one manuscript's mail, versions and files
    tmp/msledger unplaced                        # mail that was rejected or couldn't be placed, and why

The ledger and the filed attachments are kept in `manuscripts/`, or in the folder that `--folder DIR` names. The editor's own mail has to be in the export, so copy it to the inbox, or name the exported Sent folder in the same `import`. The exit code is 0 even if mail was rejected, 1 if a command fails, and 2 for a wrong command line.

## What mail does

| From | Mail | Allowed in | Leads to |
|-|-|-|-|
| an author | `[submission]`, with an attachment | | received, under a new number |
| an editor | `[review]`, addressed to the reviewers | received, in review | in review |
| a reviewer | `[report]`, or an invited reviewer's attachment | received, in review | in review |
| an editor | `[revise]` | in review | revise |
| the author | an attachment, tagged `[revision]` or not | revise | in review, with a new version |
| an editor | `[accept]` | in review | accepted |
| an editor | `[decline]` | in review | declined |

A mail finds its manuscript by the thread that it replies to. A fresh mail needs the number, such as `MS-0001`, in an attachment's file name or in its subject. Other untagged mail about a manuscript goes in its history as correspondence.

**Put the tag first,** as in `[accept] Re: [revise] Tides`. A tag that a reply only quotes does nothing.

## What's proved

- Recording a mail moves a manuscript only by a step that the table of steps allows from its state. A step that isn't allowed changes no manuscript, and its entry says that it was rejected. A decision is only ever applied to a manuscript that's in review.
- Nothing leaves accepted or declined.
- Every version links to at most one earlier version, which is stored and is of the same manuscript. Following the links always ends.
- Recording a new mail adds exactly one entry, and recording mail that was already seen changes nothing. Recognizing a mail as the same one in another export is only tested.
- Only mail from an editor's address decides, only mail from the author's adds a version, and the author's can't move their manuscript in any other way. Reading that address from the mail is only tested, and a forged From line isn't detected.

## What's only tested

- Reading mail, putting it in order, and finding its role and its manuscript. Roles and chains are compared with a plain model.
- What the commands print.
- Saving, and filing attachments. An import happens completely or not at all under simulated crashes, power cuts and disk failures, and commands that run at once take turns.

Each time the ledger is loaded, its steps are checked against the table again, and a file that fails is refused.
