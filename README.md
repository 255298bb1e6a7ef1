# msledger

Tracks a small journal's manuscripts from its exported inbox. It works out what each mail is, files its attachments, chains each revision to the version it replaces, and rejects steps that arrive out of order.

## Running it

    stet build -o tmp/msledger
    tmp/msledger editors editor@journal.example  # once: every address that the editors and the inbox use
    tmp/msledger import example/inbox.mbox       # each morning
    tmp/msledger waiting                         # what is waiting on whom
    tmp/msledger history MS-0001                 # one manuscript's mail, versions and files
    tmp/msledger unplaced                        # mail that was rejected or couldn't be placed, and why
    tmp/msledger place 3 submission --mbox FILE  # place one of those by hand, by its number
    tmp/msledger dismiss 4 7                     # or take them off the list

The ledger and the filed attachments are kept in `manuscripts/`, or in the folder that `--folder DIR` names. The editor's own mail has to be in the export, so copy it to the inbox, or name the exported Sent folder in the same `import`. Only the Sent folder shows reviewers who were invited by Bcc. The exit code is 0 even if mail was rejected, 1 if a command fails or is refused, and 2 for a wrong command line.

## What mail does

| From | Mail | Allowed in | Leads to |
|-|-|-|-|
| an author | `[submission]`, with an attachment | | received, under a new number |
| an editor | `[review]`, addressed to the reviewers | received, in review | in review |
| a reviewer | `[report]`, or an invited reviewer's attachment | received, in review | in review |
| an editor | `[revise]` | in review | revise |
| the author | an attachment, tagged `[revision]` or not | revise | in review, with a new version |
| an editor | `[accept]` | in review | accepted |
| an editor | `[decline]` | in review | declined |
| the author | `[withdraw]` | received, in review, revise | withdrawn |

A mail finds its manuscript by the thread that it replies to. A fresh mail, or a reply to mail that wasn't exported, needs the number, such as `MS-0001`, in an attachment's file name or in its subject. Other untagged mail about a manuscript goes in its history as correspondence.

A decision or a withdrawal is unplaced if its subject has the number of another manuscript in the ledger, even one that it only quotes. Send it again with just its own number.

## What counts as an attachment

Empty files, signatures, keys, address cards, calendar entries and other versions of the body aren't attachments. Nor is a picture that the mail's HTML shows by a `cid:` link, which is taken for a logo. A document that it shows still is one.

Some attachments are doubtful: `winmail.dat`, `smime.p7m`, an inline picture with a Content-ID that no HTML shows, and a file such as `variants.vcf` that's only typed as a card, a calendar entry or a signature. With a tag or beside a document, they're filed. An author's or a reviewer's untagged mail with nothing better is unplaced. If that was a revision or a report, place it by hand.

**Picture or document?** A part is a picture if its type is `image/…`, if its name ends in png, jpg, jpeg, gif, bmp, tif, tiff, svg, webp, ico, wmf, wmz, emf or emz, or if it has no name with an ending and isn't recognizably a PDF, RTF or Office file.

That rule doesn't know what a picture is of. A figure or a scan that's pasted into an HTML body is left out as a logo, and so is a nameless document in any other format that the body shows. A logo with another type and ending counts as a document, and so does one that no HTML shows, if it has no Content-ID or is marked as an attachment. So ask for figures and scans as attached files.

## Placing and dismissing by hand

Mail is numbered from 1, in the order that the ledger took it. The `MAIL` column shows the number, which never changes.

    msledger place MAIL ROLE [MANUSCRIPT] [--for ADDRESS] [--mbox FILE]

This places a mail that was unplaced, rejected or correspondence, whatever its tags, numbers and thread said. It counts as sent by its sender, or by the `--for` address. Every role but `submission` takes a manuscript.

| ROLE | Must count as sent by | What it does |
|-|-|-|
| `submission` | anyone but an editor | starts the next manuscript, with that author |
| `revision` | the author | adds a version |
| `report` | anyone but the author or an editor | counts, and settles what that person owes |
| `invitation` | an editor who isn't the author | invites its recipients |
| `withdrawal` | the author | withdraws the manuscript |
| `correspondence` | anyone | takes no step, so it keeps late reports and final files in any state |

- The step is taken now, if the table allows it from the manuscript's present state. A wait that it starts runs from the mail's date. Decisions only come by mail.
- A mail with attachments needs `--mbox`, with an export that has it whole. They're filed under the role's name, and nothing else in that export is recorded. A submission or a revision needs an attachment, and a doubtful one will do.
- Earlier releases didn't notice inline pictures, so give `--mbox` for any mail that they imported. If the export has the mail, its pictures are filed. They aren't added to a mail that took its step back then.
- **It can't be undone.** A mail that took a step or was placed by hand is refused. So are a damaged mail, an automatic reply, and the author's own mail as a report or an invitation.
- The history gains a row, and keeps the earlier ones. Mail that's imported later follows its thread to the new manuscript, and mail that's already imported stays as it is.

`dismiss MAIL...` takes mail off `unplaced`, or refuses all of it if any isn't listed. `unplaced --all` still shows it, and it can still be placed.

## Withdrawing a manuscript

The author sends a mail tagged `[withdraw]`, `[withdrawn]` or `[withdrawal]`, as a reply in the manuscript's thread or with its number: `[withdraw] MS-0001`. From anyone else, even an editor, it's unplaced. It needs no attachment. Any that it has is filed under the name `withdrawal`, and makes no version.

If the author asks in plain words, place that mail by hand. With `--for`, you can place a co-author's mail, or a note that you mail to the inbox after a phone call.

    msledger place 12 withdrawal MS-0001
    msledger place 13 withdrawal MS-0002 --for bo@uni.example

The manuscript leaves `waiting`, with each report that was owed on it, and keeps its number, history, versions and files. Later steps are rejected, and correspondence is still kept. A manuscript that's accepted or declined can't be withdrawn.

**A withdrawal can't be undone.** The author can only submit again, under a new number, and a `[submission]` in the old thread does that. So take care over these:

- The author's `[withdraw]` is unplaced if it directly answers anyone else's mail with that tag at the front, yours or a co-author's, since it may be a "no" with the subject unchanged. Read it, and place it by hand if it's meant. Such a reply still withdraws if the ledger can't tie it to that mail, or if the author follows up on their own reply.
- An author who submitted twice should name only the copy that's to go. A fresh `[withdraw] Duplicate of MS-0003` withdraws MS-0003.

Mail that was imported before this tag existed keeps its result, so place it by hand. If it was taken for a revision because of its attachment, it has had its step, so place a note of your own for the author.

## Sending a decision

**Put the tag first.** A tag that a reply only quotes does nothing. Then either:

- **Address it to the author,** in To, Cc or Bcc, as a reply in the manuscript's thread: `[accept] Re: [revise] Tides`. Bcc only shows if the Sent folder's copy is in the first `import` that has the mail.
- **Or write a fresh mail with the number before any colon:** `[accept] MS-0001: agreed by phone`. This may go to anyone, such as a co-author or the inbox. Don't make it by replying and changing the subject, since that keeps the reply headers.

A decision is unplaced if it's neither of those, if its subject names another manuscript too, or if any mail that it directly answers is a non-editor's with the same tag before its first colon. If it answers mail that wasn't exported and its thread leads nowhere, a number after the colon doesn't place it. Check what `import` says of each decision, and send an unplaced one again as a fresh mail.

**What can still mislead a decision.** Nothing undoes an accept or a decline, so when in doubt, write the fresh mail.

- The thread can lead to a manuscript that you don't mean, while its author is a recipient. That happens if Bo sends `ms0001.pdf` with a copy to MS-0001's author and you reply to all, or if an author writes about one paper in the thread of another.
- Placing a mail by hand doesn't move the replies that it already had. If one of those is under another manuscript, an answer to it goes there too.
- A fresh mail's number is taken at its word, even if it's mistyped or part of a title, as in `[decline] On MS-0001`. A reply looks fresh if your program sends no reply headers.
- Someone else's tag can decide if your program leaves it at the front of your subject, and the ledger can't tie your mail directly to theirs. Theirs may have no Message-ID, be missing from the export, or be taken after yours because it's misdated and also damaged or under a borrowed ID. Or you may be following up on your own reply. So delete a decision's tag that you didn't type.
- Deleted mail takes effect, and so does a draft unless it has `X-Status: T` or Gmail's English label. Keep those out of the export.
- A forged From line passes for yours.

## What's proved

The proofs start from mail as it was read: its sender, thread, recipients and attachments, whether it's fresh, damaged or automatic, and the tags and numbers that were found in it. They end at the lists that the commands print from. Three gaps run through the rules:

- A person is just an address. A forged From line isn't detected, and an author's second address counts as someone else.
- No proof tells what a sender typed from what their reply only quoted. A quoted tag can count, and a typed number can be ignored, so a decision or a withdrawal can be unmeant or go to the wrong manuscript.
- No proof says that every file of a mail is found, or that a logo isn't taken for one. A figure that the HTML shows is left out, and so can be a file that only a later copy of the mail has whole.

Within those limits, these rules are proved:

- **Steps.** A manuscript moves only by a step that the table of steps allows from its state. A step that isn't allowed changes no manuscript: an imported mail's entry says that it was rejected, and placing by hand is refused. A decision is only ever applied to a manuscript that's in review, and nothing leaves accepted, declined or withdrawn.
- **Versions.** A manuscript's versions are its submission and its applied revisions, each linked to the one before. Following the links always ends.
- **Who.** Only mail from an editor's address decides. Only mail from an editor or placed for one invites, and only mail from the author or placed for them revises or withdraws. An author never invites, reports or decides on their own manuscript, even as an editor, or if their mail is placed for someone else.
- **Decisions.** A new decision only moves a manuscript if it's addressed to that manuscript's author, or is a fresh mail that names it before any colon. A reply doesn't decide if any mail that it directly answers is a non-editor's, with the same tag before any colon. That only holds if the ledger has that mail by then. Reading which mails a reply directly answers is only tested.
- **One number.** No imported mail decides on or withdraws one manuscript while its subject has the number of another that's in the ledger, quoted or not.
- **Withdrawals.** An imported mail that reaches an open manuscript withdraws it if it's from the author, `[withdraw]` is its only tag, and it doesn't directly answer anyone else's mail in the ledger with that tag before any colon. No other imported mail does, and anyone else's `[withdraw]` is unplaced. A withdrawn manuscript waits on nobody, and keeps its number, history and versions. Keeping its files is only tested.
- **Attachments.** No attachment that's read from a mail is empty. An import only takes an untagged mail for a revision or a report if it has an attachment other than `winmail.dat`, `smime.p7m` and those that were read as doubtful. Telling which are doubtful is only tested.
- **Which manuscript.** An imported mail only joins a manuscript if it points to that one and to no other. If an author's mail points to their open manuscript, an import never starts another from it.
  - A mail points to its thread's manuscript or, if the thread has none, to the numbers in its file names. Threads follow mail that was placed by hand, as NOTES.md says, and never go through a Message-ID that different mails share.
  - It also points to the numbers in its subject, except any that's in the subject of the nearest earlier mail that the ledger has from its thread. That one is taken as quoted, even if the sender typed it.
  - If the answered mail is missing and the thread leads nowhere, every number counts, but an editor's decision needs it before any colon or in a file name.
- **Proper mail is taken.** A whole mail with a clear sender and an unused Message-ID reaches the one manuscript that it points to. The exceptions are a `[submission]` that points to a closed manuscript or to someone else's, and an editor's decision or the author's withdrawal that names another. A `[submission]` with an attachment that points to no manuscript starts one, unless it's from an editor. A damaged mail or an automatic reply moves nothing. Otherwise, each of these takes its step once it reaches a manuscript, if the table allows it and the mail has no second tag:
  - an editor's `[review]`, or their decision that meets the rules above
  - the author's attachment, tagged `[revision]`, or untagged and not just doubtful ones
  - anyone else's `[report]`
- **By hand.** Given a mail and the attachments that were read for it, the ledger places it exactly if the rules for placing by hand allow it, in the role and the manuscript that were asked for. That adds one entry and never decides, and a refusal changes no entry or manuscript. No mail takes more than one step, or is placed by hand twice. A dismissal takes just the mail that it names, or none if any isn't listed, and changes no entry. Nothing undoes it.
- **Numbers.** Mail is numbered in the order that it was imported. No number changes, and placing by hand gives none.
- **No mail vanishes.** If an import succeeds, each mail that it read is in the ledger, unless it was taken for a draft or for a copy of one that's there. Putting mail in order loses none. Each new mail gets one entry, and no entry is ever changed. Each mail is in a manuscript's history or in the unplaced list, counting what's dismissed. That list has just the mail whose latest entry is rejected or unplaced.
- **Seen mail changes nothing,** and an import with no new mail doesn't save the ledger.
- **Loading.** The text that's saved for any ledger loads again, with the same editors, entries and dismissals. Those settle the numbers, states, authors, histories, chains and threads. This assumes that writing and reading the JSON finish, and don't run out of memory.
- **Waiting.** Every open manuscript is listed, and no closed one. It waits on the editor if it's only received, and on its author if it's to be revised. In review, it waits on just those who were invited to its latest version and haven't reported since, and on a decision only if there are none.

## What's only tested

- Reading mail: splitting an export, skipping drafts, noticing damage, reply headers and automatic replies, telling attachments from logos and the like, recognizing copies of one mail, finding tags and numbers, and telling which tags are only quoted.
- That mail which an earlier release imported is still seen before.
- That mail is taken in the order of its arrival, that a reply follows each mail that it answers, and that nobody else's clock reorders the editor's.
- That a `[submission]` starts a new manuscript when it points to a closed one, such as one that was withdrawn, or to someone else's.
- That an invited reviewer's untagged attachment or a reviewer's `[review]` is a report, and which reason an unplaced mail gets. Roles and chains are compared with a plain model.
- Since when a wait has run, the count of reports, and the choice between a decision and unnamed reviewers. The waits are compared with a plain model, as the editors change too.
- Finding a mail's whole copy in the `--mbox` export, and refusing it if there's none. Placing and dismissing are also compared with the plain models.
- What the commands print, which includes hiding dismissed mail, and loading a ledger that an earlier release saved.
- That each file that the ledger names is there as it was sent. It's only proved that the ledger is saved after the filing of its new entries has succeeded.
- That an import, a placing or a dismissal happens completely or not at all under simulated crashes, power cuts and disk failures, that a stopped placing's files are cleared, and that commands that run at once take turns. A stopped import can leave files behind that the ledger doesn't name, even in the folder of a number that then goes to another manuscript.

## What's checked as it runs

Each time the ledger is loaded, its steps are taken again. A file is refused if it breaks the table, has a mail imported twice, or has an author reviewing or someone else revising or withdrawing. So is one that places a mail by hand as a decision, twice, after it took a step, or though it's damaged or automatic. Who was an editor at the time isn't saved, so that isn't checked again. Nor is mail placed again, so an entry keeps its outcome when the rules for mail change.
