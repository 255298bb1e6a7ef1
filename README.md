# msledger

msledger is a command for the editor of a small journal that takes its submissions by mail. Each morning you export the inbox as an mbox file and import it. msledger works out what each mail is, files its attachments, and moves each manuscript from received through review to a decision. It links each revision to the version that it replaces, and it rejects a step that arrives out of order. You can then ask what is waiting on whom, read a manuscript's history, and deal with the mail that it couldn't place.

Before you rely on it, read [Known limits](#known-limits).

## A morning's import

You can run this example as it's shown, from the top of the project. First build the program with `stet build -o tmp/msledger`.

Start a ledger by naming every address that the editors and the inbox use. You only do that once. Then import the export.

```
$ tmp/msledger editors editor@journal.example
Editors: editor@journal.example
$ tmp/msledger import example/inbox.mbox
MAIL  DATE        FROM                    MANUSCRIPT  SUBJECT               RESULT
1     2026-11-02  ann@uni.example         MS-0001     [submission] Tides    submission
2     2026-11-03  editor@journal.example  MS-0001     [review] MS-0001      invitation to review
3     2026-11-20  rae@lab.example         MS-0001     Re: [review] MS-0001  report
4     2026-11-23  editor@journal.example  MS-0001     [revise] Re: Tides    decision to revise
5     2026-12-14  ann@uni.example         MS-0001     New version           revision
6     2026-12-15  bo@sea.example          MS-0002     [submission] Kelp     submission
7     2026-12-16  editor@journal.example  MS-0002     [accept] Re: Kelp     rejected: no decision to accept in the state "received"
8     2026-12-17  cy@reef.example         -           My paper on reefs     unplaced: it isn't tagged [submission], and leads to no manuscript
9     2026-12-18  offers@toner.example    -           Cheap toner           unplaced: it isn't tagged [submission], and leads to no manuscript

6 placed, 1 rejected, 2 unplaced, 0 seen before
```

Ann's paper has been reviewed and revised, and Bo's has just arrived. The ledger gave each its number, which it's up to you to tell the author. Three mails need your attention, and `tmp/msledger unplaced` lists them until you deal with them. Mail 7 accepted Bo's paper before any review, mail 8 is a paper that lacks its tag, and mail 9 is spam. Place the paper by hand, and dismiss the other two.

```
$ tmp/msledger place 8 submission --mbox example/inbox.mbox
MAIL  DATE        FROM             MANUSCRIPT  SUBJECT            RESULT
8     2026-12-17  cy@reef.example  MS-0003     My paper on reefs  submission, by hand
$ tmp/msledger dismiss 7 9
Dismissed: 7, 9
```

Now see what is waiting on whom, and where one manuscript stands.

```
$ tmp/msledger waiting
WAITING ON  FOR        SINCE       MANUSCRIPT  REPORTS  TITLE
editor      decision   2026-12-14  MS-0001     0        Tides
editor      reviewers  2026-12-15  MS-0002     0        Kelp
editor      reviewers  2026-12-17  MS-0003     0        My paper on reefs
$ tmp/msledger history MS-0001
MS-0001  Tides
Author   ann@uni.example
State    in review

MAIL  DATE        FROM                    SUBJECT               RESULT
1     2026-11-02  ann@uni.example         [submission] Tides    submission: version 1
2     2026-11-03  editor@journal.example  [review] MS-0001      invitation to review
3     2026-11-20  rae@lab.example         Re: [review] MS-0001  report
4     2026-11-23  editor@journal.example  [revise] Re: Tides    decision to revise
5     2026-12-14  ann@uni.example         New version           revision: version 2, replaces version 1

FILES
manuscripts/MS-0001/2026-11-02-submission-2d57959ba73e/1-tides.txt
manuscripts/MS-0001/2026-11-20-report-8c749712a962/1-report.txt
manuscripts/MS-0001/2026-12-14-revision-98f29c4ee37b/1-MS-0001.txt
```

The next morning, run `import` on a new export. It may have the old mail too, since mail that the ledger recognizes is only counted as seen before.

Your own mail has to be in the export, so copy it to the inbox, or name the exported Sent folder in the same `import`. Only the Sent folder shows reviewers who were invited by Bcc. Keep drafts and deleted mail out of the export. Deleted mail takes effect, and so does a draft unless it has `X-Status: T` or Gmail's English label.

The ledger and the filed attachments are kept in `manuscripts/`, or in the folder that `--folder DIR` names. The exit code is 0 even if mail was rejected. It's 1 if a command fails or is refused, and 2 for a wrong command line.

## What mail does

What a mail does depends on who sent it, on the tag in its subject, and on the manuscript's state. A step that this table doesn't allow is rejected and listed.

| From | Mail | Allowed in | Leads to |
|-|-|-|-|
| an author | `[submission]`, with an attachment | | received, under a new number |
| an editor | `[review]`, addressed to the reviewers | received, in review | in review |
| a reviewer | `[report]`, or an invited reviewer's attachment | received, in review | in review |
| an editor | `[revise]` | in review | revise |
| the author | an attachment, tagged `[revision]` or not | revise | in review, with a new version |
| an editor | `[accept]` | in review | accepted |
| an editor | `[decline]` | in review | declined |
| the author | `[withdraw]` | received, in review, revise | withdrawn |

So you can decide as soon as you've invited reviewers, but you can't decline a manuscript that's only received. A `[submission]` that points to a closed manuscript, or to someone else's, starts a new one.

A mail finds its manuscript by the thread that it replies to. A fresh mail, or a reply to mail that wasn't exported, needs the number, such as `MS-0001`, in an attachment's file name or in its subject. Other untagged mail about a manuscript goes in its history as correspondence. Mail that the ledger can't make sense of is listed as unplaced, with the reason.

A decision or a withdrawal is unplaced if its subject has the number of another manuscript in the ledger, even one that it only quotes. Send it again with just its own number.

## Sending a decision

**Put the tag first.** A tag that a reply only quotes does nothing, unless the quoted mail has no Message-ID (see [Known limits](#known-limits)). Then send the decision in one of two ways.

- **Address it to the author,** in To, Cc or Bcc, as a reply in the manuscript's thread: `[accept] Re: [revise] Tides`. Bcc only shows if the Sent folder's copy is in the first `import` that has the mail.
- **Or write a fresh mail with the number before any colon:** `[accept] MS-0001: agreed by phone`. This may go to anyone, such as a co-author or the inbox. Don't make it by replying and changing the subject, since that keeps the reply headers.

A decision is unplaced if it's neither of those, if its subject names another manuscript too, or if any mail that it directly answers is a non-editor's with the same tag before its first colon. If it answers mail that wasn't exported and its thread leads nowhere, a number after the colon doesn't place it. Check what `import` says of each decision, and send an unplaced one again as a fresh mail.

**Nothing undoes an accept or a decline,** so when in doubt, write the fresh mail. These things can still mislead a decision:

- The thread can lead to a manuscript that you don't mean, while its author is a recipient. That happens if Bo sends `ms0001.pdf` with a copy to MS-0001's author and you reply to all, or if an author writes about one paper in the thread of another.
- Placing a mail by hand doesn't move the replies that it already had. If one of those is under another manuscript, an answer to it goes there too.
- A fresh mail's number is taken at its word, even if it's mistyped or part of a title, as in `[decline] On MS-0001`. A reply looks fresh if your program sends no reply headers.
- Someone else's tag can decide if your program leaves it at the front of your subject, and the ledger can't tie your mail directly to theirs. Theirs may have no Message-ID, be missing from the export, or be taken after yours because it's misdated and also damaged or under a borrowed ID. Or you may be following up on your own reply. So delete a decision's tag that you didn't type.
- A decision in a deleted mail or an unmarked draft takes effect if it's in the export.
- A forged From line passes for yours, so your mail server has to keep such mail out.

## Withdrawing a manuscript

The author sends a mail tagged `[withdraw]`, `[withdrawn]` or `[withdrawal]`, as a reply in the manuscript's thread or with its number: `[withdraw] MS-0001`. The tag should come before any colon. From anyone else, even an editor, it's unplaced. It needs no attachment. Any that it has is filed under the name `withdrawal`, and makes no version.

If the author asks in plain words, place that mail by hand. With `--for`, you can place a co-author's mail, or a note that you mail to the inbox after a phone call.

    msledger place MAIL withdrawal MANUSCRIPT [--for AUTHOR]

The manuscript leaves `waiting`, with each report that was owed on it, and keeps its number, history, versions and files. Later steps are rejected, and correspondence is still kept. A manuscript that's accepted or declined can't be withdrawn.

**A withdrawal can't be undone.** The author can only submit again, under a new number, and a `[submission]` in the old thread does that. So take care over these:

- The author's `[withdraw]` is unplaced if it directly answers anyone else's mail with that tag at the front, yours or a co-author's, since it may be a "no" with the subject unchanged. Read it, and place it by hand if it's meant. Such a reply still withdraws if the ledger can't tie it to that mail, or if the author follows up on their own reply.
- An author who submitted twice should name only the copy that's to go. A fresh `[withdraw] Duplicate of MS-0003` withdraws MS-0003.

## What counts as an attachment

Empty files, signatures, keys, address cards, calendar entries and other versions of the body aren't attachments. Nor is a picture that the mail's HTML shows by a `cid:` link, which is taken for a logo. A document that it shows still is one.

Some attachments are doubtful, since they may not be documents at all. Those are `winmail.dat`, `smime.p7m`, an inline picture that no HTML shows, and a file such as `variants.vcf` that's only typed as a card, a calendar entry or a signature. With a tag or beside a document, they're filed. An author's or a reviewer's untagged mail with nothing better is unplaced. If that was a revision or a report, place it by hand.

A part is a picture if its type is `image/…`, if its name ends in png, jpg, jpeg, gif, bmp, tif, tiff, svg, webp, ico, wmf, wmz, emf or emz, or if it has no name with an ending and isn't recognizably a PDF, RTF or Office file. It's inline if it has a Content-ID and isn't marked as an attachment.

That rule doesn't know what a picture is of. A figure or a scan that's pasted into an HTML body is left out as a logo, and so is a nameless document in any other format that the body shows. A logo with another type and ending counts as a document, and so does one that no HTML shows, if it has no Content-ID or is marked as an attachment. So ask for figures and scans as attached files.

## Placing and dismissing by hand

Mail is numbered from 1, in the order that the ledger took it. The `MAIL` column shows the number, which never changes.

    msledger place MAIL ROLE [MANUSCRIPT] [--for ADDRESS] [--mbox FILE]

This places a mail that was unplaced, rejected or correspondence, whatever its tags, numbers and thread said. It counts as sent by its sender, or by the `--for` address. Every role but `submission` takes a manuscript.

| ROLE | Must count as sent by | What it does |
|-|-|-|
| `submission` | anyone but an editor | starts the next manuscript, with that author |
| `revision` | the author | adds a version |
| `report` | anyone but the author or an editor | counts, and settles what that person owes |
| `invitation` | an editor who isn't the author | invites its recipients |
| `withdrawal` | the author | withdraws the manuscript |
| `correspondence` | anyone | takes no step, so it keeps late reports and final files in any state |

- The step is taken now, if the table allows it from the manuscript's present state. A wait that it starts runs from the mail's date. Decisions only come by mail.
- A mail with attachments needs `--mbox`, with an export that has it whole. They're filed under the role's name, and nothing else in that export is recorded. A submission or a revision needs an attachment, and a doubtful one will do.
- **It can't be undone.** A mail that took a step or was placed by hand is refused. So are a damaged mail, an automatic reply, and the author's own mail as a report or an invitation.
- The history gains a row, and keeps the earlier ones. Mail that's imported later follows its thread to the new manuscript, and mail that's already imported stays as it is.

`dismiss MAIL...` takes mail off `unplaced`, or refuses all of it if any isn't listed. `unplaced --all` still shows it, and it can still be placed.

## Known limits

These faults are known, and haven't been fixed.

- **A quoted tag can accept or withdraw if the quoted mail has no Message-ID.** If Ann writes `Re: Tides, any chance of an [accept]?` in such a mail, your reply with that subject accepts her paper. Delete any decision's tag or `[withdraw]` that you didn't type.
- **A tag after a colon doesn't count in a fresh mail.** An author's `EXT: [withdraw] MS-0001` passes for correspondence, or for a revision if it has an attachment, and `unplaced` may not list it.
- **A misdated reply can reorder other mail.** It pulls the mail that it answers ahead with it, so a withdrawal or a revision can be taken before a decision that was sent earlier. A manuscript that you accepted can end up withdrawn.
- **A Date with no zone, or with a name such as IST, counts as no date.** If its separator line has no time either, that mail can be taken out of order, and a proper step can be rejected.
- **Received mail can be skipped as unsent.** That happens if its `X-Status` has a T, or if it has an `X-IMAP` header. Like a draft it isn't recorded, so it can't be placed, and only the count of mail "skipped as unsent" shows it.
- **A file that's empty in a mail's first copy is lost.** A later whole copy counts as seen before, so let your mail program download every attachment before you export.
- **A mail can count twice if its subject is folded with a tab in one copy and a space in another.** The second copy is unplaced, and its Bcc reviewers aren't invited. With no Message-ID it's taken as new mail, and can start a second manuscript.
- **A failed import can leave one author's paper in another's folder,** since its number can go to another manuscript in the next import. The ledger is still right, so go by the files that `history` lists.

## Ledgers from earlier releases

A ledger that an earlier release saved still opens. Its mail keeps its result and is still seen before, though the rules for mail have changed since. Opening such a ledger and recognizing its mail are only tested.

- Earlier releases didn't notice inline pictures, or files that were only typed as cards, calendar entries or signatures. So give `--mbox` when you place any mail that they imported. If the export has the mail, those files are filed. They aren't added to a mail that took its step back then.
- A `[withdraw]` that was imported before that tag existed didn't withdraw, so place it by hand. If it was taken for a revision because of its attachment, it has had its step, so place a note of your own for the author.

## What's proved

A proved rule holds for every input, and a tested one is known to hold for the inputs that were tried. `stet prove --thorough` checks the proofs, and `stet test --thorough --scripts` runs the tests.

The proofs start from mail as it was read: its sender, thread, recipients and attachments, whether it's fresh, damaged or automatic, and the tags and numbers that were found in it. They end at the lists that the commands print from. Three gaps run through the rules, and several of the known limits lie in them:

- A person is just an address. A forged From line isn't detected, and an author's second address counts as someone else.
- No proof tells what a sender typed from what their reply only quoted. A quoted tag can count, and a typed number can be ignored, so a decision or a withdrawal can be unmeant or go to the wrong manuscript.
- No proof says that every file of a mail is found, or that a logo isn't taken for one. A figure that the HTML shows is left out, and so can be a file that only a later copy of the mail has whole.

Within those limits, these rules are proved:

- **Steps.** A manuscript moves only by a step that the table of steps allows from its state. A step that isn't allowed changes no manuscript: an imported mail's entry says that it was rejected, and placing by hand is refused. A decision is only ever applied to a manuscript that's in review, and nothing leaves accepted, declined or withdrawn.
- **Versions.** A manuscript's versions are its submission and its applied revisions, each linked to the one before. Following the links always ends.
- **Who.** Only mail from an editor's address decides. Only mail from an editor or placed for one invites, and only mail from the author or placed for them revises or withdraws. An author never invites, reports or decides on their own manuscript, even as an editor, or if their mail is placed for someone else.
- **Decisions.** A new decision only moves a manuscript if it's addressed to that manuscript's author, or is a fresh mail that names it before any colon. A reply doesn't decide if any mail that it directly answers is a non-editor's, with the same tag before any colon. That only holds if the ledger has that mail by then. Reading which mails a reply directly answers is only tested.
- **One number.** No imported mail decides on or withdraws one manuscript while its subject has the number of another that's in the ledger, quoted or not.
- **Withdrawals.** An imported mail that reaches an open manuscript withdraws it if it's from the author, `[withdraw]` is its only tag, and it doesn't directly answer anyone else's mail in the ledger with that tag before any colon. No other imported mail does, and anyone else's `[withdraw]` is unplaced. A withdrawn manuscript waits on nobody, and keeps its number, history and versions. Keeping its files is only tested.
- **Attachments.** No attachment that's read from a mail is empty. An import only takes an untagged mail for a revision or a report if it has an attachment other than `winmail.dat`, `smime.p7m` and the other doubtful ones. Telling which those others are is only tested.
- **Which manuscript.** An imported mail only joins a manuscript if it points to that one and to no other. If an author's mail points to their open manuscript, an import never starts another from it.
  - A mail points to its thread's manuscript or, if the thread has none, to the numbers in its file names. Threads follow mail that was placed by hand, as NOTES.md says, and never go through a Message-ID that different mails share.
  - It also points to the numbers in its subject, except any that's in the subject of the nearest earlier mail that the ledger has from its thread. That one is taken as quoted, even if the sender typed it.
  - If the answered mail is missing and the thread leads nowhere, every number counts, but an editor's decision needs it before any colon or in a file name.
- **Proper mail is taken.** A whole mail with a clear sender and an unused Message-ID reaches the one manuscript that it points to. The exceptions are a `[submission]` that points to a closed manuscript or to someone else's, and an editor's decision or the author's withdrawal that names another. A `[submission]` with an attachment that points to no manuscript starts one, unless it's from an editor. A damaged mail or an automatic reply moves nothing. Otherwise, each of these takes its step once it reaches a manuscript, if the table allows it and the mail has no second tag:
  - an editor's `[review]`, or their decision that meets the rules above
  - the author's attachment, tagged `[revision]`, or untagged and not just doubtful ones
  - anyone else's `[report]`
- **By hand.** Given a mail and the attachments that were read for it, the ledger places it exactly if the rules for placing by hand allow it, in the role and the manuscript that were asked for. That adds one entry and never decides, and a refusal changes no entry or manuscript. No mail takes more than one step, or is placed by hand twice. A dismissal takes just the mail that it names, or none if any isn't listed, and changes no entry. Nothing undoes it.
- **Numbers.** Mail is numbered in the order that it was imported. No number changes, and placing by hand gives none.
- **No mail vanishes.** If an import succeeds, each mail that it read is in the ledger, unless it was taken, rightly or wrongly, for a draft or for a copy of one that's there. Putting mail in order loses none. Each new mail gets one entry, and no entry is ever changed. Each mail is in a manuscript's history or in the unplaced list, counting what's dismissed. That list has just the mail whose latest entry is rejected or unplaced.
- **Seen mail.** Mail that's recognized as seen changes nothing, and an import with no new mail doesn't save the ledger. Recognizing it is only tested.
- **Loading.** The text that's saved for any ledger loads again, with the same editors, entries and dismissals. Those settle the numbers, states, authors, histories, chains and threads. This assumes that writing and reading the JSON finish, and don't run out of memory.
- **Waiting.** Every open manuscript is listed, and no closed one. It waits on the editor if it's only received, and on its author if it's to be revised. In review, it waits on just those who were invited to its latest version and haven't reported since, and on a decision only if there are none.

## What's only tested

- Reading mail is only tested. That covers splitting an export, skipping drafts, noticing damage, reply headers and automatic replies, telling attachments from logos and the like, recognizing copies of one mail, finding tags and numbers, and telling which tags are only quoted.
- Tests check that mail is taken in the order of its arrival, that a reply follows each mail that it answers, and that nobody else's clock changes the order of the editor's own mails. The known limits give two exceptions to the first.
- Tests check that a `[submission]` starts a new manuscript when it points to a closed one, such as one that was withdrawn, or to someone else's.
- Tests check that an invited reviewer's untagged attachment or a reviewer's `[review]` is a report, and which reason an unplaced mail gets. Roles and chains are compared with a plain model.
- The date from which a wait runs, the count of reports, and the choice between a decision and unnamed reviewers are compared with a plain model, as the editors change too.
- Tests check that `place` finds a mail's whole copy in the `--mbox` export, and refuses if there's none. Placing and dismissing are also compared with the plain models.
- Tests check what the commands print, which includes hiding dismissed mail and the example above.
- Tests check that each file that the ledger names is there as it was sent. It's only proved that the ledger is saved after the filing of its new entries has succeeded.
- Simulated crashes, power cuts and disk failures check that an import, a placing or a dismissal changes the ledger completely or not at all, that a stopped placing's files are cleared, and that commands that run at once take turns. A stopped import's files may stay, as the known limits say.

## What's checked as it runs

Each time the ledger is loaded, its steps are taken again. A file is refused if it breaks the table, has a mail imported twice, or has an author reviewing or someone else revising or withdrawing. So is one that places a mail by hand as a decision, twice, after it took a step, or though it's damaged or automatic. Who was an editor at the time isn't saved, so that isn't checked again. Nor is mail placed again, so an entry keeps its outcome when the rules for mail change.

## Finding your way in the code

[SPEC.md](SPEC.md) is the owner's brief, and [NOTES.md](NOTES.md) has the finer rules. The code is in src/, where main.stet reads the command line and folder.stet runs each command that changes the ledger.

An import reads messages in exports.stet, and parses each in mail.stet and attachments.stet. arrival.stet puts them in order, routing.stet works out where each goes, and ledger.stet records it. shelves.stet then files the attachments, and views.stet prints the result. by_hand.stet judges the `place` command, and old_ledgers.stet recognizes mail that was imported under older rules. The two files whose names end in `_spec` are only used by claims.

Each file of tests is named for its module or its subject. samples.tests makes their mail, and main.tests has the helpers that run whole commands.
