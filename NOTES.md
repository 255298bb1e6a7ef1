# Notes

## Rules that must always hold
The known limits in README.md say where the program falls short of rules 4, 5 and 9.

1. A manuscript only moves by a step that the table allows from its current state. No decision comes before review.
2. Nothing leaves accepted, declined or withdrawn, so an accepted or declined manuscript can't be withdrawn. A withdrawn one waits on nobody, and keeps its number, history, versions and files.
3. Every version links to at most one earlier version of the same manuscript, and following the links never loops.
4. Running over mail that was already seen changes nothing, even what was done by hand. That mail keeps its result, and is still seen before, when the rules for mail change.
5. No mail vanishes: each one is in a manuscript's history, or `unplaced --all` lists it with the reason that it couldn't be placed. Only new mail gets a number, and that never changes.
6. No mail takes more than one step, or is placed by hand twice. So a `[withdraw]` that an earlier release took for a revision can't be placed as a withdrawal.
7. Only an editor's mail decides, and never by hand. Only the author's mail, or mail that the editor places for the author, revises or withdraws. No author reviews their own manuscript, whomever their mail is placed for.
8. A decision only moves a manuscript if it's addressed to that manuscript's author, or is a fresh mail that names it before any colon. No mail decides on or withdraws one manuscript while its subject names another that's in the ledger, unless the editor places it by hand.
9. A file that a sender attached is filed with its mail's step. An empty file or a logo never makes a version or a report, and doubtful attachments alone only do with a tag or by hand. README.md says how they're told apart. The one exception is mail that an earlier release listed without attachments: `place` doesn't insist on an export for it, and without one its pictures aren't filed.
10. Even after a crash, every file that the ledger names is there as it was sent, and each `place` or `dismiss` has happened completely, files included, or not at all.

## Other rules
These are the rules that neither SPEC.md nor README.md gives. README.md's known limits have exceptions to those on order, copies and quoted tags.

### Reading an export
- An import takes mail in the order of the times on the mbox separator lines, or of the Date header where there's none. Ties keep the export's order. Dates are shown in UTC.
- A reply follows the first whole mail with each Message-ID that it directly answers. A reply that's dated before an editor's mail in its thread is taken just after that mail.
- Two copies are the same mail if their Message-ID, sender, date, subject and attachment names agree. The names of inline images, and of files that are typed as cards, calendar entries or signatures, don't count. With a Message-ID the contents don't count, since exports may encode them differently. With none, the thread, recipients and body count too. A mail has the recipients of all its copies in the import that first has it.
- A mail is damaged if it's cut short, has a garbled attachment, or is nothing but an empty file. It's unplaced, and stays listed when a whole copy in a later export is placed as new mail. A copy in which only a file whose name doesn't count is garbled is seen before if the ledger has the whole one.
- A cut isn't noticed in the text of a mail that has no attachment, or just after a blank line of a mail that's only an attachment, and then the part that was filed stays. A cut in a separator line can make the mail before it count twice, if that has no Message-ID.
- A `Content-Length` header is trusted if it ends where a mail does, as Mutt's and Dovecot's files need. In other files, a sender who guesses the next mail's exact size can hide it.
- An automatic reply is a read receipt, or a mail that's marked `Auto-Submitted: auto-replied`. One that's marked `auto-generated` isn't, since an editor's mail from a help desk can have that mark.

### Threads and numbers
- The ledger gives out manuscript numbers in order of arrival. In a mail, a number is `MS` and four digits or more, with an optional `-`, `_` or space between. A mail that leads to two manuscripts is unplaced, unless it's a new submission.
- A reply directly answers every mail that its In-Reply-To names, in any order, or if that names none, the last in its References. An address in angle brackets there counts as a mail that isn't in the ledger. A blank In-Reply-To or References line doesn't make a mail a reply, but one that gives no readable ID does.
- A reply goes by the nearest mail in its thread that's in the ledger, in the order of the IDs. If that one led to no manuscript, and a mail further up has been placed by hand since, the reply follows the nearest such mail.
- A different mail with a used Message-ID is unplaced. If its sender or subject differs, apart from labels such as `[EXT]`, that ID is shared: a later reply to it counts as answering a mail that isn't in the ledger, even once either is placed by hand. Otherwise replies follow the first copy that took a step or was placed by hand.

### Tags
- Addresses and tags ignore case. `[accepted]`, `[declined]`, `[reject]`, `[rejected]` and `[revised]` also work, and a reviewer's `[review]` is a report. A title is shown without any word in brackets that's a tag today.
- A tag counts if it's before the subject's first colon, or if it's in a reply, the ledger has all the mail that's directly answered, and none of it has the tag in that spelling. No tag counts in an automatic reply.
- A mail with several tags is unplaced. So is an editor's untagged mail with a word in brackets that no directly answered mail in the ledger has, since it may be a mistyped decision.
- The checks for a decision or a `[withdraw]` that repeats someone else's tag cover any spelling, and every mail in the ledger with the answered Message-ID, even a damaged one, one that borrowed it, or one that was placed for the author.
- A decision or a withdrawal that may be unmeant is unplaced whatever the state. If it's only stopped because it names another manuscript, it's under no manuscript, as leading to several. Otherwise it's under its own.

### Steps
- A rejected mail isn't tried again when its turn comes. It has to be sent again or, unless it's a decision, placed by hand.
- A revision replaces the latest version of its thread's manuscript, even if it answers an old mail or its file name has another number.
- A `[submission]` that leads to its sender's own open manuscript is a revision, or is unplaced if it has a second number too.
- An editor can't submit, though their mail can be placed as someone else's submission. An author who becomes an editor stays only the author of their own manuscript. Changing the editors affects only new mail, and mail that's placed by hand afterward.
- Anyone but the author and the editors may send a tagged report, invited or not, since reviewers may write from another address. It starts the review as any report does, and counts toward the latest version.
- A reviewer owes a report until one comes from that address or is placed for it. When none is owed, the manuscript waits on unnamed reviewers if its last step was an invitation that showed none.
- A new `[review]` makes a reviewer who has reported owe another report, so a reminder should go only to those who are late. An invitation can't be withdrawn, so `waiting` lists a reviewer who declined until the decision, or until the author withdraws.

### Attachments
- Any file whose name ends in `.p7s` is a signature. An RTF part is a version of the body if it's one of the body's alternatives, has no name and isn't marked as an attachment.
- `winmail.dat` and `smime.p7m` are doubtful in capitals too. A file that's typed as a card, a calendar entry or a signature is only doubtful, and not left out, if it doesn't begin as one, and its name has an ending and lacks the word "signature". A mail that's unplaced for its doubtful attachments is under its manuscript, whatever the state.
- Any attachment from the author that isn't doubtful is their revision once one is asked for, even an image with no Content-ID. If it wasn't the revision, the real one is then rejected.
- Attachments are filed only for a mail that took a step or was placed by hand, in the mail's order, each with a number in front of its name and with unsafe characters replaced.

### By hand
- A mail with no clear sender needs `--for` in every role, even as correspondence.
- An invitation that's placed by hand invites the recipients that the ledger saved, apart from the present editors and the author.
- `place` files the first whole copy in the export, and doesn't open the export for a mail that's known to have no attachments. A copy isn't whole if a file that the ledger lists is empty in it, since that file may have been stripped.
- If a crash stops `place` after it has filed the attachments, they stay, unnamed by the ledger, until the next command that changes the ledger removes them.
- Mail that's dismissed already isn't listed, so dismissing it again is refused.

### Mail that an earlier release imported
- Early releases listed files that were sent empty. No copy of such a mail is whole, so it can only be dismissed or sent again.
- If an early release took a logo or the like for an attachment, `place` leaves that out.
- If the ledger lists no file for such a mail and the export that's named has no copy of it, it's placed without any.
