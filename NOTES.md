# Notes

## Open questions
- Should an author be able to withdraw a manuscript that's accepted or declined? The ticket says "at any time", but SPEC.md says that nothing leaves those states. For now rule 2 holds, and the withdrawal is rejected.
- Should a `[withdraw]` mail that an earlier release took for a revision, because of its attachment, be placeable as a withdrawal? For now rule 10 holds, and it's refused. The editor can place a note of their own for the author instead.
- Should an export be whole for `place` if a file that the ledger lists for the mail is empty in it? For now it's refused, since that file may have been stripped. But early releases listed files that were sent empty, and such a mail can only be dismissed or sent again.
- Should `place` insist on an export for mail that an earlier release listed without attachments? Rule 16 says so, since it may have an inline picture, but mail without attachments has never needed one. For now it doesn't, and without the export that picture isn't filed.

## Rules that must always hold
1. A manuscript only moves by a step that the table allows from its current state. No decision comes before review.
2. Nothing leaves accepted or declined.
3. Every version links to at most one earlier version of the same manuscript, and following the links never loops.
4. Running over mail that was already seen changes nothing, so it never repeats or undoes what was done by hand.
5. No mail vanishes: each one is in a manuscript's history, or `unplaced --all` lists it with the reason that it couldn't be placed.
6. Only an editor's mail decides, and never by hand. Only the author revises, or a mail that's placed by hand for them. No author reviews their own manuscript, whomever their mail is placed for.
7. Every file that the ledger names is there, as it was sent, even after a crash.
8. A decision only moves a manuscript if it's addressed to that manuscript's author, or is a fresh mail that names it before any colon.
9. No new version or report is made by an empty file, or by an untagged mail's `winmail.dat`, `smime.p7m` or other doubtful attachments alone, unless the editor places that mail by hand.
10. No mail takes more than one step, or is placed by hand twice.
11. A mail's number never changes, and only new mail gets one.
12. Each `place` or `dismiss` happens completely, files included, or not at all, even in a crash.
13. Only the author's mail, or mail that the editor places for the author, withdraws a manuscript.
14. A withdrawn manuscript waits on nobody and never moves again. It keeps its number, history, versions and files.
15. No mail decides on or withdraws one manuscript while its subject names another that's in the ledger, unless the editor places it by hand.
16. A file that a sender attached is filed with its mail's step, and a logo never takes a step. README.md says how they're told apart, and a tag or the editor settles a doubtful one.
17. Mail that's already imported keeps its result, and is still seen before, when the rules for mail change.

## Other rules
- The ledger gives out manuscript numbers, in order of arrival. The editor tells the author.
- Either the editor's `[review]` or the first report starts a review. So a decision is allowed once reviewers have been invited, even if none has reported, and a manuscript can't be declined while it's only received.
- A revision leads back to in review, so the editor can decide at once or invite reviewers again. It replaces the latest version of its thread's manuscript, even if it answers an old mail or its file name has another number.
- A rejected mail isn't tried again when its turn comes. It has to be sent again or, unless it's a decision, placed by hand.
- The From line is taken at its word. The mail server has to keep out mail that forges the editor's address.
- An import takes mail in the order of the times on the mbox separator lines, or of the Date header where there's none. Ties keep the export's order, and a reply follows the first whole mail with each Message-ID that it directly answers. A reply that's dated before an editor's mail in its thread is taken just after that mail. Dates are shown in UTC.
- Two copies are the same mail if their Message-ID, sender, date, subject and attachment names agree. The names of inline images, and of files that are typed as cards, calendar entries or signatures, don't count. With a Message-ID the contents don't count, since exports may encode them differently. With none, the thread, recipients and body count too. A mail has the recipients of all its copies in the import that first has it.
- A different mail with a used Message-ID is unplaced. If its sender or subject differs, apart from labels such as `[EXT]`, a later reply to that ID counts as answering a mail that isn't in the ledger.
- A mail that's cut short or has a garbled attachment is unplaced. A whole copy in a later export is placed as new mail, and the damaged one stays listed. A copy in which only a file whose name doesn't count is garbled is seen before if the ledger has the whole one. A cut isn't noticed in the text of a mail that has no attachment, or just after a blank line of a mail that's only an attachment, and then the part that was filed stays. A cut in a separator line can make the mail before it count twice, if that has no Message-ID.
- A `Content-Length` header is trusted if it ends where a mail does, as Mutt's and Dovecot's files need. In other files, a sender who guesses the next mail's exact size can hide it.
- A draft that's marked by `X-Status: T` or Gmail's English labels is skipped and counted, and isn't recorded. A draft with any other mark takes effect, as does mail that's flagged as deleted.
- Addresses and tags ignore case. `[accepted]`, `[declined]`, `[reject]`, `[rejected]`, `[revised]`, `[withdrawn]` and `[withdrawal]` also work, and a reviewer's `[review]` is a report.
- A reply directly answers every mail that its In-Reply-To names, in any order, or if that names none, the last in its References. An address in angle brackets there counts as a mail that isn't in the ledger. Threads and numbers go by the order of the IDs.
- A tag counts if it's before the subject's first colon, or if the ledger has all the mail that's directly answered, and none of it has the tag in that spelling. No tag counts in an automatic reply.
- An editor's mail is unplaced if its decision's tag would count, but it directly answers a non-editor's mail that has the same tag, in any spelling, before its first colon. That goes for every mail in the ledger with the answered Message-ID, even a damaged one or one that borrowed it. The author's `[withdraw]` is unplaced in the same way if that mail is anyone else's, even an editor's or one that was placed for the author.
- An editor's decision counts only if the author is in its To, Cc or Bcc, or if it has no reply headers and its subject gives the number before any colon. Any other is unplaced under its manuscript, whatever the state. A blank In-Reply-To or References line isn't a reply header, but one that gives no readable ID is.
- A mail with several tags is unplaced. So is an editor's untagged mail with a word in brackets that no directly answered mail in the ledger has, since it may be a mistyped decision.
- A number in a mail is `MS` and four digits or more, with an optional `-`, `_` or space between. A mail that leads to two manuscripts is unplaced, unless it's a new submission. A number that a reply's subject only quotes doesn't count, except for rule 15. If the answered mail isn't in the ledger and the thread leads nowhere, the subject's numbers count as in a fresh mail, except that one after the first colon never carries an editor's decision.
- Mail that rule 15 stops is unplaced under no manuscript, as leading to several, whatever the state. Mail that wouldn't have decided or withdrawn anyway keeps its own reason.
- A `[submission]` that leads to its sender's own open manuscript is a revision, or is unplaced if it has a second number too. If that manuscript is accepted, declined or withdrawn, it's a new one.
- An editor can't submit, though their mail can be placed as someone else's submission. An author who becomes an editor stays only the author of their own manuscript.
- Anyone but the author and the editors may send a tagged report, invited or not, since reviewers may write from another address. A stranger's report starts the review too. A report counts toward the latest version.
- A manuscript in review waits on each reviewer who was invited to its latest version, until a report comes from that address or is placed for it. When no report is owed, it waits on the editor, or on unnamed reviewers if its last step was an invitation that showed none.
- A new `[review]` makes a reviewer who has reported owe another report, so a reminder should go only to those who are late. An invitation can't be withdrawn, so `waiting` lists a reviewer who declined until the decision, or until the author withdraws.
- Empty files, signatures, PGP keys, address cards, calendar entries, other versions of the body and pictures that an HTML body shows aren't attachments. Any file whose name ends in `.p7s` is a signature. An RTF part is a version of the body if it's one of the body's alternatives, has no name and isn't marked as an attachment. A mail that's nothing but an empty file, with no other part, counts as cut short.
- The author's or an invited reviewer's untagged mail is unplaced under its manuscript, whatever the state, if it has only inline pictures, or files named `winmail.dat` or `smime.p7m`, in capitals or not. With a tag, or beside another attachment, those count and are filed, in the mail's order. A picture is inline if it has a Content-ID and isn't marked as an attachment.
- A file that's typed as an address card, a calendar entry or a signature, but doesn't begin as one, is treated as an inline picture is. That needs a name with an ending, such as `variants.vcf`, and without the word "signature".
- Any other attachment from the author is their revision once one is asked for, even an image with no Content-ID. If it wasn't the revision, the real one is then rejected.
- An automatic reply is a read receipt, or a mail that's marked `Auto-Submitted: auto-replied`. One that's marked `auto-generated` isn't, since an editor's mail from a help desk can have that mark.
- A withdrawal needs no attachment. Any that it has is filed under the name `withdrawal`, and makes no version, even if a revision was asked for.
- A title is shown without its tags, so one that has `[withdrawal]` in brackets loses that word, even if it was submitted before that was a tag.
- Attachments are filed only for a mail that took a step or was placed by hand, each with a number in front of its name and with unsafe characters replaced.
- Changing the editors affects only new mail, and mail that's placed by hand afterward.
- A mail with no clear sender needs `--for` in every role, even as correspondence.
- An invitation that's placed by hand invites the recipients that the ledger saved, apart from the present editors and the author.
- `place` files the first whole copy in the export, and doesn't open the export for a mail without attachments. If an early release took a logo or the like for an attachment, that's left out now.
- Earlier releases listed no inline images or mistyped files, so for their mail `place` reads any export that's named, and files those too. If the ledger lists no file and no copy is found, the mail is placed without any.
- A later reply goes by the nearest mail in its thread that's in the ledger. If that one led to no manuscript, and a mail further up has been placed by hand since, the reply follows the nearest such mail.
- Placing a mail by hand doesn't clear a Message-ID that different mails share. Among copies with the same sender and subject, replies follow the first that took a step or was placed by hand.
- If a crash stops `place` after it has filed the attachments, they stay, unnamed by the ledger, until the next command that changes the ledger removes them.
- Mail that's dismissed already isn't listed, so dismissing it again is refused.
