# Reviews

Bugs 1, 3, 6, 8 and 9 below have been fixed since, and an author's unchanged reply to someone else's `[withdraw]` no longer withdraws. Bugs 2, 4, 5, 7, 10 and 11 are still open.

## 2027-01-07, after withdrawals were added

Tried the built program on hand-written exports: withdrawing against threads, numbers, quoted tags and placing by hand; 16 MIME layouts; odd senders and file names; the same mail twice; cut, joined, CR LF and piped exports; 600 randomly damaged ones; a cut ledger, links and a failed save; and 8 imports at once. Nothing panicked. 40,000 mails import in 3 s, and a 150 MB attachment with a thread of 1,500 in 2 s.

Below, Ann is the author. Each mail has its own Message-ID and a later time than the one before, unless it says otherwise.

### Bugs, worst first

**1. `[withdraw] MS-0002` withdraws MS-0001, for good.**
- Input: Ann sends `[submission] Tides` twice, making MS-0001 and MS-0002. The editor writes her a fresh `MS-0001 and MS-0002 look the same`, which is unplaced, and runs `place 3 correspondence MS-0001`. Ann replies to it, with the new subject `[withdraw] MS-0002`.
- Right: MS-0002 is withdrawn, or the mail is unplaced as leading to several manuscripts, as it is if she replies to her first submission. She named only the copy that's to go, as README.md tells her to, and she typed the number. NOTES.md only discounts one that a subject "only quotes".
- Got: `MS-0001  [withdraw] MS-0002  withdrawal`. MS-0002 still waits.
- The same happens to a decision. With both in review, place Ann's `Any news of MS-0001 and MS-0002?` as correspondence of MS-0001. The editor's reply to her, `[decline] MS-0002`, declines MS-0001. And if `[submission] Tides (replaces MS-0001)` is placed as the submission MS-0002, her reply `[withdraw] MS-0001` withdraws MS-0002.

**2. A tag that's only quoted after "Re:" accepts or withdraws, if the answered mail has no Message-ID.**
- Input: MS-0001 is in review, and its submission is `<s@x>`. Ann replies to that, in a mail with no Message-ID: `Re: Tides, any chance of an [accept]?`. The editor answers her with that subject. As RFC 5322 has it, the answer has `References: <s@x>` and no In-Reply-To.
- Right: correspondence, as it is if her mail has an ID, or else unplaced. README.md says "A tag that a reply only quotes does nothing", and only warns of a tag that's left at the front.
- Got: `decision to accept`.
- Likewise, if a co-author's `[withdraw] Re: Tides` has no ID, Ann's answer `Re: [withdraw] Re: Tides` withdraws the manuscript.

**3. A figure that's attached inline with a Content-ID is lost without a word, even if the mail has no HTML.**
- Input: MS-0001 is to be revised. Ann's `[revision] Re: Tides` is multipart/mixed, with plain text, `v2.pdf` and an image/tiff that has `Content-Disposition: inline; filename="fig1.tiff"` and `Content-ID: <f@x>`.
- Right: both files are filed, as they are without the Content-ID. The only images that NOTES.md leaves out are those "in an HTML body".
- Got: `revision`, with only `v2.pdf` filed.
- An invited reviewer's untagged `scan.jpg`, sent that way, is correspondence. `place 3 report 1 --mbox in.mbox` then succeeds, and files nothing.

**4. If a mail is first read with an attachment's contents left out, its whole copy is ignored.**
- Input: one export has two copies of Ann's `[submission] T`, with the same headers, and with `letter.pdf` and `p.pdf`. In the first copy `p.pdf` has no contents, as in a mailbox that hadn't downloaded it yet.
- Right: `p.pdf` is filed, or the editor is told that it's missing. The program read it, and NOTES.md allows that an empty file "may have been stripped", and says that a damaged mail's whole copy is placed.
- Got: `1 placed, 0 rejected, 0 unplaced, 1 seen before`, with only `letter.pdf` filed. The mail has had its step, so it can't be placed.
- If the file is her untagged revision's only one, the mail is correspondence, and the next day's whole copy is "seen before". `place 4 revision 1 --mbox` with that whole copy says "no manuscript is attached".

**5. A failed import can leave one author's paper in another's folder.**
- Input: in a new ledger, import five submissions from Ann, and make the saving of ledger.json fail (a limit of 500 bytes on file size stood in for a full disk). It exits with 1. Then import those five and an earlier one from Bo.
- Right: each manuscript's folder has only its own files. README.md says that an import happens "completely or not at all".
- Got: `MS-0001/` has Bo's paper and Ann's, in two `…-submission-…` folders, and MS-0002 to MS-0005 have two each. The ledger and `history` are right.

### For the owner to decide

README.md or NOTES.md gives the rule behind each of these. I saw each one, and each could hurt a user.

- **A withdrawal can go unnoticed.** Ann's fresh `MS-0001: [withdraw]` or `EXT: [withdraw] MS-0001`, or her `Re: [withdraw] Tides` to mail that wasn't exported, is correspondence, and `unplaced` doesn't list it. With a letter attached while a revision is due, it becomes version 2. README.md's section on withdrawing doesn't say that the tag goes before any colon.
- **A withdrawal can be unmeant.** Ann's reply to a co-author's `[withdraw] MS-0001` withdraws if the subject is unchanged, even if it's an out-of-office reply marked `auto-generated`. `[withdraw] Duplicate of MS-0001` withdraws the copy that she meant to keep.
- **An accepted manuscript can't be withdrawn,** though the ticket says "at any time".
- **A decision can be unmeant.** A reply to all on Bo's `ms0001.pdf`, which he copied to Ann, declines her MS-0001. A draft `[accept] MS-0001` without one of the two known marks accepts. So does a reply that leaves Ann's `[accept]` at the front, if her mail has no Message-ID.
- **A thank-you can use up the revision,** if it has a part such as `ATT00001.htm`. The real revision is then rejected.
- **Reports can be false.** Ann's `[report] MS-0001` from a second address counts. So does any reply from a reviewer that leaves `[review] MS-0001` unchanged, even a refusal. A `[review]` reminder makes someone who has reported owe again.
- **Part of a file can be filed for good,** if an export is cut just after a blank line of a mail that's only an attachment.
- **A mail can be hidden** by the one before it, if that one's `Content-Length` covers both. Nothing lists it.
- **A readable paper can count as damaged,** as with `Content-Transfer-Encoding: 8-bit`, and then it can't be placed by hand.
- **Separator lines outrank Date headers.** If a tool stamps the inbox and then the Sent folder with the time of export, a fresh revision is taken before the editor's `[revise]`, and is rejected.

## 2027-01-07, a second look at the same code

Looked where the review above didn't: files whose type misleads, wrong and odd dates, replies to several mails, refolded headers, draft marks, file names in `history`, and odd command lines. The code hasn't changed, so the bugs above are still open. These are numbered on from them, and Ann is again the author.

Found nothing in these: 150 random inboxes gave the same ledger whether imported at once or in three overlapping, reordered exports. After 450 kills of `place` at random moments, the next import left it done or undone, with at most a hidden temporary file. 10,000 manuscripts import in 4 s, and the other commands then take under 1 s, as does a mail with 5,000 files. The only slow input was one that no journal would have: 5,000 decisions that answer 5,000 mails with one Message-ID took 82 s.

### Bugs, worst first

**6. A paper's data file is lost without a word if it's labeled as an address card, a calendar or a signature.**
- Input: Ann's `[submission] T` has `p.pdf` and `variants.vcf`, both marked `Content-Disposition: attachment`. The second is genetic data that begins `##fileformat=VCFv4.2`. Its type is `text/vcard`, which is what a program that goes by the extension gives it, as Python's `mimetypes` does.
- Right: both are filed, as they are if the type is `application/octet-stream`. NOTES.md leaves out address cards, and this isn't one.
- Got: `submission`, with only `p.pdf` filed, and `Every mail was placed.` If it's a revision's only file, both `import` and `place … --mbox` say "no manuscript is attached".
- Likewise for a depth grid `depth.asc` sent as `application/pgp-signature`, and a microscope's `cells.ics` sent as `text/calendar`.

**7. One misdated reply reorders other people's well-dated mail, and can turn an accepted manuscript into a withdrawn one.**
- Input: one export, whose separator lines have no times. MS-0001 is submitted on 1 January and sent for review on the 2nd. The editor accepts it on the 4th. Ann sends a fresh `[withdraw] MS-0001` on the 6th. Bo replies to her, from a slow clock that says the 3rd.
- Right: accepted, with the withdrawal rejected, as it is without Bo's mail. NOTES.md says that mail is taken in order of time and that a reply follows what it answers. So only Bo's mail should move.
- Got: the mail of the 6th is taken before that of the 4th. The manuscript is withdrawn for good, and the editor's mail is `rejected: no decision to accept in the state "withdrawn"`.
- With `[revise]` on the 4th, a fresh `MS-0001.pdf` from Ann on the 6th and the same reply, her revision is rejected, and so is an `[accept]` on the 8th.
- The withdrawal also jumps the decision if the wrong time is on Bo's separator line.

**8. A quoted tag accepts, if In-Reply-To has something else before the mail that's quoted.** Unlike in bug 2, every mail has a Message-ID and is in the ledger.
- Input: MS-0001 is in review. In its thread, Ann sends `<a@x>`, `Re: Tides`, and then `<b@x>`, `Re: Tides, any chance of an [accept]?`. The editor answers both in one mail to her, with the second subject and `In-Reply-To: <a@x> <b@x>`, as RFC 5322 allows.
- Right: correspondence, as it is with the IDs the other way round, or else unplaced. README.md says "A tag that a reply only quotes does nothing".
- Got: `decision to accept`.
- Ann can also plant the tag. She sends `[accept] Tides?` as `<b@x>`, and the editor's program replies with that subject and the old form `In-Reply-To: Message from Ann <ann@u.example> of "Mon, 4 Jan 2027" <b@x>`. That accepts too. README.md calls it proved that it can't, if the ledger has her mail "and the reply gives its Message-ID".

**9. A logo in the HTML body becomes the revision, or a report.**
- Input: MS-0001 is to be revised. Ann's untagged thank-you is multipart/related. Its HTML has `<v:imagedata src="cid:w@x"/>`, and the other part is that picture: `image001.wmz`, inline, `application/x-ms-wmz`, with `Content-ID: <w@x>`. Her `[revision]` with `v2.pdf` comes the next day.
- Right: correspondence, and then the revision. NOTES.md says that "images in an HTML body aren't attachments".
- Got: the logo is version 2, for good. The real revision is rejected, and `place` refuses it too. An invited reviewer's "Will do" with that logo is a report, and `waiting` then asks the editor for a decision.
- These also became version 2, though the same line of NOTES.md rules each out:
  - `logo.png`, marked as an attachment, with `Content-ID: <logo@x>` and linked as `cid:logo%40x` (`cid:logo@x` works)
  - a linked inline picture with no name, sent as `application/octet-stream`
  - a binary `key.gpg` as `application/pgp-keys`, and `smime.p7s` as `application/octet-stream`
  - `invite.ics` as `application/ics` with a byte order mark, and an `application/rtf` alternative of the body

**10. A mail that was seen is new again if its subject is folded with a tab in one copy and a space in the other.**
- Input: import Ann's `[submission] Tides and more`, folded before "more" with a tab. Then import the same mail, folded there with a space.
- Right: `1 seen before`. SPEC.md says that mail that was already seen leaves the ledger unchanged, and the two subjects read the same.
- Got: a new mail, `unplaced: it has the Message-ID of a different mail`, which `place` will make into MS-0002. With no Message-ID, the import makes MS-0002 by itself.
- If the inbox's and the Sent folder's copies of a `[review]` differ in that way, the Bcc reviewer isn't invited, and their untagged report is unplaced.
- Even with one copy, `import` prints the subject as `Tides and�more`.

**11. A Date whose zone is missing or is a name such as IST counts as no date.**
- Input: a newest-first export with no times on its separator lines. It has `[revise]` on 3 January, Ann's revision in reply with `Date: Wed, 6 Jan 2027 10:00:00 IST`, and `[accept] MS-0001` on the 8th.
- Right: accepted, as it is with `+0530`. NOTES.md orders such mail by its Date header, and the 6th is before the 8th in any zone.
- Got: the revision's date is `-`, it's taken last, and the accept is `rejected: no decision to accept in the state "revise"`.

### For the owner to decide

README.md or NOTES.md gives the rule behind each of these. I saw each one, and each could hurt a user.

- **Received mail can be skipped as a draft,** and then no list shows it and it can't be placed. Only a count says "skipped as unsent". That happened to submissions with `X-Status: RT`, `X-Status: NOT SPAM`, an `X-IMAP` header, or the single Gmail label `"Papers, Draft, 2027"`. From memory, KMail writes that T for "has an attachment", which would skip every submission. I couldn't check that here.
- **An editor's invitation can count as a report, for good.** `[review] MS-0001` from an address that isn't listed does, and `waiting` then asks for a decision. `editors` takes `ed@j.example;ed2@j.example` or `mailto:e@x` as one address without complaint, which leads to the same.
- **A number that's nearly right is ignored.** Ann's `[withdraw] MS–0002`, with an en dash, in the thread of MS-0001 withdraws MS-0001.
- **A new paper can become the revision of another.** Ann's fresh `[submission] Waves: a sequel to MS-0001` does while MS-0001 is to be revised.
- **A late report on version 1 settles what's owed on version 2,** though it replies to the first invitation.
- **A mistyped decision can pass as correspondence,** as `[accept Re: Tides` and `【accept】 Re: Tides` do, and `unplaced` doesn't list it.
- **A list that rewrites From lets an author decide.** If Ann's `[accept] MS-0001?` arrives from `"Ann via Journal"` at the inbox's own address, it accepts. README.md says to list that address as an editor's.
- **A label on the inbox's copy loses the Bcc reviewers.** If `[EXT] [review] MS-0001` is taken first, the Sent folder's copy is unplaced, and the manuscript waits on unnamed reviewers.
- **Only ASCII letters ignore case in an address.** `émile@u.example` can report on the paper of `Émile@u.example`, and a decision to him is unplaced.
