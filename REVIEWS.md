# Reviews

## 2027-01-07, after withdrawals were added

Tried the built program on hand-written exports: withdrawing against threads, numbers, quoted tags and placing by hand; 16 MIME layouts; odd senders and file names; the same mail twice; cut, joined, CR LF and piped exports; 600 randomly damaged ones; a cut ledger, links and a failed save; and 8 imports at once. Nothing panicked. 40,000 mails import in 3 s, and a 150 MB attachment with a thread of 1,500 in 2 s.

Below, Ann is the author. Each mail has its own Message-ID and a later time than the one before, unless it says otherwise.

### Bugs, worst first

**1. `[withdraw] MS-0002` withdraws MS-0001, for good.**
- Input: Ann sends `[submission] Tides` twice, making MS-0001 and MS-0002. The editor writes her a fresh `MS-0001 and MS-0002 look the same`, which is unplaced, and runs `place 3 correspondence MS-0001`. Ann replies to it, with the new subject `[withdraw] MS-0002`.
- Right: MS-0002 is withdrawn, or the mail is unplaced as leading to several manuscripts, as it is if she replies to her first submission. She named only the copy that's to go, as README.md tells her to, and she typed the number. NOTES.md only discounts one that a subject "only quotes".
- Got: `MS-0001  [withdraw] MS-0002  withdrawal`. MS-0002 still waits.
- The same happens to a decision. With both in review, place Ann's `Any news of MS-0001 and MS-0002?` as correspondence of MS-0001. The editor's reply to her, `[decline] MS-0002`, declines MS-0001. And if `[submission] Tides (replaces MS-0001)` is placed as the submission MS-0002, her reply `[withdraw] MS-0001` withdraws MS-0002.

**2. A tag that's only quoted after "Re:" accepts or withdraws, if the answered mail has no Message-ID.**
- Input: MS-0001 is in review, and its submission is `<s@x>`. Ann replies to that, in a mail with no Message-ID: `Re: Tides, any chance of an [accept]?`. The editor answers her with that subject. As RFC 5322 has it, the answer has `References: <s@x>` and no In-Reply-To.
- Right: correspondence, as it is if her mail has an ID, or else unplaced. README.md says "A tag that a reply only quotes does nothing", and only warns of a tag that's left at the front.
- Got: `decision to accept`.
- Likewise, if a co-author's `[withdraw] Re: Tides` has no ID, Ann's answer `Re: [withdraw] Re: Tides` withdraws the manuscript.

**3. A figure that's attached inline with a Content-ID is lost without a word, even if the mail has no HTML.**
- Input: MS-0001 is to be revised. Ann's `[revision] Re: Tides` is multipart/mixed, with plain text, `v2.pdf` and an image/tiff that has `Content-Disposition: inline; filename="fig1.tiff"` and `Content-ID: <f@x>`.
- Right: both files are filed, as they are without the Content-ID. The only images that NOTES.md leaves out are those "in an HTML body".
- Got: `revision`, with only `v2.pdf` filed.
- An invited reviewer's untagged `scan.jpg`, sent that way, is correspondence. `place 3 report 1 --mbox in.mbox` then succeeds, and files nothing.

**4. If a mail is first read with an attachment's contents left out, its whole copy is ignored.**
- Input: one export has two copies of Ann's `[submission] T`, with the same headers, and with `letter.pdf` and `p.pdf`. In the first copy `p.pdf` has no contents, as in a mailbox that hadn't downloaded it yet.
- Right: `p.pdf` is filed, or the editor is told that it's missing. The program read it, and NOTES.md allows that an empty file "may have been stripped", and says that a damaged mail's whole copy is placed.
- Got: `1 placed, 0 rejected, 0 unplaced, 1 seen before`, with only `letter.pdf` filed. The mail has had its step, so it can't be placed.
- If the file is her untagged revision's only one, the mail is correspondence, and the next day's whole copy is "seen before". `place 4 revision 1 --mbox` with that whole copy says "no manuscript is attached".

**5. A failed import can leave one author's paper in another's folder.**
- Input: in a new ledger, import five submissions from Ann, and make the saving of ledger.json fail (a limit of 500 bytes on file size stood in for a full disk). It exits with 1. Then import those five and an earlier one from Bo.
- Right: each manuscript's folder has only its own files. README.md says that an import happens "completely or not at all".
- Got: `MS-0001/` has Bo's paper and Ann's, in two `…-submission-…` folders, and MS-0002 to MS-0005 have two each. The ledger and `history` are right.

### For the owner to decide

README.md or NOTES.md gives the rule behind each of these. I saw each one, and each could hurt a user.

- **A withdrawal can go unnoticed.** Ann's fresh `MS-0001: [withdraw]` or `EXT: [withdraw] MS-0001`, or her `Re: [withdraw] Tides` to mail that wasn't exported, is correspondence, and `unplaced` doesn't list it. With a letter attached while a revision is due, it becomes version 2. README.md's section on withdrawing doesn't say that the tag goes before any colon.
- **A withdrawal can be unmeant.** Ann's reply to a co-author's `[withdraw] MS-0001` withdraws if the subject is unchanged, even if it's an out-of-office reply marked `auto-generated`. `[withdraw] Duplicate of MS-0001` withdraws the copy that she meant to keep.
- **An accepted manuscript can't be withdrawn,** though the ticket says "at any time".
- **A decision can be unmeant.** A reply to all on Bo's `ms0001.pdf`, which he copied to Ann, declines her MS-0001. A draft `[accept] MS-0001` without one of the two known marks accepts. So does a reply that leaves Ann's `[accept]` at the front, if her mail has no Message-ID.
- **A thank-you can use up the revision,** if it has a part such as `ATT00001.htm`. The real revision is then rejected.
- **Reports can be false.** Ann's `[report] MS-0001` from a second address counts. So does any reply from a reviewer that leaves `[review] MS-0001` unchanged, even a refusal. A `[review]` reminder makes someone who has reported owe again.
- **Part of a file can be filed for good,** if an export is cut just after a blank line of a mail that's only an attachment.
- **A mail can be hidden** by the one before it, if that one's `Content-Length` covers both. Nothing lists it.
- **A readable paper can count as damaged,** as with `Content-Transfer-Encoding: 8-bit`, and then it can't be placed by hand.
- **Separator lines outrank Date headers.** If a tool stamps the inbox and then the Sent folder with the time of export, a fresh revision is taken before the editor's `[revise]`, and is rejected.
