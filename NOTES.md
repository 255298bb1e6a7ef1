# Notes

## Open questions
- **What starts a review?** The spec names no mail for it. Either the editor's `[review]` mail or the first report does. So a decision is allowed once reviewers have been invited, even if none has reported, and a manuscript can't be declined while it's only received.
- **Where does a revision lead?** Back to in review, so the editor can decide at once or invite reviewers again.
- **Who gives out manuscript numbers?** The ledger does, in order of arrival. The editor tells the author.
- **What if a revision answers an old mail in the thread, or its file name has another number?** The thread picks the manuscript, and the revision replaces that manuscript's latest version.
- **Should a rejected mail be tried again when its turn comes?** It isn't, since mail that was seen must change nothing. It has to be sent again.
- **Can the From line be trusted?** It's taken at its word. The mail server has to keep out mail that forges the editor's address.

## Rules that must always hold
1. A manuscript only moves by a step that the table allows from its current state. No decision comes before review.
2. Nothing leaves accepted or declined.
3. Every version links to at most one earlier version of the same manuscript, and following the links never loops.
4. Running over mail that was already seen changes nothing.
5. No mail vanishes: each one is in a manuscript's history, or is listed with the reason that it couldn't be placed.
6. Only an editor decides, only the author revises, and no author reviews their own manuscript.
7. Every file that the ledger names is there, as it was sent, even after a crash.
