#!/usr/bin/env python3
"""Runs the built program, $PROGRAM, over years of mail as Python's own mail library writes it.

To try a larger inbox, pass the number of manuscripts and the bytes in each attachment.
"""
import mailbox
import os
import random
import subprocess
import sys
from email.message import EmailMessage
from pathlib import Path

MANUSCRIPTS, FILE_BYTES = map(int, sys.argv[1:]) if sys.argv[1:] else (200, 50_000)
EDITOR = "editor@journal.example"


def run(*arguments):
    command = [os.environ["PROGRAM"], *arguments]
    return subprocess.run(command, check=True, stdout=subprocess.PIPE, encoding="utf-8").stdout


def contents(name):
    return random.Random(name).randbytes(FILE_BYTES)


def send(inbox, sender, subject, answers=None, to=EDITOR, file=None, figure=None):
    mail = EmailMessage()
    mail["From"], mail["To"], mail["Subject"] = sender, to, subject
    mail["Message-ID"] = f"<{len(inbox)}@mail.example>"
    if answers:
        mail["In-Reply-To"] = answers
    mail.set_content("Hello.\nFrom now on, 12:00 in 2027 suits me.\n")
    mail.add_alternative('<p>Hello.</p><img src="cid:logo">', subtype="html")
    mail.get_payload()[1].add_related(b"logo", "image", "png", cid="<logo>")
    if file:
        mail.add_attachment(contents(file), "application", "pdf", filename=file)
    if figure:
        inline = dict(filename=figure, disposition="inline", cid=f"<{figure}>")
        mail.add_attachment(contents(figure), "image", "tiff", **inline)
    inbox.add(mail)
    return mail["Message-ID"]


def snapshot():
    return {path: path.stat().st_mtime_ns for path in Path("manuscripts").rglob("*") if path.is_file()}


inbox = mailbox.mbox("inbox.mbox")
expected_files = {}
for number in range(1, MANUSCRIPTS + 1):
    label, author = f"MS-{number:04}", f"author{number}@uni.example"
    files = [f"Gezeiten_über_{number}.pdf", f"r{number}.pdf", f"{label}.pdf", f"f{number}.tiff"]
    expected_files[label] = files
    title = f"Über die Gezeiten, {number}. Teil, mit einem Titel, der in keine Zeile passt"
    submission = send(inbox, f"Zoë <{author}>", f"[submission] {title}", file=files[0])
    send(inbox, EDITOR, f"[accept] Re: {title}", submission, to=author)  # It's too early.
    invitation = send(inbox, EDITOR, f"[review] {label}", to="rae@lab.example")
    send(inbox, "rae@lab.example", f"Re: [review] {label}", invitation, file=files[1])
    decision = send(inbox, EDITOR, f"Re: [revise] {title}", submission, to=author)
    send(inbox, author, f"Re: [revise] {title}", decision)  # It has only the logo.
    thread = decision if number % 2 else None
    revision = send(inbox, author, "Revised", thread, file=files[2], figure=files[3])
    if number < MANUSCRIPTS:
        send(inbox, EDITOR, "[decline] Re: Revised", revision, to=author)
inbox.close()

run("editors", EDITOR)
placed = 7 * MANUSCRIPTS - 1
summary = run("import", "inbox.mbox").splitlines()[-1]
assert summary == f"{placed} placed, {MANUSCRIPTS} rejected, 0 unplaced, 0 seen before", summary

before = snapshot()
assert len(before) == 4 * MANUSCRIPTS + 1
again = run("import", "inbox.mbox")
assert again == f"0 placed, 0 rejected, 0 unplaced, {placed + MANUSCRIPTS} seen before\n", again
assert snapshot() == before

for label in ["MS-0001", "MS-0002", f"MS-{MANUSCRIPTS:04}"]:
    history = run("history", label)
    assert "version 2, replaces version 1" in history, history
    filed = [Path(line).read_bytes() for line in history.split("FILES\n")[1].splitlines()]
    assert filed == [contents(name) for name in expected_files[label]], history

[wait] = run("waiting").splitlines()[1:]
assert wait.split()[:2] == ["editor", "decision"] and f"MS-{MANUSCRIPTS:04}" in wait, wait
assert len(run("unplaced").splitlines()) == 1 + MANUSCRIPTS

early = [str(number) for number in range(2, 8 * MANUSCRIPTS, 8)]
assert run("dismiss", *early) == f"Dismissed: {', '.join(early)}\n"
assert run("unplaced") == "Every mail was placed or dismissed.\n"

# To place this mail, the whole export has to be read.
inbox = mailbox.mbox("inbox.mbox")
send(inbox, "bo@uni.example", "My paper", file="untagged.pdf")
last = str(len(inbox))
inbox.close()
run("import", "inbox.mbox")
assert run("place", last, "submission", "--mbox", "inbox.mbox").endswith("submission, by hand\n")
history = run("history", str(MANUSCRIPTS + 1))
assert Path(history.splitlines()[-1]).read_bytes() == contents("untagged.pdf"), history
assert len(run("unplaced", "--all").splitlines()) == 1 + MANUSCRIPTS

# Each author submits again and withdraws that, and Bo asks in plain words.
waiting = run("waiting").splitlines()
inbox = mailbox.mbox("inbox.mbox")
for number in range(1, MANUSCRIPTS + 1):
    author = f"author{number}@uni.example"
    submission = send(inbox, author, "[submission] Again", file="again.pdf")
    send(inbox, author, "Re: [withdraw] Again", submission)
send(inbox, "bo@uni.example", "Please take my paper out", file="letter.pdf")
last = str(len(inbox))
inbox.close()
assert run("import", "inbox.mbox").count("  withdrawal\n") == MANUSCRIPTS
assert run("waiting").splitlines() == waiting

run("place", last, "withdrawal", str(MANUSCRIPTS + 1), "--mbox", "inbox.mbox")
history = run("history", str(MANUSCRIPTS + 1))
assert "State    withdrawn" in history, history
assert Path(history.splitlines()[-1]).read_bytes() == contents("letter.pdf"), history
assert len(run("waiting").splitlines()) == len(waiting) - 1
