From x@y Mon Mar 02 09:00:00 2026
From: ann@u.example
To: ed@j.example
Subject: [submission] Tides
Date: Mon, 02 Mar 2026 09:00:00 +0000
Message-ID: <1@x>
MIME-Version: 1.0
Content-Type: multipart/mixed; boundary="bmixed"

--bmixed
Content-Type: text/plain

Hello.
--bmixed
Content-Type: application/pdf
Content-Disposition: attachment; filename="tides.pdf"
Content-Transfer-Encoding: base64

JVBERi0xLjQgdGlkZXMucGRm
--bmixed--

From x@y Tue Mar 03 09:00:00 2026
From: ann@u.example
To: ed@j.example
Subject: [submission] Tides
Date: Tue, 03 Mar 2026 09:00:00 +0000
Message-ID: <2@x>
MIME-Version: 1.0
Content-Type: multipart/mixed; boundary="bmixed"

--bmixed
Content-Type: text/plain

Hello.
--bmixed
Content-Type: application/pdf
Content-Disposition: attachment; filename="tides.pdf"
Content-Transfer-Encoding: base64

JVBERi0xLjQgdGlkZXMucGRm
--bmixed--

From x@y Wed Mar 04 09:00:00 2026
From: bo@u.example
To: ed@j.example
Subject: [submission] Comment on MS-0001
Date: Wed, 04 Mar 2026 09:00:00 +0000
Message-ID: <3@x>
MIME-Version: 1.0
Content-Type: multipart/mixed; boundary="bmixed"

--bmixed
Content-Type: text/plain

Hello.
--bmixed
Content-Type: application/pdf
Content-Disposition: attachment; filename="comment.pdf"
Content-Transfer-Encoding: base64

JVBERi0xLjQgY29tbWVudC5wZGY=
--bmixed--

From x@y Thu Mar 05 09:00:00 2026
From: ed@j.example
To: rae@l.example
Subject: [review] MS-0001
Date: Thu, 05 Mar 2026 09:00:00 +0000
Message-ID: <4@x>
MIME-Version: 1.0
Content-Type: text/plain

Hello.

From x@y Fri Mar 06 09:00:00 2026
From: ed@j.example
To: rae@l.example
Subject: [review] MS-0002
Date: Fri, 06 Mar 2026 09:00:00 +0000
Message-ID: <5@x>
MIME-Version: 1.0
Content-Type: text/plain

Hello.

From x@y Sat Mar 07 09:00:00 2026
From: ed@j.example
To: sam@l.example
Subject: [review] MS-0003
Date: Sat, 07 Mar 2026 09:00:00 +0000
Message-ID: <6@x>
MIME-Version: 1.0
Content-Type: text/plain

Hello.

From x@y Sun Mar 08 09:00:00 2026
From: ed@j.example
To: ann@u.example
Subject: MS-0001 and MS-0002 look the same
Date: Sun, 08 Mar 2026 09:00:00 +0000
Message-ID: <7@x>
MIME-Version: 1.0
Content-Type: text/plain

Hello.

