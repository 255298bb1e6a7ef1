From x@y Tue Mar 17 09:00:00 2026
To: ed@j.example
Subject: [submission] Eels
Date: Tue, 17 Mar 2026 09:00:00 +0000
Message-ID: <16@x>
MIME-Version: 1.0
Content-Type: multipart/mixed; boundary="bmixed"

--bmixed
Content-Type: text/plain

Hello.
--bmixed
Content-Type: application/pdf
Content-Disposition: attachment; filename="eels.pdf"
Content-Transfer-Encoding: base64

JVBERi0xLjQgZWVscy5wZGY=
--bmixed--

From x@y Mon Mar 16 09:00:00 2026
From: dee@u.example
To: ed@j.example
Subject: [submission] Reefs
Date: Mon, 16 Mar 2026 09:00:00 +0000
Message-ID: <15@x>
MIME-Version: 1.0
Content-Type: multipart/mixed; boundary="bmixed"

--bmixed
Content-Type: text/plain

Hello.
--bmixed
Content-Type: application/pdf
Content-Disposition: attachment; filename="reefs.pdf"
Content-Transfer-Encoding: base64

JVBERi0xLjQgcmVlZnMucGRm

From x@y Sun Mar 15 09:00:00 2026
From: dee@u.example
To: ed@j.example
Subject: Hello
Date: Sun, 15 Mar 2026 09:00:00 +0000
Message-ID: <12@x>
MIME-Version: 1.0
Content-Type: text/plain

Hello.

From x@y Sat Mar 14 09:00:00 2026
From: ed@j.example
To: sam@l.example, flo@j.example, cy@u.example
Subject: Would you read Cod?
Date: Sat, 14 Mar 2026 09:00:00 +0000
Message-ID: <13@x>
MIME-Version: 1.0
Content-Type: text/plain

Hello.

From x@y Fri Mar 13 09:00:00 2026
From: sam@l.example
To: ed@j.example
Subject: [report] MS-0009
Date: Fri, 13 Mar 2026 09:00:00 +0000
Message-ID: <12@x>
MIME-Version: 1.0
Content-Type: text/plain

Hello.

From x@y Thu Mar 12 09:00:00 2026
From: ed@j.example
To: bo@u.example
Subject: [acept] MS-0002
Date: Thu, 12 Mar 2026 09:00:00 +0000
Message-ID: <11@x>
MIME-Version: 1.0
Content-Type: text/plain

Hello.

From x@y Wed Mar 11 09:00:00 2026
From: ed@j.example
To: bo@u.example
Subject: [accept] [decline] MS-0002
Date: Wed, 11 Mar 2026 09:00:00 +0000
Message-ID: <10@x>
MIME-Version: 1.0
Content-Type: text/plain

Hello.

From x@y Tue Mar 10 09:00:00 2026
From: bo@u.example
To: ed@j.example
Subject: [withdraw] MS-0002
Date: Tue, 10 Mar 2026 09:00:00 +0000
Message-ID: <9@x>
Auto-Submitted: auto-replied
MIME-Version: 1.0
Content-Type: text/plain

Hello.

From x@y Mon Mar 09 09:00:00 2026
From: ann@u.example
To: ed@j.example
Subject: [withdraw] MS-0001
Date: Mon, 09 Mar 2026 09:00:00 +0000
Message-ID: <8@x>
MIME-Version: 1.0
Content-Type: text/plain

Hello.

From x@y Sun Mar 08 09:00:00 2026
From: ed@j.example
To: ann@u.example
Subject: [accept] Re: Tides
Date: Sun, 08 Mar 2026 09:00:00 +0000
Message-ID: <7@x>
In-Reply-To: <1@x>
References: <1@x>
MIME-Version: 1.0
Content-Type: text/plain

Hello.

From x@y Sat Mar 07 09:00:00 2026
From: flo@j.example
To: ed@j.example
Subject: [review] MS-0002
Date: Sat, 07 Mar 2026 09:00:00 +0000
Message-ID: <6@x>
MIME-Version: 1.0
Content-Type: text/plain

Hello.

From x@y Fri Mar 06 09:00:00 2026
From: rae@l.example
To: ed@j.example
Subject: Re: [review] MS-0001
Date: Fri, 06 Mar 2026 09:00:00 +0000
Message-ID: <5@x>
In-Reply-To: <4@x>
References: <4@x>
MIME-Version: 1.0
Content-Type: multipart/mixed; boundary="bmixed"

--bmixed
Content-Type: text/plain

Hello.
--bmixed
Content-Type: application/pdf
Content-Disposition: attachment; filename="my notes?.pdf"
Content-Transfer-Encoding: base64

JVBERi0xLjQgbXkgbm90ZXM/LnBkZg==
--bmixed--

From x@y Thu Mar 05 09:00:00 2026
From: ed@j.example
To: ed@j.example
Subject: [review] MS-0001
Date: Thu, 05 Mar 2026 09:00:00 +0000
Message-ID: <4@x>
MIME-Version: 1.0
Content-Type: text/plain

Hello.

From x@y Wed Mar 04 09:00:00 2026
From: cy@u.example
To: ed@j.example
Subject: [submission] Cod
Date: Wed, 04 Mar 2026 09:00:00 +0000
Message-ID: <3@x>
MIME-Version: 1.0
Content-Type: multipart/mixed; boundary="bmixed"

--bmixed
Content-Type: text/plain

Hello.
--bmixed
Content-Type: application/pdf
Content-Disposition: attachment; filename="cod.pdf"
Content-Transfer-Encoding: base64

JVBERi0xLjQgY29kLnBkZg==
--bmixed--

From x@y Tue Mar 03 09:00:00 2026
From: bo@u.example
To: ed@j.example
Subject: [submission] Kelp forests of the northern coast, and what ten winters did to them
Date: Tue, 03 Mar 2026 09:00:00 +0000
Message-ID: <2@x>
MIME-Version: 1.0
Content-Type: multipart/mixed; boundary="bmixed"

--bmixed
Content-Type: text/plain

Hello.
--bmixed
Content-Type: application/pdf
Content-Disposition: attachment; filename="kelp.pdf"
Content-Transfer-Encoding: base64

JVBERi0xLjQga2VscC5wZGY=
--bmixed--

From x@y Mon Mar 02 09:00:00 2026
From: ann@u.example
To: ed@j.example
Subject: [submission] Tides
Date: Mon, 02 Mar 2026 09:00:00 +0000
Message-ID: <1@x>
MIME-Version: 1.0
Content-Type: multipart/mixed; boundary="bmixed"

--bmixed
Content-Type: text/plain

Hello.
--bmixed
Content-Type: application/pdf
Content-Disposition: attachment; filename="tides.pdf"
Content-Transfer-Encoding: base64

JVBERi0xLjQgdGlkZXMucGRm
--bmixed--

