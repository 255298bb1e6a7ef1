From x Mon Mar 02 09:00:00 2026
From: ann@u.example
Subject: [submission] Tides
Date: Mon, 02 Mar 2026 09:00:00 +0000
Message-ID: <1@x>
To: ed@j.example
MIME-Version: 1.0
Content-Type: multipart/mixed; boundary="===============0432419905470928905=="

--===============0432419905470928905==
Content-Type: text/plain; charset="utf-8"
Content-Transfer-Encoding: 7bit

Hello.

--===============0432419905470928905==
Content-Type: application/pdf
Content-Transfer-Encoding: base64
Content-Disposition: attachment; filename="tides.pdf"
MIME-Version: 1.0

MSB0aWRlcy5wZGY=

--===============0432419905470928905==--

From x Tue Mar 03 09:00:00 2026
From: bo@u.example
Subject: [submission] Kelp
Date: Tue, 03 Mar 2026 09:00:00 +0000
Message-ID: <2@x>
To: ed@j.example
MIME-Version: 1.0
Content-Type: multipart/mixed; boundary="===============4840014616459683022=="

--===============4840014616459683022==
Content-Type: text/plain; charset="utf-8"
Content-Transfer-Encoding: 7bit

Hello.

--===============4840014616459683022==
Content-Type: application/pdf
Content-Transfer-Encoding: base64
Content-Disposition: attachment; filename="kelp.pdf"
MIME-Version: 1.0

MiBrZWxwLnBkZg==

--===============4840014616459683022==--

From x Wed Mar 04 09:00:00 2026
From: cy@u.example
Subject: [submission] Reefs
Date: Wed, 04 Mar 2026 09:00:00 +0000
Message-ID: <3@x>
To: ed@j.example
MIME-Version: 1.0
Content-Type: multipart/mixed; boundary="===============8605940048042921085=="

--===============8605940048042921085==
Content-Type: text/plain; charset="utf-8"
Content-Transfer-Encoding: 7bit

Hello.

--===============8605940048042921085==
Content-Type: application/pdf
Content-Transfer-Encoding: base64
Content-Disposition: attachment; filename="reefs.pdf"
MIME-Version: 1.0

MyByZWVmcy5wZGY=

--===============8605940048042921085==--

From x Thu Mar 05 09:00:00 2026
From: cy@u.example
Subject: [submission] Reefs
Date: Thu, 05 Mar 2026 09:00:00 +0000
Message-ID: <4@x>
To: ed@j.example
MIME-Version: 1.0
Content-Type: multipart/mixed; boundary="===============7877324865603924790=="

--===============7877324865603924790==
Content-Type: text/plain; charset="utf-8"
Content-Transfer-Encoding: 7bit

Hello.

--===============7877324865603924790==
Content-Type: application/pdf
Content-Transfer-Encoding: base64
Content-Disposition: attachment; filename="reefs.pdf"
MIME-Version: 1.0

NCByZWVmcy5wZGY=

--===============7877324865603924790==--

From x Fri Mar 06 09:00:00 2026
From: ed@j.example
Subject: [review] MS-0001
Date: Fri, 06 Mar 2026 09:00:00 +0000
Message-ID: <5@x>
To: rae@l.example, sam@l.example
Content-Type: text/plain; charset="utf-8"
Content-Transfer-Encoding: 7bit
MIME-Version: 1.0

Hello.

From x Sat Mar 07 09:00:00 2026
From: ed@j.example
Subject: [review] MS-0002
Date: Sat, 07 Mar 2026 09:00:00 +0000
Message-ID: <6@x>
To: rae@l.example
Content-Type: text/plain; charset="utf-8"
Content-Transfer-Encoding: 7bit
MIME-Version: 1.0

Hello.

From x Sun Mar 08 09:00:00 2026
From: ed@j.example
Subject: [review] MS-0003
Date: Sun, 08 Mar 2026 09:00:00 +0000
Message-ID: <7@x>
To: sam@l.example
Content-Type: text/plain; charset="utf-8"
Content-Transfer-Encoding: 7bit
MIME-Version: 1.0

Hello.

From x Mon Mar 09 09:00:00 2026
From: ed@j.example
Subject: [revise] Kelp
Date: Mon, 09 Mar 2026 09:00:00 +0000
Message-ID: <8@x>
To: bo@u.example, dee@u.example
In-Reply-To: <2@x>
References: <2@x>
Content-Type: text/plain; charset="utf-8"
Content-Transfer-Encoding: 7bit
MIME-Version: 1.0

Hello.

From x Tue Mar 10 09:00:00 2026
From: cy@u.example
Subject: [Withdrawn] MS-0004
Date: Tue, 10 Mar 2026 09:00:00 +0000
Message-ID: <9@x>
To: ed@j.example
Content-Type: text/plain; charset="utf-8"
Content-Transfer-Encoding: 7bit
MIME-Version: 1.0

I sent it twice.

From x Wed Mar 11 09:00:00 2026
From: ann@u.example
Subject: [withdraw] Re: Tides
Date: Wed, 11 Mar 2026 09:00:00 +0000
Message-ID: <10@x>
To: ed@j.example
In-Reply-To: <1@x>
References: <1@x>
MIME-Version: 1.0
Content-Type: multipart/mixed; boundary="===============1182734209324539369=="

--===============1182734209324539369==
Content-Type: text/plain; charset="utf-8"
Content-Transfer-Encoding: 7bit

Hello.

--===============1182734209324539369==
Content-Type: application/pdf
Content-Transfer-Encoding: base64
Content-Disposition: attachment; filename="letter.pdf"
MIME-Version: 1.0

MTAgbGV0dGVyLnBkZg==

--===============1182734209324539369==--

From x Thu Mar 12 09:00:00 2026
From: dee@u.example
Subject: [withdrawal] Re: [revise] Kelp
Date: Thu, 12 Mar 2026 09:00:00 +0000
Message-ID: <11@x>
To: ed@j.example
In-Reply-To: <8@x>
References: <2@x> <8@x>
Content-Type: text/plain; charset="utf-8"
Content-Transfer-Encoding: 7bit
MIME-Version: 1.0

Hello.

From x Fri Mar 13 09:00:00 2026
From: ed@j.example
Subject: [withdraw] MS-0003
Date: Fri, 13 Mar 2026 09:00:00 +0000
Message-ID: <12@x>
To: cy@u.example
Content-Type: text/plain; charset="utf-8"
Content-Transfer-Encoding: 7bit
MIME-Version: 1.0

This one too?

