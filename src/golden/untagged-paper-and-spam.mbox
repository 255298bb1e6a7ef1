From x Mon Mar 02 09:00:00 2026
From: ann@u.example
Subject: [submission] Tides
Date: Mon, 02 Mar 2026 09:00:00 +0000
Message-ID: <1@x>
To: ed@j.example
MIME-Version: 1.0
Content-Type: multipart/mixed; boundary="===============4287898589053295609=="

--===============4287898589053295609==
Content-Type: text/plain; charset="utf-8"
Content-Transfer-Encoding: 7bit

Hello.

--===============4287898589053295609==
Content-Type: application/pdf
Content-Transfer-Encoding: base64
Content-Disposition: attachment; filename="tides.pdf"
MIME-Version: 1.0

MSB0aWRlcy5wZGY=

--===============4287898589053295609==--

From x Tue Mar 03 09:00:00 2026
From: ed@j.example
Subject: [review] MS-0001
Date: Tue, 03 Mar 2026 09:00:00 +0000
Message-ID: <2@x>
To: rae@l.example, sam@l.example
Content-Type: text/plain; charset="utf-8"
Content-Transfer-Encoding: 7bit
MIME-Version: 1.0

Hello.

From x Wed Mar 04 09:00:00 2026
From: bo@u.example
Subject: My paper
Date: Wed, 04 Mar 2026 09:00:00 +0000
Message-ID: <3@x>
To: ed@j.example
MIME-Version: 1.0
Content-Type: multipart/mixed; boundary="===============8264765370572189072=="

--===============8264765370572189072==
Content-Type: text/plain; charset="utf-8"
Content-Transfer-Encoding: 7bit

Hello.

--===============8264765370572189072==
Content-Type: application/pdf
Content-Transfer-Encoding: base64
Content-Disposition: attachment; filename="ms0001.pdf"
MIME-Version: 1.0

MyBtczAwMDEucGRm

--===============8264765370572189072==--

From x Thu Mar 05 09:00:00 2026
From: ads@z.example
Subject: Cheap toner
Date: Thu, 05 Mar 2026 09:00:00 +0000
Message-ID: <4@x>
To: ed@j.example
MIME-Version: 1.0
Content-Type: multipart/mixed; boundary="===============1714715524320250728=="

--===============1714715524320250728==
Content-Type: text/plain; charset="utf-8"
Content-Transfer-Encoding: 7bit

Hello.

--===============1714715524320250728==
Content-Type: application/pdf
Content-Transfer-Encoding: base64
Content-Disposition: attachment; filename="offer.pdf"
MIME-Version: 1.0

NCBvZmZlci5wZGY=

--===============1714715524320250728==--

From x Wed Mar 11 09:00:00 2026
From: rae@l.example
Subject: Re: [review] MS-0001
Date: Wed, 11 Mar 2026 09:00:00 +0000
Message-ID: <5@x>
To: ed@j.example
In-Reply-To: <2@x>
References: <2@x>
Content-Type: text/plain; charset="utf-8"
Content-Transfer-Encoding: 7bit
MIME-Version: 1.0

My report: the method is sound.

From x Thu Mar 12 09:00:00 2026
From: ann@u.example
Subject: [report] Re: Tides
Date: Thu, 12 Mar 2026 09:00:00 +0000
Message-ID: <6@x>
To: ed@j.example
In-Reply-To: <1@x>
References: <1@x>
MIME-Version: 1.0
Content-Type: multipart/mixed; boundary="===============5327328725624059747=="

--===============5327328725624059747==
Content-Type: text/plain; charset="utf-8"
Content-Transfer-Encoding: 7bit

Hello.

--===============5327328725624059747==
Content-Type: application/pdf
Content-Transfer-Encoding: base64
Content-Disposition: attachment; filename="praise.pdf"
MIME-Version: 1.0

NiBwcmFpc2UucGRm

--===============5327328725624059747==--

