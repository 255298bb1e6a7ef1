From x Sat Mar 14 09:00:00 2026
From: cy@u.example
Subject: Re: [withdraw] MS-0003
Date: Sat, 14 Mar 2026 09:00:00 +0000
Message-ID: <13@x>
To: ed@j.example
In-Reply-To: <12@x>
References: <12@x>
Content-Type: text/plain; charset="utf-8"
Content-Transfer-Encoding: 7bit
MIME-Version: 1.0

No, keep that one.

From x Sun Mar 15 09:00:00 2026
From: sam@l.example
Subject: Re: [review] MS-0001
Date: Sun, 15 Mar 2026 09:00:00 +0000
Message-ID: <14@x>
To: ed@j.example
In-Reply-To: <5@x>
References: <5@x>
MIME-Version: 1.0
Content-Type: multipart/mixed; boundary="===============1629286491281488337=="

--===============1629286491281488337==
Content-Type: text/plain; charset="utf-8"
Content-Transfer-Encoding: 7bit

Hello.

--===============1629286491281488337==
Content-Type: application/pdf
Content-Transfer-Encoding: base64
Content-Disposition: attachment; filename="report.pdf"
MIME-Version: 1.0

MTQgcmVwb3J0LnBkZg==

--===============1629286491281488337==--

From x Mon Mar 16 09:00:00 2026
From: ed@j.example
Subject: Re: [withdraw] Re: Tides
Date: Mon, 16 Mar 2026 09:00:00 +0000
Message-ID: <15@x>
To: ann@u.example
In-Reply-To: <10@x>
References: <1@x> <10@x>
Content-Type: text/plain; charset="utf-8"
Content-Transfer-Encoding: 7bit
MIME-Version: 1.0

Hello.

From x Tue Mar 17 09:00:00 2026
From: bo@u.example
Subject: Re: [revise] Kelp
Date: Tue, 17 Mar 2026 09:00:00 +0000
Message-ID: <16@x>
To: ed@j.example
In-Reply-To: <8@x>
References: <2@x> <8@x>
MIME-Version: 1.0
Content-Type: multipart/mixed; boundary="===============2088526755351333291=="

--===============2088526755351333291==
Content-Type: text/plain; charset="utf-8"
Content-Transfer-Encoding: 7bit

Hello.

--===============2088526755351333291==
Content-Type: application/pdf
Content-Transfer-Encoding: base64
Content-Disposition: attachment; filename="kelp2.pdf"
MIME-Version: 1.0

MTYga2VscDIucGRm

--===============2088526755351333291==--

From x Wed Mar 18 09:00:00 2026
From: ann@u.example
Subject: [submission] Tides again
Date: Wed, 18 Mar 2026 09:00:00 +0000
Message-ID: <17@x>
To: ed@j.example
In-Reply-To: <15@x>
References: <1@x> <10@x> <15@x>
MIME-Version: 1.0
Content-Type: multipart/mixed; boundary="===============4217991832939651985=="

--===============4217991832939651985==
Content-Type: text/plain; charset="utf-8"
Content-Transfer-Encoding: 7bit

Hello.

--===============4217991832939651985==
Content-Type: application/pdf
Content-Transfer-Encoding: base64
Content-Disposition: attachment; filename="tides2.pdf"
MIME-Version: 1.0

MTcgdGlkZXMyLnBkZg==

--===============4217991832939651985==--

