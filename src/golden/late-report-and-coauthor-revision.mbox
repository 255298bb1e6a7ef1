From x Fri Mar 13 09:00:00 2026
From: ed@j.example
Subject: [review] Fwd: My paper
Date: Fri, 13 Mar 2026 09:00:00 +0000
Message-ID: <7@x>
To: sam@l.example
In-Reply-To: <3@x>
References: <3@x>
Content-Type: text/plain; charset="utf-8"
Content-Transfer-Encoding: 7bit
MIME-Version: 1.0

Hello.

From x Sat Mar 14 09:00:00 2026
From: ed@j.example
Subject: [revise] Tides
Date: Sat, 14 Mar 2026 09:00:00 +0000
Message-ID: <8@x>
To: ann@u.example, cy@u.example
In-Reply-To: <1@x>
References: <1@x>
Content-Type: text/plain; charset="utf-8"
Content-Transfer-Encoding: 7bit
MIME-Version: 1.0

Hello.

From x Sun Mar 15 09:00:00 2026
From: sam@l.example
Subject: Re: [review] MS-0001
Date: Sun, 15 Mar 2026 09:00:00 +0000
Message-ID: <9@x>
To: ed@j.example
In-Reply-To: <2@x>
References: <2@x>
MIME-Version: 1.0
Content-Type: multipart/mixed; boundary="===============9210452975659345484=="

--===============9210452975659345484==
Content-Type: text/plain; charset="utf-8"
Content-Transfer-Encoding: 7bit

Hello.

--===============9210452975659345484==
Content-Type: application/pdf
Content-Transfer-Encoding: base64
Content-Disposition: attachment; filename="late.pdf"
MIME-Version: 1.0

OSBsYXRlLnBkZg==

--===============9210452975659345484==--

From x Mon Mar 16 09:00:00 2026
From: cy@u.example
Subject: Re: [revise] Tides
Date: Mon, 16 Mar 2026 09:00:00 +0000
Message-ID: <10@x>
To: ed@j.example
In-Reply-To: <8@x>
References: <1@x> <8@x>
MIME-Version: 1.0
Content-Type: multipart/mixed; boundary="===============5141363213728617458=="

--===============5141363213728617458==
Content-Type: text/plain; charset="utf-8"
Content-Transfer-Encoding: 7bit

Hello.

--===============5141363213728617458==
Content-Type: application/pdf
Content-Transfer-Encoding: base64
Content-Disposition: attachment; filename="winmail.dat"
MIME-Version: 1.0

MTAgd2lubWFpbC5kYXQ=

--===============5141363213728617458==--

