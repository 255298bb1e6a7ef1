From x@y Mon Mar 02 09:00:00 2026
From: ann@u.example
To: ed@j.example
Subject: [submission] Tides
Date: Mon, 02 Mar 2026 09:00:00 +0000
Message-ID: <1@x>
MIME-Version: 1.0
Content-Type: multipart/mixed; boundary="bmixed"

--bmixed
Content-Type: text/plain

Hello.
--bmixed
Content-Type: application/pdf
Content-Disposition: attachment; filename="tides.pdf"
Content-Transfer-Encoding: base64

JVBERi0xLjQgdGlkZXMucGRm
--bmixed
Content-Type: image/tiff
Content-Disposition: inline; filename="fig1.tiff"
Content-ID: <fig1.tiff@x>
Content-Transfer-Encoding: base64

SUkqACBmaWd1cmU=
--bmixed--

From x@y Tue Mar 03 09:00:00 2026
From: ed@j.example
To: rae@l.example
Subject: [review] MS-0001
Date: Tue, 03 Mar 2026 09:00:00 +0000
Message-ID: <2@x>
MIME-Version: 1.0
Content-Type: text/plain

Hello.

From x@y Wed Mar 04 09:00:00 2026
From: rae@l.example
To: ed@j.example
Subject: Re: [review] MS-0001
Date: Wed, 04 Mar 2026 09:00:00 +0000
Message-ID: <3@x>
In-Reply-To: <2@x>
References: <2@x>
MIME-Version: 1.0
Content-Type: multipart/mixed; boundary="bmixed"

--bmixed
Content-Type: text/plain

Hello.
--bmixed
Content-Type: image/jpeg
Content-Disposition: inline; filename="scan.jpg"
Content-ID: <scan.jpg@x>
Content-Transfer-Encoding: base64

/9j/4CBzY2Fu
--bmixed--

From x@y Thu Mar 05 09:00:00 2026
From: ann@u.example
To: ed@j.example
Subject: Re: Tides
Date: Thu, 05 Mar 2026 09:00:00 +0000
Message-ID: <4@x>
In-Reply-To: <1@x>
References: <1@x>
MIME-Version: 1.0
Content-Type: multipart/related; boundary="brelated"

--brelated
Content-Type: text/html

<p>Thanks, will do.</p><v:imagedata src="cid:image001.wmz@x"/>
--brelated
Content-Type: application/x-ms-wmz
Content-Disposition: inline; filename="image001.wmz"
Content-ID: <image001.wmz@x>
Content-Transfer-Encoding: base64

H4sIAAAAAAACA7t+9tgshZz89HwAJ5/3YAkAAAA=
--brelated--

From x@y Fri Mar 06 09:00:00 2026
From: ann@u.example
To: ed@j.example
Subject: Re: Tides
Date: Fri, 06 Mar 2026 09:00:00 +0000
Message-ID: <5@x>
In-Reply-To: <1@x>
References: <1@x>
MIME-Version: 1.0
Content-Type: multipart/mixed; boundary="bmixed"

--bmixed
Content-Type: multipart/alternative; boundary="balternative"

--balternative
Content-Type: text/plain

Thanks.
--balternative
Content-Type: application/rtf
Content-Transfer-Encoding: base64

e1xydGYxIFRoYW5rcy59
--balternative--
--bmixed
Content-Type: application/pgp-keys
Content-Disposition: attachment; filename="key.gpg"
Content-Transfer-Encoding: base64

mQENBCBrZXk=
--bmixed
Content-Type: application/octet-stream
Content-Disposition: attachment; filename="smime.p7s"
Content-Transfer-Encoding: base64

MIIBACBzaWduYXR1cmU=
--bmixed
Content-Type: application/ics
Content-Disposition: attachment; filename="invite.ics"
Content-Transfer-Encoding: base64

77u/QkVHSU46VkNBTEVOREFSDQpFTkQ6VkNBTEVOREFSDQo=
--bmixed--

