From x@y Sun Mar 22 09:00:00 2026
From: bo@u.example
To: ed@j.example
Subject: Re: [revise] MS-0003
Date: Sun, 22 Mar 2026 09:00:00 +0000
Message-ID: <21@x>
In-Reply-To: <20@x>
References: <20@x>
MIME-Version: 1.0
Content-Type: multipart/related; boundary="brelated"

--brelated
Content-Type: text/html

<p>Thanks, will do.</p><v:imagedata src="cid:image001.wmz@x"/>
--brelated
Content-Type: application/x-ms-wmz
Content-Disposition: inline; filename="image001.wmz"
Content-ID: <image001.wmz@x>
Content-Transfer-Encoding: base64

H4sIAAAAAAACA7t+9tgshZz89HwAJ5/3YAkAAAA=
--brelated--

From x@y Mon Mar 23 09:00:00 2026
From: bo@u.example
To: ed@j.example
Subject: Re: [revise] MS-0003
Date: Mon, 23 Mar 2026 09:00:00 +0000
Message-ID: <22@x>
In-Reply-To: <20@x>
References: <20@x>
MIME-Version: 1.0
Content-Type: multipart/related; boundary="brelated"

--brelated
Content-Type: text/html

<p>Thanks, will do.</p><img src="cid:logo%40x">
--brelated
Content-Type: image/png
Content-Disposition: attachment; filename="logo.png"
Content-ID: <logo@x>
Content-Transfer-Encoding: base64

iVBORw0KGgogbG9nbw==
--brelated--

From x@y Tue Mar 24 09:00:00 2026
From: bo@u.example
To: ed@j.example
Subject: Re: [revise] MS-0003
Date: Tue, 24 Mar 2026 09:00:00 +0000
Message-ID: <23@x>
In-Reply-To: <20@x>
References: <20@x>
MIME-Version: 1.0
Content-Type: multipart/related; boundary="brelated"

--brelated
Content-Type: text/html

<p>Thanks, will do.</p><img src="cid:logo@x">
--brelated
Content-Type: application/octet-stream
Content-Disposition: inline
Content-ID: <logo@x>
Content-Transfer-Encoding: base64

iVBORw0KGgogbG9nbw==
--brelated--

From x@y Wed Mar 25 09:00:00 2026
From: bo@u.example
To: ed@j.example
Subject: Re: [revise] MS-0003
Date: Wed, 25 Mar 2026 09:00:00 +0000
Message-ID: <24@x>
In-Reply-To: <20@x>
References: <20@x>
MIME-Version: 1.0
Content-Type: multipart/mixed; boundary="bmixed"

--bmixed
Content-Type: multipart/alternative; boundary="balternative"

--balternative
Content-Type: text/plain

Thanks.
--balternative
Content-Type: application/rtf
Content-Transfer-Encoding: base64

e1xydGYxIFRoYW5rcy59
--balternative--
--bmixed
Content-Type: application/pgp-keys
Content-Disposition: attachment; filename="key.gpg"
Content-Transfer-Encoding: base64

mQENBCBrZXk=
--bmixed
Content-Type: application/octet-stream
Content-Disposition: attachment; filename="smime.p7s"
Content-Transfer-Encoding: base64

MIIBACBzaWduYXR1cmU=
--bmixed
Content-Type: application/ics
Content-Disposition: attachment; filename="invite.ics"
Content-Transfer-Encoding: base64

77u/QkVHSU46VkNBTEVOREFSDQpFTkQ6VkNBTEVOREFSDQo=
--bmixed--

From x@y Thu Mar 26 09:00:00 2026
From: rae@l.example
To: ed@j.example
Subject: Re: [review] MS-0001
Date: Thu, 26 Mar 2026 09:00:00 +0000
Message-ID: <25@x>
In-Reply-To: <4@x>
References: <4@x>
MIME-Version: 1.0
Content-Type: multipart/related; boundary="brelated"

--brelated
Content-Type: text/html

<p>Thanks, will do.</p><v:imagedata src="cid:image001.wmz@x"/>
--brelated
Content-Type: application/x-ms-wmz
Content-Disposition: inline; filename="image001.wmz"
Content-ID: <image001.wmz@x>
Content-Transfer-Encoding: base64

H4sIAAAAAAACA7t+9tgshZz89HwAJ5/3YAkAAAA=
--brelated--

From x@y Fri Mar 27 09:00:00 2026
From: bo@u.example
To: ed@j.example
Subject: [revision] Re: [revise] MS-0003
Date: Fri, 27 Mar 2026 09:00:00 +0000
Message-ID: <26@x>
In-Reply-To: <20@x>
References: <20@x>
MIME-Version: 1.0
Content-Type: multipart/mixed; boundary="bmixed"

--bmixed
Content-Type: text/plain

Hello.
--bmixed
Content-Type: application/pdf
Content-Disposition: attachment; filename="v2.pdf"
Content-Transfer-Encoding: base64

JVBERi0xLjQgdjIucGRm
--bmixed
Content-Type: image/tiff
Content-Disposition: inline; filename="fig1.tiff"
Content-ID: <fig1.tiff@x>
Content-Transfer-Encoding: base64

SUkqACBmaWd1cmU=
--bmixed--

From x@y Sat Mar 28 09:00:00 2026
From: sam@l.example
To: ed@j.example
Subject: Re: [review] MS-0003
Date: Sat, 28 Mar 2026 09:00:00 +0000
Message-ID: <27@x>
In-Reply-To: <6@x>
References: <6@x>
MIME-Version: 1.0
Content-Type: multipart/mixed; boundary="bmixed"

--bmixed
Content-Type: text/plain

Hello.
--bmixed
Content-Type: image/jpeg
Content-Disposition: inline; filename="scan.jpg"
Content-ID: <scan.jpg@x>
Content-Transfer-Encoding: base64

/9j/4CBzY2Fu
--bmixed--

From x@y Sun Mar 29 09:00:00 2026
From: rae@l.example
To: ed@j.example
Subject: Re: [review] MS-0001
Date: Sun, 29 Mar 2026 09:00:00 +0000
Message-ID: <28@x>
In-Reply-To: <4@x>
References: <4@x>
MIME-Version: 1.0
Content-Type: multipart/related; boundary="brelated"

--brelated
Content-Type: text/html

<p>Thanks, will do.</p><img src="cid:report.pdf@x">
--brelated
Content-Type: application/pdf
Content-Disposition: inline; filename="report.pdf"
Content-ID: <report.pdf@x>
Content-Transfer-Encoding: base64

JVBERi0xLjQgcmVwb3J0
--brelated--

