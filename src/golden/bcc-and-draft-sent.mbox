From x@y Thu Mar 05 09:00:00 2026
From: ed@j.example
To: ed@j.example
Bcc: rae@l.example
Subject: [review] MS-0001
Date: Thu, 05 Mar 2026 09:00:00 +0000
Message-ID: <4@x>
MIME-Version: 1.0
Content-Type: text/plain

Hello.

From x@y Wed Mar 18 09:00:00 2026
From: ed@j.example
To: bo@u.example
Subject: [decline] MS-0002
Date: Wed, 18 Mar 2026 09:00:00 +0000
Message-ID: <17@x>
X-Status: T
MIME-Version: 1.0
Content-Type: text/plain

Hello.

