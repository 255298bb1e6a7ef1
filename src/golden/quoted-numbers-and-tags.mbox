From x@y Mon Mar 09 09:00:00 2026
From: ann@u.example
To: ed@j.example
Subject: [withdraw] MS-0002
Date: Mon, 09 Mar 2026 09:00:00 +0000
Message-ID: <8@x>
In-Reply-To: <7@x>
References: <7@x>
MIME-Version: 1.0
Content-Type: text/plain

Hello.

From x@y Tue Mar 10 09:00:00 2026
From: ed@j.example
To: ann@u.example
Subject: [decline] MS-0002
Date: Tue, 10 Mar 2026 09:00:00 +0000
Message-ID: <9@x>
In-Reply-To: <7@x>
References: <7@x>
MIME-Version: 1.0
Content-Type: text/plain

Hello.

From x@y Wed Mar 11 09:00:00 2026
From: ann@u.example
To: ed@j.example
Subject: Re: MS-0001 and MS-0002 look the same
Date: Wed, 11 Mar 2026 09:00:00 +0000
Message-ID: <10@x>
In-Reply-To: <7@x>
References: <7@x>
MIME-Version: 1.0
Content-Type: text/plain

Hello.

From x@y Thu Mar 12 09:00:00 2026
From: dee@u.example
To: ed@j.example
Subject: [withdraw] MS-0001
Date: Thu, 12 Mar 2026 09:00:00 +0000
Message-ID: <11@x>
MIME-Version: 1.0
Content-Type: text/plain

Hello.

From x@y Fri Mar 13 09:00:00 2026
From: ann@u.example
To: ed@j.example
Subject: [withdraw] MS-0001
Date: Fri, 13 Mar 2026 09:00:00 +0000
Message-ID: <12@x>
In-Reply-To: <11@x>
References: <11@x>
MIME-Version: 1.0
Content-Type: text/plain

No! Do not withdraw.

From x@y Sat Mar 14 09:00:00 2026
From: ann@u.example
To: ed@j.example
Subject: Re: Tides
Date: Sat, 14 Mar 2026 09:00:00 +0000
Message-ID: <13@x>
In-Reply-To: <1@x>
References: <1@x>
MIME-Version: 1.0
Content-Type: text/plain

Hello.

From x@y Sun Mar 15 09:00:00 2026
From: ann@u.example
To: ed@j.example
Subject: Re: Tides, any chance of an [accept]?
Date: Sun, 15 Mar 2026 09:00:00 +0000
Message-ID: <14@x>
In-Reply-To: <1@x>
References: <1@x>
MIME-Version: 1.0
Content-Type: text/plain

Hello.

From x@y Mon Mar 16 09:00:00 2026
From: ed@j.example
To: ann@u.example
Subject: Re: Tides, any chance of an [accept]?
Date: Mon, 16 Mar 2026 09:00:00 +0000
Message-ID: <15@x>
In-Reply-To: <13@x> <14@x>
References: <1@x> <13@x> <14@x>
MIME-Version: 1.0
Content-Type: text/plain

Hello.

From x@y Tue Mar 17 09:00:00 2026
From: ann@u.example
To: ed@j.example
Subject: [accept] Tides?
Date: Tue, 17 Mar 2026 09:00:00 +0000
Message-ID: <16@x>
In-Reply-To: <1@x>
References: <1@x>
MIME-Version: 1.0
Content-Type: text/plain

Hello.

From x@y Wed Mar 18 09:00:00 2026
From: ed@j.example
To: ann@u.example
Subject: [accept] Tides?
Date: Wed, 18 Mar 2026 09:00:00 +0000
Message-ID: <17@x>
In-Reply-To: Message from Ann <ann@u.example> of "Tue, 17 Mar 2026" <16@x>
References: <1@x> <16@x>
MIME-Version: 1.0
Content-Type: text/plain

Hello.

From x@y Thu Mar 19 09:00:00 2026
From: ann@u.example
To: ed@j.example
Subject: [withdraw] MS-0002
Date: Thu, 19 Mar 2026 09:00:00 +0000
Message-ID: <18@x>
MIME-Version: 1.0
Content-Type: text/plain

Hello.

From x@y Fri Mar 20 09:00:00 2026
From: ed@j.example
To: bo@u.example
Subject: [revise] Re: Comment on MS-0001
Date: Fri, 20 Mar 2026 09:00:00 +0000
Message-ID: <19@x>
In-Reply-To: <3@x>
References: <3@x>
MIME-Version: 1.0
Content-Type: text/plain

Hello.

From x@y Sat Mar 21 09:00:00 2026
From: ed@j.example
To: bo@u.example
Subject: [revise] MS-0003
Date: Sat, 21 Mar 2026 09:00:00 +0000
Message-ID: <20@x>
MIME-Version: 1.0
Content-Type: text/plain

Hello.

