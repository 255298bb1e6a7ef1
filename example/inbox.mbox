From ann@uni.example Mon Nov  2 09:12:00 2026
From: Ann Lee <ann@uni.example>
To: editor@journal.example
Subject: [submission] Tides
Message-ID: <1@uni.example>
Content-Type: multipart/mixed; boundary=part

--part

Please consider the attached manuscript.
--part
Content-Disposition: attachment; filename="tides.txt"

The tide comes in.
--part--

From editor@journal.example Tue Nov  3 08:30:00 2026
From: editor@journal.example
To: rae@lab.example
Subject: [review] MS-0001
Message-ID: <2@journal.example>

Would you review this for us?

From rae@lab.example Fri Nov 20 16:45:00 2026
From: Rae Okafor <rae@lab.example>
To: editor@journal.example
Subject: Re: [review] MS-0001
Message-ID: <3@lab.example>
In-Reply-To: <2@journal.example>
Content-Type: multipart/mixed; boundary=part

--part

My report is attached.
--part
Content-Disposition: attachment; filename="report.txt"

The author doesn't say whether it goes out again.
--part--

From editor@journal.example Mon Nov 23 08:10:00 2026
From: editor@journal.example
To: ann@uni.example
Subject: [revise] Re: Tides
Message-ID: <4@journal.example>
In-Reply-To: <1@uni.example>

Please address the reviewer's point, and put MS-0001 in the file's name.

From ann@uni.example Mon Dec 14 11:00:00 2026
From: Ann Lee <ann@uni.example>
To: editor@journal.example
Subject: New version
Message-ID: <5@uni.example>
Content-Type: multipart/mixed; boundary=part

--part

Here is the revision.
--part
Content-Disposition: attachment; filename="MS-0001.txt"

The tide comes in, and goes out.
--part--

From bo@sea.example Tue Dec 15 14:20:00 2026
From: Bo Lind <bo@sea.example>
To: editor@journal.example
Subject: [submission] Kelp
Message-ID: <6@sea.example>
Content-Type: multipart/mixed; boundary=part

--part

A short paper for your journal.
--part
Content-Disposition: attachment; filename="kelp.txt"

Kelp grows fast.
--part--

From editor@journal.example Wed Dec 16 08:05:00 2026
From: editor@journal.example
To: bo@sea.example
Subject: [accept] Re: Kelp
Message-ID: <7@journal.example>
In-Reply-To: <6@sea.example>

We're glad to accept it.

From cy@reef.example Thu Dec 17 10:30:00 2026
From: Cy Park <cy@reef.example>
To: editor@journal.example
Subject: My paper on reefs
Message-ID: <8@reef.example>
Content-Type: multipart/mixed; boundary=part

--part

I hope that this suits your journal.
--part
Content-Disposition: attachment; filename="reefs.txt"

Reefs grow slowly.
--part--

From offers@toner.example Fri Dec 18 03:15:00 2026
From: offers@toner.example
To: editor@journal.example
Subject: Cheap toner
Message-ID: <9@toner.example>

Buy two, and get a third for nothing.

