{"editors":["ed@example.org"],"entries":[{"mail":{"fingerprint":"ba91796a3ea50436413f7940974765c23d176fe5ef1c05b3151e81097fd4dbe2","id":"s1","answers":[],"sender":"ann@example.org","recipients":[],"subject":"[submission] Tides","arrived":"2027-01-04T09:00:00.000Z","attachments":["a.pdf"],"is_damaged":false,"is_auto_reply":false},"outcome":{"submitted":1}},{"mail":{"fingerprint":"f2414cde482fcc9b770f0b77f392c353e77786f51d500e2bfa082e0d89830f83","answers":[],"sender":"ed@example.org","recipients":["rae@example.org","ed@example.org"],"subject":"[review] MS-0001","arrived":"2027-01-04T09:00:00.000Z","attachments":[],"is_damaged":false,"is_auto_reply":false},"outcome":{"applied":[1,"invitation"]}}]}
