{"stet_version":2,"editors":["ed@example.org"],"entries":[{"mail":{"fingerprint":"560f0d4f78bdd207993b97c27b2ca0b2bd89b7b2d1acd56e4423bc012d7a2663","id":"s1","answers":[],"sender":"ann@example.org","recipients":[],"subject":"[submission] Tides","arrived":"2027-01-01T09:00:00.000Z","attachments":["tides.pdf"],"is_damaged":false,"is_auto_reply":false},"outcome":{"submitted":1},"invited":[]},{"mail":{"fingerprint":"7e0b6dca7959409d5bc4a03a1e8d2a894813c6b4a2d4593b28098b27816d9961","id":"r1","answers":["s1"],"sender":"rae@example.org","recipients":[],"subject":"[report]","arrived":"2027-01-04T09:00:00.000Z","attachments":[],"is_damaged":false,"is_auto_reply":false},"outcome":{"applied":[1,"report"]},"invited":[]},{"mail":{"fingerprint":"d9b0a28b30d842433e4a401e1c4f10e1f4c2cf51fe2abcbb9279c3687fea4c11","id":"d1","answers":["s1"],"sender":"ed@example.org","recipients":[],"subject":"[revise]","arrived":"2027-01-04T09:00:00.000Z","attachments":[],"is_damaged":false,"is_auto_reply":false},"outcome":{"applied":[1,"revise"]},"invited":[]},{"mail":{"fingerprint":"2b116c5cff50a6a23c4627873b15e08d22815b6fa66a02ad742f306709f0cde6","id":"v2","answers":["d1"],"sender":"ann@example.org","recipients":[],"subject":"Here","arrived":"2027-01-04T09:00:00.000Z","attachments":["empty.pdf","winmail.dat"],"is_damaged":false,"is_auto_reply":false},"outcome":{"applied":[1,"revision"]},"invited":[]},{"mail":{"fingerprint":"fe57e3bb73b650a295a7a860d2416299bfb68cb25b60b46a39ff03d246357bf1","id":"r2","answers":["gone"],"sender":"rae@example.org","recipients":[],"subject":"[report] Re: MS-0001","arrived":"2027-01-04T09:00:00.000Z","attachments":[],"is_damaged":false,"is_auto_reply":false},"outcome":{"unplaced":[null,"no_manuscript"]},"invited":[]}]}
