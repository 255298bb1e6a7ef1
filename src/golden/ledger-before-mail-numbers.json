{"stet_version":2,"editors":["ed@j.example"],"entries":[{"mail":{"fingerprint":"0315051ebe68e4a08e9e9f10b035ab5ece130c62136d9f4ddcb866f67c7591df","id":"1@x","answers":[],"sender":"ann@u.example","recipients":["ed@j.example"],"subject":"[submission] Tides","arrived":"2026-03-02T09:00:00.000Z","attachments":["tides.pdf"],"is_damaged":false,"is_auto_reply":false,"is_thread_unreadable":false},"outcome":{"submitted":1},"invited":[]},{"mail":{"fingerprint":"a70fca86178f0f6512228e51a6204f03ef09295f89d9d4a5c744215cd07f45b4","id":"2@x","answers":[],"sender":"ed@j.example","recipients":["rae@l.example","sam@l.example"],"subject":"[review] MS-0001","arrived":"2026-03-03T09:00:00.000Z","attachments":[],"is_damaged":false,"is_auto_reply":false,"is_thread_unreadable":false},"outcome":{"applied":[1,"invitation"]},"invited":["rae@l.example","sam@l.example"]},{"mail":{"fingerprint":"eb641b3ea863db85ee62a5d2952cedae71f2053eda7f4cd3316307f8b5a57bd7","id":"3@x","answers":[],"sender":"bo@u.example","recipients":["ed@j.example"],"subject":"My paper","arrived":"2026-03-04T09:00:00.000Z","attachments":["ms0001.pdf"],"is_damaged":false,"is_auto_reply":false,"is_thread_unreadable":false},"outcome":{"unplaced":[1,"unknown_sender"]},"invited":[]},{"mail":{"fingerprint":"6124546cda917a18333b20a547e5880ccd40de867b17c116e841d5a46329184d","id":"4@x","answers":[],"sender":"ads@z.example","recipients":["ed@j.example"],"subject":"Cheap toner","arrived":"2026-03-05T09:00:00.000Z","attachments":["offer.pdf"],"is_damaged":false,"is_auto_reply":false,"is_thread_unreadable":false},"outcome":{"unplaced":[null,"no_manuscript"]},"invited":[]},{"mail":{"fingerprint":"65a5f573a025a2de2f3d4f726d8cc6c7203813e4a12e2d682cf633eae4ca38e5","id":"5@x","answers":["2@x","2@x"],"sender":"rae@l.example","recipients":["ed@j.example"],"subject":"Re: [review] MS-0001","arrived":"2026-03-11T09:00:00.000Z","attachments":[],"is_damaged":false,"is_auto_reply":false,"is_thread_unreadable":false},"outcome":{"noted":1},"invited":[]},{"mail":{"fingerprint":"e2358b3354c18bbf2047fdeed3ef381cb5ea2823694b5dbd68dd48e80b8d51eb","id":"6@x","answers":["1@x","1@x"],"sender":"ann@u.example","recipients":["ed@j.example"],"subject":"[report] Re: Tides","arrived":"2026-03-12T09:00:00.000Z","attachments":["praise.pdf"],"is_damaged":false,"is_auto_reply":false,"is_thread_unreadable":false},"outcome":{"unplaced":[1,"wrong_tag"]},"invited":[]}]}
