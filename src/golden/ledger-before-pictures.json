{"stet_version":2,"editors":["ed@j.example"],"entries":[{"mail":{"fingerprint":"0315051ebe68e4a08e9e9f10b035ab5ece130c62136d9f4ddcb866f67c7591df","id":"1@x","answers":[],"sender":"ann@u.example","recipients":["ed@j.example"],"subject":"[submission] Tides","arrived":"2026-03-02T09:00:00.000Z","attachments":["tides.pdf"],"is_damaged":false,"is_auto_reply":false,"is_thread_unreadable":false},"outcome":{"submitted":1},"invited":[]},{"mail":{"fingerprint":"a70fca86178f0f6512228e51a6204f03ef09295f89d9d4a5c744215cd07f45b4","id":"2@x","answers":[],"sender":"ed@j.example","recipients":["rae@l.example"],"subject":"[review] MS-0001","arrived":"2026-03-03T09:00:00.000Z","attachments":[],"is_damaged":false,"is_auto_reply":false,"is_thread_unreadable":false},"outcome":{"applied":[1,"invitation"]},"invited":["rae@l.example"]},{"mail":{"fingerprint":"2dba6175de656353081dddb89c35906cbaf3837ffeae1176078bdb8afb7d8281","id":"3@x","answers":["2@x","2@x"],"sender":"rae@l.example","recipients":["ed@j.example"],"subject":"Re: [review] MS-0001","arrived":"2026-03-04T09:00:00.000Z","attachments":[],"is_damaged":false,"is_auto_reply":false,"is_thread_unreadable":false},"outcome":{"noted":1},"invited":[]},{"mail":{"fingerprint":"979d9bac2912cceca45e47215dfb0f1f2ad576e09d18a5a43becf16a1fcdb3fc","id":"4@x","answers":["1@x","1@x"],"sender":"ann@u.example","recipients":["ed@j.example"],"subject":"Re: Tides","arrived":"2026-03-05T09:00:00.000Z","attachments":["image001.wmz"],"is_damaged":false,"is_auto_reply":false,"is_thread_unreadable":false},"outcome":{"rejected":[1,"revision","in_review"]},"invited":[]},{"mail":{"fingerprint":"106430b6cf2fd37c8ee982c291cf7a5a293b70c152d3372efcf883ab7fedec24","id":"5@x","answers":["1@x","1@x"],"sender":"ann@u.example","recipients":["ed@j.example"],"subject":"Re: Tides","arrived":"2026-03-06T09:00:00.000Z","attachments":["attachment","key.gpg","smime.p7s","invite.ics"],"is_damaged":false,"is_auto_reply":false,"is_thread_unreadable":false},"outcome":{"rejected":[1,"revision","in_review"]},"invited":[]}],"dismissed":[]}
