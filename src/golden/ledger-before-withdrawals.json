{"stet_version":2,"editors":["ed@j.example"],"entries":[{"mail":{"fingerprint":"0315051ebe68e4a08e9e9f10b035ab5ece130c62136d9f4ddcb866f67c7591df","id":"1@x","answers":[],"sender":"ann@u.example","recipients":["ed@j.example"],"subject":"[submission] Tides","arrived":"2026-03-02T09:00:00.000Z","attachments":["tides.pdf"],"is_damaged":false,"is_auto_reply":false,"is_thread_unreadable":false},"outcome":{"submitted":1},"invited":[]},{"mail":{"fingerprint":"c28c85bb5ef4f47d596b73861e1469587da412a7d15f634429b7c541072865db","id":"2@x","answers":[],"sender":"bo@u.example","recipients":["ed@j.example"],"subject":"[submission] Kelp","arrived":"2026-03-03T09:00:00.000Z","attachments":["kelp.pdf"],"is_damaged":false,"is_auto_reply":false,"is_thread_unreadable":false},"outcome":{"submitted":2},"invited":[]},{"mail":{"fingerprint":"3e8255854bd99bc79558d4af0db163aac38beeff36f5d7f7a6cdcaa09cea2d8a","id":"3@x","answers":[],"sender":"cy@u.example","recipients":["ed@j.example"],"subject":"[submission] Reefs","arrived":"2026-03-04T09:00:00.000Z","attachments":["reefs.pdf"],"is_damaged":false,"is_auto_reply":false,"is_thread_unreadable":false},"outcome":{"submitted":3},"invited":[]},{"mail":{"fingerprint":"6ba4a02ab782ef075fa17217d5af2b94c4cdee5b56df4b0f306b0a5ec6404d9b","id":"4@x","answers":[],"sender":"cy@u.example","recipients":["ed@j.example"],"subject":"[submission] Reefs","arrived":"2026-03-05T09:00:00.000Z","attachments":["reefs.pdf"],"is_damaged":false,"is_auto_reply":false,"is_thread_unreadable":false},"outcome":{"submitted":4},"invited":[]},{"mail":{"fingerprint":"55467d47a92e7bfb31cb1996edd2dea282bb98f78d4a7907623f28dc1ffd83cd","id":"5@x","answers":[],"sender":"ed@j.example","recipients":["rae@l.example","sam@l.example"],"subject":"[review] MS-0001","arrived":"2026-03-06T09:00:00.000Z","attachments":[],"is_damaged":false,"is_auto_reply":false,"is_thread_unreadable":false},"outcome":{"applied":[1,"invitation"]},"invited":["rae@l.example","sam@l.example"]},{"mail":{"fingerprint":"2e6187a8db2831fa6f9fbb991a3169dba25c4ea89e1d192ab31ef88f5a9c58a5","id":"6@x","answers":[],"sender":"ed@j.example","recipients":["rae@l.example"],"subject":"[review] MS-0002","arrived":"2026-03-07T09:00:00.000Z","attachments":[],"is_damaged":false,"is_auto_reply":false,"is_thread_unreadable":false},"outcome":{"applied":[2,"invitation"]},"invited":["rae@l.example"]},{"mail":{"fingerprint":"7e2a3aa327498f93fea277a1f6445128b7948e0525206478171c148383f13645","id":"7@x","answers":[],"sender":"ed@j.example","recipients":["sam@l.example"],"subject":"[review] MS-0003","arrived":"2026-03-08T09:00:00.000Z","attachments":[],"is_damaged":false,"is_auto_reply":false,"is_thread_unreadable":false},"outcome":{"applied":[3,"invitation"]},"invited":["sam@l.example"]},{"mail":{"fingerprint":"35feb20f272a47fa3292cac0a70cf5ba9ec435a570b9258d35dda4b2d9571775","id":"8@x","answers":["2@x","2@x"],"sender":"ed@j.example","recipients":["bo@u.example","dee@u.example"],"subject":"[revise] Kelp","arrived":"2026-03-09T09:00:00.000Z","attachments":[],"is_damaged":false,"is_auto_reply":false,"is_thread_unreadable":false},"outcome":{"applied":[2,"revise"]},"invited":[]},{"mail":{"fingerprint":"18bd8174dadc44f8d7ace26951aa80c61ca7da749bba448e34f28c6b4ca3e450","id":"9@x","answers":[],"sender":"cy@u.example","recipients":["ed@j.example"],"subject":"[Withdrawn] MS-0004","arrived":"2026-03-10T09:00:00.000Z","attachments":[],"is_damaged":false,"is_auto_reply":false,"is_thread_unreadable":false},"outcome":{"noted":4},"invited":[]},{"mail":{"fingerprint":"5678b8dbc861b7e252b94d63d8fd1d017fc215a1fc09149b4fb4b3155dfddf70","id":"10@x","answers":["1@x","1@x"],"sender":"ann@u.example","recipients":["ed@j.example"],"subject":"[withdraw] Re: Tides","arrived":"2026-03-11T09:00:00.000Z","attachments":["letter.pdf"],"is_damaged":false,"is_auto_reply":false,"is_thread_unreadable":false},"outcome":{"rejected":[1,"revision","in_review"]},"invited":[]},{"mail":{"fingerprint":"299129766cfc9a9170334ef055ccefed8a8fc3a55053a2f21a7ed6ce9b9e6b74","id":"11@x","answers":["8@x","8@x","2@x"],"sender":"dee@u.example","recipients":["ed@j.example"],"subject":"[withdrawal] Re: [revise] Kelp","arrived":"2026-03-12T09:00:00.000Z","attachments":[],"is_damaged":false,"is_auto_reply":false,"is_thread_unreadable":false},"outcome":{"noted":2},"invited":[]},{"mail":{"fingerprint":"56fabcda696145c9a5703460d7bb5ebb7a4e300a5edd63df72e19ba4a498dfcf","id":"12@x","answers":[],"sender":"ed@j.example","recipients":["cy@u.example"],"subject":"[withdraw] MS-0003","arrived":"2026-03-13T09:00:00.000Z","attachments":[],"is_damaged":false,"is_auto_reply":false,"is_thread_unreadable":false},"outcome":{"unplaced":[3,"unclear_tag"]},"invited":[]},{"mail":{"fingerprint":"4425f71d84a505bd057c8fec951e162f6a5e3906908cea61875e293099650c78","id":"letter@x","answers":["8@x"],"sender":"bo@u.example","recipients":["ed@j.example"],"subject":"[withdraw] Re: [revise] Kelp","arrived":"2026-03-14T09:00:00.000Z","attachments":["letter.pdf"],"is_damaged":false,"is_auto_reply":false,"is_thread_unreadable":false},"outcome":{"applied":[2,"revision"]},"invited":[]}],"dismissed":[]}
