d2b4c30f {"at":"2027-01-08T22:00:00.000Z","event":{"began":["741734164b42d9ca8702c8021817b420ce8edd96982fb10f169e2e283514b41a",{"stretch":3000,"silence":600000000,"wait":1200000000,"give_up":1800000000}]}}
f6418572 {"at":"2027-01-08T22:00:10.000Z","event":{"heard":"office blocked Spur"}}
eb81bcbc {"at":"2027-01-08T22:00:20.000Z","event":{"heard":"Cy ready Yard 0"},"orders":"Cy job from Yard: refill at Yard\n"}
b92d05ac {"at":"2027-01-08T22:00:40.000Z","event":{"heard":"Cy refilled 0"}}
ac8a2a5c {"at":"2027-01-08T22:00:50.000Z","event":{"heard":"Cy down"},"orders":"Cy stop: broke down\n"}
41ffee07 {"at":"2027-01-08T22:01:00.000Z","event":{"heard":"Ada ready Yard 900"},"orders":"Ada job from Yard: drive High to Mill, plow Back to Yard\n"}
310325f1 {"at":"2027-01-08T22:02:00.000Z","event":{"heard":"Bo ready Yard 900"},"orders":"Bo job from Yard: meet Ada for High to Mill\nAda then from Yard: meet Bo for High to Mill\n"}
66f6f4b4 {"at":"2027-01-08T22:02:10.000Z","event":{"heard":"Bo arrived Yard"}}
7679793f {"at":"2027-01-08T22:06:00.000Z","event":{"heard":"Ada cleared Back to Yard 780"}}
ddb80145 {"at":"2027-01-08T22:06:30.000Z","event":{"heard":"Ada arrived Yard"},"orders":"Ada go High to Mill with Bo\nBo go High to Mill with Ada\n"}
c15f7c15 {"at":"2027-01-08T22:09:00.000Z","event":{"heard":"Bo cleared High to Mill 800"}}
b59b6e41 {"at":"2027-01-08T22:09:20.000Z","event":{"heard":"Ada cleared High to Mill 680"}}
400b6c40 {"at":"2027-01-08T22:10:00.000Z","event":{"ended":"radio_closed"}}
#	synced
