dc822f78 {"tolerance":0.0200}
11ebf83a {"number":1,"time":"2027-01-09T12:22:49.527524Z","event":"restart"}
f8288358 {"number":2,"time":"2027-01-09T12:22:49.527849Z","event":{"marker":{"name":"A","east":100.0000,"north":230.0000,"height":50.0000}}}
9a16573b {"number":3,"time":"2027-01-09T12:22:49.527955Z","event":{"marker":{"name":"B","east":140.0000,"north":200.0000,"height":50.0000}}}
1f106b40 {"number":4,"time":"2027-01-09T12:22:49.528034Z","event":{"marker":{"name":"C","east":100.0000,"north":170.0000,"height":50.0000}}}
f6f33de9 {"number":5,"time":"2027-01-09T12:22:49.528112Z","event":{"check":{"name":"A","reading":{"horizontal":"0","zenith":"90","distance":30.0000,"target_height":1.5000},"note":""}}}
c98ccae1 {"number":6,"time":"2027-01-09T12:22:49.528204Z","event":{"check":{"name":"B","reading":{"horizontal":"90","zenith":"90","distance":40.0000,"target_height":1.5000},"note":""}}}
807e9961 {"number":7,"time":"2027-01-09T12:22:49.528314Z","event":{"point":{"name":"stair","reading":{"horizontal":"270","zenith":"90","distance":5.0000,"target_height":1.5000},"note":""}}}
b61daecf {"number":8,"time":"2027-01-09T12:22:49.528405Z","event":{"check":{"name":"A","reading":{"horizontal":"0","zenith":"90","distance":30.0000,"target_height":1.5000},"note":""}}}
a3b278a3 {"number":9,"time":"2027-01-09T12:22:49.528541Z","event":{"check":{"name":"B","reading":{"horizontal":"90","zenith":"90","distance":40.0000,"target_height":2.0000},"note":""}}}
5f221d36 {"number":10,"time":"2027-01-09T12:22:49.528633Z","event":{"check":{"name":"B","reading":{"horizontal":"90","zenith":"90","distance":40.0000,"target_height":1.5000},"note":""}}}
24f119e3 {"number":11,"time":"2027-01-09T12:22:49.528723Z","event":{"point":{"name":"andén","reading":{"horizontal":"180","zenith":"90","distance":10.0000,"target_height":1.5000},"note":"peña"}}}
04e2e05b {"number":12,"time":"2027-01-09T12:22:49.528810Z","event":{"point":{"name":"and\\xE9n","reading":{"horizontal":"170","zenith":"90","distance":10.0000,"target_height":1.5000},"note":""}}}
f90fb590 {"number":13,"time":"2027-01-09T12:22:49.528902Z","event":{"point":{"name":"﻿andén","reading":{"horizontal":"160","zenith":"90","distance":10.0000,"target_height":1.5000},"note":""}}}
f83a5a7d {"number":14,"time":"2027-01-09T12:22:49.528988Z","event":{"check":{"name":"A","reading":{"horizontal":"0","zenith":"90","distance":30.0000,"target_height":1.5000},"note":""}}}
53042c73 {"number":15,"time":"2027-01-09T12:22:49.529078Z","event":{"check":{"name":"B","reading":{"horizontal":"90","zenith":"90","distance":40.0000,"target_height":1.5000},"note":""}}}
6bc586e1 {"number":16,"time":"2027-01-09T12:22:49.529176Z","event":{"correct":{"name":"B","east":140.0000,"north":200.0000,"height":50.0100}}}
