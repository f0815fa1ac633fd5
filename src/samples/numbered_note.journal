dc822f78 {"tolerance":0.0200}
baf9c901 {"number":1,"time":"2027-01-09T13:45:48.382450Z","event":"restart"}
534b16f5 {"number":2,"time":"2027-01-09T13:45:48.382677Z","event":{"marker":{"name":"A","east":100.0000,"north":230.0000,"height":50.0000}}}
e6a228cb {"number":3,"time":"2027-01-09T13:45:48.382770Z","event":{"marker":{"name":"B","east":140.0000,"north":200.0000,"height":50.0000}}}
6b7342c8 {"number":4,"time":"2027-01-09T13:45:48.382846Z","event":{"check":{"name":"A","reading":{"horizontal":"0","zenith":"90","distance":30.0000,"target_height":1.5000},"note":""}}}
be957a13 {"number":5,"time":"2027-01-09T13:45:48.382927Z","event":{"check":{"name":"B","reading":{"horizontal":"90","zenith":"90","distance":40.0000,"target_height":1.5000},"note":""}}}
2bade604 {"number":6,"time":"2027-01-09T13:45:48.383002Z","event":{"point":{"name":"wall","reading":{"horizontal":"180","zenith":"90","distance":10.0000,"target_height":1.5000},"note":"3 courses"}}}
86c8fb5d {"number":7,"time":"2027-01-09T13:45:48.383077Z","event":{"check":{"name":"A","reading":{"horizontal":"0","zenith":"90","distance":30.0000,"target_height":1.5000},"note":""}}}
1af68f36 {"number":8,"time":"2027-01-09T13:45:48.383148Z","event":{"check":{"name":"B","reading":{"horizontal":"90","zenith":"90","distance":40.0000,"target_height":1.5000},"note":""}}}
