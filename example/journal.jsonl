{"date":"2026-06-01","type":"loan","id":"L1","lender":"Istmo Aid","borrower":"Refugio","item":"family tent","units":120,"lot":"FT-2511"}
{"date":"2026-06-01","type":"loan","id":"L2","lender":"Istmo Aid","borrower":"Darién Relief","item":"thermal blanket","units":2000}
{"date":"2026-06-10","type":"onward","id":"L3","source":"L1","borrower":"Darién Relief","units":40}
{"date":"2026-08-03","type":"shipment","id":"S1","loan":"L1","item":"dome tent","units":92,"lot":"DT-88","expires":"2031-01-01"}
{"date":"2026-08-05","type":"inspection","shipment":"S1","passed":91}
{"date":"2026-08-20","type":"shipment","id":"S2","loan":"L2","item":"thermal blanket","units":2000,"lot":"TB-7","expires":"2030-06-01"}
{"date":"2026-08-21","type":"inspection","shipment":"S2","passed":2000}
{"date":"2026-08-25","type":"loan","id":"L4","lender":"Refugio","borrower":"Istmo Aid","item":"family tent","units":35}
{"date":"2026-08-27","type":"offset","id":"O1","by":"Refugio","loan":"L1","units":20,"against":"L4","against_units":20}
{"date":"2026-08-28","type":"consent","offset":"O1","by":"Istmo Aid"}
{"date":"2026-09-01","type":"forgive","loan":"L3","by":"Refugio","units":10}
{"date":"2026-09-14","type":"shipment","id":"S3","loan":"L1","item":"family tent","units":25,"lot":"FT-2204","expires":"2027-09-01"}
{"date":"2026-09-15","type":"inspection","shipment":"S3","passed":25}
{"date":"2026-09-20","type":"recall","item":"thermal blanket","lot":"TB-7"}
{"date":"2026-09-28","type":"call_in","loan":"L4","by":"Refugio"}
