{"date":"2026-09-01","type":"loan","id":"L1","lender":"Istmo Aid","borrower":"Refugio","item":"family tent","units":50}
{"date":"2026-09-02","type":"loan","id":"L2","lender":"Darién Relief","borrower":"Istmo Aid","item":"family tent","units":50}
{"date":"2026-09-03","type":"loan","id":"L3","lender":"Refugio","borrower":"Darién Relief","item":"family tent","units":50}
