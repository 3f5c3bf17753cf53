// What the command says of shipments, their inspection and their acceptance.
import server/scenarios
import ../main { history_with_refusals, relief }

test "a shipment is inspected once, and only its lender can accept a short shelf life"
    with scenarios {
  journal = `
    {"date":"2026-06-01","type":"loan","id":"L1","lender":"Istmo","borrower":"Refugio","item":"tent","units":20}
    {"date":"2026-06-10","type":"shipment","id":"S1","loan":"L1","item":"dome","units":8,"lot":"N-1","expires":"2028-06-09"}
    {"date":"2026-06-10","type":"shipment","id":"S2","loan":"L1","item":"tent","units":20,"lot":"N-1","expires":"2028-06-08"}
    {"date":"2026-06-10","type":"shipment","id":"S3","loan":"L1","item":"tent","units":5,"lot":"N-1","expires":"2031-01-01"}
    {"date":"2026-06-10","type":"inspection","shipment":"S1","passed":9}
    {"date":"2026-06-10","type":"inspection","shipment":"S1","passed":7}
    {"date":"2026-06-10","type":"inspection","shipment":"S2","passed":19}
    {"date":"2026-06-10","type":"inspection","shipment":"S3","passed":0}
    {"date":"2026-06-11","type":"inspection","shipment":"S3","passed":5}
    {"date":"2026-06-11","type":"accept","shipment":"S3","by":"Istmo"}
    {"date":"2026-06-11","type":"accept","shipment":"S2","by":"Refugio"}
    {"date":"2026-06-11","type":"accept","shipment":"S2","by":"Istmo"}
    `

  stdout = `
    2026-06-01  line 1: loan L1 is granted, due 2026-08-30
    2026-06-10  line 2: shipment S1 awaits inspection
    2026-06-10  line 3: shipment S2 awaits inspection
    2026-06-10  line 4: shipment S3 awaits inspection
    2026-06-10  line 5: refused: the shipment has only 8 units
    2026-06-10  line 6: shipment S1 is good: it settles 4, with 1 to spare
    2026-06-10  line 7: shipment S2 has too little shelf life
    2026-06-10  line 8: shipment S3 failed inspection
    2026-06-11  line 9: refused: the shipment has already been inspected
    2026-06-11  line 10: refused: there's nothing to accept, as the shipment failed inspection
    2026-06-11  line 11: refused: only Istmo can do that
    2026-06-11  line 12: shipment S2 is accepted despite its shelf life: it settles 16, with 3 to spare

    `

  expect relief(journal, "--on 2026-10-01 --history") == history_with_refusals(stdout)
}
