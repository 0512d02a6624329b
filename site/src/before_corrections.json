{"commune":"Elm Farm","date":"2027-02-05","ledger":{"surplus":30001,"roster":{"members":[[0,"Ash"],[1,"Bo"],[2,"Cy"]],"former":[],"next_id":3},"purchases":[{"request":{"id":2,"wish":{"full":{"title":"Kiln","cost":9000},"proposer":"","note":""},"positions":[[0,{"stance":"supports","reason":""}],[1,{"stance":"supports","reason":""}],[2,{"stance":"supports","reason":""}]],"stage":"queued"},"payments":[[0,{"had":12500,"amount":3000}],[1,{"had":12501,"amount":3000}],[2,{"had":20001,"amount":3000}]]}],"leftover":2,"savings":[[0,2499],[1,2500],[2,10000]],"refunds":[{"meeting":0,"funded_on":"2027-01-08","purchase":{"request":{"id":1,"wish":{"full":{"title":"Canoe","cost":15001},"proposer":"","note":""},"positions":[[0,{"stance":"supports","reason":""}],[1,{"stance":"supports","reason":""}],[2,{"stance":"stands_aside","reason":""}]],"stage":"queued"},"payments":[[0,{"had":10000,"amount":7501}],[1,{"had":10000,"amount":7500}]]}}]},"requests":[{"id":3,"wish":{"full":{"title":"Sauna","cost":40000},"fallback":{"title":"Steam tent","cost":12000},"proposer":"","note":""},"positions":[],"stage":"queued"},{"id":4,"wish":{"full":{"title":"Canoe","cost":15001},"proposer":"","note":""},"positions":[],"stage":"set_aside"}],"events":[{"funded":{"request":{"id":2,"wish":{"full":{"title":"Kiln","cost":9000},"proposer":"","note":""},"positions":[[0,{"stance":"supports","reason":""}],[1,{"stance":"supports","reason":""}],[2,{"stance":"supports","reason":""}]],"stage":"queued"},"payments":[[0,{"had":12500,"amount":3000}],[1,{"had":12501,"amount":3000}],[2,{"had":20001,"amount":3000}]]}},{"refunded":{"meeting":0,"funded_on":"2027-01-08","purchase":{"request":{"id":1,"wish":{"full":{"title":"Canoe","cost":15001},"proposer":"","note":""},"positions":[[0,{"stance":"supports","reason":""}],[1,{"stance":"supports","reason":""}],[2,{"stance":"stands_aside","reason":""}]],"stage":"queued"},"payments":[[0,{"had":10000,"amount":7501}],[1,{"had":10000,"amount":7500}]]}}}],"next_id":5,"book":[{"accounts":{"date":"2027-01-08","ledger":{"surplus":30002,"roster":{"members":[[0,"Ash"],[1,"Bo"],[2,"Cy"]],"former":[],"next_id":3},"purchases":[{"request":{"id":1,"wish":{"full":{"title":"Canoe","cost":15001},"proposer":"","note":""},"positions":[[0,{"stance":"supports","reason":""}],[1,{"stance":"supports","reason":""}],[2,{"stance":"stands_aside","reason":""}]],"stage":"queued"},"payments":[[0,{"had":10000,"amount":7501}],[1,{"had":10000,"amount":7500}]]}],"leftover":0,"savings":[],"refunds":[]},"withdrawn":[],"removed":[]},"minutes":{"title":"Elm Farm: minutes of the surplus meeting","date":"2027-01-08","opening":"$300.02 makes 3 equal shares of $100, with $0.02 that won't divide. Of the surplus, $150.01 is spent and $150.01 is left. Waiting for the next meeting: the odd $0.02.","sections":[{"heading":"What was decided","entries":[{"headline":"Funded: Canoe, $150.01","details":["Supported by Ash and Bo.","Cy stands aside.","Paid: Ash $75.01 and Bo $75."]}],"is_numbered":true},{"heading":"Funded requests","entries":[{"headline":"Canoe, $150.01","details":[]}],"is_numbered":false},{"heading":"Still in the queue","entries":[{"headline":"Kiln, $90","details":[]},{"headline":"Sauna, $400","details":[]}],"is_numbered":false},{"heading":"What each member has left","entries":[{"headline":"Ash: $24.99","details":["Savings $0, share $100, paid $75.01."]},{"headline":"Bo: $25","details":["Savings $0, share $100, paid $75."]},{"headline":"Cy: $100","details":["Savings $0, share $100, paid $0."]}],"is_numbered":false}]}}]}
