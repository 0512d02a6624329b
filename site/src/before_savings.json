{"commune":"Elm Farm","date":"2027-01-08","ledger":{"surplus":30002,"roster":{"members":[[0,"Ash"],[1,"Bo"],[2,"Cy"]],"former":[[3,"Di"]],"next_id":4},"purchases":[{"request":{"id":1,"wish":{"full":{"title":"Canoe","cost":15001},"proposer":"","note":""},"positions":[[0,{"stance":"supports","reason":""}],[1,{"stance":"supports","reason":""}]],"stage":"queued"},"payments":[[0,{"had":10000,"amount":7501}],[1,{"had":10000,"amount":7500}]]}]},"requests":[{"id":2,"wish":{"full":{"title":"Kiln","cost":9000},"proposer":"","note":""},"positions":[],"stage":"queued"},{"id":3,"wish":{"full":{"title":"Sauna","cost":40000},"fallback":{"title":"Steam tent","cost":12000},"proposer":"","note":""},"positions":[],"stage":"queued"}],"events":[{"funded":{"request":{"id":1,"wish":{"full":{"title":"Canoe","cost":15001},"proposer":"","note":""},"positions":[[0,{"stance":"supports","reason":""}],[1,{"stance":"supports","reason":""}]],"stage":"queued"},"payments":[[0,{"had":10000,"amount":7501}],[1,{"had":10000,"amount":7500}]]}}],"next_id":4}
