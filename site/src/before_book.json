{"commune":"Elm Farm","date":"2027-02-05","ledger":{"surplus":30001,"roster":{"members":[[0,"Ash"],[1,"Bo"],[2,"Cy"]],"former":[],"next_id":3},"purchases":[],"leftover":2,"savings":[[0,2499],[1,2500],[2,10000]]},"requests":[{"id":2,"wish":{"full":{"title":"Kiln","cost":9000},"proposer":"","note":""},"positions":[],"stage":"queued"},{"id":3,"wish":{"full":{"title":"Sauna","cost":40000},"fallback":{"title":"Steam tent","cost":12000},"proposer":"","note":""},"positions":[],"stage":"queued"}],"events":[],"next_id":4}
