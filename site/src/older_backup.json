{"crew":{"members":[{"name":"Ann","target":"Keep moving","is_listed":true},{"name":"Bo","target":"Keep moving","is_listed":true}]},"logbook":{"sessions":{"2027-01-25":{"leg":0,"check_ins":[[0,{"target":"Keep moving","is_met":true}],[1,{"target":"Keep moving","is_met":true}]]},"2027-02-01":{"leg":0,"check_ins":[[0,{"target":"Keep moving","is_met":true}],[1,{"target":"Keep moving","is_met":true}]]},"2027-02-08":{"leg":1,"check_ins":[[0,{"target":"Keep moving","is_met":true}]]},"2027-02-15":{"leg":1,"check_ins":[[0,{"target":"Keep moving","is_met":true}]]},"2027-02-22":{"leg":1,"check_ins":[[0,{"target":"Keep moving","is_met":true}],[1,{"target":"Keep moving","is_met":true}]]},"2027-03-01":{"leg":1,"check_ins":[[0,{"target":"Keep moving","is_met":true}],[1,{"target":"Keep moving","is_met":true}]]}}},"islands":[{"mile":12,"pace":4,"announced_on":"2027-03-01"},{"mile":30,"pace":6,"announced_on":"2027-02-01"},{"mile":45,"pace":5,"announced_on":"2027-03-01"}]}
