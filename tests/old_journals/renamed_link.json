{"rule":"term loan","date":"2027-03-15","attempt":1,"at":"2027-03-15T16:30:00.000Z","state":{"link":["loan",1]}}