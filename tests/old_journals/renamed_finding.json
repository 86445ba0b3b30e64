{"rule":"loan","date":"2027-03-15","attempt":1,"verdict":{"executed":"REF1"},"recorded_by":"desk 1","at":"2027-03-15T16:32:00.000Z"}