{"rule":"loan","date":"2027-03-15","attempt":1,"at":"2027-03-15T16:30:00.000Z","state":{"settled":[{"rule":"term loan","date":"2027-03-15","from":{"bank":"London","number":"main"},"to":{"bank":"Head office","number":"pool"},"currency":"GBP","amount":500},{"abandoned":"no answer"}]}}