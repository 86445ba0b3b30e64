{"rule":"daily","date":"2027-03-01","attempt":1,"at":"2027-03-01T16:30:00.000001Z","state":{"settled":[{"rule":"daily","date":"2027-03-01","from":{"bank":"London","number":"daily account"},"to":{"bank":"Head office","number":"pool"},"currency":"GBP","amount":500},{"accepted":"ok"}]}}