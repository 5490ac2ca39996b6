// Ledgers as they were once saved. Later versions have to go on reading them.

pub const saved_ledger = `
  {"fixes":[
  {"id":1,"note":"a typo","action":{"correct":{"city":"Bath"}},
   "clues":[{"values":{"id":"1"},"namesakes":0}],"basis":{"city":"Bth"},"is_retired":false},
  {"id":2,"note":"","action":"suppress",
   "clues":[{"values":{"id":"2"},"namesakes":0}],"basis":{},"is_retired":false},
  {"id":4,"note":"","action":{"add":{"id":"9"}},
   "clues":[{"values":{"id":"9"},"namesakes":0}],"basis":{},"is_retired":false}
  ],"last_id":5}
  `

pub const saved_merge = `
  {"fixes":[
  {"id":2,"note":"","action":"suppress",
   "clues":[{"values":{"id":"3"},"namesakes":0}],"basis":{},"is_retired":false},
  {"id":4,"note":"","action":{"merge":{"taken":["phone"],
    "clues":[{"values":{"id":"2"},"namesakes":0}],"basis":{"phone":"555"}}},
   "clues":[{"values":{"id":"1"},"namesakes":0}],"basis":{"phone":""},"is_retired":false}
  ],"last_id":4}
  `
