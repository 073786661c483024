BA117
  -> Request 10:00
  <- offered 10:00
  -> Confirm 10:00
  <- confirmed 10:00
  moving to 11:00
  -> Request 11:00
  <- offered 11:00
  -> Release 10:00
  -> Confirm 11:00
  <- confirmed 11:00
AF1081
  -> Request 10:00
  <- offered 10:00
  -> Confirm 10:00
  <- declined
  -> Release 10:00
  -> Request 10:00
  <- offered 10:20
  -> CounterOffer 10:10
  <- offered 10:20
  -> Confirm 10:20
  <- confirmed 10:20
  cancelled
  -> Release 10:20
LH903
  -> Request 10:00
  <- offered 10:00
  -> Confirm 10:00
  <- declined
  -> Release 10:00
  -> Request 10:00
  <- offered 10:20
  -> CounterOffer 10:10
  <- offered 10:20
  -> Confirm 10:20
  <- declined
  -> Release 10:20
  -> Request 10:00
  <- offered 11:00
  -> CounterOffer 10:07
  <- offered 11:00
  -> CounterOffer 09:45
  <- offered 11:00
  gave up: NoAcceptableOffer
