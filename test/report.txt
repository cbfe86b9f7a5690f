Link: 8 kbit/s, 100 ms round trip, 6 requests at once

rates: pass
  First visit: 201 ms (budget 500 ms), 1 request, 101 bytes
    chain  request  bytes  queued  round trip  transfer
    rates  /rates     101    0 ms      100 ms    101 ms
  Repeat visit: 201 ms (budget 500 ms), 1 request, 101 bytes
    chain  request  bytes  queued  round trip  transfer
    rates  /rates     101    0 ms      100 ms    101 ms

home: pass
  Optional read offers failed: GET /offers: status 404
  First visit: 3,958 ms (budget 5,000 ms), 5 requests, 3,658 bytes
    chain     request         bytes  queued  round trip  transfer
    me        /me             2,145    0 ms      100 ms  2,235 ms
    cards     /users/7/cards    163    0 ms      100 ms    163 ms
    balances  /cards/a          630    0 ms      100 ms  1,260 ms
  Repeat visit: 485 ms (budget 1,000 ms), 5 requests (4 not modified), 238 bytes
    chain     request         bytes  queued  round trip  transfer
    me        /me                37    0 ms      100 ms     74 ms
    cards     /users/7/cards     37    0 ms      100 ms     37 ms
    balances  /cards/a           37    0 ms      100 ms     74 ms
  Unused fields, and what dropping each would save:
    read      field      JSON bytes     first  repeat
    me        biography       2,015  2,017 ms    0 ms
    balances  ledger          1,024  1,028 ms    0 ms
  Changes, and what each would save by itself:
    change                                               first  repeat
    send all that's required as one trimmed response  3,547 ms  311 ms
    trim every unused field                           3,045 ms    0 ms
    trim the unused fields of me                      2,017 ms    0 ms
    trim the unused fields of balances                1,028 ms    0 ms
    embed balances in cards                             301 ms  174 ms
    embed cards in me                                   200 ms  137 ms
    batch balances into one request                     101 ms   37 ms

2 of 2 screens passed
    screen     first  repeat  result
    home    3,958 ms  485 ms  pass
    rates     201 ms  201 ms  pass
